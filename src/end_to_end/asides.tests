// Skipping asides with `--skip-brackets`.
import server/scenarios { CommandResult, run_command, write_file }
import ../main { FewGlyphs, Glyph, forms_header, header, ranked, refusal, with_tool }

fn without_brackets(glyphs: [Glyph]) -> Text {
  glyphs.filter(glyph => glyph is not :opening | :closing).map(glyph => glyph.text).join("")
}

// Returns each pair of words that start with "x" and are in the same sentence.
fn sentence_mates(option: Str, input: Str) -> List<Text> {
  rows = ranked("text --window {input.size + 1} {option}", input)
  pairs = rows.map(row => row.words().list()[1..].join(" "))
  pairs.filter(pair => pair.words().all(word => word.starts_with("x"))).sorted()
}

test "the words on either side of an aside become neighbours" with scenarios {
  input = "Heavy [sic] rain fell.[12] We had heavy rain [citation needed] and strong wind. "
    + "[Laughs] Strong wind!\n"
  with_tool(() => {
    expect run_command("text --skip-brackets", input: input) == CommandResult {
      stdout: """
        rank  first   second  log_likelihood   fisher_p  relation  both  first_only  second_only  neither
           1  heavy   rain           9.53471  0.0277778  attract      2           0            0        7
           2  strong  wind           9.53471  0.0277778  attract      2           0            0        7
           3  and     strong         6.27898   0.111111  attract      1           0            0        8
           4  had     heavy          6.27898   0.111111  attract      1           0            0        8
           5  we      had            6.27898   0.111111  attract      1           0            0        8
           6  rain    and            3.50639   0.222222  attract      1           1            0        7
           7  rain    fell           3.50639   0.222222  attract      1           1            0        7

        """,
    }
  })
}

test "an aside is counted unless it's asked to be skipped" with scenarios {
  input = "Heavy [sic] rain fell.\n"
  with_tool(() => {
    expect run_command("text --format tsv", input: input) == CommandResult {
      stdout: header
        + "1\theavy\tsic\t3.81909\t0.333333\tattract\t1\t0\t0\t2\n"
        + "2\train\tfell\t3.81909\t0.333333\tattract\t1\t0\t0\t2\n"
        + "3\tsic\train\t3.81909\t0.333333\tattract\t1\t0\t0\t2\n",
    }
  })
}

test "asides nest, separate words and take no place in the window" with scenarios {
  input = "Heavy [see [3] below] rain[12]fell [][a][b] today.\n"
  with_tool(() => {
    expect run_command("text --skip-brackets -w 2 --format tsv", input: input) == CommandResult {
      stdout: header
        + "1\tfell\ttoday\t2.23144\t0.400000\tattract\t1\t0\t1\t3\n"
        + "2\theavy\train\t2.23144\t0.400000\tattract\t1\t1\t0\t3\n"
        + "3\theavy\tfell\t0.138443\t0.700000\tattract\t1\t1\t1\t2\n"
        + "4\train\tfell\t0.138443\t0.700000\tattract\t1\t1\t1\t2\n"
        + "5\train\ttoday\t0.138443\t0.700000\tattract\t1\t1\t1\t2\n",
    }
  })
}

test "a bracket with no match on its line is ordinary punctuation" with scenarios {
  input = "Heavy [see [3] below\nrain] fell (all day) here.\n"
  with_tool(() => {
    expect run_command("text --skip-brackets --format tsv", input: input) == CommandResult {
      stdout: header
        + "1\tall\tday\t5.74163\t0.142857\tattract\t1\t0\t0\t6\n"
        + "2\tbelow\train\t5.74163\t0.142857\tattract\t1\t0\t0\t6\n"
        + "3\tday\there\t5.74163\t0.142857\tattract\t1\t0\t0\t6\n"
        + "4\tfell\tall\t5.74163\t0.142857\tattract\t1\t0\t0\t6\n"
        + "5\theavy\tsee\t5.74163\t0.142857\tattract\t1\t0\t0\t6\n"
        + "6\train\tfell\t5.74163\t0.142857\tattract\t1\t0\t0\t6\n"
        + "7\tsee\tbelow\t5.74163\t0.142857\tattract\t1\t0\t0\t6\n",
    }
  })
}

test "a transcript reads on past a line that has only an aside" with scenarios {
  input = "We had heavy\r\n[laughs]\r\nrain [um]\r\n\r\n[coughs] heavy rain\r\n"
  with_tool(() => {
    expect run_command("text --skip-brackets --format tsv", input: input) == CommandResult {
      stdout: header
        + "1\theavy\train\t5.54518\t0.166667\tattract\t2\t0\t0\t2\n"
        + "2\thad\theavy\t4.49868\t0.250000\tattract\t1\t0\t0\t3\n"
        + "3\twe\thad\t4.49868\t0.250000\tattract\t1\t0\t0\t3\n",
    }
  })
}

test "an aside goes on past a broken word, but no word is mended across an aside" with scenarios {
  command = "text --skip-brackets"
  with_tool(() => {
    expect ranked(command, "heavy [cita-\ntion needed] rain") == ["- heavy rain"]
    expect ranked("{command} --lines", "a [b-\nc] d") == ["1 a b", "2 c d"]
    expect ranked(command, "hea-{each("[1]\n", "\n[1]", "\n[1]\n")}vy") == ["- hea vy"]
  })
}

test "asides are skipped with --lines, --headwords and --hide" with scenarios {
  input = "The heavier [sic] rains\nheavy rain [heavy rains]\n[edit]\nstrong [1] wind\n"
  command = "text --skip-brackets --lines --headwords heads.txt --hide stop.txt --format tsv"
  with_tool(() => {
    write_file("heads.txt", "heavy heavier\nrain rains\n")
    write_file("stop.txt", "the\n")
    expect run_command(command, input: input) == CommandResult {
      stdout: forms_header
        + "1\theavy\train\t5.54518\t0.166667\tattract\t2\t0\t0\t2\theavier rains 1, heavy rain 1\n"
        + "2\tstrong\twind\t4.49868\t0.250000\tattract\t1\t0\t0\t3\tstrong wind 1\n",
    }
  })
}

test "counts have no asides to skip" with scenarios {
  with_tool(() => {
    outcome = run_command("counts --skip-brackets", input: "heavy rain 3 10 20 100\n")
    expect (outcome.exit_code, outcome.stdout) == (2, "")
    expect outcome.stderr.contains("--skip-brackets")
  })
}

test "asides aren't skipped in the lists" with scenarios {
  option = each("--headwords", "--hide")
  with_tool(() => {
    write_file("list", "[sic]\n")
    expect run_command("text --skip-brackets {option} list") == refusal("list", 1, "[sic]")
  })
}

test "a stop inside an aside ends the sentence around it" with scenarios {
  input = "He said \"it rained[.]\" Then we left [laughs.] Heavy [...] rain came. "
    + "Heavy [3.14] rain [see [p. 3] below] fell hard [βροχή]; wind rose.\n"
  with_tool(() => {
    expect run_command("text --skip-brackets --format tsv", input: input) == CommandResult {
      stdout: header
        + "1\tfell\thard\t6.27898\t0.111111\tattract\t1\t0\t0\t8\n"
        + "2\the\tsaid\t6.27898\t0.111111\tattract\t1\t0\t0\t8\n"
        + "3\theavy\train\t6.27898\t0.111111\tattract\t1\t0\t0\t8\n"
        + "4\tit\trained\t6.27898\t0.111111\tattract\t1\t0\t0\t8\n"
        + "5\train\tcame\t6.27898\t0.111111\tattract\t1\t0\t0\t8\n"
        + "6\tsaid\tit\t6.27898\t0.111111\tattract\t1\t0\t0\t8\n"
        + "7\tthen\twe\t6.27898\t0.111111\tattract\t1\t0\t0\t8\n"
        + "8\twe\tleft\t6.27898\t0.111111\tattract\t1\t0\t0\t8\n"
        + "9\twind\trose\t6.27898\t0.111111\tattract\t1\t0\t0\t8\n",
    }
  })
}

test "marks and scripts work inside an aside as they do outside one" with scenarios {
  command = "text --skip-brackets"
  with_tool(() => {
    expect ranked(command, "heavy [{each("see p. 3", "...", "?!")}] rain").is_empty()
    expect ranked(command, "heavy [3.14] rain") == ["- heavy rain"]
    expect ranked(command, "heavy [βροχή]{each("", "\n")}; rain").is_empty()
    expect ranked(command, "βροχή [sic.]; rain").is_empty()
    expect ranked(command, "βροχή [sic.] heavy; rain") == ["- heavy rain"]
  })
}

test "a line is blank or dividing just when it is with its asides left in" with scenarios {
  (line, expected) =
    each(("[]", 1), (" [a] [b] [c] ", 1), ("--- [laughs] ---", 1), ("[...]", 0), ("== [] ==", 0))

  with_tool(() => {
    expect ranked("text --skip-brackets", "heavy\n{line}\nrain").size == expected
  })
}

test "skipping an aside that can't end a sentence is the same as emptying its brackets" (
  passages: List<(Glyph, List<Glyph>?)>,
) with scenarios {
  var full = "so ", emptied = "so "
  for (glyph, inside) in passages {
    if glyph is :opening | :closing { continue }
    full.add(glyph.text)
    emptied.add(glyph.text)
    if glyph is :wrap {
      full.add("so ")  // Emptying an aside mustn't take away a line's only word.
      emptied.add("so ")
    }

    if inside is some(glyphs) {
      skipped =
        without_brackets(glyphs.filter(one => one is not :wrap | :stop | :semicolon | :greek))
      full.add("[{skipped}[1]{skipped}]")
      emptied.add("[]")
    }
  }

  command = "text -w 2 {each("", "--lines")}"
  with_tool(() => {
    expect run_command("{command} --skip-brackets", input: full)
      == run_command(command, input: emptied)
  })
}

test "two words share a sentence with --skip-brackets just when they do without it" (
  passages: List<(FewGlyphs, FewGlyphs, FewGlyphs)>,
) with scenarios {
  var input = "x"
  for at, (before, inside, after) in passages {
    input.add(" {without_brackets(before)}[{without_brackets(inside)}]")
    input.add("{without_brackets(after)} x{at}")
  }

  option = each("", "--lines")
  with_tool(() => {
    expect sentence_mates("{option} --skip-brackets", input) == sentence_mates(option, input)
  })
}

test "a text with no square brackets gives the same list with --skip-brackets" (
  pieces: List<(Glyph, Text)>,
) with scenarios {
  text = pieces.map(((glyph, other)) => glyph.text + other).join("")
  input = text.replace("[", "(").replace("]", ")")
  with_tool(() => {
    expect run_command("text -w 2 --skip-brackets", input: input)
      == run_command("text -w 2", input: input)
  })
}
