// These tests run the real main on a simulated machine.
import shlex
import server/scenarios { CommandResult, run_command, write_file }

fn with_tool(scene: fn()) { scenarios.run(main, autostart: false, scene) }

const header = "rank\tfirst\tsecond\tlog_likelihood\tfisher_p\trelation\t"
  + "both\tfirst_only\tsecond_only\tneither\n"

// Runs a command that has to succeed, and returns the rank and the words of each row.
fn ranked(arguments: Str, input: Str = "", stderr: Str = "") -> List<Text> {
  outcome = run_command("{arguments} --format tsv", input: input)
  expect (outcome.exit_code, outcome.stderr) == (0, stderr)
  outcome.stdout.lines()[1..].map(row => row.split('\t').list()[..3].join(" "))
}

test "gathered counts are scored and ranked" with scenarios {
  with_tool(() => {
    write_file("in", "strong rain 0 5 5 10\r\nheavy rain 8 10 20 100\r\n")
    expect run_command("counts in --format tsv") == CommandResult {
      stdout: header
        + "1\theavy\train\t19.3910\t2.37827e-5\tattract\t8\t2\t12\t78\n"
        + "-\tstrong\train\t-13.8629\t1.00000\tavoid\t0\t5\t5\t0\n",
      stderr: warning("in", 2, 100, 10),
    }
  })
}

test "text is counted, scored and ranked" with scenarios {
  with_tool(() => {
    expect run_command("text --format tsv", input: "Heavy rain. Heavy\nrain! Light wind")
      == CommandResult {
        stdout: header
          + "1\theavy\train\t3.81909\t0.333333\tattract\t2\t0\t0\t1\n"
          + "2\tlight\twind\t3.81909\t0.333333\tattract\t1\t0\t0\t2\n",
      }

    expect run_command("text --format tsv", input: "") == CommandResult { stdout: header }
  })
}

test "the window can be widened, but not past a sentence" with scenarios {
  with_tool(() => {
    expect ranked("text", "a b c. d") == ["1 a b", "2 b c"]
    expect ranked("text --window 9", "a b c. d") == ["1 a b", "2 b c", "- a c"]
    expect run_command("text --window 0").exit_code == 2
  })
}

test "a sentence ends with its file, and with its line if that's asked for" with scenarios {
  with_tool(() => {
    write_file("one", "a b")
    expect ranked("text one -", "c d") == ["1 a b", "2 c d"]
    expect ranked("text --lines", "a b\nc d") == ["1 a b", "2 c d"]
    expect ranked("text", "a b\nc d") == ["1 a b", "2 b c", "3 c d"]
  })
}

test "a Greek question ends its sentence, even if it began on an earlier line" with scenarios {
  with_tool(() => {
    expect ranked("text", "Έχεις\nLinux; Ναι") == ["- έχεις linux"]

    // Once that sentence has ended, a semicolon is just a semicolon again.
    write_file("greek", "Ναι")
    expect ranked("text greek -", "rain; wind") == ["- rain wind"]
    expect ranked("text --lines", "Ναι\nrain; wind") == ["- rain wind"]
    expect ranked("text", "Ναι\n\nrain; wind") == ["- rain wind"]
  })
}

test "either score can order the list" with scenarios {
  input = "rare pair 1 0 0 99\ncommon pair 120 80 88 112\n"
  stderr = warning("standard input", 2, 400, 100)
  with_tool(() => {
    expect ranked("counts --cells", input, stderr) == ["1 rare pair", "2 common pair"]
    expect ranked("counts --cells - --by fisher", input, stderr) == ["1 common pair", "2 rare pair"]
    expect ranked("counts --cells --by fisher --top 1", input, stderr) == ["1 common pair"]
  })
}

test "choosing which pairs to show doesn't change their scores" with scenarios {
  input = "Heavy rain. Heavy rain. Light wind."
  best = header + "1\theavy\train\t3.81909\t0.333333\tattract\t2\t0\t0\t1\n"
  choice = each("--top 1", "--min-count 2", "--word RAIN")
  with_tool(() => {
    expect run_command("text --format tsv {choice}", input: input) == CommandResult { stdout: best }
  })
}

test "gathered words keep their spelling" with scenarios {
  input = "Polish people 2 2 2 9\npolish shoes 1 1 1 9\n"
  with_tool(() => {
    expect ranked("counts --word Polish", input) == ["1 Polish people"]
  })
}

test "a byte-order mark isn't part of a word, even where two files were joined" with scenarios {
  input = "\u{feff}heavy rain 2 2 2 9\r\n\u{feff}light rain 1 1 1 9\r\n"
  with_tool(() => {
    expect ranked("counts --word light", input) == ["1 light rain"]
  })
}

test "how each of two joined files was saved changes nothing" with scenarios {
  command = each("counts", "text")
  second = each("c d 1 1 1 9\n", "a b 1 1 1 9\n", "\nc\td\t1\t1\t1\t9\n", " c d 1 1 1 9", "")
  (mark, ending) = (each("", "\u{feff}"), each("\n", "\r\n"))
  files: List<Str> = ["a b 2 2 2 9\n", second]
  saved = files.map(file => mark + file.replace("\n", ending))
  with_tool(() => {
    expect run_command(command, input: saved.join(""))
      == run_command(command, input: files.join(""))
  })
}

test "a bad line is named, and nothing is ranked" with scenarios {
  with_tool(() => {
    expect run_command("counts", input: "a b 1 1 1 1\n\na b 1 1 1 1\n") == CommandResult {
      exit_code: 1,
      stderr: "collocate: standard input, line 3: this pair is on an earlier line too\n",
    }

    write_file("latin1", [u8(0xe9)])
    expect run_command("counts latin1") == CommandResult {
      exit_code: 1,
      stderr: "collocate: latin1, line 1: this line isn't UTF-8\n",
    }
  })
}

test "counts that can't be true are refused, even if the options would hide them" with scenarios {
  (layout, line, reason) = each(
    ("", "c d 1 2 3", "expected FIRST SECOND BOTH FIRST_TOTAL SECOND_TOTAL TOTAL"),
    ("", "c d -1 2 3 9", "\"-1\" isn't a whole number from 0 to 9223372036854775807"),
    (
      "",
      "c d 1 6 5 9",
      "these counts can't all be true: BOTH can't be above either word's total, "
        + "and FIRST_TOTAL + SECOND_TOTAL - BOTH can't be above TOTAL",
    ),
    (
      "--cells",
      "c d 1 0 0 9223372036854775807",
      "the cells add up to more than 9223372036854775807",
    ),
  )

  with_tool(() => {
    expect run_command("counts --word a {layout}", input: "a b 1 1 1 1\n{line}\n")
      == CommandResult { exit_code: 1, stderr: "collocate: standard input, line 2: {reason}\n" }
  })
}

test "a missing file or a wrong option exits with 2" with scenarios {
  with_tool(() => {
    expect run_command("counts x")
      == CommandResult { exit_code: 2, stderr: "collocate: \"x\": no such file or folder\n" }
    expect run_command("counts --by luck").exit_code == 2
  })
}

test "a word that's broken at a line's end is counted whole" with scenarios {
  input = "Hea-\nvy rain fell. We had hea\u{2010} \r\n\tvy r\u{ad}\nai-\nn. A well-\nknown fact.\n"
  with_tool(() => {
    expect ranked("text", "hea-\nvy rain") == ["- heavy rain"]
    expect run_command("text --format tsv", input: input) == CommandResult {
      stdout: header
        + "1\theavy\train\t8.37577\t0.0476190\tattract\t2\t0\t0\t5\n"
        + "2\ta\twellknown\t5.74163\t0.142857\tattract\t1\t0\t0\t6\n"
        + "3\thad\theavy\t5.74163\t0.142857\tattract\t1\t0\t0\t6\n"
        + "4\train\tfell\t5.74163\t0.142857\tattract\t1\t0\t0\t6\n"
        + "5\twe\thad\t5.74163\t0.142857\tattract\t1\t0\t0\t6\n"
        + "6\twellknown\tfact\t5.74163\t0.142857\tattract\t1\t0\t0\t6\n",
    }
  })
}

test "other hyphens at a line's end join nothing" with scenarios {
  input = "pages 10-\nff\n\nwait--\nnow\n\nstop -\nhere\n\nsome-\n\nthing new-\n(old)\n"
  with_tool(() => {
    expect run_command("text --format tsv", input: input) == CommandResult {
      stdout: header
        + "1\t10\tff\t5.40673\t0.166667\tattract\t1\t0\t0\t5\n"
        + "2\tnew\told\t5.40673\t0.166667\tattract\t1\t0\t0\t5\n"
        + "3\tpages\t10\t5.40673\t0.166667\tattract\t1\t0\t0\t5\n"
        + "4\tstop\there\t5.40673\t0.166667\tattract\t1\t0\t0\t5\n"
        + "5\tthing\tnew\t5.40673\t0.166667\tattract\t1\t0\t0\t5\n"
        + "6\twait\tnow\t5.40673\t0.166667\tattract\t1\t0\t0\t5\n",
    }
  })
}

test "no word is joined with --lines, or across files" with scenarios {
  apart = CommandResult {
    stdout: header
      + "1\tvery\thea\t2.77259\t0.500000\tattract\t1\t0\t0\t1\n"
      + "2\tvy\train\t2.77259\t0.500000\tattract\t1\t0\t0\t1\n",
  }

  with_tool(() => {
    write_file("a.txt", "very hea-\nvy rain\n")
    expect run_command("text --lines --format tsv a.txt") == apart

    write_file("start", "very hea-{each("", "\n")}")
    expect run_command("text --format tsv start -", input: "vy rain\n") == apart
  })
}

test "a bad line keeps its number after a broken word" with scenarios {
  with_tool(() => {
    write_file("in", concat(["hea-\nvy r-\nai-\n", [u8(0xe9)]]))
    expect run_command("text in")
      == CommandResult { exit_code: 1, stderr: "collocate: in, line 4: this line isn't UTF-8\n" }
  })
}

const hyphens: List<Char> = (
  "-\u{2010}\u{2011}\u{ad}\u{fe63}\u{ff0d}\u{2e17}\u{2e1a}\u{2e40}\u{2e5d}"
    + "\u{58a}\u{5be}\u{1400}\u{1806}\u{30a0}\u{10d6e}\u{10ead}"
).char_list()

const line_breaks: List<Text> = ["\n", "\r\n", " \t\n", "\n\t ", " \r\n "]

// Text is made of these. A word may be broken between any two that are letters.
table Glyph | text: Str | is_letter: Bool = true {
  small     | "a"
  capital   | "I"
  accented  | "e\u{323}\u{301}"
  greek     | "Σ"
  hindi     | "हि"
  digit     | "1"       | false
  space     | " "       | false
  stop      | "."       | false
  semicolon | ";"       | false
  hyphen    | "-"       | false
  quote     | "'"       | false
  wrap      | "\n,"     | false
  opening   | "["       | false
  closing   | "]"       | false
}

test "breaking words between their letters never changes the list" (glyphs: List<(Glyph, u8?)>)
    with scenarios {
  var whole = "so ", broken = "so ", is_after_letter = false
  for (glyph, style) in glyphs {
    if is_after_letter and glyph.is_letter and style is some(number) {
      broken.push_char(hyphens[number % hyphens.size])
      broken.add(line_breaks[number % line_breaks.size])
    }

    whole.add(glyph.text)
    broken.add(glyph.text)
    is_after_letter = glyph.is_letter
  }

  command = each("text -w 2", "text -w 2 --skip-brackets")
  with_tool(() => {
    expect run_command(command, input: broken) == run_command(command, input: whole)
  })
}

// A word runs on across a line break just when each of the four parts around it is a joining one.
const joining_ends: List<Text> = ["b", "Я", "e\u{301}", "1b"]

const other_ends: List<Text> = [
  "1",
  "1\u{301}",
  "Ⅷ",
  "b ",
  "b-",
  "b\u{ad}",
  "b.",
  "b\r",
  "bʼ",
  "b\n",
]

const joining_marks: List<Text> = ["-", "\u{ad}", "\u{2011}"]
const other_marks: List<Text> = ["_", "–", "—", "-.", "-\u{c}", "-\u{a0}"]
const joining_gaps: List<Text> = ["\n", " \t\r\n\t "]

const other_gaps: List<Text> = [
  "\n\n",
  "\n \t\n",
  "\n,\n",
  "\n---\n",
  "\n\u{c}",
  "\r\r\n",
  "\n\u{2029}",
]

const joining_starts: List<Text> = ["c", "Я"]
const other_starts: List<Text> = ["1", "(c", "-c", ".c", "\u{301}c", "ʼc"]

test "lines are joined at one hyphen between two letters, and never elsewhere" with scenarios {
  mark = each(joining_marks + other_marks)

  // Each case has its own sentence and its own words, so no mistake can make up for another.
  var input = "", expected = "", number = 0
  for end in joining_ends + other_ends {
    for gap in joining_gaps + other_gaps {
      for start in joining_starts + other_starts {
        number += 1
        (before, after) = ("so x{number}a{end}", "{start}d{number} fell. ")
        is_broken = joining_ends.has(end)
          and joining_marks.has(mark)
          and joining_gaps.has(gap)
          and joining_starts.has(start)
        input.add(before + mark + gap + after)

        // A comma keeps the lines apart, and changes nothing else.
        expected.add(if is_broken { before + after } else { "{before}{mark}{gap},{after}" })
      }
    }
  }

  with_tool(() => { expect ranked("text", input) == ranked("text", expected) })
}

test "every kind of hyphen breaks a word" with scenarios {
  input = "hea{each(hyphens)}{each(line_breaks)}vy rain"
  with_tool(() => { expect ranked("text", input) == ["- heavy rain"] })
}

test "a dividing line ends a sentence, and a lone mark or two doesn't" with scenarios {
  with_tool(() => {
    write_file(
      "a.txt",
      "Weather report\n=====\nHeavy rain\n * * *\nStrong\n,\ncold\n--\nwind and hea-\n",
    )
    write_file("b.txt", "vy rain\n")
    expect run_command("text --format tsv a.txt b.txt") == CommandResult {
      stdout: header
        + "1\tand\thea\t5.74163\t0.142857\tattract\t1\t0\t0\t6\n"
        + "2\tcold\twind\t5.74163\t0.142857\tattract\t1\t0\t0\t6\n"
        + "3\tstrong\tcold\t5.74163\t0.142857\tattract\t1\t0\t0\t6\n"
        + "4\tweather\treport\t5.74163\t0.142857\tattract\t1\t0\t0\t6\n"
        + "5\twind\tand\t5.74163\t0.142857\tattract\t1\t0\t0\t6\n"
        + "6\theavy\train\t2.96904\t0.285714\tattract\t1\t0\t1\t5\n"
        + "7\tvy\train\t2.96904\t0.285714\tattract\t1\t0\t1\t5\n",
    }
  })
}

fn warning(source: Str, line_number: Int, total: Int, first_total: Int) -> Text {
  "collocate: {source}, line {line_number}: warning: "
    + "the total is {total} here, but {first_total} on the first line of counts\n"
}

test "counts that were cut off are listed with a warning" with scenarios {
  input = "heavy rain 30 1000 2000 1000000\n\nstrong wind 40 1000 2000 10000"
  with_tool(() => {
    expect run_command("counts --format tsv", input: input) == CommandResult {
      stdout: header
        + "1\theavy\train\t107.671\t3.29772e-25\tattract\t30\t970\t1970\t997030\n"
        + "-\tstrong\twind\t-238.703\t1.00000\tavoid\t40\t960\t1960\t7040\n",
      stderr: warning("standard input", 3, 10000, 1000000),
    }
  })
}

test "cells are added up and compared, even on a line that isn't listed" with scenarios {
  with_tool(() => {
    write_file("in", "heavy rain 8 2 2 88\nlight rain 3 7 7 83\nstrong wind 5 5 5 86\n")
    expect run_command("counts in --cells --word rain --format tsv") == CommandResult {
      stdout: header
        + "1\theavy\train\t35.8267\t1.04635e-8\tattract\t8\t2\t2\t88\n"
        + "2\tlight\train\t3.60385\t0.0600186\tattract\t3\t7\t7\t83\n",
      stderr: warning("in", 3, 101, 100),
    }
  })
}

test "if a line is refused, there's no warning about the totals above it" with scenarios {
  with_tool(() => {
    expect run_command("counts", input: "a b 1 1 1 9\nc d 1 1 1 8\na b 1 1 1 7\n")
      == CommandResult {
        exit_code: 1,
        stderr: "collocate: standard input, line 3: this pair is on an earlier line too\n",
      }
  })
}

// The two largest are the same number as floats.
table Total | value: Int {
  small     | 9
  large     | 9223372036854775806
  largest   | 9223372036854775807
}

test "one warning names the first total that differs, and otherwise there's none" (
  totals: List<Total?>,
  has_cells: Bool,
) with scenarios {
  choice = each("", "--word absent", "--min-count 3", "--top 1")
  var input = "", counted = List<(Int, Int)>()
  for at, line in totals {
    if line is some(total) {
      input.add("a b{at} 2 3 4 {if has_cells { total.value - 9 } else { total.value }}")
      counted.push((at + 1, total.value))
    }

    input.add("\n")
  }

  expected = match counted.first_where(((_, total)) => total != counted[0].1) {
    some((line_number, total)) => warning("standard input", line_number, total, counted[0].1)
    none => ""
  }

  with_tool(() => {
    outcome = run_command("counts {choice} {if has_cells { "--cells" } else { "" }}", input: input)
    expect (outcome.exit_code, outcome.stderr) == (0, expected)
  })
}

test "a ligature counts as its letters, in the text and in --word" with scenarios {
  input = "The ﬁnal score. The final score. The oﬃce staﬀ.\n"
  with_tool(() => {
    expect run_command("text --word {each("ﬁnal", "final")} --format tsv", input: input)
      == CommandResult {
        stdout: header
          + "1\tfinal\tscore\t7.63817\t0.0666667\tattract\t2\t0\t0\t4\n"
          + "2\tthe\tfinal\t3.81909\t0.200000\tattract\t2\t1\t0\t3\n",
      }
  })
}

test "gathered words keep their ligatures" with scenarios {
  input = "ﬁnal score 2 2 2 9\nfinal score 1 1 1 9\n"
  with_tool(() => {
    expect ranked("counts", input) == ["1 ﬁnal score", "2 final score"]
    expect ranked("counts --word ﬁnal", input) == ["1 ﬁnal score"]
  })
}

test "hidden partners aren't listed, but the word that's asked for is never hidden" with scenarios {
  input = "Most of the rain. A lot of rain. Most of the wind.\n"
  with_tool(() => {
    write_file("hide.txt", "of\nthe\ndon't\nu.s.a\n")
    expect run_command("text --hide hide.txt --word Of --format tsv", input: input)
      == CommandResult {
        stdout: header
          + "1\tmost\tof\t5.71563\t0.0833333\tattract\t2\t0\t1\t6\n"
          + "2\tlot\tof\t2.45989\t0.333333\tattract\t1\t0\t2\t6\n"
          + "3\tof\train\t0.308892\t0.583333\tattract\t1\t2\t1\t5\n",
      }
  })
}

test "a hidden word matches however it's typed, and keeps its place in the window" with scenarios {
  input = "Heavy rain. Find the U.S.A. Don't stop. Lots of wind."
  with_tool(() => {
    write_file("hide", "\u{feff}ﬁND\r\n \u{a0}\r\n\u{feff}\t u.s.a \r\nDon’t\r\n\r\nOF\r\nof")
    expect ranked("text --hide hide", input) == ["1 heavy rain"]
    expect ranked("text --hide hide -w 2", input) == ["1 heavy rain", "2 lots wind"]
  })
}

test "counts are hidden by their exact words, and their totals are still compared" with scenarios {
  input = "heavy rain 30 100 200 10000\nof the 400 500 600 9000\n"
    + "out of\treach\t20\t30\t25\t10000\nThe Hague 8 10 9 10000\n"
  with_tool(() => {
    write_file("hide.txt", each("the\nout of\n", "\u{feff} the\t\r\n\r\n->\r\n\u{feff}out of "))
    expect run_command("counts --hide hide.txt --format tsv", input: input) == CommandResult {
      stdout: header
        + "1\theavy\train\t119.618\t1.03688e-27\tattract\t30\t70\t170\t9730\n"
        + "2\tThe\tHague\t113.801\t1.63725e-25\tattract\t8\t2\t1\t9989\n",
      stderr: warning("standard input", 2, 9000, 10000),
    }
  })
}

test "a hidden line of counts is still checked" with scenarios {
  with_tool(() => {
    write_file("hide", "the")
    expect run_command("counts --hide hide", input: "of the 1 1 1 9\nof the 1 1 1 9\n")
      == CommandResult {
        exit_code: 1,
        stderr: "collocate: standard input, line 2: this pair is on an earlier line too\n",
      }
  })
}

fn refusal(list: Str, line_number: Int, entry: Str) -> CommandResult {
  CommandResult {
    exit_code: 1,
    stderr: "collocate: {list}, line {line_number}: "
      + "\"{entry}\" isn't one word with no punctuation around it\n",
  }
}

test "in text, a hidden entry that isn't one word is refused" with scenarios {
  entry = each("rains,", "->", "of the", "u.s.a.")
  with_tool(() => {
    write_file("hide", "a\n\n {entry}\n")
    expect run_command("text --hide hide", input: "Heavy rain.") == refusal("hide", 3, entry)
  })
}

test "nothing is listed if a list is missing or isn't UTF-8" with scenarios {
  command = each("text --hide", "counts --hide", "text --headwords")
  input = "a b 1 1 1 9\nc d 1 1 1 8\n"
  with_tool(() => {
    expect run_command("{command} list", input: input)
      == CommandResult { exit_code: 2, stderr: "collocate: \"list\": no such file or folder\n" }

    write_file("list", concat(["a\n", [u8(0xe9)]]))
    expect run_command("{command} list", input: input)
      == CommandResult { exit_code: 1, stderr: "collocate: list, line 2: this line isn't UTF-8\n" }
  })
}

test "forms count as their headword, for --min-count, --word and --hide too" with scenarios {
  input = "Heavier rains. Heavy rain. High winds. High leaves."
  with_tool(() => {
    write_file("heads", "heavy heavier\nrain rains rained\nleaf leaves\nleave leaves\n")
    write_file("forms", "Rained\nleaf\n")
    write_file("shared", "leaves\n")
    command = "text --headwords heads"
    expect ranked(command, input) == ["1 heavy rain", "2 high leaves", "3 high winds"]
    expect ranked("{command} --min-count 2", input) == ["1 heavy rain"]
    expect ranked("{command} --word RAINED", input) == ["1 heavy rain"]
    expect ranked("{command} --word leaves", input) == ["1 high leaves"]
    expect ranked("{command} --hide forms", input) == ["1 high leaves", "2 high winds"]
    expect ranked("{command} --hide forms --word rains", input) == ["1 heavy rain"]
    expect ranked("{command} --hide shared", input + " Red leaf.")
      == ["1 heavy rain", "2 red leaf", "3 high winds"]
  })
}

test "a line of headwords is refused if any entry isn't one word" with scenarios {
  (line, entry) = each(
    ("rain -> rains,rained", "->"),
    ("rain: rains", "rain:"),
    ("rain\trained rains,", "rains,"),
  )

  with_tool(() => {
    write_file("heads.txt", "heavy heavier\n\n{line}\n")
    expect run_command("text --headwords heads.txt", input: "Heavy rain.\n")
      == refusal("heads.txt", 3, entry)
  })
}

test "headwords whose lines end with just a carriage return are refused" with scenarios {
  with_tool(() => {
    write_file("heads", "heavy heavier\rrain rains\r")
    outcome = run_command("text --headwords heads", input: "Heavy rain.\n")
    expect (outcome.exit_code, outcome.stdout) == (1, "")
  })
}

test "counts can't be grouped" with scenarios {
  with_tool(() => {
    write_file("heads", "rain rains\n")
    outcome = run_command("counts --headwords heads", input: "heavy rains 1 1 1 9\n")
    expect (outcome.exit_code, outcome.stdout) == (2, "")
    expect outcome.stderr.contains("--headwords")
  })
}

const forms_header = header.replace("\n", "\tforms\n")
const weather_heads = "heavy heavier heaviest\nrain rains rained\nwind winds\n"

const weather =
  "Heavy rain fell. Heavier rains came. The heaviest rain, heavy rains, heavier rain. "
    + "Heavy rain! High winds. High winds came.\n"

test "a table shows a pair's three commonest forms, and how many more it has" with scenarios {
  with_tool(() => {
    write_file("heads.txt", weather_heads)
    expect run_command("text --headwords heads.txt --top 3", input: weather) == CommandResult {
      stdout: """
        rank  first  second  log_likelihood     fisher_p  relation  both  first_only  second_only  neither  forms
           1  heavy  rain           19.1214  0.000333000  attract      6           0            0        8  heavy rain 2, heavier rain 1, heavier rains 1, +2
           2  high   wind           11.4833    0.0109890  attract      2           0            0       12  high winds 2
           3  wind   came           4.43233     0.142857  attract      1           0            1       12  winds came 1

        """,
    }
  })
}

test "a table only counts the forms after the third" with scenarios {
  (input, ending) = each(
    ("a é. a z. a b.", "0  a b 1, a z 1, a é 1\n"),
    ("a é. a z. a b. a c. a é.", "0  a é 2, a b 1, a c 1, +1\n"),
  )

  with_tool(() => {
    write_file("heads", "b c z é")
    expect run_command("text --headwords heads", input: input).stdout.ends_with(ending)
  })
}

test "tab-separated values have all the forms" with scenarios {
  command = "text --headwords heads.txt --word RAINED --min-count 3 --format tsv"
  with_tool(() => {
    write_file("heads.txt", weather_heads)
    expect run_command(command, input: weather) == CommandResult {
      stdout: forms_header
        + "1\theavy\train\t19.1214\t0.000333000\tattract\t6\t0\t0\t8\t"
        + "heavy rain 2, heavier rain 1, heavier rains 1, heaviest rain 1, heavy rains 1\n",
    }
  })
}

test "nothing is guessed, however the headwords were typed and saved" with scenarios {
  input = "She found leaves. She ﬁnds leaves. She foun-\nded schools. She left.\n"
  with_tool(() => {
    write_file(
      "heads.txt",
      "\u{feff}leaf leaves\r\nleave\tleaves left\r\n\r\n"
        + "Find found\r\nfound founded\r\nﬁnd  finds finds\r\n",
    )
    expect run_command("text --headwords heads.txt --format tsv", input: input) == CommandResult {
      stdout: forms_header
        + "1\tfind\tleaves\t2.96904\t0.285714\tattract\t1\t0\t1\t5\tfinds leaves 1\n"
        + "2\tfound\tschools\t2.96904\t0.285714\tattract\t1\t1\t0\t5\tfounded schools 1\n"
        + "3\tshe\tfound\t2.83060\t0.285714\tattract\t2\t2\t0\t3\tshe found 1, she founded 1\n"
        + "4\tshe\tfind\t1.24295\t0.571429\tattract\t1\t3\t0\t3\tshe finds 1\n"
        + "5\tshe\tleave\t1.24295\t0.571429\tattract\t1\t3\t0\t3\tshe left 1\n"
        + "6\tfound\tleaves\t0.599161\t0.523810\tattract\t1\t1\t1\t4\tfound leaves 1\n",
    }
  })
}

test "scores and relations go by the merged pairs" with scenarios {
  input = "Stronger rains. Strong tea. Strong tea. Strong tea. "
    + "Heavy rain. Heavier rain. Heavy rain. Rain, rains.\n"
  with_tool(() => {
    write_file("heads.txt", "strong stronger\nrain rains\nheavy heavier\n")
    expect run_command("text --headwords heads.txt --by fisher --format tsv", input: input)
      == CommandResult {
        stdout: forms_header
          + "1\tstrong\ttea\t6.08633\t0.0714286\tattract\t3\t1\t0\t4\tstrong tea 3\n"
          + "2\theavy\train\t3.85490\t0.178571\tattract\t3\t0\t2\t3\theavy rain 2, heavier rain 1\n"
          + "3\train\train\t1.02430\t0.625000\tattract\t1\t0\t4\t3\train rains 1\n"
          + "-\tstrong\train\t-6.08633\t1.00000\tavoid\t1\t3\t4\t0\tstronger rains 1\n",
      }
  })
}

test "hiding a form hides its headword, which is still counted" with scenarios {
  input = "We made a decision. They make the decisions. It was a decision. It is the rule.\n"
  command = "text --headwords heads.txt --hide hide.txt -w 2 --top 3 --format tsv"
  with_tool(() => {
    write_file("heads.txt", "make makes made\ndecision decisions\nbe is was\n")
    write_file("hide.txt", "A\n  the \n\nis\n")
    expect run_command(command, input: input) == CommandResult {
      stdout: forms_header
        + "1\tthey\tmake\t2.50660\t0.194737\tattract\t1\t1\t1\t17\tthey make 1\n"
        + "2\twe\tmake\t2.50660\t0.194737\tattract\t1\t1\t1\t17\twe made 1\n"
        + "3\tmake\tdecision\t0.894670\t0.342621\tattract\t2\t2\t4\t12\t"
        + "made decision 1, make decisions 1\n",
    }
  })
}

test "the forms are shown even with an empty list, or no text" with scenarios {
  with_tool(() => {
    write_file("heads", "")
    expect run_command("text --headwords heads --format tsv", input: "High spirits")
      == CommandResult {
        stdout: forms_header
          + "-\thigh\tspirits\t0\t1.00000\tneutral\t1\t0\t0\t0\thigh spirits 1\n",
      }

    expect run_command("text --headwords heads --format tsv", input: "")
      == CommandResult { stdout: forms_header }
  })
}

test "the words on either side of an aside become neighbours" with scenarios {
  input = "Heavy [sic] rain fell.[12] We had heavy rain [citation needed] and strong wind. "
    + "[Laughs] Strong wind!\n"
  with_tool(() => {
    expect run_command("text --skip-brackets", input: input) == CommandResult {
      stdout: """
        rank  first   second  log_likelihood   fisher_p  relation  both  first_only  second_only  neither
           1  heavy   rain           9.53471  0.0277778  attract      2           0            0        7
           2  strong  wind           9.53471  0.0277778  attract      2           0            0        7
           3  and     strong         6.27898   0.111111  attract      1           0            0        8
           4  had     heavy          6.27898   0.111111  attract      1           0            0        8
           5  we      had            6.27898   0.111111  attract      1           0            0        8
           6  rain    and            3.50639   0.222222  attract      1           1            0        7
           7  rain    fell           3.50639   0.222222  attract      1           1            0        7

        """,
    }
  })
}

test "an aside is counted unless it's asked to be skipped" with scenarios {
  input = "Heavy [sic] rain fell.\n"
  with_tool(() => {
    expect run_command("text --format tsv", input: input) == CommandResult {
      stdout: header
        + "1\theavy\tsic\t3.81909\t0.333333\tattract\t1\t0\t0\t2\n"
        + "2\train\tfell\t3.81909\t0.333333\tattract\t1\t0\t0\t2\n"
        + "3\tsic\train\t3.81909\t0.333333\tattract\t1\t0\t0\t2\n",
    }
  })
}

test "asides nest, separate words and take no place in the window" with scenarios {
  input = "Heavy [see [3] below] rain[12]fell [][a][b] today.\n"
  with_tool(() => {
    expect run_command("text --skip-brackets -w 2 --format tsv", input: input) == CommandResult {
      stdout: header
        + "1\tfell\ttoday\t2.23144\t0.400000\tattract\t1\t0\t1\t3\n"
        + "2\theavy\train\t2.23144\t0.400000\tattract\t1\t1\t0\t3\n"
        + "3\theavy\tfell\t0.138443\t0.700000\tattract\t1\t1\t1\t2\n"
        + "4\train\tfell\t0.138443\t0.700000\tattract\t1\t1\t1\t2\n"
        + "5\train\ttoday\t0.138443\t0.700000\tattract\t1\t1\t1\t2\n",
    }
  })
}

test "a bracket with no match on its line is ordinary punctuation" with scenarios {
  input = "Heavy [see [3] below\nrain] fell (all day) here.\n"
  with_tool(() => {
    expect run_command("text --skip-brackets --format tsv", input: input) == CommandResult {
      stdout: header
        + "1\tall\tday\t5.74163\t0.142857\tattract\t1\t0\t0\t6\n"
        + "2\tbelow\train\t5.74163\t0.142857\tattract\t1\t0\t0\t6\n"
        + "3\tday\there\t5.74163\t0.142857\tattract\t1\t0\t0\t6\n"
        + "4\tfell\tall\t5.74163\t0.142857\tattract\t1\t0\t0\t6\n"
        + "5\theavy\tsee\t5.74163\t0.142857\tattract\t1\t0\t0\t6\n"
        + "6\train\tfell\t5.74163\t0.142857\tattract\t1\t0\t0\t6\n"
        + "7\tsee\tbelow\t5.74163\t0.142857\tattract\t1\t0\t0\t6\n",
    }
  })
}

test "a transcript reads on past a line that has only an aside" with scenarios {
  input = "We had heavy\r\n[laughs]\r\nrain [um]\r\n\r\n[coughs] heavy rain\r\n"
  with_tool(() => {
    expect run_command("text --skip-brackets --format tsv", input: input) == CommandResult {
      stdout: header
        + "1\theavy\train\t5.54518\t0.166667\tattract\t2\t0\t0\t2\n"
        + "2\thad\theavy\t4.49868\t0.250000\tattract\t1\t0\t0\t3\n"
        + "3\twe\thad\t4.49868\t0.250000\tattract\t1\t0\t0\t3\n",
    }
  })
}

test "asides are skipped with --lines, --headwords and --hide" with scenarios {
  input = "The heavier [sic] rains\nheavy rain [heavy rains]\n[edit]\nstrong [1] wind\n"
  command = "text --skip-brackets --lines --headwords heads.txt --hide stop.txt --format tsv"
  with_tool(() => {
    write_file("heads.txt", "heavy heavier\nrain rains\n")
    write_file("stop.txt", "the\n")
    expect run_command(command, input: input) == CommandResult {
      stdout: forms_header
        + "1\theavy\train\t5.54518\t0.166667\tattract\t2\t0\t0\t2\theavier rains 1, heavy rain 1\n"
        + "2\tstrong\twind\t4.49868\t0.250000\tattract\t1\t0\t0\t3\tstrong wind 1\n",
    }
  })
}

test "counts have no asides to skip" with scenarios {
  with_tool(() => {
    outcome = run_command("counts --skip-brackets", input: "heavy rain 3 10 20 100\n")
    expect (outcome.exit_code, outcome.stdout) == (2, "")
    expect outcome.stderr.contains("--skip-brackets")
  })
}

test "asides aren't skipped in the lists" with scenarios {
  option = each("--headwords", "--hide")
  with_tool(() => {
    write_file("list", "[sic]\n")
    expect run_command("text --skip-brackets {option} list") == refusal("list", 1, "[sic]")
  })
}

test "an aside goes on past a broken word, but no word is mended across an aside" with scenarios {
  command = "text --skip-brackets"
  with_tool(() => {
    expect ranked(command, "heavy [cita-\ntion needed] rain") == ["- heavy rain"]
    expect ranked("{command} --lines", "a [b-\nc] d") == ["1 a b", "2 c d"]
    expect ranked(command, "hea-{each("[1]\n", "\n[1]", "\n[1]\n")}vy") == ["- hea vy"]
  })
}

test "a stop inside an aside ends the sentence around it" with scenarios {
  input = "He said \"it rained[.]\" Then we left [laughs.] Heavy [...] rain came. "
    + "Heavy [3.14] rain [see [p. 3] below] fell hard [βροχή]; wind rose.\n"
  with_tool(() => {
    expect run_command("text --skip-brackets --format tsv", input: input) == CommandResult {
      stdout: header
        + "1\tfell\thard\t6.27898\t0.111111\tattract\t1\t0\t0\t8\n"
        + "2\the\tsaid\t6.27898\t0.111111\tattract\t1\t0\t0\t8\n"
        + "3\theavy\train\t6.27898\t0.111111\tattract\t1\t0\t0\t8\n"
        + "4\tit\trained\t6.27898\t0.111111\tattract\t1\t0\t0\t8\n"
        + "5\train\tcame\t6.27898\t0.111111\tattract\t1\t0\t0\t8\n"
        + "6\tsaid\tit\t6.27898\t0.111111\tattract\t1\t0\t0\t8\n"
        + "7\tthen\twe\t6.27898\t0.111111\tattract\t1\t0\t0\t8\n"
        + "8\twe\tleft\t6.27898\t0.111111\tattract\t1\t0\t0\t8\n"
        + "9\twind\trose\t6.27898\t0.111111\tattract\t1\t0\t0\t8\n",
    }
  })
}

test "marks and scripts work inside an aside as they do outside one" with scenarios {
  command = "text --skip-brackets"
  with_tool(() => {
    expect ranked(command, "heavy [{each("see p. 3", "...", "?!")}] rain").is_empty()
    expect ranked(command, "heavy [3.14] rain") == ["- heavy rain"]
    expect ranked(command, "heavy [βροχή]{each("", "\n")}; rain").is_empty()
    expect ranked(command, "βροχή [sic.]; rain").is_empty()
    expect ranked(command, "βροχή [sic.] heavy; rain") == ["- heavy rain"]
  })
}

test "a line is blank or dividing just when it is with its asides left in" with scenarios {
  (line, expected) =
    each(("[]", 1), (" [a] [b] [c] ", 1), ("--- [laughs] ---", 1), ("[...]", 0), ("== [] ==", 0))

  with_tool(() => {
    expect ranked("text --skip-brackets", "heavy\n{line}\nrain").size == expected
  })
}

test "an aside that can't end a sentence counts as an empty one would without the option" (
  passages: List<(Glyph, List<Glyph>?)>,
) with scenarios {
  var full = "so ", emptied = "so "
  for (glyph, inside) in passages {
    if glyph is :opening | :closing { continue }
    full.add(glyph.text)
    emptied.add(glyph.text)
    if glyph is :wrap {
      full.add("so ")  // Emptying an aside mustn't take away a line's only word.
      emptied.add("so ")
    }

    if inside is some(glyphs) {
      skipped =
        without_brackets(glyphs.filter(one => one is not :wrap | :stop | :semicolon | :greek))
      full.add("[{skipped}[1]{skipped}]")
      emptied.add("[]")
    }
  }

  command = "text -w 2 {each("", "--lines")}"
  with_tool(() => {
    expect run_command("{command} --skip-brackets", input: full)
      == run_command(command, input: emptied)
  })
}

fn without_brackets(glyphs: [Glyph]) -> Text {
  glyphs.filter(glyph => glyph is not :opening | :closing).map(glyph => glyph.text).join("")
}

// Returns each pair of words that start with "x" and are in the same sentence.
fn sentence_mates(option: Str, input: Str) -> List<Text> {
  rows = ranked("text --window {input.size + 1} {option}", input)
  pairs = rows.map(row => row.words().list()[1..].join(" "))
  pairs.filter(pair => pair.words().all(word => word.starts_with("x"))).sorted()
}

type FewGlyphs = List<Glyph> where it.size <= 5

test "two words share a sentence with --skip-brackets just when they do without it" (
  passages: List<(FewGlyphs, FewGlyphs, FewGlyphs)>,
) with scenarios {
  var input = "x"
  for at, (before, inside, after) in passages {
    input.add(" {without_brackets(before)}[{without_brackets(inside)}]")
    input.add("{without_brackets(after)} x{at}")
  }

  option = each("", "--lines")
  with_tool(() => {
    expect sentence_mates("{option} --skip-brackets", input) == sentence_mates(option, input)
  })
}

test "a text with no square brackets gives the same list with the option" (
  pieces: List<(Glyph, Text)>,
) with scenarios {
  text = pieces.map(((glyph, other)) => glyph.text + other).join("")
  input = text.replace("[", "(").replace("]", ")")
  with_tool(() => {
    expect run_command("text -w 2 --skip-brackets", input: input)
      == run_command("text -w 2", input: input)
  })
}

test "every list that's given counts" with scenarios {
  command = "text --headwords h1.txt --hide a.txt --headwords h2.txt --hide b.txt --format tsv"
  input = "The heavier rains of May. Heavy rain. Dry leaves.\n"
  with_tool(() => {
    write_file("h1.txt", "rain rains\nleaf leaves")
    write_file("h2.txt", "heavy heavier\nleave leaves\n")
    write_file("a.txt", "the")
    write_file("b.txt", "of\n")
    expect run_command(command, input: input) == CommandResult {
      stdout: forms_header
        + "1\theavy\train\t7.63817\t0.0666667\tattract\t2\t0\t0\t4\theavier rains 1, heavy rain 1\n"
        + "2\tdry\tleaves\t5.40673\t0.166667\tattract\t1\t0\t0\t5\tdry leaves 1\n",
    }
  })
}

test "the first fault in an option's lists is named, with its own file and line" with scenarios {
  (command, option) = each(("text", "--hide"), ("counts", "--hide"), ("text", "--headwords"))
  input = "heavy rain 3 10 20 100\n"
  with_tool(() => {
    write_file("b.txt", "of\n")
    write_file("bad", concat(["a\n", [u8(0xe9)]]))
    later = each("b.txt", "bad")
    expect run_command("{command} {option} missing.txt {option} {later}", input: input)
      == CommandResult {
        exit_code: 2,
        stderr: "collocate: \"missing.txt\": no such file or folder\n",
      }

    expect run_command("{command} {option} b.txt {option} bad {option} missing.txt", input: input)
      == CommandResult { exit_code: 1, stderr: "collocate: bad, line 2: this line isn't UTF-8\n" }
  })
}

test "--word can't be given twice, on either side of either command" with scenarios {
  (command, second) = (each("text", "counts"), each("--word wind", "--word=rain"))
  arguments = each("{command} --word rain {second}", "--word rain {command} {second}")
  with_tool(() => {
    expect run_command(arguments, input: "heavy rain 3 10 20 100\n") == CommandResult {
      exit_code: 2,
      stderr: "collocate: --word: can only be given once (see --help)\n",
    }
  })
}

test "the help says that just the lists can be repeated" with scenarios {
  (command, expected) = each(("", "--hide"), ("counts", "--hide"), ("text", "--hide --headwords"))
  with_tool(() => {
    outcome = run_command("{command} --help")
    expect (outcome.exit_code, outcome.stderr) == (0, "")
    expect outcome.stdout.contains("--word WORD")
    lines = outcome.stdout.lines().filter(line => line.contains("repeated"))
    expect lines.map(line => line.trim().cut(' ').0).join(" ") == expected
  })
}

test "any other option that's given twice keeps its last value" with scenarios {
  (option, first, last) = each(
    ("--top", "1", "2"),
    ("--min-count", "9", "1"),
    ("--window", "3", "2"),
    ("--format", "tsv", "table"),
    ("--by", "fisher", "likelihood"),
  )

  with_tool(() => {
    expect run_command("text {option} {first} {option} {last}", input: "a b c d")
      == run_command("text {option} {last}", input: "a b c d")
  })
}

type Spelling = a | b | c | d | e

// A step in writing a list. With few words, files often disagree about a form's headword.
type ListStep = line(Spelling, Spelling) | next_file(is_from_windows: Bool)

// Saves the list, and returns the options that name its files.
fn save_list(option: Str, steps: [ListStep]) -> Text {
  var files: List<Text> = [""], ending: Str = "\n"
  for step in steps {
    match step {
      :line(word, form) => {
        edit file = files[files.size - 1]
        if file is not "" | "\u{feff}" { file.add(ending) }
        file.add(if option == "headwords" { "{word.name} {form.name}" } else { word.name })
      }
      :next_file(is_from_windows) => {
        files.push(if is_from_windows { "\u{feff}" } else { "" })
        ending = if is_from_windows { "\r\n" } else { "\n" }
      }
    }
  }

  var arguments = ""
  for at, file in files {
    write_file("{option}{at}", file)
    arguments.add(" --{option} {option}{at}")
  }

  arguments
}

test "splitting a list's lines among several files never changes the output" (steps: List<ListStep>)
    with scenarios {
  (command, option) = each(("text", "hide"), ("counts", "hide"), ("text", "headwords"))
  input = Spelling.all.map(word => "{word.name} x 1 1 5 9\n").join("")
  with_tool(() => {
    in_one_file = save_list(option, steps.filter(step => step is :line(_, _)))
    expected = run_command(command + in_one_file, input: input)
    expect expected.exit_code == 0
    expect run_command(command + save_list(option, steps), input: input) == expected
  })
}

test "in text, a --word that isn't one word is refused before any file is read" with scenarios {
  typed = each("U.S.", "rain ", " rain", "heavy rain", "rain,", "\u{a0}rain", "")
  files = each("", "--headwords missing --hide missing missing")
  with_tool(() => {
    expect run_command("text --word {shlex.quote(typed)} {files}", input: "the U.S. army\n")
      == CommandResult {
        exit_code: 2,
        stderr: "collocate: --word: \"{typed}\" isn't one word with no punctuation or space around it\n",
      }
  })
}

test "a whole word is taken even if the text lacks it, and counts take any --word" with scenarios {
  with_tool(() => {
    expect ranked("text --word U.S", "the U.S. army") == ["- the u.s"]
    expect ranked("text --word navy", "the U.S. army").is_empty()

    counts = "the\tU.S.\t1\t1\t1\t9\nheavy rain\tfell\t1\t1\t1\t9\n"
    expect ranked("counts --word U.S.", counts) == ["1 the U.S."]
    expect ranked("counts --word 'heavy rain'", counts) == ["1 heavy rain fell"]
    expect ranked("counts --word ''", counts).is_empty()
  })
}

test "in text, --word takes just what a list does, and no space around it" (glyphs: FewGlyphs)
    with scenarios {
  invisible = each("", "\u{200f}")
  typed = glyphs.filter(glyph => glyph is not :wrap).map(glyph => glyph.text).join("") + invisible
  with_tool(() => {
    write_file("list", typed)
    is_entry = run_command("text --hide list").exit_code == 0
    is_word = is_entry and not typed.is_empty() and not typed.has(' ')
    expect run_command("text --word={shlex.quote(typed)}").exit_code == if is_word { 0 } else { 2 }
  })
}

test "initials after a hyphen or an apostrophe are counted whole" with scenarios {
  input =
    "Sold to non-U.S. firms. Sold to non-U.K. firms. Selon l’O.N.U. It isn't.U.S. firms agree.\n"
  with_tool(() => {
    expect run_command("text --format tsv", input: input) == CommandResult {
      stdout: header
        + "1\tsold\tto\t8.37577\t0.0476190\tattract\t2\t0\t0\t5\n"
        + "2\tfirms\tagree\t5.74163\t0.142857\tattract\t1\t0\t0\t6\n"
        + "3\tit\tisn't\t5.74163\t0.142857\tattract\t1\t0\t0\t6\n"
        + "4\tselon\tl'o.n.u\t5.74163\t0.142857\tattract\t1\t0\t0\t6\n"
        + "5\tto\tnon-u.k\t2.96904\t0.285714\tattract\t1\t1\t0\t5\n"
        + "6\tto\tnon-u.s\t2.96904\t0.285714\tattract\t1\t1\t0\t5\n",
    }
  })
}

test "--word and both lists take initials after a hyphen or an apostrophe" with scenarios {
  command = "text --word non-U.S --headwords heads.txt --hide hide.txt --format tsv"
  input = "Many non-U.S. firms. The non-U.S. firms. Many non-U.K. firms. Selon l'O.N.U.\n"
  with_tool(() => {
    write_file("heads.txt", "non-u.s non-u.k\n")
    write_file("hide.txt", "the\nl'o.n.u\n")
    expect run_command(command, input: input) == CommandResult {
      stdout: forms_header
        + "1\tmany\tnon-u.s\t1.72609\t0.500000\tattract\t2\t0\t1\t1\tmany non-u.k 1, many non-u.s 1\n",
    }
  })
}

type Passage = List<(Glyph, Text?)> where it.size <= 12

test "every word that text lists is found by --word and by both lists, just as it's listed" (
  passage: Passage,
) with scenarios {
  text = passage.map(((glyph, other)) => glyph.text + (other else "")).join("")
  input = "and so {text}{each("a", "-U.S.", " l’É.U.")}"
  with_tool(() => {
    rows = ranked("text", input)
    words = Set.of(rows.flat_map(row => row.split(' ').list()[1..].map(word => "{word}"))).keys()
    for word in words {
      expect not ranked("text --word {shlex.quote(word)}", input).is_empty()
    }

    write_file("hide", words.join("\n"))
    expect ranked("text --hide hide", input).is_empty()

    write_file("heads", "all {words.join(" ")}")
    expect ranked("text --headwords heads", input) == ["- all all"]
  })
}

test "a sentence ends at the typed Bengali stop, and at the Arabic end of a verse" with scenarios {
  input = "আজ বৃষ্টি\u{9f7} কাল রোদ\u{9f7} heavy rain\u{6dd}strong wind \u{6dd} heavy rain\n"
  with_tool(() => {
    expect run_command("text --format tsv", input: input) == CommandResult {
      stdout: header
        + "1\theavy\train\t6.73012\t0.100000\tattract\t2\t0\t0\t3\n"
        + "2\tstrong\twind\t5.00402\t0.200000\tattract\t1\t0\t0\t4\n"
        + "3\tআজ\tবৃষ্টি\t5.00402\t0.200000\tattract\t1\t0\t0\t4\n"
        + "4\tকাল\tরোদ\t5.00402\t0.200000\tattract\t1\t0\t0\t4\n",
    }
  })
}
