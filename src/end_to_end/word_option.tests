// Which values `--word` takes, and that it agrees with the lists about what a word is.
import shlex
import server/scenarios { CommandResult, run_command, write_file }
import ../main { FewGlyphs, Glyph, forms_header, ranked, with_tool }

test "a whole word is taken even if the text lacks it, and counts take any --word" with scenarios {
  with_tool(() => {
    expect ranked("text --word U.S", "the U.S. army") == ["- the u.s"]
    expect ranked("text --word navy", "the U.S. army").is_empty()

    counts = "the\tU.S.\t1\t1\t1\t9\nheavy rain\tfell\t1\t1\t1\t9\n"
    expect ranked("counts --word U.S.", counts) == ["1 the U.S."]
    expect ranked("counts --word 'heavy rain'", counts) == ["1 heavy rain fell"]
    expect ranked("counts --word ''", counts).is_empty()
  })
}

test "in text, a --word that isn't one word is refused before any file is read" with scenarios {
  typed = each("U.S.", "rain ", " rain", "heavy rain", "rain,", "\u{a0}rain", "")
  files = each("", "--headwords missing --hide missing missing")
  with_tool(() => {
    expect run_command("text --word {shlex.quote(typed)} {files}", input: "the U.S. army\n")
      == CommandResult {
        exit_code: 2,
        stderr: "collocate: --word: \"{typed}\" isn't one word with no punctuation or space around it\n",
      }
  })
}

test "--word can't be given twice, on either side of either command" with scenarios {
  (command, second) = (each("text", "counts"), each("--word wind", "--word=rain"))
  arguments = each("{command} --word rain {second}", "--word rain {command} {second}")
  with_tool(() => {
    expect run_command(arguments, input: "heavy rain 3 10 20 100\n") == CommandResult {
      exit_code: 2,
      stderr: "collocate: --word: can only be given once (see --help)\n",
    }
  })
}

test "--word and both lists take initials after a hyphen or an apostrophe" with scenarios {
  command = "text --word non-U.S --headwords heads.txt --hide hide.txt --format tsv"
  input = "Many non-U.S. firms. The non-U.S. firms. Many non-U.K. firms. Selon l'O.N.U.\n"
  with_tool(() => {
    write_file("heads.txt", "non-u.s non-u.k\n")
    write_file("hide.txt", "the\nl'o.n.u\n")
    expect run_command(command, input: input) == CommandResult {
      stdout: forms_header
        + "1\tmany\tnon-u.s\t1.72609\t0.500000\tattract\t2\t0\t1\t1\tmany non-u.k 1, many non-u.s 1\n",
    }
  })
}

test "in text, --word takes just what a list does, and no space around it" (glyphs: FewGlyphs)
    with scenarios {
  invisible = each("", "\u{200f}")
  typed = glyphs.filter(glyph => glyph is not :wrap).map(glyph => glyph.text).join("") + invisible
  with_tool(() => {
    write_file("list", typed)
    is_entry = run_command("text --hide list").exit_code == 0
    is_word = is_entry and not typed.is_empty() and not typed.has(' ')
    expect run_command("text --word={shlex.quote(typed)}").exit_code == if is_word { 0 } else { 2 }
  })
}

type Passage = List<(Glyph, Text?)> where it.size <= 12

test "every word that text lists is found by --word and by both lists, just as it's listed" (
  passage: Passage,
) with scenarios {
  text = passage.map(((glyph, other)) => glyph.text + (other else "")).join("")
  input = "and so {text}{each("a", "-U.S.", " l’É.U.")}"
  with_tool(() => {
    rows = ranked("text", input)
    words = Set.of(rows.flat_map(row => row.split(' ').list()[1..].map(word => "{word}"))).keys()
    for word in words {
      expect not ranked("text --word {shlex.quote(word)}", input).is_empty()
    }

    write_file("hide", words.join("\n"))
    expect ranked("text --hide hide", input).is_empty()

    write_file("heads", "all {words.join(" ")}")
    expect ranked("text --headwords heads", input) == ["- all all"]
  })
}
