// Words that are broken by a hyphen at the end of a line.
import server/scenarios { CommandResult, run_command, write_file }
import ../main { Glyph, header, ranked, with_tool }

const hyphens: List<Char> = (
  "-\u{2010}\u{2011}\u{ad}\u{fe63}\u{ff0d}\u{2e17}\u{2e1a}\u{2e40}\u{2e5d}"
    + "\u{58a}\u{5be}\u{1400}\u{1806}\u{30a0}\u{10d6e}\u{10ead}"
).char_list()

const line_breaks: List<Text> = ["\n", "\r\n", " \t\n", "\n\t ", " \r\n "]

test "a word that's broken at a line's end is counted whole" with scenarios {
  input = "Hea-\nvy rain fell. We had hea\u{2010} \r\n\tvy r\u{ad}\nai-\nn. A well-\nknown fact.\n"
  with_tool(() => {
    expect ranked("text", "hea-\nvy rain") == ["- heavy rain"]
    expect run_command("text --format tsv", input: input) == CommandResult {
      stdout: header
        + "1\theavy\train\t8.37577\t0.0476190\tattract\t2\t0\t0\t5\n"
        + "2\ta\twellknown\t5.74163\t0.142857\tattract\t1\t0\t0\t6\n"
        + "3\thad\theavy\t5.74163\t0.142857\tattract\t1\t0\t0\t6\n"
        + "4\train\tfell\t5.74163\t0.142857\tattract\t1\t0\t0\t6\n"
        + "5\twe\thad\t5.74163\t0.142857\tattract\t1\t0\t0\t6\n"
        + "6\twellknown\tfact\t5.74163\t0.142857\tattract\t1\t0\t0\t6\n",
    }
  })
}

test "every kind of hyphen breaks a word" with scenarios {
  input = "hea{each(hyphens)}{each(line_breaks)}vy rain"
  with_tool(() => { expect ranked("text", input) == ["- heavy rain"] })
}

test "a hyphen at a line's end joins nothing unless it's between two letters" with scenarios {
  input = "pages 10-\nff\n\nwait--\nnow\n\nstop -\nhere\n\nsome-\n\nthing new-\n(old)\n"
  with_tool(() => {
    expect run_command("text --format tsv", input: input) == CommandResult {
      stdout: header
        + "1\t10\tff\t5.40673\t0.166667\tattract\t1\t0\t0\t5\n"
        + "2\tnew\told\t5.40673\t0.166667\tattract\t1\t0\t0\t5\n"
        + "3\tpages\t10\t5.40673\t0.166667\tattract\t1\t0\t0\t5\n"
        + "4\tstop\there\t5.40673\t0.166667\tattract\t1\t0\t0\t5\n"
        + "5\tthing\tnew\t5.40673\t0.166667\tattract\t1\t0\t0\t5\n"
        + "6\twait\tnow\t5.40673\t0.166667\tattract\t1\t0\t0\t5\n",
    }
  })
}

test "no word is joined with --lines, or across files" with scenarios {
  apart = CommandResult {
    stdout: header
      + "1\tvery\thea\t2.77259\t0.500000\tattract\t1\t0\t0\t1\n"
      + "2\tvy\train\t2.77259\t0.500000\tattract\t1\t0\t0\t1\n",
  }

  with_tool(() => {
    write_file("a.txt", "very hea-\nvy rain\n")
    expect run_command("text --lines --format tsv a.txt") == apart

    write_file("start", "very hea-{each("", "\n")}")
    expect run_command("text --format tsv start -", input: "vy rain\n") == apart
  })
}

test "a bad line keeps its number after a broken word" with scenarios {
  with_tool(() => {
    write_file("in", concat(["hea-\nvy r-\nai-\n", [u8(0xe9)]]))
    expect run_command("text in")
      == CommandResult { exit_code: 1, stderr: "collocate: in, line 4: this line isn't UTF-8\n" }
  })
}

test "breaking words between their letters never changes the list" (glyphs: List<(Glyph, u8?)>)
    with scenarios {
  var whole = "so ", broken = "so ", is_after_letter = false
  for (glyph, style) in glyphs {
    if is_after_letter and glyph.is_letter and style is some(number) {
      broken.push_char(hyphens[number % hyphens.size])
      broken.add(line_breaks[number % line_breaks.size])
    }

    whole.add(glyph.text)
    broken.add(glyph.text)
    is_after_letter = glyph.is_letter
  }

  command = each("text -w 2", "text -w 2 --skip-brackets")
  with_tool(() => {
    expect run_command(command, input: broken) == run_command(command, input: whole)
  })
}

// A word runs on across a line break just when each of the four parts around it is a joining one.
const joining_ends: List<Text> = ["b", "Я", "e\u{301}", "1b"]

const other_ends: List<Text> = [
  "1",
  "1\u{301}",
  "Ⅷ",
  "b ",
  "b-",
  "b\u{ad}",
  "b.",
  "b\r",
  "bʼ",
  "b\n",
]

const joining_marks: List<Text> = ["-", "\u{ad}", "\u{2011}"]
const other_marks: List<Text> = ["_", "–", "—", "-.", "-\u{c}", "-\u{a0}"]
const joining_gaps: List<Text> = ["\n", " \t\r\n\t "]

const other_gaps: List<Text> = [
  "\n\n",
  "\n \t\n",
  "\n,\n",
  "\n---\n",
  "\n\u{c}",
  "\r\r\n",
  "\n\u{2029}",
]

const joining_starts: List<Text> = ["c", "Я"]
const other_starts: List<Text> = ["1", "(c", "-c", ".c", "\u{301}c", "ʼc"]

test "lines are joined at one hyphen between two letters, and never elsewhere" with scenarios {
  mark = each(joining_marks + other_marks)

  // Each case has its own sentence and its own words, so no mistake can make up for another.
  var input = "", expected = "", number = 0
  for end in joining_ends + other_ends {
    for gap in joining_gaps + other_gaps {
      for start in joining_starts + other_starts {
        number += 1
        (before, after) = ("so x{number}a{end}", "{start}d{number} fell. ")
        is_broken = joining_ends.has(end)
          and joining_marks.has(mark)
          and joining_gaps.has(gap)
          and joining_starts.has(start)
        input.add(before + mark + gap + after)

        // A comma keeps the lines apart, and changes nothing else.
        expected.add(if is_broken { before + after } else { "{before}{mark}{gap},{after}" })
      }
    }
  }

  with_tool(() => { expect ranked("text", input) == ranked("text", expected) })
}
