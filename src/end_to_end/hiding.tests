// Hiding words with `--hide`.
import server/scenarios { CommandResult, run_command, write_file }
import ../main { header, ranked, warning, with_tool }

test "hidden partners aren't listed, but the word that's asked for is never hidden" with scenarios {
  input = "Most of the rain. A lot of rain. Most of the wind.\n"
  with_tool(() => {
    write_file("hide.txt", "of\nthe\ndon't\nu.s.a\n")
    expect run_command("text --hide hide.txt --word Of --format tsv", input: input)
      == CommandResult {
        stdout: header
          + "1\tmost\tof\t5.71563\t0.0833333\tattract\t2\t0\t1\t6\n"
          + "2\tlot\tof\t2.45989\t0.333333\tattract\t1\t0\t2\t6\n"
          + "3\tof\train\t0.308892\t0.583333\tattract\t1\t2\t1\t5\n",
      }
  })
}

test "a hidden word matches however it's typed, and keeps its place in the window" with scenarios {
  input = "Heavy rain. Find the U.S.A. Don't stop. Lots of wind."
  with_tool(() => {
    write_file("hide", "\u{feff}ﬁND\r\n \u{a0}\r\n\u{feff}\t u.s.a \r\nDon’t\r\n\r\nOF\r\nof")
    expect ranked("text --hide hide", input) == ["1 heavy rain"]
    expect ranked("text --hide hide -w 2", input) == ["1 heavy rain", "2 lots wind"]
  })
}

test "counts are hidden by their exact words, and their totals are still compared" with scenarios {
  input = "heavy rain 30 100 200 10000\nof the 400 500 600 9000\n"
    + "out of\treach\t20\t30\t25\t10000\nThe Hague 8 10 9 10000\n"
  with_tool(() => {
    write_file("hide.txt", each("the\nout of\n", "\u{feff} the\t\r\n\r\n->\r\n\u{feff}out of "))
    expect run_command("counts --hide hide.txt --format tsv", input: input) == CommandResult {
      stdout: header
        + "1\theavy\train\t119.618\t1.03688e-27\tattract\t30\t70\t170\t9730\n"
        + "2\tThe\tHague\t113.801\t1.63725e-25\tattract\t8\t2\t1\t9989\n",
      stderr: warning("standard input", 2, 9000, 10000),
    }
  })
}

test "a hidden line of counts is still checked" with scenarios {
  with_tool(() => {
    write_file("hide", "the")
    expect run_command("counts --hide hide", input: "of the 1 1 1 9\nof the 1 1 1 9\n")
      == CommandResult {
        exit_code: 1,
        stderr: "collocate: standard input, line 2: this pair is on an earlier line too\n",
      }
  })
}
