// Counting text: its windows, the ends of its sentences and its words.
import server/scenarios { CommandResult, run_command, write_file }
import ../main { header, ranked, with_tool }

test "text is counted, scored and ranked" with scenarios {
  with_tool(() => {
    expect run_command("text --format tsv", input: "Heavy rain. Heavy\nrain! Light wind")
      == CommandResult {
        stdout: header
          + "1\theavy\train\t3.81909\t0.333333\tattract\t2\t0\t0\t1\n"
          + "2\tlight\twind\t3.81909\t0.333333\tattract\t1\t0\t0\t2\n",
      }

    expect run_command("text --format tsv", input: "") == CommandResult { stdout: header }
  })
}

test "an empty text gives a table with just its heading" with scenarios {
  with_tool(() => {
    expect run_command("text") == CommandResult {
      stdout: """
        rank  first  second  log_likelihood  fisher_p  relation  both  first_only  second_only  neither

        """,
    }
  })
}

test "the window can be widened, but not past a sentence" with scenarios {
  with_tool(() => {
    expect ranked("text", "a b c. d") == ["1 a b", "2 b c"]
    expect ranked("text --window 9", "a b c. d") == ["1 a b", "2 b c", "- a c"]
    expect run_command("text --window 0").exit_code == 2
  })
}

test "a sentence ends with its file, and with its line if that's asked for" with scenarios {
  with_tool(() => {
    write_file("one", "a b")
    expect ranked("text one -", "c d") == ["1 a b", "2 c d"]
    expect ranked("text --lines", "a b\nc d") == ["1 a b", "2 c d"]
    expect ranked("text", "a b\nc d") == ["1 a b", "2 b c", "3 c d"]
  })
}

test "a dividing line ends a sentence, and a lone mark or two doesn't" with scenarios {
  with_tool(() => {
    write_file(
      "a.txt",
      "Weather report\n=====\nHeavy rain\n * * *\nStrong\n,\ncold\n--\nwind and hea-\n",
    )
    write_file("b.txt", "vy rain\n")
    expect run_command("text --format tsv a.txt b.txt") == CommandResult {
      stdout: header
        + "1\tand\thea\t5.74163\t0.142857\tattract\t1\t0\t0\t6\n"
        + "2\tcold\twind\t5.74163\t0.142857\tattract\t1\t0\t0\t6\n"
        + "3\tstrong\tcold\t5.74163\t0.142857\tattract\t1\t0\t0\t6\n"
        + "4\tweather\treport\t5.74163\t0.142857\tattract\t1\t0\t0\t6\n"
        + "5\twind\tand\t5.74163\t0.142857\tattract\t1\t0\t0\t6\n"
        + "6\theavy\train\t2.96904\t0.285714\tattract\t1\t0\t1\t5\n"
        + "7\tvy\train\t2.96904\t0.285714\tattract\t1\t0\t1\t5\n",
    }
  })
}

test "a Greek question ends its sentence, even if it began on an earlier line" with scenarios {
  with_tool(() => {
    expect ranked("text", "Έχεις\nLinux; Ναι") == ["- έχεις linux"]

    // Once that sentence has ended, a semicolon is just a semicolon again.
    write_file("greek", "Ναι")
    expect ranked("text greek -", "rain; wind") == ["- rain wind"]
    expect ranked("text --lines", "Ναι\nrain; wind") == ["- rain wind"]
    expect ranked("text", "Ναι\n\nrain; wind") == ["- rain wind"]
  })
}

test "a sentence ends at the typed Bengali stop, and at the Arabic end of a verse" with scenarios {
  input = "আজ বৃষ্টি\u{9f7} কাল রোদ\u{9f7} heavy rain\u{6dd}strong wind \u{6dd} heavy rain\n"
  with_tool(() => {
    expect run_command("text --format tsv", input: input) == CommandResult {
      stdout: header
        + "1\theavy\train\t6.73012\t0.100000\tattract\t2\t0\t0\t3\n"
        + "2\tstrong\twind\t5.00402\t0.200000\tattract\t1\t0\t0\t4\n"
        + "3\tআজ\tবৃষ্টি\t5.00402\t0.200000\tattract\t1\t0\t0\t4\n"
        + "4\tকাল\tরোদ\t5.00402\t0.200000\tattract\t1\t0\t0\t4\n",
    }
  })
}

test "one text may mix scripts, stops and spellings" with scenarios {
  input = "Έχεις\nLinux; Ναι. It rained; we left. वह आया| बारिश हुई. "
    + "Don’t go. DON'T GO. İyi café. iyi cafe\u{301}.\n"
  with_tool(() => {
    expect run_command("text --format tsv", input: input) == CommandResult {
      stdout: header
        + "1\tdon't\tgo\t10.0080\t0.0222222\tattract\t2\t0\t0\t8\n"
        + "2\tiyi\tcafé\t10.0080\t0.0222222\tattract\t2\t0\t0\t8\n"
        + "3\tit\trained\t6.50166\t0.100000\tattract\t1\t0\t0\t9\n"
        + "4\trained\twe\t6.50166\t0.100000\tattract\t1\t0\t0\t9\n"
        + "5\twe\tleft\t6.50166\t0.100000\tattract\t1\t0\t0\t9\n"
        + "6\tέχεις\tlinux\t6.50166\t0.100000\tattract\t1\t0\t0\t9\n"
        + "7\tबारिश\tहुई\t6.50166\t0.100000\tattract\t1\t0\t0\t9\n"
        + "8\tवह\tआया\t6.50166\t0.100000\tattract\t1\t0\t0\t9\n",
    }
  })
}

test "initials after a hyphen or an apostrophe are counted whole" with scenarios {
  input =
    "Sold to non-U.S. firms. Sold to non-U.K. firms. Selon l’O.N.U. It isn't.U.S. firms agree.\n"
  with_tool(() => {
    expect run_command("text --format tsv", input: input) == CommandResult {
      stdout: header
        + "1\tsold\tto\t8.37577\t0.0476190\tattract\t2\t0\t0\t5\n"
        + "2\tfirms\tagree\t5.74163\t0.142857\tattract\t1\t0\t0\t6\n"
        + "3\tit\tisn't\t5.74163\t0.142857\tattract\t1\t0\t0\t6\n"
        + "4\tselon\tl'o.n.u\t5.74163\t0.142857\tattract\t1\t0\t0\t6\n"
        + "5\tto\tnon-u.k\t2.96904\t0.285714\tattract\t1\t1\t0\t5\n"
        + "6\tto\tnon-u.s\t2.96904\t0.285714\tattract\t1\t1\t0\t5\n",
    }
  })
}

test "a ligature counts as its letters, in the text and in --word" with scenarios {
  input = "The ﬁnal score. The final score. The oﬃce staﬀ.\n"
  with_tool(() => {
    expect run_command("text --word {each("ﬁnal", "final")} --format tsv", input: input)
      == CommandResult {
        stdout: header
          + "1\tfinal\tscore\t7.63817\t0.0666667\tattract\t2\t0\t0\t4\n"
          + "2\tthe\tfinal\t3.81909\t0.200000\tattract\t2\t1\t0\t3\n",
      }
  })
}
