// Scoring gathered counts, refusing bad ones, and warning of totals that disagree.
import server/scenarios { CommandResult, run_command, write_file }
import ../main { header, ranked, warning, with_tool }

test "gathered counts are scored and ranked" with scenarios {
  with_tool(() => {
    write_file("in", "strong rain 0 5 5 10\r\nheavy rain 8 10 20 100\r\n")
    expect run_command("counts in --format tsv") == CommandResult {
      stdout: header
        + "1\theavy\train\t19.3910\t2.37827e-5\tattract\t8\t2\t12\t78\n"
        + "-\tstrong\train\t-13.8629\t1.00000\tavoid\t0\t5\t5\t0\n",
      stderr: warning("in", 2, 100, 10),
    }
  })
}

test "a table lines up counts in the billions, with partners first and avoiders last"
    with scenarios {
  input = "the of 0 500000000 400000000 8000000000\n"
    + "blue table 25 400000 500000 8000000000\n"
    + "heavy rain 45000 900000 1500000 8000000000\n"
    + "hocus pocus 700 700 700 8000000000\n"
    + "strong rain 120 2000000 1500000 8000000000\n"
  with_tool(() => {
    expect run_command("counts", input: input) == CommandResult {
      stdout: """
        rank  first   second  log_likelihood        fisher_p  relation   both  first_only  second_only     neither
           1  heavy   rain            416703  2.53352e-90489  attract   45000      855000      1455000  7997645000
           2  hocus   pocus          24152.3   1.66419e-5243  attract     700           0            0  7999999300
           -  blue    table                0        0.526606  neutral      25      399975       499975  7999100025
           -  strong  rain          -236.612         1.00000  avoid       120     1999880      1499880  7996500120
           -  the     of          -5.30119e7         1.00000  avoid         0   500000000    400000000  7100000000

        """,
    }
  })
}

test "cells are scored and ranked, even for a word that was never seen" with scenarios {
  input = "rare pair 1 0 0 399\ncommon pair 120 80 88 112\nunseen word 0 0 30 370\n"
  with_tool(() => {
    expect run_command("counts --cells --by fisher --format tsv", input: input) == CommandResult {
      stdout: header
        + "1\tcommon\tpair\t10.3010\t0.000941366\tattract\t120\t80\t88\t112\n"
        + "2\trare\tpair\t13.9804\t0.00250000\tattract\t1\t0\t0\t399\n"
        + "-\tunseen\tword\t0\t1.00000\tneutral\t0\t0\t30\t370\n",
    }
  })
}

test "either score can order the list" with scenarios {
  input = "rare pair 1 0 0 99\ncommon pair 120 80 88 112\n"
  stderr = warning("standard input", 2, 400, 100)
  with_tool(() => {
    expect ranked("counts --cells", input, stderr) == ["1 rare pair", "2 common pair"]
    expect ranked("counts --cells - --by fisher", input, stderr) == ["1 common pair", "2 rare pair"]
    expect ranked("counts --cells --by fisher --top 1", input, stderr) == ["1 common pair"]
  })
}

test "gathered words keep their spelling" with scenarios {
  input = "Polish people 2 2 2 9\npolish shoes 1 1 1 9\n"
  with_tool(() => {
    expect ranked("counts --word Polish", input) == ["1 Polish people"]
  })
}

test "gathered words keep their ligatures" with scenarios {
  input = "ﬁnal score 2 2 2 9\nfinal score 1 1 1 9\n"
  with_tool(() => {
    expect ranked("counts", input) == ["1 ﬁnal score", "2 final score"]
    expect ranked("counts --word ﬁnal", input) == ["1 ﬁnal score"]
  })
}

test "a bad line is named, and nothing is ranked" with scenarios {
  with_tool(() => {
    expect run_command("counts", input: "a b 1 1 1 1\n\na b 1 1 1 1\n") == CommandResult {
      exit_code: 1,
      stderr: "collocate: standard input, line 3: this pair is on an earlier line too\n",
    }

    write_file("latin1", [u8(0xe9)])
    expect run_command("counts latin1") == CommandResult {
      exit_code: 1,
      stderr: "collocate: latin1, line 1: this line isn't UTF-8\n",
    }
  })
}

test "counts that can't be true are refused, even if the options would hide them" with scenarios {
  (layout, line, reason) = each(
    ("", "c d 1 2 3", "expected FIRST SECOND BOTH FIRST_TOTAL SECOND_TOTAL TOTAL"),
    ("", "c d -1 2 3 9", "\"-1\" isn't a whole number from 0 to 9223372036854775807"),
    (
      "",
      "c d 1 6 5 9",
      "these counts can't all be true: BOTH can't be above either word's total, "
        + "and FIRST_TOTAL + SECOND_TOTAL - BOTH can't be above TOTAL",
    ),
    (
      "--cells",
      "c d 1 0 0 9223372036854775807",
      "the cells add up to more than 9223372036854775807",
    ),
  )

  with_tool(() => {
    expect run_command("counts --word a {layout}", input: "a b 1 1 1 1\n{line}\n")
      == CommandResult { exit_code: 1, stderr: "collocate: standard input, line 2: {reason}\n" }
  })
}

test "a line that --word would leave out is refused under its own number" with scenarios {
  with_tool(() => {
    outcome = run_command(
      "counts --word rain",
      input: "heavy rain 8 10 20 100\n\nstrong wind 1 60 50 100\n",
    )
    expect (outcome.exit_code, outcome.stdout) == (1, "")
    expect outcome.stderr.contains("line 3: these counts can't all be true")
  })
}

test "a pair is a repeat only if it has the same order and the same case" with scenarios {
  input = "heavy rain 8 10 20 100\nrain heavy 1 20 10 100\nHeavy rain 2 5 20 100\nheavy rain 8 10 20 100\n"
  with_tool(() => {
    expect run_command("counts", input: input) == CommandResult {
      exit_code: 1,
      stderr: "collocate: standard input, line 4: this pair is on an earlier line too\n",
    }
  })
}

test "counts that were cut off are listed with a warning" with scenarios {
  input = "heavy rain 30 1000 2000 1000000\n\nstrong wind 40 1000 2000 10000"
  with_tool(() => {
    expect run_command("counts --format tsv", input: input) == CommandResult {
      stdout: header
        + "1\theavy\train\t107.671\t3.29772e-25\tattract\t30\t970\t1970\t997030\n"
        + "-\tstrong\twind\t-238.703\t1.00000\tavoid\t40\t960\t1960\t7040\n",
      stderr: warning("standard input", 3, 10000, 1000000),
    }
  })
}

test "cells are added up and compared, even on a line that isn't listed" with scenarios {
  with_tool(() => {
    write_file("in", "heavy rain 8 2 2 88\nlight rain 3 7 7 83\nstrong wind 5 5 5 86\n")
    expect run_command("counts in --cells --word rain --format tsv") == CommandResult {
      stdout: header
        + "1\theavy\train\t35.8267\t1.04635e-8\tattract\t8\t2\t2\t88\n"
        + "2\tlight\train\t3.60385\t0.0600186\tattract\t3\t7\t7\t83\n",
      stderr: warning("in", 3, 101, 100),
    }
  })
}

test "if a line is refused, there's no warning about the totals above it" with scenarios {
  with_tool(() => {
    expect run_command("counts", input: "a b 1 1 1 9\nc d 1 1 1 8\na b 1 1 1 7\n")
      == CommandResult {
        exit_code: 1,
        stderr: "collocate: standard input, line 3: this pair is on an earlier line too\n",
      }
  })
}

// The two largest are the same number as floats.
table Total | value: Int {
  small     | 9
  large     | 9223372036854775806
  largest   | 9223372036854775807
}

test "one warning names the first total that differs, and otherwise there's none" (
  totals: List<Total?>,
  has_cells: Bool,
) with scenarios {
  choice = each("", "--word absent", "--min-count 3", "--top 1")
  var input = "", counted = List<(Int, Int)>()
  for at, line in totals {
    if line is some(total) {
      input.add("a b{at} 2 3 4 {if has_cells { total.value - 9 } else { total.value }}")
      counted.push((at + 1, total.value))
    }

    input.add("\n")
  }

  expected = match counted.first_where(((_, total)) => total != counted[0].1) {
    some((line_number, total)) => warning("standard input", line_number, total, counted[0].1)
    none => ""
  }

  with_tool(() => {
    outcome = run_command("counts {choice} {if has_cells { "--cells" } else { "" }}", input: input)
    expect (outcome.exit_code, outcome.stderr) == (0, expected)
  })
}
