// Grouping forms with `--headwords`, and showing them.
import server/scenarios { CommandResult, run_command, write_file }
import ../main { forms_header, ranked, with_tool }

const weather_heads = "heavy heavier heaviest\nrain rains rained\nwind winds\n"

const weather =
  "Heavy rain fell. Heavier rains came. The heaviest rain, heavy rains, heavier rain. "
    + "Heavy rain! High winds. High winds came.\n"

test "forms count as their headword, for --min-count, --word and --hide too" with scenarios {
  input = "Heavier rains. Heavy rain. High winds. High leaves."
  with_tool(() => {
    write_file("heads", "heavy heavier\nrain rains rained\nleaf leaves\nleave leaves\n")
    write_file("forms", "Rained\nleaf\n")
    write_file("shared", "leaves\n")
    command = "text --headwords heads"
    expect ranked(command, input) == ["1 heavy rain", "2 high leaves", "3 high winds"]
    expect ranked("{command} --min-count 2", input) == ["1 heavy rain"]
    expect ranked("{command} --word RAINED", input) == ["1 heavy rain"]
    expect ranked("{command} --word leaves", input) == ["1 high leaves"]
    expect ranked("{command} --hide forms", input) == ["1 high leaves", "2 high winds"]
    expect ranked("{command} --hide forms --word rains", input) == ["1 heavy rain"]
    expect ranked("{command} --hide shared", input + " Red leaf.")
      == ["1 heavy rain", "2 red leaf", "3 high winds"]
  })
}

test "no form's headword is guessed, however the list was typed and saved" with scenarios {
  input = "She found leaves. She ﬁnds leaves. She foun-\nded schools. She left.\n"
  with_tool(() => {
    write_file(
      "heads.txt",
      "\u{feff}leaf leaves\r\nleave\tleaves left\r\n\r\n"
        + "Find found\r\nfound founded\r\nﬁnd  finds finds\r\n",
    )
    expect run_command("text --headwords heads.txt --format tsv", input: input) == CommandResult {
      stdout: forms_header
        + "1\tfind\tleaves\t2.96904\t0.285714\tattract\t1\t0\t1\t5\tfinds leaves 1\n"
        + "2\tfound\tschools\t2.96904\t0.285714\tattract\t1\t1\t0\t5\tfounded schools 1\n"
        + "3\tshe\tfound\t2.83060\t0.285714\tattract\t2\t2\t0\t3\tshe found 1, she founded 1\n"
        + "4\tshe\tfind\t1.24295\t0.571429\tattract\t1\t3\t0\t3\tshe finds 1\n"
        + "5\tshe\tleave\t1.24295\t0.571429\tattract\t1\t3\t0\t3\tshe left 1\n"
        + "6\tfound\tleaves\t0.599161\t0.523810\tattract\t1\t1\t1\t4\tfound leaves 1\n",
    }
  })
}

test "scores and relations go by the merged pairs" with scenarios {
  input = "Stronger rains. Strong tea. Strong tea. Strong tea. "
    + "Heavy rain. Heavier rain. Heavy rain. Rain, rains.\n"
  with_tool(() => {
    write_file("heads.txt", "strong stronger\nrain rains\nheavy heavier\n")
    expect run_command("text --headwords heads.txt --by fisher --format tsv", input: input)
      == CommandResult {
        stdout: forms_header
          + "1\tstrong\ttea\t6.08633\t0.0714286\tattract\t3\t1\t0\t4\tstrong tea 3\n"
          + "2\theavy\train\t3.85490\t0.178571\tattract\t3\t0\t2\t3\theavy rain 2, heavier rain 1\n"
          + "3\train\train\t1.02430\t0.625000\tattract\t1\t0\t4\t3\train rains 1\n"
          + "-\tstrong\train\t-6.08633\t1.00000\tavoid\t1\t3\t4\t0\tstronger rains 1\n",
      }
  })
}

test "hiding a form hides its headword, which is still counted" with scenarios {
  input = "We made a decision. They make the decisions. It was a decision. It is the rule.\n"
  command = "text --headwords heads.txt --hide hide.txt -w 2 --top 3 --format tsv"
  with_tool(() => {
    write_file("heads.txt", "make makes made\ndecision decisions\nbe is was\n")
    write_file("hide.txt", "A\n  the \n\nis\n")
    expect run_command(command, input: input) == CommandResult {
      stdout: forms_header
        + "1\tthey\tmake\t2.50660\t0.194737\tattract\t1\t1\t1\t17\tthey make 1\n"
        + "2\twe\tmake\t2.50660\t0.194737\tattract\t1\t1\t1\t17\twe made 1\n"
        + "3\tmake\tdecision\t0.894670\t0.342621\tattract\t2\t2\t4\t12\t"
        + "made decision 1, make decisions 1\n",
    }
  })
}

test "counts can't be grouped" with scenarios {
  with_tool(() => {
    write_file("heads", "rain rains\n")
    outcome = run_command("counts --headwords heads", input: "heavy rains 1 1 1 9\n")
    expect (outcome.exit_code, outcome.stdout) == (2, "")
    expect outcome.stderr.contains("--headwords")
  })
}

test "a table shows a pair's three commonest forms, and how many more it has" with scenarios {
  with_tool(() => {
    write_file("heads.txt", weather_heads)
    expect run_command("text --headwords heads.txt --top 3", input: weather) == CommandResult {
      stdout: """
        rank  first  second  log_likelihood     fisher_p  relation  both  first_only  second_only  neither  forms
           1  heavy  rain           19.1214  0.000333000  attract      6           0            0        8  heavy rain 2, heavier rain 1, heavier rains 1, +2
           2  high   wind           11.4833    0.0109890  attract      2           0            0       12  high winds 2
           3  wind   came           4.43233     0.142857  attract      1           0            1       12  winds came 1

        """,
    }
  })
}

test "a table only counts the forms after the third" with scenarios {
  (input, ending) = each(
    ("a é. a z. a b.", "0  a b 1, a z 1, a é 1\n"),
    ("a é. a z. a b. a c. a é.", "0  a é 2, a b 1, a c 1, +1\n"),
  )

  with_tool(() => {
    write_file("heads", "b c z é")
    expect run_command("text --headwords heads", input: input).stdout.ends_with(ending)
  })
}

test "tab-separated values have all the forms" with scenarios {
  command = "text --headwords heads.txt --word RAINED --min-count 3 --format tsv"
  with_tool(() => {
    write_file("heads.txt", weather_heads)
    expect run_command(command, input: weather) == CommandResult {
      stdout: forms_header
        + "1\theavy\train\t19.1214\t0.000333000\tattract\t6\t0\t0\t8\t"
        + "heavy rain 2, heavier rain 1, heavier rains 1, heaviest rain 1, heavy rains 1\n",
    }
  })
}

test "the forms are shown even with an empty list, or no text" with scenarios {
  with_tool(() => {
    write_file("heads", "")
    expect run_command("text --headwords heads --format tsv", input: "High spirits")
      == CommandResult {
        stdout: forms_header
          + "-\thigh\tspirits\t0\t1.00000\tneutral\t1\t0\t0\t0\thigh spirits 1\n",
      }

    expect run_command("text --headwords heads --format tsv", input: "")
      == CommandResult { stdout: forms_header }
  })
}
