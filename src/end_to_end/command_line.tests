// The help, the options that choose rows or are repeated, and the files that input comes from.
import server/scenarios { CommandResult, run_command }
import ../main { header, ranked, with_tool }

test "the help for text gives the shared options, and then its own" with scenarios {
  with_tool(() => {
    expect run_command("text --help") == CommandResult {
      stdout: """
        usage: collocate text [options] [FILE...]
        count the pairs in UTF-8 text, and score them
          FILE              standard input if there are none
          --by NAME         the score to rank by (one of likelihood, fisher) (likelihood by default)
          -n, --top N       show only the first N pairs
          --min-count N     show only pairs that appear together at least N times (at least 0) (0 by default)
          --word WORD       show only pairs that have this word
          --hide FILE       hide pairs that have a word in this file, one per line (can be repeated)
          --format NAME     aligned columns, or tab-separated values (one of table, tsv) (table by default)
          -w, --window N    pair each word with the next N in its sentence (1 by default)
          --lines           end a sentence at the end of every line too
          --skip-brackets   skip asides in square brackets, such as "[sic]"
          --headwords FILE  group forms by lines such as "rain rains rained" (can be repeated)
          -h, --help

        """,
    }
  })
}

test "the help says that just the lists can be repeated" with scenarios {
  (command, expected) = each(("", "--hide"), ("counts", "--hide"), ("text", "--hide --headwords"))
  with_tool(() => {
    outcome = run_command("{command} --help")
    expect (outcome.exit_code, outcome.stderr) == (0, "")
    expect outcome.stdout.contains("--word WORD")
    lines = outcome.stdout.lines().filter(line => line.contains("repeated"))
    expect lines.map(line => line.trim().cut(' ').0).join(" ") == expected
  })
}

test "any other option that's given twice keeps its last value" with scenarios {
  (option, first, last) = each(
    ("--top", "1", "2"),
    ("--min-count", "9", "1"),
    ("--window", "3", "2"),
    ("--format", "tsv", "table"),
    ("--by", "fisher", "likelihood"),
  )

  with_tool(() => {
    expect run_command("text {option} {first} {option} {last}", input: "a b c d")
      == run_command("text {option} {last}", input: "a b c d")
  })
}

test "the last -w counts, and a long word pushes only its own row out of line" with scenarios {
  input = "Chronic pneumonoultramicroscopicsilicovolcanoconiosis. Very heavy rain fell.\n"
  with_tool(() => {
    expect run_command("text -w 3 -w 2", input: input) == CommandResult {
      stdout: """
        rank  first    second  log_likelihood  fisher_p  relation  both  first_only  second_only  neither
           1  chronic  pneumonoultramicroscopicsilicovolcanoconiosis         5.40673  0.166667  attract      1           0            0        5
           2  rain     fell           2.63415  0.333333  attract      1           0            1        4
           3  very     heavy          2.63415  0.333333  attract      1           1            0        4
           4  heavy    fell          0.366900  0.600000  attract      1           1            1        3
           5  heavy    rain          0.366900  0.600000  attract      1           1            1        3
           6  very     rain          0.366900  0.600000  attract      1           1            1        3

        """,
    }
  })
}

test "choosing which pairs to show doesn't change their scores" with scenarios {
  input = "Heavy rain. Heavy rain. Light wind."
  best = header + "1\theavy\train\t3.81909\t0.333333\tattract\t2\t0\t0\t1\n"
  choice = each("--top 1", "--min-count 2", "--word RAIN")
  with_tool(() => {
    expect run_command("text --format tsv {choice}", input: input) == CommandResult { stdout: best }
  })
}

test "a missing file or a wrong option exits with 2" with scenarios {
  with_tool(() => {
    expect run_command("counts x")
      == CommandResult { exit_code: 2, stderr: "collocate: \"x\": no such file or folder\n" }
    expect run_command("counts --by luck").exit_code == 2
  })
}

test "a byte-order mark isn't part of a word, even where two files were joined" with scenarios {
  input = "\u{feff}heavy rain 2 2 2 9\r\n\u{feff}light rain 1 1 1 9\r\n"
  with_tool(() => {
    expect ranked("counts --word light", input) == ["1 light rain"]
  })
}

test "how each of two joined files was saved changes nothing" with scenarios {
  command = each("counts", "text")
  second = each("c d 1 1 1 9\n", "a b 1 1 1 9\n", "\nc\td\t1\t1\t1\t9\n", " c d 1 1 1 9", "")
  (mark, ending) = (each("", "\u{feff}"), each("\n", "\r\n"))
  files: List<Str> = ["a b 2 2 2 9\n", second]
  saved = files.map(file => mark + file.replace("\n", ending))
  with_tool(() => {
    expect run_command(command, input: saved.join(""))
      == run_command(command, input: files.join(""))
  })
}
