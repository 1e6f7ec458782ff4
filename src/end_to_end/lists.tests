// Reading the lists of headwords and hidden words, from one file or several.
import server/scenarios { CommandResult, run_command, write_file }
import ../main { forms_header, refusal, with_tool }

test "in text, a hidden entry that isn't one word is refused" with scenarios {
  entry = each("rains,", "->", "of the", "u.s.a.")
  with_tool(() => {
    write_file("hide", "a\n\n {entry}\n")
    expect run_command("text --hide hide", input: "Heavy rain.") == refusal("hide", 3, entry)
  })
}

test "a line of headwords is refused if any entry isn't one word" with scenarios {
  (line, entry) = each(
    ("rain -> rains,rained", "->"),
    ("rain: rains", "rain:"),
    ("rain\trained rains,", "rains,"),
  )

  with_tool(() => {
    write_file("heads.txt", "heavy heavier\n\n{line}\n")
    expect run_command("text --headwords heads.txt", input: "Heavy rain.\n")
      == refusal("heads.txt", 3, entry)
  })
}

test "headwords whose lines end with just a carriage return are refused" with scenarios {
  with_tool(() => {
    write_file("heads", "heavy heavier\rrain rains\r")
    outcome = run_command("text --headwords heads", input: "Heavy rain.\n")
    expect (outcome.exit_code, outcome.stdout) == (1, "")
  })
}

test "nothing is listed if a list is missing or isn't UTF-8" with scenarios {
  command = each("text --hide", "counts --hide", "text --headwords")
  input = "a b 1 1 1 9\nc d 1 1 1 8\n"
  with_tool(() => {
    expect run_command("{command} list", input: input)
      == CommandResult { exit_code: 2, stderr: "collocate: \"list\": no such file or folder\n" }

    write_file("list", concat(["a\n", [u8(0xe9)]]))
    expect run_command("{command} list", input: input)
      == CommandResult { exit_code: 1, stderr: "collocate: list, line 2: this line isn't UTF-8\n" }
  })
}

test "every list that's given counts" with scenarios {
  command = "text --headwords h1.txt --hide a.txt --headwords h2.txt --hide b.txt --format tsv"
  input = "The heavier rains of May. Heavy rain. Dry leaves.\n"
  with_tool(() => {
    write_file("h1.txt", "rain rains\nleaf leaves")
    write_file("h2.txt", "heavy heavier\nleave leaves\n")
    write_file("a.txt", "the")
    write_file("b.txt", "of\n")
    expect run_command(command, input: input) == CommandResult {
      stdout: forms_header
        + "1\theavy\train\t7.63817\t0.0666667\tattract\t2\t0\t0\t4\theavier rains 1, heavy rain 1\n"
        + "2\tdry\tleaves\t5.40673\t0.166667\tattract\t1\t0\t0\t5\tdry leaves 1\n",
    }
  })
}

test "the first fault in an option's lists is named, with its own file and line" with scenarios {
  (command, option) = each(("text", "--hide"), ("counts", "--hide"), ("text", "--headwords"))
  input = "heavy rain 3 10 20 100\n"
  with_tool(() => {
    write_file("b.txt", "of\n")
    write_file("bad", concat(["a\n", [u8(0xe9)]]))
    later = each("b.txt", "bad")
    expect run_command("{command} {option} missing.txt {option} {later}", input: input)
      == CommandResult {
        exit_code: 2,
        stderr: "collocate: \"missing.txt\": no such file or folder\n",
      }

    expect run_command("{command} {option} b.txt {option} bad {option} missing.txt", input: input)
      == CommandResult { exit_code: 1, stderr: "collocate: bad, line 2: this line isn't UTF-8\n" }
  })
}

type Spelling = a | b | c | d | e

// A step in writing a list. With few words, files often disagree about a form's headword.
type ListStep = line(Spelling, Spelling) | next_file(is_from_windows: Bool)

// Saves the list, and returns the options that name its files.
fn save_list(option: Str, steps: [ListStep]) -> Text {
  var files: List<Text> = [""], ending: Str = "\n"
  for step in steps {
    match step {
      :line(word, form) => {
        edit file = files[files.size - 1]
        if file is not "" | "\u{feff}" { file.add(ending) }
        file.add(if option == "headwords" { "{word.name} {form.name}" } else { word.name })
      }
      :next_file(is_from_windows) => {
        files.push(if is_from_windows { "\u{feff}" } else { "" })
        ending = if is_from_windows { "\r\n" } else { "\n" }
      }
    }
  }

  var arguments = ""
  for at, file in files {
    write_file("{option}{at}", file)
    arguments.add(" --{option} {option}{at}")
  }

  arguments
}

test "splitting a list's lines among several files never changes the output" (steps: List<ListStep>)
    with scenarios {
  (command, option) = each(("text", "hide"), ("counts", "hide"), ("text", "headwords"))
  input = Spelling.all.map(word => "{word.name} x 1 1 5 9\n").join("")
  with_tool(() => {
    in_one_file = save_list(option, steps.filter(step => step is :line(_, _)))
    expected = run_command(command + in_one_file, input: input)
    expect expected.exit_code == 0
    expect run_command(command + save_list(option, steps), input: input) == expected
  })
}
