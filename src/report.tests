import ./ranking { Pair }
import ./samples { table_of }

fn written(pairs: [Pair], format: Format) -> Text {
  var output = List<u8>()
  write(pairs.map(pair => Entry(pair)), none, format, bytes => output.extend(bytes))
  output.into_text() else panic("a report is UTF-8")
}

test "columns line up, and only partners have a rank" {
  pairs = [
    Pair { first: "torrential", second: "rain", cells: table_of(8, 2, 12, 78) },
    Pair { first: "café", second: "大雨", cells: table_of(5, 5, 5, 5) },
    Pair { first: "strong", second: "rain", cells: table_of(0, 5, 5, 0) },
  ]

  expect written(pairs, :table).lines() == [
    "rank  first       second  log_likelihood    fisher_p  relation  both  first_only  second_only  neither",
    "   1  torrential  rain           19.3910  2.37827e-5  attract      8           2           12       78",
    "   -  café        大雨                 0    0.671859  neutral      5           5            5        5",
    "   -  strong      rain          -13.8629     1.00000  avoid        0           5            5        0",
  ]
}

test "one enormous word is shown whole, and doesn't widen the other rows" {
  blob = "f00d".repeat(1000)
  ordinary = Pair { first: "heavy", second: "rain", cells: table_of(8, 2, 12, 78) }
  lines = written([ordinary, Pair { ..ordinary, first: blob }], :table).lines()
  expect lines[1].size < 100
  expect lines[..2].join("\n") + "\n" == written([ordinary], :table)
  expect lines[2].starts_with("   2  {blob}  rain ")
}

test "a control character in a word can't reach the terminal" {
  pairs = [Pair { first: "a\u{1b}[2J", second: "b", cells: table_of(5, 0, 0, 5) }]
  expect written(pairs, :tsv).lines()[1]
    == "1\ta\u{fffd}[2J\tb\t13.8629\t0.00396825\tattract\t5\t0\t0\t5"
}
