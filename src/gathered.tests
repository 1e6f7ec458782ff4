import ./samples { table_of }

fn read(layout: Layout, lines: [Str]) -> Gathered {
  var gathered = Gathered(layout)
  for at, line in lines { gathered.add_line(line, at + 1) }
  gathered
}

test "totals and cells give the same table" {
  expected = [Pair { first: "heavy", second: "rain", cells: table_of(8, 2, 12, 78) }]
  expect read(:totals, ["heavy rain 8 10 20 100"]).pairs() == expected
  expect read(:cells, ["", "  heavy   rain 8 2 12 78\t", " "]).pairs() == expected
}

test "between tabs, a word may have spaces" {
  expect read(:cells, ["New York\tCity\t1\t2\t3\t4"]).pairs()
    == [Pair { first: "New York", second: "City", cells: table_of(1, 2, 3, 4) }]
}

test "a line needs two words and four numbers" {
  line = each("a b 1 2 3", "a b 1 2 3 4 5", "a\t\t1\t2\t3\t4")
  expect read(:cells, [line]) fails :wrong_columns(:cells)
}

test "a count is a whole number that fits" {
  field = each("-1", "1.5", "1e9", "1,000", "x", "9223372036854775808", "99999999999999999999")
  expect read(:cells, ["a b 0 0 0 {field}"]) fails :not_a_count(_)
}

test "counts that can't be true are refused" {
  expect read(:totals, ["a b 11 10 20 100"]) fails :impossible_totals
  expect read(:cells, ["a b 9223372036854775807 0 0 1"]) fails :total_too_large
}

test "a pair can't have two tables, but its reverse is another pair" {
  expect read(:cells, ["a b 1 2 3 4", "a b 4 3 2 1"]) fails :repeated_pair
  expect read(:cells, ["a b 1 2 3 4", "b a 4 3 2 1"]).pairs().size == 2
}
