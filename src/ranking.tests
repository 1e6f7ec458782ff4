import ./samples { table_of }

fn order(named: [(Str, Table)], measure: Measure) -> Text {
  var entries = named.map(((first, cells)) => Entry(Pair { first, second: "x", cells }))
  sort(edit entries, measure)
  entries.map(entry => entry.pair.first).join(" ")
}

test "words that avoid each other come last, however high their log-likelihood" {
  named = [
    ("enemies", table_of(0, 5000, 5000, 0)),
    ("cool", table_of(4, 5, 5, 5)),
    ("strangers", table_of(5, 5, 5, 5)),
    ("friends", table_of(6, 5, 5, 5)),
  ]

  expect order(named, each(Measure.all)) == "friends strangers cool enemies"
}

test "a faint partner is above an avoiding pair that has a smaller probability" {
  named = [("avoiding", table_of(999, 1000, 1000, 1000)), ("faint", table_of(1, 98, 99, 9900))]
  expect fisher.score(named[0].1).key() < fisher.score(named[1].1).key()
  expect order(named, :fisher) == "faint avoiding"
}

test "the chosen score decides where the two disagree" {
  named = [("rare", table_of(1, 0, 0, 99)), ("common", table_of(120, 80, 88, 112))]
  expect order(named, :likelihood) == "rare common"
  expect order(named, :fisher) == "common rare"
}

test "probabilities too small for a float are still told apart" {
  named = [("a", table_of(5000, 0, 0, 5000)), ("b", table_of(5001, 0, 0, 5001))]
  expect order(named, :fisher) == "b a"
}

test "ties go to the more frequent pair, and then by the words" {
  named = [("c", table_of(5, 1, 2, 9)), ("b", table_of(5, 2, 1, 9)), ("z", table_of(9, 1, 2, 5))]
  expect order(named, each(Measure.all)) == "z b c"
}
