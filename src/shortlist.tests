import ./samples { SmallTable, table_of }

fn selected(pairs: [Pair], selection: Selection, measure: Measure = :likelihood) -> List<Pair> {
  var shortlist = Shortlist(selection, measure)
  for pair in pairs { shortlist.offer(pair) }
  shortlist.into_ranking().map(entry => entry.pair)
}

test "pairs are chosen by their joint count, and by either word" {
  pairs = [
    Pair { first: "heavy", second: "rain", cells: table_of(3, 0, 0, 9) },
    Pair { first: "rain", second: "fell", cells: table_of(2, 0, 0, 9) },
    Pair { first: "rainy", second: "day", cells: table_of(1, 0, 0, 9) },
  ]

  expect selected(pairs, Selection {}) == pairs
  expect selected(pairs, Selection { min_count: 3 }) == pairs[..1]
  expect selected(pairs, Selection { word: "rain" }) == pairs[..2]
}

type SmallTop = Int where 1 <= it <= 4

test "the top few are the start of the whole ranking" (
  tables: List<SmallTable>,
  top: SmallTop,
  measure: Measure,
) {
  pairs = tables.map(small => Pair { first: "a", second: "b", cells: small.cells() })
  expect selected(pairs, Selection { top }, measure)
    == selected(pairs, Selection {}, measure).first_items(top)
}
