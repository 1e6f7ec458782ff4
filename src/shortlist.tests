import ./samples { SmallTable, table_of }

fn selected(pairs: [Pair], selection: Selection, measure: Measure = :likelihood) -> List<Pair> {
  choose(pairs, selection, measure).map(entry => entry.pair)
}

test "pairs are chosen by their joint count, and by either word" {
  pairs = [
    Pair { first: "heavy", second: "rain", cells: table_of(3, 0, 0, 9) },
    Pair { first: "rain", second: "fell", cells: table_of(2, 0, 0, 9) },
    Pair { first: "rainy", second: "day", cells: table_of(1, 0, 0, 9) },
  ]

  expect selected(pairs, Selection {}) == pairs
  expect selected(pairs, Selection { min_count: 3 }) == pairs[..1]
  expect selected(pairs, Selection { word: "rain" }) == pairs[..2]
}

test "a hidden word hides its pairs, unless it's the word that's asked for" {
  pairs = [
    Pair { first: "of", second: "the", cells: table_of(4, 0, 0, 9) },
    Pair { first: "of", second: "of", cells: table_of(3, 0, 0, 9) },
    Pair { first: "lot", second: "of", cells: table_of(2, 0, 0, 9) },
    Pair { first: "heavy", second: "rain", cells: table_of(1, 0, 0, 9) },
  ]

  hidden = Set.of(["of", "the"].map(word => "{word}"))
  expect selected(pairs, Selection { hidden, top: 1 }) == pairs[3..]
  expect selected(pairs, Selection { hidden, word: "of" }) == pairs[1..3]
}

type SmallTop = Int where 1 <= it <= 4

test "the top few are the start of the whole ranking" (
  tables: List<SmallTable>,
  top: SmallTop,
  measure: Measure,
) {
  pairs = tables.map(small => Pair { first: "a", second: "b", cells: small.cells() })
  expect selected(pairs, Selection { top }, measure)
    == selected(pairs, Selection {}, measure).first_items(top)
}

// With so few words and such small cells, many scores tie.
type Spelling = heavy | rain | wind
type TinyCount = Int where 0 <= it <= 3
data Sample { first: Spelling, second: Spelling, counts: [TinyCount; 4] }

fn Sample.pair(self) -> Pair {
  cells = table_of(@counts[0], @counts[1], @counts[2], @counts[3])
  Pair { first: @first.name, second: @second.name, cells }
}

// Sorts as NOTES.md says to, by reading back the scores that are shown.
fn model_order(pairs: [Pair], measure: Measure) -> List<Pair> {
  pairs.sorted_by(pair => {
    entry = Entry(pair)
    sign =
      (pair.cells.both * pair.cells.neither - pair.cells.first_only * pair.cells.second_only).sign()
    strength = F64(sign) * (entry.likelihood.text().to_float() else panic("it's a number"))
    chance = entry.fisher.text().to_float() else panic("it's a number")
    scores = if measure == :likelihood { (-strength, chance) } else { (chance, -strength) }
    (-sign, scores, -pair.cells.both, pair.first, pair.second)
  })
}

test "any options give what filtering, sorting and then cutting would" (
  samples: List<Sample>,
  min_count: TinyCount,
  word: Spelling?,
  top: SmallTop?,
  measure: Measure,
) {
  wanted = samples
    .filter(sample => sample.counts[0] >= min_count)
    .filter(sample => word is none or word == sample.first or word == sample.second)
    .map(sample => sample.pair())

  selection = Selection { min_count, word: word.map(spelling => "{spelling.name}"), top }
  expect selected(samples.map(sample => sample.pair()), selection, measure)
    == model_order(wanted, measure).first_items(top else wanted.size)
}

test "hiding a word only takes its rows out of the ranking, before that's cut" (
  samples: List<Sample>,
  hidden: Spelling,
  word: Spelling?,
  top: SmallTop?,
  measure: Measure,
) {
  pairs = samples.map(sample => sample.pair())
  plain = Selection { word: word.map(spelling => "{spelling.name}") }
  kept = choose(pairs, plain, measure).filter(
    entry => word == hidden
      or (entry.pair.first != hidden.name and entry.pair.second != hidden.name)
  )

  hiding = Selection { ..plain, hidden: Set.of(["{hidden.name}"]), top }
  expect choose(pairs, hiding, measure) == kept.first_items(top else kept.size)
}
