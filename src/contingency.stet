// The two-by-two table of a pair of words, and the exact facts that follow from it.

pub type Count = Int where it >= 0

// Sorts all the pairings in a collection by whether they have the pair's first word in first place,
// and its second word in second place.
pub data Table { both: Count, first_only: Count, second_only: Count, neither: Count }
  where i128(both) + first_only + second_only + neither <= Int.max_value()

// Whether the words appear together more often than chance predicts, just as often, or less often.
pub type Relation = attract | neutral | avoid

// Returns none if the total is too large for a Count.
pub fn from_cells(both: Count, first_only: Count, second_only: Count, neither: Count) -> Table? {
  claim (result is none) == (both + first_only + second_only + neither > Int.max_value())
  claim if result is some(cells) {
    cells.both == both
      and cells.first_only == first_only
      and cells.second_only == second_only
      and cells.neither == neither
  }

  if i128(both) + first_only + second_only + neither > Int.max_value() { return none }
  Table { both, first_only, second_only, neither }
}

// Returns the table that has these totals, or none if no table has them.
pub fn from_totals(both: Count, first_total: Count, second_total: Count, total: Count) -> Table? {
  claim if result is some(cells) { has_totals(cells, both, first_total, second_total, total) }
  claim if result is none {
    every cells: Table {
      not has_totals(cells, both, first_total, second_total, total)
    }
  }

  first_only = try Count.of(first_total - both)
  second_only = try Count.of(second_total - both)
  without_first = try Count.of(total - first_total)
  neither = try Count.of(without_first - second_only)
  Table { both, first_only, second_only, neither }
}

spec fn has_totals(cells: Table, both: Int, first: Int, second: Int, total: Int) -> Bool {
  cells.both == both
    and cells.both + cells.first_only == first
    and cells.both + cells.second_only == second
    and cells.both + cells.first_only + cells.second_only + cells.neither == total
}

pub fn Table.first_total(self) -> Count { @both + @first_only }
pub fn Table.second_total(self) -> Count { @both + @second_only }
pub fn Table.total(self) -> Count { @both + @first_only + @second_only + @neither }

// Chance predicts first total * second total / total joint appearances. This is the joint count
// less that prediction, multiplied by the total so that it's a whole number.
pub spec fn excess(cells: Table) -> Int {
  total = cells.both + cells.first_only + cells.second_only + cells.neither
  cells.both * total - (cells.both + cells.first_only) * (cells.both + cells.second_only)
}

// This is decided in whole numbers, since floats can't tell the cases apart in a large collection.
pub fn Table.relation(self) -> Relation {
  claim (result == :attract) == (excess(self) > 0)
  claim (result == :avoid) == (excess(self) < 0)

  // Words that never meet are never partners.
  claim if @both == 0 { result != :attract }

  agreeing = i128(@both) * @neither
  differing = i128(@first_only) * @second_only
  if agreeing > differing { :attract } else if agreeing < differing { :avoid } else { :neutral }
}
