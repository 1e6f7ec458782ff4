// Keeps just the pairs that the user wants to see. They come with their tables, so leaving some
// out never changes the scores of the rest.
import ./contingency { Count }
import ./ranking { Entry, Measure, Pair }

pub type Top = Int where it >= 1, "has to be at least 1"

pub data Selection { min_count: Count = 0, word: Text? = none, top: Top? = none }

fn Selection.allows(self, pair: Pair) -> Bool {
  if @word is some(word) and pair.first != word and pair.second != word { return false }
  pair.cells.both >= @min_count
}

pub type Shortlist { selection: Selection, measure: Measure, entries: List<Entry> = [] }

pub fn Shortlist.new(take selection: Selection, measure: Measure) -> Shortlist {
  Shortlist { selection, measure }
}

pub fn Shortlist.offer(edit self, pair: Pair) {
  from pair

  if not @selection.allows(pair) { return }
  @entries.push(Entry(pair))

  // Dropping the losers as we go saves holding and sorting millions of entries.
  if @selection.top is some(top) and @entries.size / 2 >= top { @keep_best() }
}

pub fn Shortlist.into_ranking(take self) -> List<Entry> {
  claim ranking.is_ranked(result, old @measure)

  @keep_best()
  @entries
}

fn Shortlist.keep_best(edit self) {
  ranking.sort(edit @entries, @measure)
  if @selection.top is some(top) { @entries.truncate(top) }
}
