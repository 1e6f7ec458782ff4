// Keeps just the pairs that the user wants to see. They come with their tables, so leaving some
// out never changes the scores of the rest.
import ./contingency { Count }
import ./ranking { Entry, Measure, Pair, is_ranked, may_be_above }

pub type Top = Int where it >= 1, "has to be at least 1"

pub data Selection {
  min_count: Count = 0,
  word: Text? = none,
  hidden: Set<Text> = Set(),
  top: Top? = none,
}

// Scores the pairs that the selection asks for, and returns them with the strongest first.
pub fn choose(pairs: [Pair], selection: Selection, measure: Measure) -> List<Entry> {
  claim is_ranked(result, measure)
  claim is_best_of(result, pairs.filter(pair => is_wanted(pair, selection)), selection.top, measure)

  // Without a limit, every pair that's asked for is listed once, and no other is.
  claim if selection.top is none {
    is_permutation(pairs_of(result), pairs.filter(pair => is_wanted(pair, selection)))
  }

  var shortlist = Shortlist(selection, measure)
  for at, pair in pairs {
    invariant shortlist.wanted == pairs[..at].filter(each => is_wanted(each, selection))

    shortlist.offer(pair)
  }

  shortlist.into_ranking()
}

spec fn is_wanted(pair: Pair, selection: Selection) -> Bool {
  pair.cells.both >= selection.min_count
    and (selection.word is none or selection.word == pair.first or selection.word == pair.second)
    and (selection.word == pair.first or not selection.hidden.has(pair.first))
    and (selection.word == pair.second or not selection.hidden.has(pair.second))
}

// The list is as long as the limit allows, and is drawn from the wanted pairs, with none used
// twice. Each entry in it may be above any wanted pair that's left out.
spec fn is_best_of(listed: [Entry], wanted: [Pair], top: Top?, measure: Measure) -> Bool {
  listed.size == (if top is some(limit) { min(limit, wanted.size) } else { wanted.size })
    and (every pair: Pair { pairs_of(listed).count_of(pair) <= wanted.count_of(pair) })
    and every other: Entry {
      if pairs_of(listed).count_of(other.pair) < wanted.count_of(other.pair) {
        every entry in listed { may_be_above(entry, other, measure) }
      }
    }
}

spec fn pairs_of(entries: [Entry]) -> [Pair] { entries.map(entry => entry.pair) }

fn Selection.allows(self, pair: Pair) -> Bool {
  if @word is some(word) and pair.first != word and pair.second != word { return false }
  pair.cells.both >= @min_count and not @hides(pair.first) and not @hides(pair.second)
}

// The word that's asked for is never hidden, so that one list serves for every word.
fn Selection.hides(self, word: Str) -> Bool { @hidden.has(word) and @word != word }

type Shortlist {
  selection: Selection,
  measure: Measure,
  entries: List<Entry> = [],
  dropped: ProofOnly<List<Entry>> = proof_only([]),
  wanted: ProofOnly<List<Pair>> = proof_only([]),  // Those offered that the selection allows.
}
  claim is_permutation(pairs_of(@entries) + pairs_of(@dropped), @wanted)

  // An entry is only dropped if there are enough others to fill the list that are as strong.
  claim every loser in @dropped {
    @selection.top is some(top) and count_above(@entries, loser, @measure) >= top
  }

spec fn count_above(entries: [Entry], lower: Entry, measure: Measure) -> Int {
  entries.count(entry => may_be_above(entry, lower, measure))
}

fn Shortlist.new(take selection: Selection, measure: Measure) -> Shortlist {
  Shortlist { selection, measure }
}

fn Shortlist.offer(edit self, pair: Pair) {
  from pair
  claim @wanted == old @wanted + if is_wanted(pair, @selection) { [pair] } else { [] }
  claim @selection == old @selection and @measure == old @measure

  if not @selection.allows(pair) { return }
  @entries.push(Entry(pair))
  @wanted = proof_only(@wanted + [pair])

  // Dropping the losers as we go saves holding and sorting millions of entries.
  if @selection.top is some(top) and @entries.size / 2 >= top { @keep_best() }
}

fn Shortlist.into_ranking(take self) -> List<Entry> {
  claim is_ranked(result, old @measure)
  claim is_best_of(result, old @wanted, old @selection.top, old @measure)
  claim if old @selection.top is none { is_permutation(pairs_of(result), old @wanted) }

  @keep_best()
  prove every loser in @dropped, entry in @entries { may_be_above(entry, loser, @measure) }
  prove every other: Entry {
    if pairs_of(@dropped).has(other.pair) { @dropped.has(other) }
  }

  @entries
}

fn Shortlist.keep_best(edit self) {
  claim is_ranked(@entries, @measure)
  claim if @selection.top is some(top) { @entries.size <= top }
  claim @wanted == old @wanted and @selection == old @selection and @measure == old @measure

  ranking.sort(edit @entries, @measure)
  proof permutation_map(@entries, old @entries, entry => entry.pair)

  if @selection.top is some(top) and @entries.size > top {
    spec sorted = @entries
    prove every loser in @dropped { count_above(sorted[..top], loser, @measure) == top } by {
      best_come_first(sorted, loser, top, @measure)
    }

    prove pairs_of(sorted) == pairs_of(sorted[..top]) + pairs_of(sorted[top..])
    @dropped = proof_only(@dropped + @entries[top..])
    @entries.truncate(top)
    prove pairs_of(@dropped) == pairs_of(old @dropped) + pairs_of(sorted[top..])
  }
}

// If `top` entries of a ranked list may be above another entry, then the first `top` may.
proof fn best_come_first(entries: [Entry], lower: Entry, top: Int, measure: Measure) {
  require is_ranked(entries, measure), 0 <= top <= count_above(entries, lower, measure)
  claim top <= entries.size and count_above(entries[..top], lower, measure) == top

  prove every at in 0..top { may_be_above(entries[at], lower, measure) } by {
    prove count_above(entries[at..], lower, measure) > 0
    prove every later in at + 1..entries.size {
      if may_be_above(entries[later], lower, measure) { may_be_above(entries[at], lower, measure) }
    } by {
      ranking.above_is_transitive(entries[at], entries[later], lower, measure)
    }
  }
}
