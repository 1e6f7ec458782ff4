// Why a corpus's pairs tally its pairings, and each table has every pairing in the right cell.
part of corpus

proof fn cells_from_totals(all: [(Str, Str)], first: Str, second: Str) {
  spec both = all.count(((a, b)) => a == first and b == second)
  spec first_only = all.count(((a, b)) => a == first and b != second)
  spec second_only = all.count(((a, b)) => a != first and b == second)
  spec neither = all.count(((a, b)) => a != first and b != second)
  claim both + first_only == all.count(((a, _)) => a == first)
  claim both + second_only == all.count(((_, b)) => b == second)
  claim both + first_only + second_only + neither == all.size
}

// There's one pair for each different pairing, with the number of times that it was found.
pub spec fn is_tally(pairs: [Pair], found: [(Str, Str)]) -> Bool {
  (every later in 0..pairs.size, earlier in 0..later {
    (pairs[earlier].first, pairs[earlier].second) != (pairs[later].first, pairs[later].second)
  })
    and (every pair in pairs { pair.cells.both == found.count_of((pair.first, pair.second)) })
    and every key in found {
      any pair in pairs { (pair.first, pair.second) == key }
    }
}

pub proof fn pairs_are_a_tally(text: Corpus) {
  require is_between_sentences(text.history)

  spec found = pairings_in(text.history, text.window)
  claim is_tally(text.pairs(), found)
  claim every pair in text.pairs() { pair.cells.total() == found.size } by {
    cells_from_totals(found, pair.first, pair.second)
  }

  prove every key in found {
    any pair in text.pairs() { (pair.first, pair.second) == key }
  } by {
    pairings_are_meetings(text.history, text.window, key.0, key.1)
  }
}
