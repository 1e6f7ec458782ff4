// Why a corpus's pairs tally its pairings, and each table has every pairing in the right cell.
part of corpus

// The pairs have the words of the first few counts, in the same order.
spec fn follow_counts(text: Corpus, pairs: [Pair]) -> Bool {
  entries = text.pairings.counts.entry_list()
  pairs.size <= entries.size and every at, pair in pairs {
    text.vocabulary.get(pair.first) == entries[at].key.0
      and text.vocabulary.get(pair.second) == entries[at].key.1
  }
}

spec fn have_right_tables(text: Corpus, pairs: [Pair]) -> Bool {
  every pair in pairs {
    sorts_pairings(pair, pairings_in(text.history, text.window)) and pair.cells.both > 0
  }
}

// A table is right if it has the joint count and the totals of its words' numbers.
proof fn totals_sort_pairings(text: Corpus, pair: Pair, first: Word, second: Word) {
  require text.vocabulary.get(pair.first) == first, text.vocabulary.get(pair.second) == second
  require has_totals_of(pair.cells, text.pairings.found, first, second)

  spec spelled = pairings_in(text.history, text.window)
  claim sorts_pairings(pair, spelled)

  spec numbered = text.pairings.found
  numbering_keeps_counts(text.vocabulary, spelled, numbered, pair.first, pair.second, first, second)
  cells_from_totals(spelled, pair.first, pair.second)
}

spec fn has_totals_of(cells: Table, found: [(Word, Word)], first: Word, second: Word) -> Bool {
  cells.both == found.count_of((first, second))
    and cells.both + cells.first_only == pairings.times_first(found, first)
    and cells.both + cells.second_only == pairings.times_second(found, second)
    and cells.both + cells.first_only + cells.second_only + cells.neither == found.size
}

proof fn cells_from_totals(all: [(Str, Str)], first: Str, second: Str) {
  spec both = all.count(((a, b)) => a == first and b == second)
  spec first_only = all.count(((a, b)) => a == first and b != second)
  spec second_only = all.count(((a, b)) => a != first and b == second)
  spec neither = all.count(((a, b)) => a != first and b != second)
  claim both + first_only == all.count(((a, _)) => a == first)
  claim both + second_only == all.count(((_, b)) => b == second)
  claim both + first_only + second_only + neither == all.size
}

proof fn no_pairing_is_missed(text: Corpus, pairs: [Pair]) {
  require follow_counts(text, pairs), pairs.size == text.pairings.counts.size

  spec spelled = pairings_in(text.history, text.window)
  claim every at in 0..spelled.size {
    any pair in pairs { pair.first == spelled[at].0 and pair.second == spelled[at].1 }
  } by {
    spec key = text.pairings.found[at]
    prove text.pairings.found.count_of((key.0, key.1)) > 0
  }
}

// There's one pair for each different pairing, with the number of times that it was found.
pub spec fn is_tally(pairs: [Pair], found: [(Str, Str)]) -> Bool {
  (every later in 0..pairs.size, earlier in 0..later {
    (pairs[earlier].first, pairs[earlier].second) != (pairs[later].first, pairs[later].second)
  })
    and (every pair in pairs { pair.cells.both == found.count_of((pair.first, pair.second)) })
    and every key in found {
      any pair in pairs { (pair.first, pair.second) == key }
    }
}

pub proof fn pairs_are_a_tally(text: Corpus) {
  require is_between_sentences(text.history)

  spec found = pairings_in(text.history, text.window)
  claim is_tally(text.pairs(), found)
  claim every pair in text.pairs() { pair.cells.total() == found.size } by {
    cells_from_totals(found, pair.first, pair.second)
  }

  prove every key in found {
    any pair in text.pairs() { (pair.first, pair.second) == key }
  } by {
    pairings_are_meetings(text.history, text.window, key.0, key.1)
  }
}
