// Why a sentence pairs only its own words, and why merging counts is as good as counting again.
part of pairings

proof fn pairings_stay_in_sentence(sentence: [Word], window: Window, first: Word, second: Word) {
  claim if not sentence.has(first) or not sentence.has(second) {
    in_sentence(sentence, window).count_of((first, second)) == 0
  }

  if sentence.size > 0 {
    pairings_stay_in_sentence(sentence[..sentence.size - 1], window, first, second)
  }
}

// `counts` has what the entries add up to for each pair, once they're renumbered.
spec fn merges_counts(counts: Counts, entries: [Counted], numbers: [Word]) -> Bool {
  (every _, count in counts { count > 0 }) and every a: Word, b: Word {
    count_of(counts, a, b) == sum_where(entries, key => renumber(key, numbers) == (a, b))
  }
}

// `counts` has the same totals as the renumbered entries, in all and for each word.
spec fn merges_totals(counts: Counts, entries: [Counted], numbers: [Word]) -> Bool {
  counts.entry_list().sum(entry => entry.value) == entries.sum(entry => entry.value)
    and (every word: Word {
      sum_as_first(counts.entry_list(), word)
        == sum_where(entries, key => renumber(key, numbers).0 == word)
    })
    and every word: Word {
      sum_as_second(counts.entry_list(), word)
        == sum_where(entries, key => renumber(key, numbers).1 == word)
    }
}

spec fn sum_where(entries: [Counted], test: fn((Word, Word)) -> Bool) -> Int {
  entries.sum(entry => if test(entry.key) { entry.value } else { 0 })
}

proof fn merging_keeps_counts(pairings: Pairings, counts: Counts, numbers: [Word]) {
  require merges_counts(counts, pairings.counts.entry_list(), numbers)
  require merges_totals(counts, pairings.counts.entry_list(), numbers)

  spec merged = pairings.found.map(pairing => renumber(pairing, numbers))
  claim every a: Word, b: Word { count_of(counts, a, b) == merged.count_of((a, b)) } by {
    counts_add_up(pairings, key => renumber(key, numbers) == (a, b))
  }

  claim every word: Word {
    sum_as_first(counts.entry_list(), word) == times_first(merged, word)
  } by {
    counts_add_up(pairings, key => renumber(key, numbers).0 == word)
  }

  claim every word: Word {
    sum_as_second(counts.entry_list(), word) == times_second(merged, word)
  } by {
    counts_add_up(pairings, key => renumber(key, numbers).1 == word)
  }
}

proof fn counts_add_up(pairings: Pairings, test: fn((Word, Word)) -> Bool) {
  spec entries = pairings.counts.entry_list()
  claim sum_where(entries, test) == pairings.found.count(test)

  prove every key in pairings.found {
    any entry in entries { entry.key == key }
  } by {
    prove pairings.found.count_of((key.0, key.1)) > 0
  }

  tally.adds_up(entries, entry => entry.key, entry => entry.value, pairings.found, test)
}
