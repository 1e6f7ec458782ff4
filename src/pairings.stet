// Counts the pairings in sentences whose words have been numbered.
//
// A pairing is one word and another that follows it in the same sentence, at most `window` words
// on.
import ./proofs/tally

pub type Word = u32
pub type Window = Int where it >= 1, "has to be at least 1"

pub type Pairings {
  pub readonly counts: Map<(Word, Word), Int>,
  pub readonly found: ProofOnly<List<(Word, Word)>>,  // Every pairing so far, with its repeats.
}
  claim every first: Word, second: Word {
    count_of(@counts, first, second) == @found.count_of((first, second))
  }
  claim every _, both in @counts { both > 0 }
  claim every word: Word {
    sum_as_first(@counts.entry_list(), word) == times_first(@found, word)
  }
  claim every word: Word {
    sum_as_second(@counts.entry_list(), word) == times_second(@found, word)
  }
  claim @counts.entry_list().sum(entry => entry.value) == @found.size

// The totals count pairings and not words, since a word near the edge of its sentence is in fewer
// pairings than one in the middle.
pub data Totals { as_first: List<Int>, as_second: List<Int>, all: Int }

pub fn Pairings.new() -> Pairings {
  claim result.counts.is_empty() and result.found.is_empty()

  Pairings { counts: Map(), found: proof_only([]) }
}

pub fn Pairings.add_sentence(edit self, sentence: [Word], window: Window) {
  claim @found == old @found + in_sentence(sentence, window)

  // Each pairing in this sentence is counted once, and nothing else is.
  claim every first: Word, second: Word {
    count_of(@counts, first, second)
      == count_of(old @counts, first, second) + times_paired(sentence, window, first, second)
  }

  // Words that were seen before this sentence can't be paired with those in it.
  claim every first: Word, second: Word {
    if not sentence.has(first) or not sentence.has(second) {
      count_of(@counts, first, second) == count_of(old @counts, first, second)
    }
  }

  for at, word in sentence { @add_word(sentence[max(at - window, 0)..at], word) }
}

fn Pairings.add_word(edit self, preceding: [Word], word: Word) {
  claim @found == old @found + preceding.map(earlier => (earlier, word))
  claim every first: Word, second: Word {
    count_of(@counts, first, second)
      == count_of(old @counts, first, second)
        + if second == word { preceding.count(each => each == first) } else { 0 }
  }

  for earlier in preceding { @add(earlier, word) }
}

fn Pairings.add(edit self, first: Word, second: Word) {
  claim @found == old @found + [(first, second)]

  @counts.get_or_insert((first, second), 0) += 1
  @found = proof_only(@found + [(first, second)])
}

// Counts each word as the one that `numbers` gives for it, which merges the pairs that then agree.
pub fn Pairings.renumbered(self, numbers: [Word]) -> Pairings {
  claim result.found == @found.map(pairing => renumber(pairing, numbers))

  var counts = Map<(Word, Word), Int>()
  spec var done = 0
  for (first, second), both in @counts {
    spec added = @counts.entry_list()[..done]

    invariant every _, count in counts { count > 0 }
    invariant counts.entry_list().sum(entry => entry.value) == added.sum(entry => entry.value)
    invariant every a: Word, b: Word {
      count_of(counts, a, b) == sum_where(added, key => renumber(key, numbers) == (a, b))
    }

    invariant every word: Word {
      sum_as_first(counts.entry_list(), word)
        == sum_where(added, key => renumber(key, numbers).0 == word)
    }

    invariant every word: Word {
      sum_as_second(counts.entry_list(), word)
        == sum_where(added, key => renumber(key, numbers).1 == word)
    }

    spec done += 1
    counts.get_or_insert((numbers[first], numbers[second]), 0) += both
  }

  spec merged = @found.map(pairing => renumber(pairing, numbers))
  prove every a: Word, b: Word { count_of(counts, a, b) == merged.count_of((a, b)) } by {
    counts_add_up(self, key => renumber(key, numbers) == (a, b))
  }

  prove every word: Word {
    sum_as_first(counts.entry_list(), word) == times_first(merged, word)
  } by {
    counts_add_up(self, key => renumber(key, numbers).0 == word)
  }

  prove every word: Word {
    sum_as_second(counts.entry_list(), word) == times_second(merged, word)
  } by {
    counts_add_up(self, key => renumber(key, numbers).1 == word)
  }

  Pairings { counts, found: proof_only(@found.map(pairing => renumber(pairing, numbers))) }
}

// Every word's number has to be below `word_count`.
pub fn Pairings.totals(self, word_count: Size) -> Totals {
  claim result.all == @found.size
  claim result.as_first.size == word_count and result.as_second.size == word_count
  claim every word: Word {
    if word < word_count {
      result.as_first[word] == times_first(@found, word)
        and result.as_second[word] == times_second(@found, word)
    }
  }

  var as_first = List.filled(word_count, 0), as_second = List.filled(word_count, 0), all = 0
  spec var done = 0
  for (first, second), both in @counts {
    spec added = @counts.entry_list()[..done]

    invariant all == added.sum(entry => entry.value)
    invariant every word: Word {
      if word < word_count {
        as_first[word] == sum_as_first(added, word)
          and as_second[word] == sum_as_second(added, word)
      }
    }

    spec done += 1
    as_first[first] += both
    as_second[second] += both
    all += both
  }

  Totals { as_first, as_second, all }
}

// Lists the pairings in a sentence, whether its words are numbered or spelled out.
pub spec fn in_sentence<W: Exact>(sentence: [W], window: Window) -> [(W, W)] {
  last = sentence.last() else return []
  before = sentence[..sentence.size - 1]
  in_sentence(before, window) + before[max(before.size - window, 0)..].map(word => (word, last))
}

pub spec fn times_first(found: [(Word, Word)], word: Word) -> Int {
  found.count(pairing => pairing.0 == word)
}

pub spec fn times_second(found: [(Word, Word)], word: Word) -> Int {
  found.count(pairing => pairing.1 == word)
}

spec fn sum_as_first(entries: [MapEntry<(Word, Word), Int>], word: Word) -> Int {
  entries.sum(entry => if entry.key.0 == word { entry.value } else { 0 })
}

spec fn sum_as_second(entries: [MapEntry<(Word, Word), Int>], word: Word) -> Int {
  entries.sum(entry => if entry.key.1 == word { entry.value } else { 0 })
}

spec fn count_of(counts: Map<(Word, Word), Int>, first: Word, second: Word) -> Int {
  counts.get((first, second)) else 0
}

// The number of times that `second` comes at most `window` words after `first`.
spec fn times_paired(sentence: [Word], window: Window, first: Word, second: Word) -> Int {
  claim if not sentence.has(first) or not sentence.has(second) { result == 0 }

  last = sentence.last() else return 0
  before = sentence[..sentence.size - 1]
  in_reach = before[max(before.size - window, 0)..]
  times_paired(before, window, first, second)
    + if last == second { in_reach.count(each => each == first) } else { 0 }
}

spec fn sum_where(entries: [MapEntry<(Word, Word), Int>], test: fn((Word, Word)) -> Bool) -> Int {
  entries.sum(entry => if test(entry.key) { entry.value } else { 0 })
}

spec fn renumber(pairing: (Word, Word), numbers: [Word]) -> (Word, Word) {
  (numbers.get(pairing.0) else 0, numbers.get(pairing.1) else 0)
}

proof fn counts_add_up(pairings: Pairings, test: fn((Word, Word)) -> Bool) {
  spec entries = pairings.counts.entry_list()
  claim sum_where(entries, test) == pairings.found.count(test)

  prove every key in pairings.found {
    any entry in entries { entry.key == key }
  } by {
    prove pairings.found.count_of((key.0, key.1)) > 0
  }

  tally.adds_up(entries, entry => entry.key, entry => entry.value, pairings.found, test)
}
