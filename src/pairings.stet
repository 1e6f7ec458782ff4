// Counts the pairings in sentences whose words have been numbered.
//
// A pairing is one word and another that follows it in the same sentence, at most `window` words
// on.
import ./proofs/tally

part proofs/pairings

pub type Word = u32
pub type Window = Int where it >= 1, "has to be at least 1"

// How many times each pair was found.
pub type Counts = Map<(Word, Word), Int>
type Counted = MapEntry<(Word, Word), Int>

pub type Pairings {
  pub readonly counts: Counts,
  pub readonly found: ProofOnly<List<(Word, Word)>>,  // Every pairing so far, with its repeats.
}
  claim every first: Word, second: Word {
    count_of(@counts, first, second) == @found.count_of((first, second))
  }
  claim every _, both in @counts { both > 0 }
  claim every word: Word {
    sum_as_first(@counts.entry_list(), word) == times_first(@found, word)
  }
  claim every word: Word {
    sum_as_second(@counts.entry_list(), word) == times_second(@found, word)
  }
  claim @counts.entry_list().sum(entry => entry.value) == @found.size

// The totals count pairings and not words, since a word near the edge of its sentence is in fewer
// pairings than one in the middle.
pub data Totals { as_first: List<Int>, as_second: List<Int>, all: Int }

pub fn Pairings.new() -> Pairings {
  claim result.counts.is_empty() and result.found.is_empty()

  Pairings { counts: Map(), found: proof_only([]) }
}

pub fn Pairings.add_sentence(edit self, sentence: [Word], window: Window) {
  // Each pairing in this sentence is counted once, and nothing else is.
  claim @found == old @found + in_sentence(sentence, window)

  // Words that were seen before this sentence can't be paired with those in it.
  claim every first: Word, second: Word {
    if not sentence.has(first) or not sentence.has(second) {
      count_of(@counts, first, second) == count_of(old @counts, first, second)
    }
  } by {
    pairings_stay_in_sentence(sentence, window, first, second)
  }

  for at, word in sentence { @add_word(sentence[max(at - window, 0)..at], word) }
}

fn Pairings.add_word(edit self, preceding: [Word], word: Word) {
  claim @found == old @found + preceding.map(earlier => (earlier, word))

  for earlier in preceding { @add(earlier, word) }
}

fn Pairings.add(edit self, first: Word, second: Word) {
  claim @found == old @found + [(first, second)]

  @counts.get_or_insert((first, second), 0) += 1
  @found = proof_only(@found + [(first, second)])
}

// Counts each word as the one that `numbers` gives for it, which merges the pairs that then agree.
pub fn Pairings.renumbered(self, numbers: [Word]) -> Pairings {
  claim result.found == @found.map(pairing => renumber(pairing, numbers))

  var counts = Counts()
  spec var done = 0
  for (first, second), both in @counts {
    spec added = @counts.entry_list()[..done]

    invariant merges_counts(counts, added, numbers)
    invariant merges_totals(counts, added, numbers)

    spec done += 1
    counts.get_or_insert((numbers[first], numbers[second]), 0) += both
  }

  proof merging_keeps_counts(self, counts, numbers)
  Pairings { counts, found: proof_only(@found.map(pairing => renumber(pairing, numbers))) }
}

// Every word's number has to be below `word_count`.
pub fn Pairings.totals(self, word_count: Size) -> Totals {
  claim result.all == @found.size
  claim result.as_first.size == word_count and result.as_second.size == word_count
  claim every word: Word {
    if word < word_count {
      result.as_first[word] == times_first(@found, word)
        and result.as_second[word] == times_second(@found, word)
    }
  }

  var as_first = List.filled(word_count, 0), as_second = List.filled(word_count, 0), all = 0
  spec var done = 0
  for (first, second), both in @counts {
    spec added = @counts.entry_list()[..done]

    invariant all == added.sum(entry => entry.value)
    invariant every word: Word {
      if word < word_count {
        as_first[word] == sum_as_first(added, word)
          and as_second[word] == sum_as_second(added, word)
      }
    }

    spec done += 1
    as_first[first] += both
    as_second[second] += both
    all += both
  }

  Totals { as_first, as_second, all }
}

// Lists the pairings in a sentence, whether its words are numbered or spelled out.
pub spec fn in_sentence<W: Exact>(sentence: [W], window: Window) -> [(W, W)] {
  last = sentence.last() else return []
  before = sentence[..sentence.size - 1]
  in_sentence(before, window) + before[max(before.size - window, 0)..].map(word => (word, last))
}

pub spec fn times_first(found: [(Word, Word)], word: Word) -> Int {
  found.count(pairing => pairing.0 == word)
}

pub spec fn times_second(found: [(Word, Word)], word: Word) -> Int {
  found.count(pairing => pairing.1 == word)
}

spec fn sum_as_first(entries: [Counted], word: Word) -> Int {
  entries.sum(entry => if entry.key.0 == word { entry.value } else { 0 })
}

spec fn sum_as_second(entries: [Counted], word: Word) -> Int {
  entries.sum(entry => if entry.key.1 == word { entry.value } else { 0 })
}

spec fn count_of(counts: Counts, first: Word, second: Word) -> Int {
  counts.get((first, second)) else 0
}

spec fn renumber(pairing: (Word, Word), numbers: [Word]) -> (Word, Word) {
  (numbers.get(pairing.0) else 0, numbers.get(pairing.1) else 0)
}
