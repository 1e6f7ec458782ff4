// Counts the pairings in sentences whose words have been numbered.
//
// A pairing is one word and another that follows it in the same sentence, at most `window` words
// on.

pub type Word = u32
pub type Window = Int where it >= 1, "has to be at least 1"

pub type Pairings { pub readonly counts: Map<(Word, Word), Int> }

pub fn Pairings.new() -> Pairings {
  claim result.counts.is_empty()

  Pairings { counts: Map() }
}

pub fn Pairings.add_sentence(edit self, sentence: [Word], window: Window) {
  // Each pairing in this sentence is counted once, and nothing else is.
  claim every first: Word, second: Word {
    count_of(@counts, first, second)
      == count_of(old @counts, first, second) + times_paired(sentence, window, first, second)
  }

  // Words that were seen before this sentence can't be paired with those in it.
  claim every first: Word, second: Word {
    if not sentence.has(first) or not sentence.has(second) {
      count_of(@counts, first, second) == count_of(old @counts, first, second)
    }
  }

  for at, word in sentence {
    add_word(edit @counts, sentence[max(at - window, 0)..at], word)
  }
}

fn add_word(edit counts: Map<(Word, Word), Int>, preceding: [Word], word: Word) {
  claim every first: Word, second: Word {
    count_of(counts, first, second)
      == count_of(old counts, first, second)
        + if second == word { preceding.count(each => each == first) } else { 0 }
  }

  for earlier in preceding { counts.get_or_insert((earlier, word), 0) += 1 }
}

spec fn count_of(counts: Map<(Word, Word), Int>, first: Word, second: Word) -> Int {
  counts.get((first, second)) else 0
}

// The number of times that `second` comes at most `window` words after `first`.
spec fn times_paired(sentence: [Word], window: Window, first: Word, second: Word) -> Int {
  claim if not sentence.has(first) or not sentence.has(second) { result == 0 }

  last = sentence.last() else return 0
  before = sentence[..sentence.size - 1]
  in_reach = before[max(before.size - window, 0)..]
  times_paired(before, window, first, second)
    + if last == second { in_reach.count(each => each == first) } else { 0 }
}
