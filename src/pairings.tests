fn counted(sentences: [List<Word>], window: Window) -> Counts {
  var pairings = Pairings()
  for sentence in sentences { pairings.add_sentence(sentence, window) }
  pairings.counts
}

test "a word is paired with those that follow it in the window" {
  expect counted([[1, 2, 3, 1]], 1) == Map.of_pairs([((1, 2), 1), ((2, 3), 1), ((3, 1), 1)])
  expect counted([[1, 1, 1, 2]], 2) == Map.of_pairs([((1, 1), 3), ((1, 2), 2)])
}

test "even the widest window stops at the end of a sentence" {
  expect counted([[1, 2], [], [3], [4, 5]], Int.max_value())
    == Map.of_pairs([((1, 2), 1), ((4, 5), 1)])
}

test "a word near the edge of its sentence has smaller totals" {
  var pairings = Pairings()
  pairings.add_sentence([0, 1, 2], 2)
  expect pairings.totals(4) == Totals { as_first: [2, 1, 0, 0], as_second: [0, 1, 2, 0], all: 3 }
}
