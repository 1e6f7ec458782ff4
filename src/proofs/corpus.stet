// Why counting words by their numbers is as good as counting them by their spelling.
part of corpus

spec fn numbers_words(vocabulary: Map<Text, Word>, words: [Str], numbers: [Word]) -> Bool {
  words.size == numbers.size
    and every at in 0..words.size { vocabulary.get(words[at]) == numbers[at] }
}

spec fn numbers_pairings(
  vocabulary: Map<Text, Word>,
  spelled: [(Str, Str)],
  numbered: [(Word, Word)],
) -> Bool {
  spelled.size == numbered.size and every at in 0..spelled.size {
    vocabulary.get(spelled[at].0) == numbered[at].0
      and vocabulary.get(spelled[at].1) == numbered[at].1
  }
}

proof fn numbering_keeps_pairings(
  vocabulary: Map<Text, Word>,
  words: [Str],
  numbers: [Word],
  window: Window,
) {
  require numbers_words(vocabulary, words, numbers)
  claim numbers_pairings(vocabulary, in_sentence(words, window), in_sentence(numbers, window))

  if words.size > 0 {
    numbering_keeps_pairings(vocabulary, words[..words.size - 1], numbers[..words.size - 1], window)
  }
}
