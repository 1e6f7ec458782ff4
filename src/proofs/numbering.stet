// Why counting words by their numbers is as good as counting them by their spelling.
part of corpus

spec fn numbers_words(vocabulary: Map<Text, Word>, words: [Str], numbers: [Word]) -> Bool {
  words.size == numbers.size
    and every at in 0..words.size { vocabulary.get(words[at]) == numbers[at] }
}

spec fn numbers_pairings(
  vocabulary: Map<Text, Word>,
  spelled: [(Str, Str)],
  numbered: [(Word, Word)],
) -> Bool {
  spelled.size == numbered.size and every at in 0..spelled.size {
    vocabulary.get(spelled[at].0) == numbered[at].0
      and vocabulary.get(spelled[at].1) == numbered[at].1
  }
}

proof fn numbering_keeps_pairings(
  vocabulary: Map<Text, Word>,
  words: [Str],
  numbers: [Word],
  window: Window,
) {
  require numbers_words(vocabulary, words, numbers)
  claim numbers_pairings(vocabulary, in_sentence(words, window), in_sentence(numbers, window))

  if words.size > 0 {
    numbering_keeps_pairings(vocabulary, words[..words.size - 1], numbers[..words.size - 1], window)
  }
}

spec fn is_inverse(words: [Str], vocabulary: Map<Text, Word>) -> Bool {
  (every at, word in words { vocabulary.get(word) is some(number) and number == at })
    and every word, number in vocabulary { number < words.size and words[number] == word }
}

proof fn keys_are_inverse(words: [Str], vocabulary: Map<Text, Word>) {
  require every at, entry in vocabulary.entry_list() { entry.value == at }
  require words.size == vocabulary.size
  require every at in 0..words.size { words[at] == vocabulary.entry_list()[at].key }
  claim is_inverse(words, vocabulary)
}

proof fn numbering_keeps_counts(
  vocabulary: Map<Text, Word>,
  spelled: [(Str, Str)],
  numbered: [(Word, Word)],
  first: Str,
  second: Str,
  first_number: Word,
  second_number: Word,
) {
  require every at, entry in vocabulary.entry_list() { entry.value == at }
  require numbers_pairings(vocabulary, spelled, numbered)
  require vocabulary.get(first) == first_number, vocabulary.get(second) == second_number
  claim numbered.count_of((first_number, second_number))
    == spelled.count(((a, b)) => a == first and b == second)
  claim pairings.times_first(numbered, first_number) == spelled.count(((a, _)) => a == first)
  claim pairings.times_second(numbered, second_number) == spelled.count(((_, b)) => b == second)

  if spelled.size > 0 {
    rest = spelled.size - 1
    numbering_keeps_counts(
      vocabulary,
      spelled[..rest],
      numbered[..rest],
      first,
      second,
      first_number,
      second_number,
    )
  }
}
