// Why counting words by their numbers is as good as counting them by their spelling.
part of corpus

spec fn numbers_words(vocabulary: Map<Text, Word>, words: [Str], numbers: [Word]) -> Bool {
  words.size == numbers.size
    and every at in 0..words.size { vocabulary.get(words[at]) == numbers[at] }
}

spec fn numbers_pairings(
  vocabulary: Map<Text, Word>,
  spelled: [(Str, Str)],
  numbered: [(Word, Word)],
) -> Bool {
  spelled.size == numbered.size and every at in 0..spelled.size {
    vocabulary.get(spelled[at].0) == numbered[at].0
      and vocabulary.get(spelled[at].1) == numbered[at].1
  }
}

proof fn numbering_keeps_pairings(
  vocabulary: Map<Text, Word>,
  words: [Str],
  numbers: [Word],
  window: Window,
) {
  require numbers_words(vocabulary, words, numbers)
  claim numbers_pairings(vocabulary, in_sentence(words, window), in_sentence(numbers, window))

  if words.size > 0 {
    numbering_keeps_pairings(vocabulary, words[..words.size - 1], numbers[..words.size - 1], window)
  }
}

spec fn is_inverse(words: [Str], vocabulary: Map<Text, Word>) -> Bool {
  (every at, word in words { vocabulary.get(word) is some(number) and number == at })
    and every word, number in vocabulary { number < words.size and words[number] == word }
}

proof fn numbering_keeps_counts(
  vocabulary: Map<Text, Word>,
  spelled: [(Str, Str)],
  numbered: [(Word, Word)],
  first: Str,
  second: Str,
  first_number: Word,
  second_number: Word,
) {
  require every at, entry in vocabulary.entry_list() { entry.value == at }
  require numbers_pairings(vocabulary, spelled, numbered)
  require vocabulary.get(first) == first_number, vocabulary.get(second) == second_number
  claim numbered.count_of((first_number, second_number))
    == spelled.count(((a, b)) => a == first and b == second)
  claim pairings.times_first(numbered, first_number) == spelled.count(((a, _)) => a == first)
  claim pairings.times_second(numbered, second_number) == spelled.count(((_, b)) => b == second)

  if spelled.size > 0 {
    rest = spelled.size - 1
    numbering_keeps_counts(
      vocabulary,
      spelled[..rest],
      numbered[..rest],
      first,
      second,
      first_number,
      second_number,
    )
    prove (spelled[rest].1 == second) == (numbered[rest].1 == second_number)
  }
}

proof fn cells_from_totals(all: [(Str, Str)], first: Str, second: Str) {
  spec both = all.count(((a, b)) => a == first and b == second)
  spec first_only = all.count(((a, b)) => a == first and b != second)
  spec second_only = all.count(((a, b)) => a != first and b == second)
  spec neither = all.count(((a, b)) => a != first and b != second)
  claim both + first_only == all.count(((a, _)) => a == first)
  claim both + second_only == all.count(((_, b)) => b == second)
  claim both + first_only + second_only + neither == all.size
}

proof fn pairings_are_meetings(text: [Token], window: Window, first: Str, second: Str) {
  require is_between_sentences(text)
  claim pairings_in(text, window).has((first, second)) == meet(text, window, first, second)

  pairings_so_far_are_meetings(text, window, first, second)
}

// For the induction, the sentence that's still open has to count too.
spec fn pairings_so_far(text: [Token], window: Window) -> [(Str, Str)] {
  pairings_in(text, window) + in_sentence(open_sentence(text), window)
}

proof fn pairings_so_far_are_meetings(text: [Token], window: Window, first: Str, second: Str) {
  claim pairings_so_far(text, window).has((first, second)) == meet(text, window, first, second)

  last = text.last() else return
  end = text.size - 1
  before = text[..end]
  pairings_so_far_are_meetings(before, window, first, second)
  if last is :word(word) { reach_is_open_sentence(before, window, first) }
}

// Whether `first` is in reach of the word that comes next.
spec fn reaches_end(text: [Token], window: Window, first: Str) -> Bool {
  any start in 0..text.size {
    text[start] == :word(first) and is_in_reach(text, window, start, text.size)
  }
}

proof fn reach_is_open_sentence(text: [Token], window: Window, first: Str) {
  spec sentence = open_sentence(text)
  claim sentence[max(sentence.size - window, 0)..].has(first) == reaches_end(text, window, first)

  open_sentence_is_suffix(text)
}

proof fn open_sentence_is_suffix(text: [Token]) {
  spec sentence = open_sentence(text)
  spec opening = text.size - sentence.size
  claim opening >= 0 and is_between_sentences(text[..opening])
  claim every at in opening..text.size { text[at] == :word(sentence[at - opening]) }

  if text.size > 0 { open_sentence_is_suffix(text[..text.size - 1]) }
}

proof fn grouping_keeps_pairings(text: [Token], window: Window, headwords: Headwords) {
  spec grouped = with_headwords(text, headwords)
  claim open_sentence(grouped) == open_sentence(text).map(form => headwords.of(form))
  claim pairings_in(grouped, window)
    == pairings_in(text, window).map(((a, b)) => (headwords.of(a), headwords.of(b)))

  if text.size > 0 {
    before = text[..text.size - 1]
    prove grouped[..text.size - 1] == with_headwords(before, headwords)
    grouping_keeps_pairings(before, window, headwords)
    grouping_keeps_sentence(open_sentence(before), window, headwords)
  }
}

proof fn grouping_keeps_sentence(forms: [Str], window: Window, headwords: Headwords) {
  claim in_sentence(forms.map(form => headwords.of(form)), window)
    == in_sentence(forms, window).map(((a, b)) => (headwords.of(a), headwords.of(b)))

  if forms.size > 0 {
    grouping_keeps_sentence(forms[..forms.size - 1], window, headwords)
  }
}

// There's one pair for each different pairing, with the number of times that it was found.
pub spec fn is_tally(pairs: [Pair], found: [(Str, Str)]) -> Bool {
  (every later in 0..pairs.size, earlier in 0..later {
    (pairs[earlier].first, pairs[earlier].second) != (pairs[later].first, pairs[later].second)
  })
    and (every pair in pairs { pair.cells.both == found.count_of((pair.first, pair.second)) })
    and every key in found {
      any pair in pairs { (pair.first, pair.second) == key }
    }
}

pub proof fn pairs_are_a_tally(text: Corpus) {
  require is_between_sentences(text.history)

  spec found = pairings_in(text.history, text.window)
  claim is_tally(text.pairs(), found)
  claim every pair in text.pairs() { pair.cells.total() == found.size } by {
    cells_from_totals(found, pair.first, pair.second)
  }

  prove every key in found {
    any pair in text.pairs() { (pair.first, pair.second) == key }
  } by {
    pairings_are_meetings(text.history, text.window, key.0, key.1)
  }
}
