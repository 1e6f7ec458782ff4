// Why pairing a sentence at a time finds just the words that meet in a window with no boundary.
part of corpus

proof fn pairings_are_meetings(text: [Token], window: Window, first: Str, second: Str) {
  require is_between_sentences(text)
  claim pairings_in(text, window).has((first, second)) == meet(text, window, first, second)

  pairings_so_far_are_meetings(text, window, first, second)
}

// For the induction, the sentence that's still open has to count too.
spec fn pairings_so_far(text: [Token], window: Window) -> [(Str, Str)] {
  pairings_in(text, window) + in_sentence(open_sentence(text), window)
}

proof fn pairings_so_far_are_meetings(text: [Token], window: Window, first: Str, second: Str) {
  claim pairings_so_far(text, window).has((first, second)) == meet(text, window, first, second)

  last = text.last() else return
  end = text.size - 1
  before = text[..end]
  pairings_so_far_are_meetings(before, window, first, second)
  if last is :word(word) { reach_is_open_sentence(before, window, first) }
}

// Whether `first` is in reach of the word that comes next.
spec fn reaches_end(text: [Token], window: Window, first: Str) -> Bool {
  any start in 0..text.size {
    text[start] == :word(first) and is_in_reach(text, window, start, text.size)
  }
}

proof fn reach_is_open_sentence(text: [Token], window: Window, first: Str) {
  spec sentence = open_sentence(text)
  claim sentence[max(sentence.size - window, 0)..].has(first) == reaches_end(text, window, first)

  open_sentence_is_suffix(text)
}

proof fn open_sentence_is_suffix(text: [Token]) {
  spec sentence = open_sentence(text)
  spec opening = text.size - sentence.size
  claim opening >= 0 and is_between_sentences(text[..opening])
  claim every at in opening..text.size { text[at] == :word(sentence[at - opening]) }

  if text.size > 0 { open_sentence_is_suffix(text[..text.size - 1]) }
}
