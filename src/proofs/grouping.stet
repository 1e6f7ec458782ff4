// Why putting headwords in a text is as good as putting them in its pairings.
part of corpus

proof fn grouping_keeps_pairings(text: [Token], window: Window, headwords: Headwords) {
  spec grouped = with_headwords(text, headwords)
  claim open_sentence(grouped) == open_sentence(text).map(form => headwords.of(form))
  claim pairings_in(grouped, window)
    == pairings_in(text, window).map(((a, b)) => (headwords.of(a), headwords.of(b)))

  if text.size > 0 {
    before = text[..text.size - 1]
    prove grouped[..text.size - 1] == with_headwords(before, headwords)
    grouping_keeps_pairings(before, window, headwords)
    grouping_keeps_sentence(open_sentence(before), window, headwords)
  }
}

proof fn grouping_keeps_sentence(forms: [Str], window: Window, headwords: Headwords) {
  claim in_sentence(forms.map(form => headwords.of(form)), window)
    == in_sentence(forms, window).map(((a, b)) => (headwords.of(a), headwords.of(b)))

  if forms.size > 0 {
    grouping_keeps_sentence(forms[..forms.size - 1], window, headwords)
  }
}
