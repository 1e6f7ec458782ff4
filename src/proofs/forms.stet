// Why grouping never adds, loses or doubles a pairing.
part of forms

// A pair's forms add up to its joint count, and its cells to the same total as without grouping.
pub proof fn grouping_adds_up(text: Corpus, headwords: Headwords) {
  require corpus.is_between_sentences(text.history)
  claim every pair in text.grouped(headwords).pairs() {
    counted_as(text.pairs(), headwords, pair.first, pair.second).sum(form => form.cells.both)
      == pair.cells.both
  }

  claim every pair in text.grouped(headwords).pairs(), form in text.pairs() {
    pair.cells.total() == form.cells.total()
  }

  corpus.pairs_are_a_tally(text)
  corpus.pairs_are_a_tally(text.grouped(headwords))
  spec found = corpus.pairings_in(text.history, text.window)
  prove every pair in text.grouped(headwords).pairs() {
    counted_as(text.pairs(), headwords, pair.first, pair.second).sum(form => form.cells.both)
      == pair.cells.both
  } by {
    forms_count_pairings(text.pairs(), found, headwords, pair.first, pair.second)
  }
}

proof fn forms_count_pairings(
  written: [Pair],
  found: [(Str, Str)],
  headwords: Headwords,
  first: Str,
  second: Str,
) {
  require corpus.is_tally(written, found)
  claim counted_as(written, headwords, first, second).sum(form => form.cells.both)
    == found.map(((a, b)) => (headwords.of(a), headwords.of(b))).count_of((first, second))

  tally.adds_up(
    written,
    form => (form.first, form.second),
    form => form.cells.both,
    found,
    ((a, b)) => headwords.of(a) == first and headwords.of(b) == second,
  )
}
