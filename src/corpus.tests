import ./samples { table_of }

// Generated text has few words, so that pairs repeat.
table Piece | text: Str | word: Str = "" | is_boundary: Bool = false {
  heavy     | " heavy"  | "heavy"
  capital   | " Heavy"  | "heavy"
  rain      | " rain"   | "rain"
  wrapped   | "\nrain"  | "rain"
  fell      | ", fell"  | "fell"
  stop      | "."       | _              | true
  question  | "?\""     | _              | true
  paragraph | "\n\n"    | _              | true
}

type SmallWindow = Int where 1 <= it <= 4

// Lists every pairing, straight from the spec's words.
fn model_pairings(pieces: [Piece], window: Int) -> List<(Str, Str)> {
  var found = List<(Str, Str)>()
  for start in 0..pieces.size {
    for end in start + 1..pieces.size {
      if end - start <= window and not pieces[start..=end].any(piece => piece.is_boundary) {
        found.push((pieces[start].word, pieces[end].word))
      }
    }
  }

  found
}

test "each table sorts all the pairings, and none crosses a boundary" (
  pieces: List<Piece>,
  window: SmallWindow,
) {
  var corpus = Corpus(window)
  for line in pieces.map(piece => piece.text).join("").lines() { corpus.add_line(line) }
  corpus.end_sentence()

  model = model_pairings(pieces, window)
  pairs = corpus.pairs()
  expect pairs.sum(pair => pair.cells.both) == model.size
  for pair in pairs {
    expect pair.cells == table_of(
      model.count(((a, b)) => a == pair.first and b == pair.second),
      model.count(((a, b)) => a == pair.first and b != pair.second),
      model.count(((a, b)) => a != pair.first and b == pair.second),
      model.count(((a, b)) => a != pair.first and b != pair.second),
    )
  }
}

table Chunk | text: Str {
  latin     | "rain"
  greek     | "βροχή"
  number    | "1999"
  initials  | "e.g."
  stop      | "fell."
  semicolon | "fell;"
  mark      | ";"
}

fn corpus_of(text: Str) -> Corpus {
  var corpus = Corpus(2)
  for line in text.lines() { corpus.add_line(line) }
  corpus.end_sentence()
  corpus
}

test "it makes no difference where the lines are wrapped" (chunks: List<(Chunk, Bool)>) {
  wrapped = chunks.map(((chunk, is_last)) => "{chunk.text}{if is_last { "\n" } else { " " }}")
  text = wrapped.join("")
  expect corpus_of(text).pairs() == corpus_of(text.replace("\n", " ")).pairs()
}
