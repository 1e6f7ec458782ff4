import ./samples { every_sequence, headwords_of, table_of }

// Generated text has few words, so that pairs repeat.
table Piece | text: Str   | word: Str = "" | is_boundary: Bool = false {
  heavy     | " heavy"    | "heavy"
  capital   | " Heavy"    | "heavy"
  rain      | " rain"     | "rain"
  wrapped   | "\nrain"    | "rain"
  fell      | ", fell"    | "fell"
  stop      | "."         | _              | true
  question  | "?\""       | _              | true
  paragraph | "\n\n"      | _              | true
  divider   | "\n* * *\n" | _              | true
}

type SmallWindow = Int where 1 <= it <= 4

// Lists every pairing, straight from the spec's words.
fn model_pairings(pieces: [Piece], window: Int) -> List<(Str, Str)> {
  var found = List<(Str, Str)>()
  for start in 0..pieces.size {
    for end in start + 1..pieces.size {
      if end - start <= window and not pieces[start..=end].any(piece => piece.is_boundary) {
        found.push((pieces[start].word, pieces[end].word))
      }
    }
  }

  found
}

test "each table sorts all the pairings, and none crosses a boundary" (
  pieces: List<Piece>,
  window: SmallWindow,
) {
  var corpus = Corpus(window)
  for line in pieces.map(piece => piece.text).join("").lines() { corpus.add_line(line) }
  corpus.end_sentence()

  model = model_pairings(pieces, window)
  pairs = corpus.pairs()
  expect pairs.sum(pair => pair.cells.both) == model.size
  for pair in pairs {
    expect pair.cells == table_of(
      model.count(((a, b)) => a == pair.first and b == pair.second),
      model.count(((a, b)) => a == pair.first and b != pair.second),
      model.count(((a, b)) => a != pair.first and b == pair.second),
      model.count(((a, b)) => a != pair.first and b != pair.second),
    )
  }
}

table Chunk | text: Str {
  latin     | "rain"
  greek     | "βροχή"
  number    | "1999"
  initials  | "e.g."
  stop      | "fell."
  semicolon | "fell;"
  mark      | ";"
}

fn corpus_of(text: Str) -> Corpus {
  var corpus = Corpus(2)
  for line in text.lines() { corpus.add_line(line) }
  corpus.end_sentence()
  corpus
}

test "it makes no difference where the lines are wrapped, unless that makes a dividing line" (
  chunks: List<(Chunk, Bool)>,
) {
  wrapped = chunks.map(((chunk, is_last)) => "{chunk.text}{if is_last { "\n" } else { " " }}")
  text = wrapped.join("")
  unwrapped = text.lines().map(line => if is_row_of_semicolons(line) { "!" } else { line })
  expect corpus_of(text).pairs() == corpus_of(unwrapped.join(" ")).pairs()
}

fn is_row_of_semicolons(line: Str) -> Bool {
  line.words().all(chunk => chunk == ";") and line.count(";") >= 3
}

test "a wrap that leaves three marks on a line makes a dividing line" {
  expect corpus_of("1999\n; ; ;\n1999").pairs().is_empty()
}

// A line with no word is made of these.
table Mark    | text: Str  | is_visible: Bool = true {
  equals      | "="
  hyphen      | "-"
  box         | "─"
  apostrophe  | "\u{2bc}"
  space       | " "        | false
  wide_space  | "\u{3000}" | false
  soft_hyphen | "\u{ad}"   | false
  control     | "\u{1}"    | false
}

test "a line with no word works like a blank one, just when it has three visible characters" {
  // The semicolon is a stop only while the sentence with the Greek goes on.
  (before, after) = ("βροχή heavy rain", "strong; wind")
  (divided, whole) = (corpus_of("{before}\n\n{after}"), corpus_of("{before} {after}"))
  for marks in every_sequence(Mark.all, 4) {
    line = marks.map(mark => mark.text).join("")
    is_blank = marks.all(mark => mark is :space | :wide_space | :soft_hyphen)
    expected = if is_blank or marks.count(mark => mark.is_visible) >= 3 { divided } else { whole }
    expect (line, corpus_of("{before}\n{line}\n{after}").pairs()) == (line, expected.pairs())
  }
}

test "a line that has a word doesn't divide, however many marks are around it" {
  line = "{each("", "=== ")}{each("a", "1", "я")}{each("", " * * *")}"
  expect corpus_of("heavy\n{line}\nrain").pairs() == corpus_of("heavy {line} rain").pairs()
}

// "Leaves" has two headwords, and "wind" has none.
const grouping: List<Text> = ["rain rains rained", "leaf leaves", "leave leaves left"]

table Form | text: Str | grouped: Str {
  rain     | "rain"    | "rain"
  rains    | "Rains"   | "rain"
  rained   | "rained"  | "rain"
  leaves   | "leaves"  | "leaves"
  left     | "left"    | "leave"
  wind     | "wind"    | "wind"
  stop     | "."       | "."
}

test "grouping gives the tables of the text that has each form's headword in its place" (
  forms: List<Form>,
) {
  text = corpus_of(forms.map(form => form.text).join(" "))
  rewritten = corpus_of(forms.map(form => form.grouped).join(" "))
  grouped = text.grouped(headwords_of(grouping.map(line => line[..])))
  expect grouped.pairs() == rewritten.pairs()

  total = text.pairs().sum(pair => pair.cells.both)
  expect grouped.pairs().all(pair => pair.cells.total() == total)
}
