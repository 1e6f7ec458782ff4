import ./samples { headwords_of }

test "a form counts as its headword, on however many lines it's given" {
  headwords = headwords_of(["rain rains rains rain", "rain rained rains"])
  expect headwords.of(each("rain", "rains", "rained")) == "rain"
  expect headwords.of("rainy") == "rainy"
}

test "a form of two headwords counts as itself" {
  headwords =
    headwords_of(["leaf leaves", "leave leaves left", each("leaf leaves", "leave leaves")])
  expect (headwords.of("leaves"), headwords.of("left")) == ("leaves", "leave")
}

test "a headword counts as itself, and its forms go no further" {
  headwords = headwords_of(["find found", "found founded", "find found"])
  expect (headwords.of("found"), headwords.of("founded")) == ("found", "found")
  expect headwords_of(["see saw", "saw"]).of("saw") == "saw"
}

type Spelling = a | b | c | d | e
data Line { headword: Spelling, forms: List<Spelling> }

// A word counts as the one headword that it's under, unless it has several or is a headword itself.
fn model_headword(lines: [Line], word: Spelling) -> Spelling {
  if lines.any(line => line.headword == word) { return word }
  above = Set.of(lines.filter(line => line.forms.has(word)).map(line => line.headword))
  if above.keys() is [only] { only } else { word }
}

test "each word counts as a plain model says, whatever the order of the lines" (lines: List<Line>) {
  typed = lines.map(line => "{line.headword.name} {line.forms.map(form => form.name).join(" ")}")
  for order in [typed, typed.reversed(), typed.sorted()] {
    headwords = headwords_of(order.map(line => line[..]))
    for word in Spelling.all {
      expect headwords.of(word.name) == model_headword(lines, word).name
    }
  }
}
