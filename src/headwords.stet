// Says which headword each word counts as, by the list that an editor gave.

pub type Headwords {
  counted_as: Map<Text, Text> = Map(),

  // Each headword with each word that's been given under it. It's always under itself too.
  pub readonly given: ProofOnly<List<(Text, Text)>> = proof_only([]),
}
  claim every form: Text {
    @counted_as.has(form) == any entry in @given { entry.1 == form }
  }
  claim every form, headword in @counted_as {
    if headword == form {
      every entry in @given {
        not is_only_headword(@given, entry.0, form) or entry.0 == form
      }
    } else {
      is_only_headword(@given, headword, form)
    }
  }

spec fn is_only_headword(given: [(Text, Text)], headword: Str, form: Str) -> Bool {
  (any entry in given { entry.0 == headword and entry.1 == form })
    and every entry in given { entry.1 != form or entry.0 == headword }
}

pub fn Headwords.new() -> Headwords {
  claim result.given.is_empty()

  Headwords {}
}

// Putting the headword under itself makes it count as itself, even if it's also another's form.
pub fn Headwords.add(edit self, headword: Text, forms: [Text]) {
  claim @given == old @given + [(headword, headword)] + forms.map(form => (headword, form))

  @add_form(headword, headword)
  for form in forms { @add_form(headword, form) }
}

fn Headwords.add_form(edit self, headword: Text, form: Text) {
  claim @given == old @given + [(headword, form)]

  // Nothing is guessed, so once a form has had two headwords it counts as itself for good.
  edit counted_as = @counted_as.get_or_insert(form, headword)
  if counted_as != headword { counted_as = form }
  @given = proof_only(@given + [(headword, form)])
}

pub fn Headwords.of(self, word: Str) -> Str {
  // A word counts as another just when it's given under that one, and under no other.
  claim every other: Str {
    if other != word { (result == other) == is_only_headword(@given, other, word) }
  }

  @counted_as.get(word) else word
}
