// Finds how each listed pair of headwords was really written.
import ./headwords { Headwords }
import ./ranking { Entry, Pair }

// A text's pairs before they were grouped, and the list that they were grouped by.
pub data Written { pairs: [Pair], headwords: read Headwords }

// For each pair of headwords, the written pairs that count as it.
pub type Forms = Map<(Str, Str), List<read Pair>>

// There may be millions of pairs, so this looks only for those that are listed.
pub fn Written.forms_of(self, listed: [Entry]) -> Forms {
  var forms = Forms()
  for entry in listed { forms[(entry.pair.first, entry.pair.second)] = [] }

  for pair in @pairs {
    grouped = (@headwords.of(pair.first), @headwords.of(pair.second))
    if edit forms.get(grouped) is some(found) { found.push(pair) }
  }

  forms
}
