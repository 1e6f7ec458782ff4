// Finds how each listed pair of headwords was really written.
import ./corpus { Corpus }
import ./headwords { Headwords }
import ./proofs/tally
import ./ranking { Entry, Pair }

part proofs/forms

// A text's pairs before they were grouped, and the list that they were grouped by.
pub data Written { pairs: List<Pair>, headwords: read Headwords }

// For each pair of headwords, the written pairs that count as it.
pub type Forms = Map<(Str, Str), List<read Pair>>

// There may be millions of pairs, so this looks only for those that are listed.
pub fn Written.forms_of(self, listed: [Entry]) -> Forms {
  claim every entry in listed {
    result.get((entry.pair.first, entry.pair.second)) is some(found)
      and found == counted_as(@pairs, @headwords, entry.pair.first, entry.pair.second)
  }

  var forms = Forms()
  for entry in listed { forms[(entry.pair.first, entry.pair.second)] = [] }

  for at, pair in @pairs {
    invariant every entry in listed { forms.has((entry.pair.first, entry.pair.second)) }
    invariant every key, found in forms {
      found == counted_as(@pairs[..at], @headwords, key.0, key.1)
    }

    grouped = (@headwords.of(pair.first), @headwords.of(pair.second))
    if edit forms.get(grouped) is some(found) { found.push(pair) }
  }

  forms
}

spec fn counted_as(pairs: [Pair], headwords: Headwords, first: Str, second: Str) -> [Pair] {
  pairs.filter(pair => headwords.of(pair.first) == first and headwords.of(pair.second) == second)
}
