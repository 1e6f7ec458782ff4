// Scores pairs of words, and puts them in order from the strongest partners down.
import ./contingency { Relation, Table, excess }
import ./figure { Figure }
import ./fisher
import ./likelihood

pub data Pair { first: Str, second: Str, cells: Table }

pub type Measure = likelihood | fisher

pub type Entry {
  pub readonly pair: Pair,
  pub readonly relation: Relation,
  pub readonly likelihood: Figure,
  pub readonly fisher: Figure,
}
  claim (@relation == :attract) == (excess(@pair.cells) > 0)
  claim (@relation == :avoid) == (excess(@pair.cells) < 0)
  claim @likelihood == likelihood.score(@pair.cells)
  claim @fisher == fisher.score(@pair.cells)

pub fn Entry.new(pair: Pair) -> Entry {
  claim result.pair == pair

  Entry {
    pair,
    relation: pair.cells.relation(),
    likelihood: likelihood.score(pair.cells),
    fisher: fisher.score(pair.cells),
  }
}

// Returns the rank of the entry at this index of a sorted list. Only partners have one.
pub fn Entry.rank(self, index: Size) -> Int? {
  claim result == if excess(@pair.cells) > 0 { some(index + 1) } else { none }

  if @relation == :attract { index + 1 } else { none }
}

pub fn sort(edit entries: List<Entry>, measure: Measure) {
  claim is_permutation(entries, old entries)
  claim is_ranked(entries, measure)

  entries.sort_with((a, b) => comes_before(a, b, measure))
}

pub spec fn is_ranked(entries: [Entry], measure: Measure) -> Bool {
  every later in 0..entries.size, earlier in 0..later {
    may_be_above(entries[earlier], entries[later], measure)
  }
}

// Nothing but a partner is ever above a partner, and never a weaker one. Words that avoid each
// other are never above independent ones either.
pub spec fn may_be_above(upper: Entry, lower: Entry, measure: Measure) -> Bool {
  if excess(lower.pair.cells) > 0 {
    excess(upper.pair.cells) > 0 and is_no_weaker(upper, lower, measure)
  } else {
    excess(lower.pair.cells) < 0 or excess(upper.pair.cells) >= 0
  }
}

// If `b` may be above `c`, so may anything that may be above `b`.
pub proof fn above_is_transitive(a: Entry, b: Entry, c: Entry, measure: Measure) {
  require may_be_above(a, b, measure), may_be_above(b, c, measure)
  claim may_be_above(a, c, measure)
}

spec fn is_no_weaker(a: Entry, b: Entry, measure: Measure) -> Bool {
  match measure {
    :likelihood => not figure.is_less(a.likelihood, b.likelihood)
    :fisher => not figure.is_less(b.fisher, a.fisher)
  }
}

// The list runs from the strongest attraction, through independence, to the strongest avoidance.
// Scores that agree to six digits tie, and then the other score decides, the joint count, and the
// words.
fn comes_before(a: Entry, b: Entry, measure: Measure) -> Bool {
  if a.relation != b.relation { return Int(a.relation) < Int(b.relation) }
  if measure == :fisher and a.fisher != b.fisher { return a.fisher.key() < b.fisher.key() }
  if a.likelihood != b.likelihood {
    // Log-likelihood grows with avoidance just as it does with attraction.
    (left, right) = (a.likelihood.key(), b.likelihood.key())
    return if a.relation == :avoid { left < right } else { left > right }
  }

  if a.fisher != b.fisher { return a.fisher.key() < b.fisher.key() }
  if a.pair.cells.both != b.pair.cells.both { return a.pair.cells.both > b.pair.cells.both }
  (a.pair.first, a.pair.second) < (b.pair.first, b.pair.second)
}
