// Fisher's exact test, one-sided: the probability of at least this many joint appearances, among
// the tables that have the same totals.
import math { tau }
import ./contingency { Count, Table }
import ./figure { Figure }
import ./likelihood
import ./wide { Wide }

pub fn score(cells: Table) -> Figure {
  // No table with these totals has fewer joint appearances.
  if cells.both == 0 or cells.neither == 0 { return figure.of(1.0) }

  if cells.relation() == :attract { return figure.of_logarithm(ln_upper_tail(cells)) }

  // From here the probabilities rise before they fall, so add up the other tail, which is the upper
  // one once the columns are swapped. It's never near 1, so subtracting it loses no digits.
  one_fewer = shifted(cells, -1)
  mirrored = Table {
    both: one_fewer.first_only,
    first_only: one_fewer.both,
    second_only: one_fewer.neither,
    neither: one_fewer.second_only,
  }

  figure.of(1.0 - ln_upper_tail(mirrored).high.exp())
}

// Returns the table with the same totals and `extra` more joint appearances.
fn shifted(cells: Table, extra: Int) -> Table {
  Table {
    both: cells.both + extra,
    first_only: cells.first_only - extra,
    second_only: cells.second_only - extra,
    neither: cells.neither + extra,
  }
}

// Only for a table whose words attract, so that the tail falls from its first term on.
fn ln_upper_tail(cells: Table) -> Wide {
  ln_probability(cells).add(wide.of(relative_tail(cells).ln()))
}

// A term this small, beside a first term of 1, ends a sum.
const negligible = 1e-17

// Returns the tail's probability as a multiple of its first term's, which can't underflow.
fn relative_tail(cells: Table) -> F64 {
  // The terms take about this many steps to fall by a factor of e.
  reach = 1.0 / (initial_decay(cells).abs() + curvature(cells).sqrt())
  stride = (reach / samples_in_reach).to_int() else panic("the curvature is above 0")
  if stride < min_stride { summed_tail(cells) } else { sampled_tail(cells, stride) }
}

// The error of sampling falls with the fourth power of this. At 64 it's about 1e-10.
const samples_in_reach = 64.0

// A sample costs about as much as this many terms of the plain sum.
const min_stride = 200

// How fast the terms' logarithm falls at the start of the tail. The slope of ln(n!) is close to
// ln(n + 1/2).
fn initial_decay(cells: Table) -> F64 {
  growing = (F64(cells.both) + 0.5) * (F64(cells.neither) + 0.5)
  shrinking = (F64(cells.first_only) + 0.5) * (F64(cells.second_only) + 0.5)
  (growing / shrinking).ln()
}

// How much faster that logarithm falls with each step.
fn curvature(cells: Table) -> F64 {
  [cells.both, cells.first_only, cells.second_only, cells.neither].sum(n => 1.0 / (F64(n) + 0.5))
}

fn summed_tail(cells: Table) -> F64 {
  var term = 1.0, sum = 1.0
  for extra in 0..min(cells.first_only, cells.second_only) {
    term *= F64(cells.first_only - extra) * F64(cells.second_only - extra)
      / (F64(cells.both + extra + 1) * F64(cells.neither + extra + 1))
    sum += term
    if term < negligible { break }
  }

  sum
}

// With huge cells near independence, the tail can have billions of terms that matter, but they lie
// on a smooth curve. By the Euler-Maclaurin formula, h times the sum of every hth term is the area
// under that curve plus h / 2 + h² × decay / 12. So a sum with a long stride gives the one for h
// = 1.
fn sampled_tail(cells: Table, stride: Int) -> F64 {
  ln_first = ln_probability(cells)
  var term = 1.0, sum = 1.0, extra = 0
  while term >= negligible {
    extra += stride
    term = ln_probability(shifted(cells, extra)).sub(ln_first).high.exp()
    sum += term
  }

  h = F64(stride)
  h * sum - (h - 1.0) / 2.0 - (h * h - 1.0) * initial_decay(cells) / 12.0
}

// The probability of exactly this table is the product of the factorials of its rows and columns,
// over those of its total and its cells. Write each ln(n!) as n ln(n) - n and a small remainder.
// The large parts then add up to -G² / 2, so only that needs more digits than a float has.
fn ln_probability(cells: Table) -> Wide {
  total = cells.total()
  (first, second) = (cells.first_total(), cells.second_total())
  var remainders = 0.0
  for n in [first, total - first, second, total - second] { remainders += factorial_remainder(n) }
  for n in [total, cells.both, cells.first_only, cells.second_only, cells.neither] {
    remainders -= factorial_remainder(n)
  }

  wide.of(remainders).sub(likelihood.half_ratio(cells))
}

// Returns ln(n!) - (n ln(n) - n), to within 1e-12.
fn factorial_remainder(count: Count) -> F64 {
  if count == 0 { return 0.0 }
  n = F64(count)
  if count < 20 { return (n + 1.0).ln_gamma() - (n * n.ln() - n) }

  // This is Stirling's series.
  0.5 * (tau * n).ln() + (1.0 / 12.0 - (1.0 / 360.0 - 1.0 / (1260.0 * n * n)) / (n * n)) / n
}
