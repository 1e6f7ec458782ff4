// The log-likelihood ratio, G² = 2 Σ observed × ln(observed / expected), over a table's four cells.
import ./contingency { Count, Table }
import ./figure { Figure }
import ./wide { Wide }

pub fn score(cells: Table) -> Figure { figure.of(half_ratio(cells).doubled().high) }

// Returns G² / 2, with all the digits that Fisher's test needs of it.
pub fn half_ratio(cells: Table) -> Wide {
  total = cells.total()
  (first, second) = (cells.first_total(), cells.second_total())
  divergence(cells.both, first, second, total)
    .add(divergence(cells.first_only, first, total - second, total))
    .add(divergence(cells.second_only, total - first, second, total))
    .add(divergence(cells.neither, total - first, total - second, total))
}

// Returns observed × ln(observed / expected) - (observed - expected), for one cell. The second
// term adds up to 0 over the table. It's there so that no cell's share is negative, since shares
// of opposite signs would cancel each other's digits.
fn divergence(observed: Count, row_total: Count, column_total: Count, total: Count) -> Wide {
  // Multiplying by the total makes the expected count a whole number, and the difference exact.
  scaled_observed = i128(observed) * total
  scaled_expected = i128(row_total) * column_total
  if scaled_observed == scaled_expected { return wide.zero }

  scaled_surplus = wide.of_int(scaled_observed - scaled_expected)
  surplus = scaled_surplus.div(wide.of_int(total))
  if observed == 0 { return surplus.negated() }  // 0 × ln(0) counts as 0.

  // Near the expected count the two terms almost cancel. The logarithm is 2 atanh(gap), and taking
  // the first term out of its series does that subtraction on paper.
  (top, bottom) = (wide.of_int(scaled_observed), wide.of_int(scaled_expected))
  gap = scaled_surplus.div(top.add(bottom))
  if gap.high.abs() <= wide.max_series_argument {
    return surplus.mul(gap).add(wide.of_int(observed).mul(gap.atanh_tail()).doubled())
  }

  wide.of_int(observed).mul(top.div(bottom).ln()).sub(surplus)
}
