import ./samples { SmallTable, table_of }

const billion = 1_000_000_000

fn shown(a: Count, b: Count, c: Count, d: Count) -> Text { score(table_of(a, b, c, d)).text() }

// The expected values in this file are from mpmath, at 110 digits.
test "the log-likelihood is right for ordinary tables" {
  expect shown(8, 2, 12, 78) == "19.3910"
  expect shown(110, 2442, 111, 29114) == "270.722"
}

test "the log-likelihood is right when a cell is zero" {
  expect shown(5, 0, 0, 5) == "13.8629"
  expect shown(0, 5, 5, 0) == "13.8629"
  expect shown(3, 0, 7, 90) == "14.7311"
  expect shown(4, 6, 0, 0) == "0"
  expect shown(0, 0, 0, 0) == "0"
}

test "the log-likelihood is right for huge totals" {
  expect shown(30_000, 970_000, 1_970_000, 9_997_030_000) == "242382"
  expect shown(5 * billion, 0, 0, 5 * billion) == "1.38629e10"
  expect shown(1, 0, 0, Int.max_value() - 1) == "89.3365"
}

test "the log-likelihood is right for huge tables that are a hair from independence" {
  n = 2 * billion * billion
  expect shown(billion, billion, billion, billion) == "0"
  expect shown(billion + 1, billion, billion, billion) == "2.50000e-10"
  expect shown(n + 1, n, n, n - 1) == "3.12500e-56"
}

test "small tables match the textbook formula" (small: SmallTable) {
  [a, b, c, d] = small.counts
  var sum = 0.0
  for (observed, row, column) in [
    (a, a + b, a + c),
    (b, a + b, b + d),
    (c, c + d, a + c),
    (d, c + d, b + d),
  ] {
    if observed > 0 {
      sum += F64(observed) * (F64(observed * (a + b + c + d)) / F64(row * column)).ln()
    }
  }

  expect (half_ratio(small.cells()).high - sum).abs() <= 1e-12
}

test "the score is zero only for words that are independent" (cells: Table) {
  expect (score(cells) == :zero) == (cells.relation() == :neutral)
}
