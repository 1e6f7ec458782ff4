import big { Integer }
import ./samples { SmallTable, table_of }

const billion = 1_000_000_000

fn shown(a: Count, b: Count, c: Count, d: Count) -> Text { score(table_of(a, b, c, d)).text() }

// The expected values in this file are from mpmath, at 110 digits.
test "the probability is right for ordinary tables" {
  expect shown(3, 1, 1, 3) == "0.242857"  // The lady tasting tea: 17/70.
  expect shown(8, 2, 12, 78) == "2.37827e-5"
  expect shown(110, 2442, 111, 29114) == "9.76348e-61"
  expect shown(1, 40_000, 50_000, billion) == "0.864665"
}

test "the probability is right when a cell is zero" {
  expect shown(5, 0, 0, 5) == "0.00396825"
  expect shown(0, 5, 5, 0) == "1.00000"
  expect shown(3, 0, 7, 90) == "0.000742115"
  expect shown(4, 6, 0, 0) == "1.00000"
  expect shown(0, 0, 0, 0) == "1.00000"
  expect shown(1, 0, 0, Int.max_value() - 1) == "1.08420e-19"
}

test "the probability is right far below the smallest float" {
  expect shown(30_000, 970_000, 1_970_000, 9_997_030_000) == "7.31530e-52636"
  expect shown(2 * billion, billion, billion, 3 * billion) == "6.34708e-269902582"
  expect shown(5 * billion, 0, 0, 5 * billion) == "2.87242e-3010299952"
  expect shown(4 * billion * billion, 1, 2, 5 * billion * billion) == "4.39067e-2685092597961980222"
}

test "the probability is right for billions of pairings that are near independence" {
  expect shown(billion + 1, billion, billion, billion) == "0.500006"
  expect shown(billion + 40_000, billion, billion, billion) == "0.263558"
  expect shown(billion - 40_000, billion, billion, billion) == "0.736469"
  expect shown(100_300_000, billion, billion, 10 * billion) == "6.96321e-164"
}

fn choose(n: Int, k: Int) -> Integer {
  var ways = Integer.from_int(1)
  for i in 0..k {
    division = ways.mul_int(n - i).div_rem_floor(Integer.from_int(i + 1)) else panic("i + 1 > 0")
    ways = division.quotient
  }

  ways
}

test "small tables match a count of the ways to draw them" (small: SmallTable) {
  [a, b, c, d] = small.counts
  var ways = Integer.from_int(0)
  for joint in a..=min(a + b, a + c) {
    ways = ways.add(choose(a + b, joint).mul(choose(c + d, a + c - joint)))
  }

  exact = ways.divide_to_float(choose(a + b + c + d, a + c)) else panic("it's at most 1")

  // Either rounding is right for a value that's halfway between two figures.
  either_rounding = [figure.of(exact * (1.0 - 1e-11)), figure.of(exact * (1.0 + 1e-11))]
  expect either_rounding.has(score(small.cells()))
}

test "the probability is right when its tail has billions of terms" {
  n = 2 * billion * billion
  expect shown(n + 1, n, n, n - 1) == "0.500000"
  expect shown(n + 3 * billion, n, n, n) == "0.144422"
  expect shown(n, n + 3 * billion, n, n) == "0.855578"
  expect shown(n + 10_000 * billion, n, n, n) == "5.23967e-2714335"
}

test "a sampled tail agrees with the sum of all its terms" {
  surplus = each(1, 10_000, 40_000)
  ratio = each(1, 7, 1000)
  cells = table_of(2 * billion + surplus, 2 * billion * ratio, 6 * billion, 6 * billion * ratio)
  expect (sampled_tail(cells, min_stride) / summed_tail(cells) - 1.0).abs() <= 1e-9
}

test "every table has a probability above 0 and at most 1" (cells: Table) {
  expect score(cells) != :zero
  expect score(cells).key() <= figure.of(1.0).key()
}
