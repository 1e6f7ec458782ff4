test "totals give the four cells" {
  expect from_totals(8, 10, 20, 100)
    == Table { both: 8, first_only: 2, second_only: 12, neither: 78 }
}

test "totals that no collection could have are refused" {
  expect from_totals(11, 10, 20, 100) is none
  expect from_totals(11, 20, 10, 100) is none
  expect from_totals(0, 60, 41, 100) is none
  expect from_totals(0, Int.max_value(), Int.max_value(), 0) is none
}

test "cells whose total is too large are refused" {
  expect from_cells(Int.max_value(), 0, 0, 0) is not none
  expect from_cells(Int.max_value(), 0, 0, 1) is none
}

test "one pairing in quintillions decides the relation" {
  n = 2_000_000_000_000_000_000
  expect from_cells(n + 1, n, n, n)?.relation() == :attract
  expect from_cells(n, n, n, n)?.relation() == :neutral
  expect from_cells(n + 1, n, n, n - 1)?.relation() == :avoid
}
