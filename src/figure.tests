test "six digits are shown, with an exponent only where it helps" {
  expect of(0.0).text() == "0"
  expect of(1.0).text() == "1.00000"
  expect of(3.14159265).text() == "3.14159"
  expect of(27182.818).text() == "27182.8"
  expect of(314159.265).text() == "314159"
  expect of(2718281.8).text() == "2.71828e6"
  expect of(0.5).text() == "0.500000"
  expect of(0.000123456789).text() == "0.000123457"
  expect of(0.0000123456789).text() == "1.23457e-5"
}

test "rounding up can carry into the exponent" {
  expect of(0.9999994).text() == "0.999999"
  expect of(0.9999996).text() == "1.00000"
  expect of(999999.6).text() == "1.00000e6"
}

test "a number far below the smallest float keeps its digits" {
  expect of_logarithm(wide.of(-1e18)).text() == "2.23291e-434294481903251828"
}

type Exponent = Int where -100 <= it <= 100

test "a number with six digits is kept as it is" (digits: Digits, exponent: Exponent) {
  expect of(F64.from_decimal(digits, exponent - 5)) == :positive(exponent, digits)
}

test "keys follow the numbers' order" (a: u32, b: u32) {
  expect of(F64(min(a, b)) / 1000.0).key() <= of(F64(max(a, b)) / 1000.0).key()
}

type NearExponent = Int where -8 <= it <= 8

test "the text reads back as the same number" (digits: Digits, exponent: NearExponent) {
  expect Figure.positive(exponent, digits).text().to_float()
    == F64.from_decimal(digits, exponent - 5)
}
