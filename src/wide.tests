type Positive = Int where it > 0

fn has_30_digits_of(actual: Wide, expected: Wide) -> Bool {
  actual.sub(expected).high.abs() <= 1e-30 * expected.high.abs()
}

test "an Int comes back exactly" (n: Int) { expect of_int(n).split_whole() == (n, 0.0) }

test "a fraction is split from a whole part that no float could hold" {
  expect of_int(-(1 << 62) - 1).add(of(0.25)).split_whole() == (-(1 << 62) - 1, 0.25)
  expect of(-2.25).split_whole() == (-3, 0.75)
}

test "products and quotients agree with whole numbers" (a: Int, b: Positive) {
  product = of_int(i128(a) * b)
  expect has_30_digits_of(of_int(a).mul(of_int(b)), product)
  expect has_30_digits_of(product.div(of_int(b)), of_int(a))
}

// The expected values are from mpmath, at 60 digits.
test "logarithms match their known values to 30 digits" {
  expect one.ln() == zero
  expect has_30_digits_of(of(10.0).ln(), ln_10)
  expect has_30_digits_of(of_int(Int.max_value()).ln(), Wide {
    high: 43.66827237527655,
    low: 3.3482702143686863e-15,
  })

  expect has_30_digits_of(one.div(of(7.0)).ln(), Wide {
    high: -1.9459101490553132,
    low: -7.323586207904907e-17,
  })
}

test "the logarithm of a product is the sum of the logarithms" (a: Positive, b: Positive) {
  expect has_30_digits_of(of_int(i128(a) * b).ln(), of_int(a).ln().add(of_int(b).ln()))
}
