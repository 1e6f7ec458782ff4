// A score as it's shown and compared: six significant digits, and an exponent of any size.
import ./wide { Wide }

type Digits = Int where 100_000 <= it <= 999_999

// `:positive(-3, 123_456)` is 1.23456e-3.
pub type Figure = zero | positive(exponent: Int, digits: Digits)

pub fn of(x: F64) -> Figure {
  require x >= 0.0

  if x == 0.0 { :zero } else { of_logarithm(wide.of(x.ln())) }
}

// Rounds the number that has this natural logarithm, which may be far too small for a float.
pub fn of_logarithm(logarithm: Wide) -> Figure {
  (exponent, fraction) = logarithm.div(wide.ln_10).split_whole()
  digits = 10.0.pow(fraction + 5.0).round().to_int() else panic("a fraction is at most 1")
  if digits == 1_000_000 { :positive(exponent + 1, 100_000) } else { :positive(exponent, digits) }
}

// Whether the number that `a` stands for is less than the one that `b` does. Both are multiplied by
// the same power of ten, which makes them whole.
pub spec fn is_less(a: Figure, b: Figure) -> Bool {
  opaque

  :positive(b_exponent, b_digits) = b else return false
  :positive(a_exponent, a_digits) = a else return true
  least = min(a_exponent, b_exponent)
  a_digits * pow10(a_exponent - least) < b_digits * pow10(b_exponent - least)
}

// Larger figures have larger keys, and only equal figures have equal keys.
pub proof fn keys_follow_values(a: Figure, b: Figure) {
  about is_less(a, b)
  claim is_less(a, b) == (a.key() < b.key())
  claim (a == b) == (a.key() == b.key())

  // A larger exponent is worth a factor of ten or more, which no six digits can make up.
  if a is :positive(a_exponent, _) and b is :positive(b_exponent, _) and a_exponent != b_exponent {
    pow10_grows(1, max(a_exponent, b_exponent) - min(a_exponent, b_exponent))
  }
}

// Orders figures without working out their values, which may have quintillions of digits.
pub fn Figure.key(self) -> (Int, Int) {
  match self {
    :zero => (Int.min_value(), 0)
    :positive(exponent, digits) => (exponent, digits)
  }
}

// Uses an exponent for figures below 0.0001, and from a million up.
pub fn Figure.text(self) -> Text {
  :positive(exponent, number) = self else return "0"
  digits = "{number}"
  match exponent {
    -4..=-1 => "0.{"0".repeat(-exponent - 1)}{digits}"
    0..=4 => "{digits[..exponent + 1]}.{digits[exponent + 1..]}"
    5 => digits
    else => "{digits[..1]}.{digits[1..]}e{exponent}"
  }
}
