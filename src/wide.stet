// Numbers with about 31 significant digits, each held as the sum of two floats ("double-double").
//
// Six digits of a probability need its logarithm right to seven decimal places. With totals in the
// billions that logarithm has ten digits before the point, and an F64 holds only sixteen in all.

// `high` is the nearest float to the number, and `low` is what that leaves out.
pub data Wide { high: F64, low: F64 = 0.0 }

pub const zero = Wide { high: 0.0 }
pub const ln_10 = Wide { high: 2.302585092994046, low: -2.1707562233822494e-16 }
const one = Wide { high: 1.0 }
const ln_2 = Wide { high: 0.6931471805599453, low: 2.3190468138462996e-17 }

// The largest argument for which `atanh_tail` reaches full precision.
pub const max_series_argument = 0.172

// 1/3, 1/5, 1/7 and so on, which are the coefficients of that series.
const odd_reciprocals: List<Wide> = List.filled_by(22, i => one.div(of_int(2 * i + 3)))

pub fn of(x: F64) -> Wide { Wide { high: x } }

// Takes any Int, or the product of two.
pub fn of_int(n: i128) -> Wide {
  high = F64(n)
  Wide { high, low: F64(n - i128(high)) }
}

// The order of these operations recovers the rounding error, so they mustn't be simplified.
fn exact_sum(a: F64, b: F64) -> Wide {
  high = a + b
  from_b = high - a
  Wide { high, low: (a - (high - from_b)) + (b - from_b) }
}

// A quicker `exact_sum`, for when it's known which term is the larger.
fn normalized(large: F64, small: F64) -> Wide {
  high = large + small
  Wide { high, low: small - (high - large) }
}

pub fn Wide.negated(self) -> Wide { Wide { high: -@high, low: -@low } }
pub fn Wide.doubled(self) -> Wide { Wide { high: 2.0 * @high, low: 2.0 * @low } }

pub fn Wide.add(self, other: Wide) -> Wide {
  highs = exact_sum(@high, other.high)
  lows = exact_sum(@low, other.low)
  rough = normalized(highs.high, highs.low + lows.high)
  normalized(rough.high, rough.low + lows.low)
}

pub fn Wide.sub(self, other: Wide) -> Wide { @add(other.negated()) }

pub fn Wide.mul(self, other: Wide) -> Wide {
  high = @high * other.high
  rounding_error = @high.mul_add(other.high, -high)
  normalized(high, rounding_error + (@high * other.low + @low * other.high))
}

pub fn Wide.div(self, divisor: Wide) -> Wide {
  estimate = @high / divisor.high
  remainder = @sub(divisor.mul(of(estimate)))
  normalized(estimate, remainder.high / divisor.high)
}

// Returns the largest Int that isn't above the number, and the fraction that's left.
pub fn Wide.split_whole(self) -> (Int, F64) {
  whole = @high.floor()
  rest = (@high - whole) + @low
  carry = rest.floor()
  (Int(i128(whole) + i128(carry)), rest - carry)
}

// Returns atanh(x) - x, which is x^3/3 + x^5/5 + ..., without the loss of digits that subtracting
// would cause.
pub fn Wide.atanh_tail(self) -> Wide {
  require @high.abs() <= max_series_argument

  square = @mul(self)
  var power = self, sum = zero
  for coefficient in odd_reciprocals {
    power = power.mul(square)
    sum = sum.add(power.mul(coefficient))
    if power.high.abs() <= 1e-32 * sum.high.abs() { break }
  }

  sum
}

pub fn Wide.ln(self) -> Wide {
  require @high > 0.0

  // Taking out a power of two leaves a number m between sqrt(1/2) and sqrt(2), whose logarithm is
  // 2 atanh((m - 1) / (m + 1)).
  (_, twos) = (@high * 0.5.sqrt()).frexp()
  near_one = Wide { high: @high.ldexp(-twos), low: @low.ldexp(-twos) }
  x = near_one.sub(one).div(near_one.add(one))
  x.add(x.atanh_tail()).doubled().add(ln_2.mul(of(F64(twos))))
}
