// Float types such as a user might bring, and a way to measure any float's error.
import half { F16 }
import /src/complex { Complex }
import /src/scalar { Scalar }
import ./samples { Readable }

// The unrounded sum of two F64s, which has about twice their precision.
pub data Precise { high: F64, low: F64 = 0.0 }

pub const precise_pi = Precise { high: 3.141592653589793, low: 1.2246467991473532e-16 }

fn exact_sum(a: F64, b: F64) -> Precise {
  high = a + b
  part_of_b = high - a
  Precise { high, low: (a - (high - part_of_b)) + (b - part_of_b) }
}

// Adds up first - first x²/((k+1)(k+2)) + …, where first is x^k/k!.
fn taylor_series(x: Precise, first: Precise, power: Int) -> Precise {
  var sum = first, term = first, k = power
  while term.high.abs() > 1e-34 {
    term = term.times(x).times(x).over(Precise.from_int(-(k + 1) * (k + 2)))
    sum = sum.plus(term)
    k += 2
  }

  sum
}

pub Precise is Scalar {
  fn unit_roundoff() -> F64 { (0.5).powi(100) }
  fn from_int(n: Int) -> Precise { exact_sum(F64(n - n % 4096), F64(n % 4096)) }

  fn plus(self, other: Precise) -> Precise {
    highs = exact_sum(@high, other.high)
    lows = exact_sum(@low, other.low)
    partial = exact_sum(highs.high, highs.low + lows.high)
    exact_sum(partial.high, partial.low + lows.low)
  }

  fn minus(self, other: Precise) -> Precise { @plus(other.negated()) }

  fn times(self, other: Precise) -> Precise {
    high = @high * other.high
    exact_sum(high, @high.mul_add(other.high, -high) + (@high * other.low + @low * other.high))
  }

  fn over(self, other: Precise) -> Precise {
    high = @high / other.high
    exact_sum(high, @minus(other.times(Precise { high })).high / other.high)
  }

  fn negated(self) -> Precise { Precise { high: -@high, low: -@low } }
  fn sin(self) -> Precise { taylor_series(self, self, 1) }
  fn cos(self) -> Precise { taylor_series(self, Precise { high: 1.0 }, 0) }
}

// A float that's about as bad as Scalar allows. It always rounds toward zero, so its errors add up
// where others' would cancel, and its sines and cosines are always too large.
pub data Coarse { value: F64 }

const coarse_roundoff = 1.0 / 1048576.0

fn chopped(x: F64) -> Coarse {
  Coarse { value: F64.from_bits(x.bits() & ~u64(0xffff_ffff)) }
}

fn skewed(angle: F64, value: F64) -> Coarse {
  if not (0.0 <= angle <= 4.0) { panic("Scalar only promises trigonometry from 0 to 4") }
  Coarse { value: value + 1.99 * coarse_roundoff }
}

pub Coarse is Scalar {
  fn unit_roundoff() -> F64 { coarse_roundoff }
  fn from_int(n: Int) -> Coarse { chopped(F64(n)) }
  fn plus(self, other: Coarse) -> Coarse { chopped(@value + other.value) }
  fn minus(self, other: Coarse) -> Coarse { chopped(@value - other.value) }
  fn times(self, other: Coarse) -> Coarse { chopped(@value * other.value) }
  fn over(self, other: Coarse) -> Coarse { chopped(@value / other.value) }
  fn negated(self) -> Coarse { Coarse { value: -@value } }
  fn sin(self) -> Coarse { skewed(@value, @value.sin()) }
  fn cos(self) -> Coarse { skewed(@value, @value.cos()) }
}

// IEEE half precision.
pub data Half { value: F64 }

pub fn Half.new(x: F64) -> Half { Half { value: F16.from_f64(x).to_f32() } }

pub Half is Scalar {
  fn unit_roundoff() -> F64 { 1.0 / 2048.0 }
  fn largest_finite_number() -> F64 { 65_504.0 }
  fn from_int(n: Int) -> Half { Half(F64(n)) }
  fn plus(self, other: Half) -> Half { Half(@value + other.value) }
  fn minus(self, other: Half) -> Half { Half(@value - other.value) }
  fn times(self, other: Half) -> Half { Half(@value * other.value) }
  fn over(self, other: Half) -> Half { Half(@value / other.value) }
  fn negated(self) -> Half { Half { value: -@value } }
  fn sin(self) -> Half { Half(@value.sin()) }
  fn cos(self) -> Half { Half(@value.cos()) }
}

// A float type whose values a Precise can hold exactly.
pub trait Measured: Scalar { precise(self) -> Precise uses nothing }

pub F64 is Measured {
  fn precise(self) -> Precise { Precise { high: self } }
}

pub F32 is Measured {
  fn precise(self) -> Precise { Precise { high: F64(self) } }
}

pub Coarse is Measured {
  fn precise(self) -> Precise { Precise { high: @value } }
}

pub Half is Measured {
  fn precise(self) -> Precise { Precise { high: @value } }
}

pub Precise is Measured {
  fn precise(self) -> Precise { self }
}

pub Precise is Readable {
  fn to_f64(self) -> F64 { @high }
}

pub type Exact = Complex<Precise>

pub fn exact<T: Measured>(z: Complex<T>) -> Exact { Complex(z.re.precise(), z.im.precise()) }

pub fn distance<T: Measured>(z: Complex<T>, expected: Exact) -> F64 {
  z.re.precise().minus(expected.re).high.hypot(z.im.precise().minus(expected.im).high)
}

// exp(-2πi k/n), worked out with none of the package's code.
pub fn exact_root(k: Int, n: Int) -> Exact {
  nearest = if 2 * k > n { k - n } else { k }
  angle = precise_pi.times(Precise.from_int(-2 * nearest)).over(Precise.from_int(n))
  Complex(angle.cos(), angle.sin())
}

test "a Precise keeps digits that an F64 loses" {
  third = Precise.from_int(1).over(Precise.from_int(3))
  expect third == Precise { high: 0.3333333333333333, low: 1.850371707708594e-17 }
  expect precise_pi.times(third).cos().minus(Precise { high: 0.5 }).high.abs() < 1e-31
  expect precise_pi.sin().high.abs() < 1e-30
}
