// Real roundings mostly cancel, so a measured error is far below its bound. The float here keeps
// each rounding apart instead. To first order, that gives the most that any type could be off on
// the same input, if it meets Scalar's terms.
import /src/complex { Complex }
import /src/scalar { Scalar }

// One rounding can move a value by `weight` roundoffs, either way.
pub data Term { rounding: u64, weight: F64 }

// The name is a hash of how the value was made, since the same operation on the same operands
// rounds the same way. The terms are sorted by the names of the values that were rounded.
pub data Traced { value: F64, name: u64, terms: List<Term> = [] }

fn hashed(a: u64, b: u64) -> u64 {
  mixed = (a ^ (a >> 29)) *% 0xbf58_476d_1ce4_e5b9 +% b
  (mixed ^ (mixed >> 32)) *% 0x94d0_49bb_1331_11eb
}

// Returns the terms of ax + by.
fn combined(a: F64, x: [Term], b: F64, y: [Term]) -> List<Term> {
  var terms = List<Term>(), i = 0, j = 0
  while i < x.size or j < y.size {
    takes_x = j == y.size or i < x.size and x[i].rounding <= y[j].rounding
    takes_y = i == x.size or j < y.size and y[j].rounding <= x[i].rounding
    rounding = if takes_x { x[i].rounding } else { y[j].rounding }
    var weight = 0.0
    if takes_x { (weight, i) = (a * x[i].weight, i + 1) }
    if takes_y { (weight, j) = (weight + b * y[j].weight, j + 1) }
    if weight != 0.0 { terms.push(Term { rounding, weight }) }
  }

  terms
}

fn rounded(value: F64, name: u64, take terms: List<Term>, weight: F64) -> Traced {
  at = terms.partition_point(term => term.rounding < name)
  if weight != 0.0 { terms.insert(at, Term { rounding: name, weight }) }
  Traced { value, name, terms }
}

// The slopes say how much the value moves with each operand.
fn Traced.joined(self, other: Traced, operation: u64, value: F64, slopes: (F64, F64)) -> Traced {
  name = hashed(hashed(operation, @name), other.name)
  rounded(value, name, combined(slopes.0, @terms, slopes.1, other.terms), value)
}

pub Traced is Scalar {
  fn unit_roundoff() -> F64 { F64.unit_roundoff() }
  fn from_int(n: Int) -> Traced { rounded(F64(n), hashed(1, u64.wrap(n)), [], F64(n)) }
  fn plus(self, other: Traced) -> Traced { @joined(other, 2, @value + other.value, (1.0, 1.0)) }
  fn minus(self, other: Traced) -> Traced { @joined(other, 3, @value - other.value, (1.0, -1.0)) }

  fn times(self, other: Traced) -> Traced {
    @joined(other, 4, @value * other.value, (other.value, @value))
  }

  fn over(self, other: Traced) -> Traced {
    quotient = @value / other.value
    @joined(other, 5, quotient, (1.0 / other.value, -quotient / other.value))
  }

  fn negated(self) -> Traced {
    rounded(-@value, hashed(6, @name), combined(-1.0, @terms, 0.0, []), 0.0)
  }

  fn sin(self) -> Traced {
    rounded(@value.sin(), hashed(7, @name), combined(@value.cos(), @terms, 0.0, []), 2.0)
  }

  fn cos(self) -> Traced {
    rounded(@value.cos(), hashed(8, @name), combined(-@value.sin(), @terms, 0.0, []), 2.0)
  }
}

// Makes exact inputs. Two lists need different seeds, to be rounded independently.
pub fn traced(values: [Complex<F64>], seed: u64 = 0) -> List<Complex<Traced>> {
  List.filled_by(values.size, at => Complex {
    re: Traced { value: values[at].re, name: hashed(hashed(9, seed), u64(at)) },
    im: Traced { value: values[at].im, name: hashed(hashed(10, seed), u64(at)) },
  })
}

fn Traced.worst(self) -> F64 { @terms.sum(term => term.weight.abs()) }

// The most that any of the items could be off, in roundoffs.
pub fn worst_error(items: [Complex<Traced>]) -> F64 {
  items.map(z => z.re.worst().hypot(z.im.worst())).max_by(error => error) else panic("no items")
}

pub fn traced_norm(items: [Complex<Traced>]) -> F64 {
  items.sum(z => z.re.value.powi(2) + z.im.value.powi(2)).sqrt()
}

test "each rounding counts in full, unless it meets its own negative" {
  Complex { re: a, im: b } = traced([Complex(3.0, 4.0)])[0]
  sum = a.plus(b)
  expect sum.worst() == 7.0 and sum.times(a).worst() == 3.0 * 7.0 + 21.0
  expect sum.minus(b.plus(a)).worst() == 14.0 and sum.plus(sum.negated()).worst() == 0.0
  expect a.over(sum).worst().is_near(2.0 * 3.0 / 7.0, 1e-15)
  expect sum.sin().worst().is_near(7.0 * (7.0).cos() + 2.0, 1e-14)
}
