// What the package needs of a float type.

// Each function's result has to be as accurate as its comment says, where u is `unit_roundoff()`.
// The package can't check that, and its error bounds rest on it.
pub trait Scalar: Copy + Owned {
  // The largest relative error of one operation: 2^-p for a type that rounds to the nearest of p
  // bits. If that's too small for an F64, give `F64.smallest_normal()`.
  unit_roundoff() -> F64 uses nothing

  // `from_int` is given numbers of up to 10 times a transform's number of items, and a plan is
  // refused if that's more than this. Any type that overflows below 1e17 should state it, or its
  // results may be wrong with no warning.
  largest_finite_number() -> F64 uses nothing { F64.infinity() }

  // These have a relative error of at most u.
  from_int(n: Int) -> Self uses nothing
  plus(self, other: Self) -> Self uses nothing
  minus(self, other: Self) -> Self uses nothing
  times(self, other: Self) -> Self uses nothing
  over(self, other: Self) -> Self uses nothing

  // Returns self × factor + addend. A type that can do that with one rounding may replace this, but
  // the bounds allow for two.
  fused_times_plus(self, factor: Self, addend: Self) -> Self uses nothing {
    @times(factor).plus(addend)
  }

  // This is exact.
  negated(self) -> Self uses nothing

  // These are within 2u of the true value. They're only given angles from 0 to 4 radians.
  sin(self) -> Self uses nothing
  cos(self) -> Self uses nothing
}

pub F64 is Scalar {
  fn unit_roundoff() -> F64 { F64.epsilon() / 2.0 }
  fn largest_finite_number() -> F64 { F64.max_value() }
  fn from_int(n: Int) -> F64 { F64(n) }
  fn plus(self, other: F64) -> F64 { self + other }
  fn minus(self, other: F64) -> F64 { self - other }
  fn times(self, other: F64) -> F64 { self * other }
  fn over(self, other: F64) -> F64 { self / other }
  fn fused_times_plus(self, factor: F64, addend: F64) -> F64 { @mul_add(factor, addend) }
  fn negated(self) -> F64 { -self }
  fn sin(self) -> F64 { F64.sin(self) }
  fn cos(self) -> F64 { F64.cos(self) }
}

pub F32 is Scalar {
  fn unit_roundoff() -> F64 { F64(F32.epsilon()) / 2.0 }
  fn largest_finite_number() -> F64 { F32.max_value() }
  fn from_int(n: Int) -> F32 { F32(n) }
  fn plus(self, other: F32) -> F32 { self + other }
  fn minus(self, other: F32) -> F32 { self - other }
  fn times(self, other: F32) -> F32 { self * other }
  fn over(self, other: F32) -> F32 { self / other }
  fn fused_times_plus(self, factor: F32, addend: F32) -> F32 { @mul_add(factor, addend) }
  fn negated(self) -> F32 { -self }
  fn sin(self) -> F32 { F32.sin(self) }
  fn cos(self) -> F32 { F32.cos(self) }
}

pub fn ratio<T: Scalar>(numerator: Int, denominator: Int) -> T {
  T.from_int(numerator).over(T.from_int(denominator))
}
