// Complex numbers over any float type.
import ./scalar { Scalar }

pub data Complex<T: Scalar> { re: T, im: T }

pub fn Complex.new(re: T, im: T) -> Complex<T> { Complex { re, im } }
pub fn Complex.from_real(re: T) -> Complex<T> { Complex { re, im: T.from_int(0) } }
pub fn Complex.zero() -> Complex<T> { Complex.from_real(T.from_int(0)) }

pub inline fn Complex.plus(self, other: Complex<T>) -> Complex<T> {
  Complex { re: @re.plus(other.re), im: @im.plus(other.im) }
}

pub inline fn Complex.minus(self, other: Complex<T>) -> Complex<T> {
  Complex { re: @re.minus(other.re), im: @im.minus(other.im) }
}

pub inline fn Complex.times(self, other: Complex<T>) -> Complex<T> {
  Complex {
    re: @re.times(other.re).minus(@im.times(other.im)),
    im: @re.times(other.im).plus(@im.times(other.re)),
  }
}

pub inline fn Complex.scaled(self, factor: T) -> Complex<T> {
  Complex { re: @re.times(factor), im: @im.times(factor) }
}

pub inline fn Complex.conjugate(self) -> Complex<T> { Complex { re: @re, im: @im.negated() } }
pub inline fn Complex.times_i(self) -> Complex<T> { Complex { re: @im.negated(), im: @re } }

// In a spectrum, this is the power at a frequency.
pub fn Complex.magnitude_squared(self) -> T { @re.times(@re).plus(@im.times(@im)) }
