// Several complex numbers side by side, laid out so that arithmetic on them is vector code.
import ./complex { Complex }
import ./scalar { Scalar }

pub data Lanes<T: Scalar, n> { re: [T; n], im: [T; n] }

pub inline fn Lanes.zero() -> Lanes<T, n> {
  Lanes { re: [T.from_int(0); n], im: [T.from_int(0); n] }
}

pub inline fn Lanes.filled_by(f: fn(Int) -> Complex<T>) -> Lanes<T, n> {
  var lanes = Lanes<T, n>.zero()
  for lane in 0..n {
    z = f(lane)
    lanes.re[lane] = z.re
    lanes.im[lane] = z.im
  }

  lanes
}

pub inline fn Lanes.at(self, lane: Int) -> Complex<T> { Complex { re: @re[lane], im: @im[lane] } }

pub inline fn Lanes.plus(self, other: Lanes<T, n>) -> Lanes<T, n> {
  Lanes<T, n>.filled_by(lane => @at(lane).plus(other.at(lane)))
}

pub inline fn Lanes.minus(self, other: Lanes<T, n>) -> Lanes<T, n> {
  Lanes<T, n>.filled_by(lane => @at(lane).minus(other.at(lane)))
}

// Adds i times the other, with no step to negate it.
pub inline fn Lanes.plus_i(self, other: Lanes<T, n>) -> Lanes<T, n> {
  Lanes<T, n>.filled_by(lane => Complex {
    re: @re[lane].minus(other.im[lane]),
    im: @im[lane].plus(other.re[lane]),
  })
}

pub inline fn Lanes.minus_i(self, other: Lanes<T, n>) -> Lanes<T, n> {
  Lanes<T, n>.filled_by(lane => Complex {
    re: @re[lane].plus(other.im[lane]),
    im: @im[lane].minus(other.re[lane]),
  })
}

pub inline fn Lanes.times(self, factor: Complex<T>) -> Lanes<T, n> {
  Lanes<T, n>.filled_by(lane => fused_product(@at(lane), factor))
}

pub inline fn Lanes.times_each(self, factors: Lanes<T, n>) -> Lanes<T, n> {
  Lanes<T, n>.filled_by(lane => fused_product(@at(lane), factors.at(lane)))
}

inline fn fused_product<T: Scalar>(a: Complex<T>, b: Complex<T>) -> Complex<T> {
  Complex {
    re: a.re.fused_times_plus(b.re, a.im.times(b.im).negated()),
    im: a.re.fused_times_plus(b.im, a.im.times(b.re)),
  }
}

pub inline fn Lanes.scaled(self, factor: T) -> Lanes<T, n> {
  Lanes<T, n>.filled_by(lane => @at(lane).scaled(factor))
}

pub inline fn Lanes.plus_scaled(self, other: Lanes<T, n>, factor: T) -> Lanes<T, n> {
  Lanes<T, n>.filled_by(lane => Complex {
    re: other.re[lane].fused_times_plus(factor, @re[lane]),
    im: other.im[lane].fused_times_plus(factor, @im[lane]),
  })
}

pub inline fn Lanes.times_minus_i(self) -> Lanes<T, n> {
  Lanes<T, n>.filled_by(lane => Complex { re: @im[lane], im: @re[lane].negated() })
}
