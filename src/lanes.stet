// Several complex numbers side by side, laid out so that arithmetic on them is vector code.
import ./complex { Complex }
import ./scalar { Scalar }

pub const lane_count = 8

pub type Lanes<T: Scalar> { re: [T; lane_count], im: [T; lane_count] }

pub inline fn Lanes.filled(z: Complex<T>) -> Lanes<T> {
  Lanes { re: [z.re; lane_count], im: [z.im; lane_count] }
}

pub inline fn Lanes.filled_by(f: fn(Int) -> Complex<T>) -> Lanes<T> {
  var lanes = Lanes<T>.filled(Complex.zero())
  for lane in 0..lane_count {
    z = f(lane)
    lanes.re[lane] = z.re
    lanes.im[lane] = z.im
  }

  lanes
}

pub inline fn Lanes.at(self, lane: Int) -> Complex<T> { Complex { re: @re[lane], im: @im[lane] } }

pub inline fn Lanes.plus(self, other: Lanes<T>) -> Lanes<T> {
  Lanes.filled_by(lane => @at(lane).plus(other.at(lane)))
}

pub inline fn Lanes.minus(self, other: Lanes<T>) -> Lanes<T> {
  Lanes.filled_by(lane => @at(lane).minus(other.at(lane)))
}

pub inline fn Lanes.times(self, factor: Complex<T>) -> Lanes<T> {
  Lanes.filled_by(lane => @at(lane).times(factor))
}

pub inline fn Lanes.scaled(self, factor: T) -> Lanes<T> {
  Lanes.filled_by(lane => @at(lane).scaled(factor))
}

pub inline fn Lanes.times_i(self) -> Lanes<T> { Lanes.filled_by(lane => @at(lane).times_i()) }
