// What the tests, the scripts in test/ and the benchmarks all need for making and measuring data.
// It isn't a .tests file, since a program can't import one of those.
import fourier { Complex, Scalar }
import random

pub fn size_of(lengths: [Int]) -> Int {
  var size = 1
  for length in lengths { size *= length }
  size
}

pub fn as_complex<T: Scalar>(samples: [T]) -> List<Complex<T>> {
  samples.map(x => Complex.from_real(x))
}

// Numbers from about -1 to 1, which use all of the type's digits.
pub fn real_noise<T: Scalar>(size: Size, seed: Int) -> List<T> {
  var rng = random.new(seed)
  List.filled_by(size, _ => T.from_int(rng.between(-10_000, 10_000)).over(T.from_int(9973)))
}

pub fn noise<T: Scalar>(size: Size, seed: Int) -> List<Complex<T>> {
  parts = real_noise<T>(2 * size, seed)
  List.filled_by(size, at => Complex(parts[2 * at], parts[2 * at + 1]))
}

// A float type whose values can be given as F64s.
pub trait Readable: Scalar { to_f64(self) -> F64 uses nothing }

pub F64 is Readable {
  fn to_f64(self) -> F64 { self }
}

pub F32 is Readable {
  fn to_f64(self) -> F64 { F64(self) }
}

// The square root of the sum of the squares.
pub fn real_norm<T: Readable>(samples: [T]) -> F64 { samples.sum(x => x.to_f64().powi(2)).sqrt() }

pub fn norm<T: Readable>(items: [Complex<T>]) -> F64 {
  real_norm(items.map(z => z.re)).hypot(real_norm(items.map(z => z.im)))
}
