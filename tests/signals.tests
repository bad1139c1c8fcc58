// Shapes and signals for generated tests to draw from.
import math { pi }
import /src/complex { Complex }
import /src/scalar { Scalar, ratio }
import ./samples { noise }

// Few enough items for a direct sum.
pub type SmallShape =
  | line(Long)
  | grid(Short, Short)
  | box(Tiny, Tiny, Tiny)
  | tall(Middling, Tiny)
  | wide(Tiny, Middling)

pub type Long = Int where 1 <= it <= 200
pub type Middling = Int where 60 <= it <= 74
pub type Short = Int where 1 <= it <= 13
pub type Tiny = Int where 1 <= it <= 4

pub fn SmallShape.lengths(self) -> List<Int> {
  match self {
    :line(a) => [a]
    :grid(a, b) => [a, b]
    :box(a, b, c) => [a, b, c]
    :tall(a, b) => [a, b]
    :wide(a, b) => [a, b]
  }
}

// Each of these has its energy in one place at some stage. A chirp does inside Bluestein's
// algorithm.
pub type Signal = noise | silence | impulse | steady | tone | chirp

fn point_at<T: Scalar>(angle: F64) -> Complex<T> {
  Complex(ratio<T>(digits(angle.cos()), 1_000_003), ratio<T>(digits(angle.sin()), 1_000_003))
}

fn digits(x: F64) -> Int { (x * 1e6).round().to_int() else never }

pub fn Signal.samples<T: Scalar>(self, size: Size, seed: u16) -> List<Complex<T>> {
  if self is :noise { return noise<T>(size, seed) }
  List.filled_by(size, at => match self {
    :noise | :silence => Complex.zero()
    :impulse => if at == seed % size { point_at<T>(1.0) } else { Complex.zero() }
    :steady => point_at<T>(1.0)
    :tone => point_at<T>(2.0 * pi * F64(at * seed % size) / F64(size))
    :chirp => point_at<T>(pi * F64(at * at) / F64(size))
  })
}

pub fn Signal.real_samples<T: Scalar>(self, size: Size, seed: u16) -> List<T> {
  @samples<T>(size, seed).map(z => z.re)
}

// These are large enough for the methods that use several threads, with 8 lanes or with 16.
// src/threaded.tests checks that they still get them.
pub data Threaded { line: Int, image: List<Int>, prime: Int, taps: Int }

pub const threaded_in_8 = Threaded { line: 81_920, image: [270, 300], prime: 20_011, taps: 20_000 }

pub const threaded_in_16 = Threaded {
  line: 327_680,
  image: [540, 600],
  prime: 81_919,
  taps: 30_000,
}
