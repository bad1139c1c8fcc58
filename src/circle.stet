// Roots of unity, each worked out afresh so that its error doesn't depend on the length.
import ./complex { Complex }
import ./scalar { Scalar, ratio }

// The unit circle, in a float type.
pub type Circle<T: Scalar> { pi: T }

// A float type needn't supply pi, since x + sin(x) converges on it. Each step cubes the error, so
// six take it below any roundoff that a type can state.
pub fn Circle.new() -> Circle<T> {
  var pi = T.from_int(3)
  for _ in 0..6 { pi = pi.plus(pi.sin()) }
  Circle { pi }
}

// Returns exp(-2πi k/n), within 8u. The circle's symmetries are applied to whole numbers, so only
// an angle of at most π/4 is ever rounded.
pub fn Circle.root(self, k: Size, n: Size) -> Complex<T> {
  require k < n
  claim never panics

  if 2 * k > n { @upper_half(8 * (n - k), n) } else { @upper_half(8 * k, n).conjugate() }
}

// This and the next two return the point that's `eighths / n` eighths of a turn counterclockwise.
fn Circle.upper_half(self, eighths: Int, n: Size) -> Complex<T> {
  if eighths > 2 * n { @quadrant(eighths - 2 * n, n).times_i() } else { @quadrant(eighths, n) }
}

fn Circle.quadrant(self, eighths: Int, n: Size) -> Complex<T> {
  if eighths <= n { return @octant(eighths, n) }
  mirrored = @octant(2 * n - eighths, n)
  Complex { re: mirrored.im, im: mirrored.re }
}

fn Circle.octant(self, eighths: Int, n: Size) -> Complex<T> {
  angle = @pi.times(ratio<T>(eighths, 4 * n))
  Complex { re: angle.cos(), im: angle.sin() }
}
