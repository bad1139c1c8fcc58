// Real transforms whose last axis is 1, for the shapes that no grid suits. Nothing can be left out
// of such a spectrum, so these run a complex transform of the same shape.
import parallel
import cpu/simd512
import ./complex { Complex }
import ./direction { Direction }
import ./mirrors { averaged, averaged_with_itself, mirror_rows_of }
import ./plan { Plan }
import ./scalar { Scalar, ratio }
import ./shape { Shape }

// A line of this size is transformed on several cores, so its other passes have to be too.
const long_line = 32_768

pub type WholeSpectrum<T: Scalar> { pub readonly inner: Plan<T>, mirror_rows: List<Size>, half: T }

pub fn WholeSpectrum.new(shape: Shape) -> WholeSpectrum<T> {
  proved require shape.has_plan()
  claim never panics
  claim result.size() == shape.size

  WholeSpectrum {
    inner: Plan<T>.for_shape(shape),
    mirror_rows: mirror_rows_of(shape),
    half: ratio<T>(1, 2),
  }
}

// How many items a signal has, and so does its spectrum.
pub fn WholeSpectrum.size(self) -> Size { @inner.size() }

pub fn WholeSpectrum.forward(self, signal: [T]) -> List<Complex<T>> {
  claim result.size == @size()

  var items = signal.map(sample => Complex.from_real(sample))
  @inner.run(edit items, Direction<T>.forward())
  items
}

// A real signal is its own conjugate, so it's the forward transform of its spectrum's conjugate,
// scaled.
pub fn WholeSpectrum.inverse(self, spectrum: [Complex<T>], divisor: Size) -> List<T> {
  claim result.size == @size()

  scale = ratio<T>(1, divisor)
  if @mirror_rows.size == 1 and @size() >= long_line { return @invert_long_line(spectrum, scale) }
  var items = @nearest_conjugates(spectrum)
  @inner.run(edit items, Direction<T>.forward())
  items.map(z => z.re.times(scale))
}

// Averages each item of a whole spectrum with its mirror image, and gives the conjugates.
simd fn WholeSpectrum.nearest_conjugates(self, spectrum: [Complex<T>]) -> List<Complex<T>> {
  claim result.size == spectrum.size

  simd512.enable()
  (n, half) = (spectrum.size / @mirror_rows.size, @half)
  var means = copy spectrum
  for row, opposite in @mirror_rows {
    mirrors = spectrum.chunk(opposite, n)
    edit items = means.chunk(row, n)
    items[0] = averaged(items[0].conjugate(), mirrors[0], opposite == row, half)

    // This loop would be slower if it looked for the middle item, so that's redone after it.
    for k in 1..n {
      items[k] = averaged(items[k].conjugate(), mirrors[n - k], false, half)
    }

    if opposite == row and n % 2 == 0 { items[n / 2] = averaged_with_itself(mirrors[n / 2]) }
  }

  means
}

// The same steps as `inverse`, in a separate copy for speed. Its loops go an item at a time, so
// that the cores can share one row.
fn WholeSpectrum.invert_long_line(self, spectrum: [Complex<T>], scale: T) -> List<T> {
  require spectrum.size == @size()
  claim result.size == @size()

  (n, half) = (@size(), @half)
  var items = parallel.filled_by(n, k => {
    if k == 0 or 2 * k == n { return averaged_with_itself(spectrum[k]) }
    averaged(spectrum[k].conjugate(), spectrum[n - k], false, half)
  })

  @inner.run(edit items, Direction<T>.forward())
  parallel.map(items, z => z.re.times(scale))
}
