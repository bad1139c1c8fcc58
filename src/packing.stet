// Real transforms that keep half of the spectrum, by way of a complex one, for the shapes that no
// grid suits. If n, the length of the last axis, is even, each two neighboring samples are packed
// into one complex number, which halves the work. Otherwise they're transformed as they are.
import ./circle { Circle }
import ./complex { Complex }
import ./direction { Direction }
import ./mirrors { averaged, mirror_rows_of }
import ./plan { Plan }
import ./scalar { Scalar, ratio }
import ./shape { Shape }

pub type Packing<T: Scalar> {
  shape: Shape,
  spectrum_shape: Shape,
  pub readonly inner: Plan<T>,
  mirror_rows: List<Size>,     // For each row, the one whose indexes are its negatives.
  twiddles: List<Complex<T>>,  // exp(-2πi k/n) for each column that's kept, if n is even.
  half: T,
}

pub fn Packing.new(shape: Shape, spectrum_shape: Shape, circle: Circle<T>) -> Packing<T> {
  proved require shape.has_plan() and shape.columns() > 1
  claim never panics
  claim result.size() == shape.size and result.spectrum_size() == spectrum_shape.size

  n = shape.columns()
  Packing {
    shape,
    spectrum_shape,
    inner: Plan<T>.for_shape(shape.with_columns(if n % 2 == 0 { n / 2 } else { n })),
    mirror_rows: mirror_rows_of(shape),
    twiddles: List.filled_by(if n % 2 == 0 { n / 2 + 1 } else { 0 }, k => circle.root(k, n)),
    half: ratio<T>(1, 2),
  }
}

pub fn Packing.size(self) -> Size { @shape.size }
pub fn Packing.spectrum_size(self) -> Size { @spectrum_shape.size }

pub fn Packing.forward(self, signal: [T]) -> List<Complex<T>> {
  claim result.size == @spectrum_size()

  if @is_packed() {
    // Unpacking doubles them, so they're halved first, and can't overflow there.
    var pairs =
      List.filled_by(@inner.size(), at => Complex(signal[2 * at], signal[2 * at + 1]).scaled(@half))
    @inner.run(edit pairs, Direction<T>.forward())
    filled_grid(@spectrum_shape, (row, k) => @unpacked(pairs, row, k))
  } else {
    var full = signal.map(sample => Complex.from_real(sample))
    @inner.run(edit full, Direction<T>.forward())
    filled_grid(@spectrum_shape, (row, k) => full[row * @shape.columns() + k])
  }
}

pub fn Packing.inverse(self, spectrum: [Complex<T>], divisor: Size) -> List<T> {
  claim result.size == @size()

  if @is_packed() {
    var pairs = filled_grid(@inner.shape, (row, k) => @packed(spectrum, row, k))
    @inner.run(edit pairs, Direction<T>.inverse(ratio<T>(2, divisor)))
    List.filled_by(@size(), at => if at % 2 == 0 { pairs[at / 2].re } else { pairs[at / 2].im })
  } else {
    var full = filled_grid(@shape, (row, k) => @full_item(spectrum, row, k))
    @inner.run(edit full, Direction<T>.inverse(ratio<T>(1, divisor)))
    full.map(z => z.re)
  }
}

inline fn Packing.is_packed(self) -> Bool { not @twiddles.is_empty() }

// The packed spectrum is E + iO, where E is the even samples' and O the odd ones'. Each of those is
// its own mirror image, which tells them apart, and then X = E + exp(-2πi k/n) O. This gives 2X.
inline fn Packing.unpacked(self, pairs: [Complex<T>], row: Int, k: Int) -> Complex<T> {
  columns = @twiddles.size - 1
  z = pairs[row * columns + if k == columns { 0 } else { k }]
  mirrored = pairs[@mirror_rows[row] * columns + if k == 0 { 0 } else { columns - k }].conjugate()
  z.plus(mirrored).minus(z.minus(mirrored).times(@twiddles[k]).times_i())
}

// Returns E + iO, from X.
inline fn Packing.packed(self, spectrum: [Complex<T>], row: Int, k: Int) -> Complex<T> {
  low = @full_item(spectrum, row, k)
  high = @full_item(spectrum, row, k + @twiddles.size - 1)
  low.plus(high).plus(low.minus(high).times(@twiddles[k].conjugate()).times_i()).scaled(@half)
}

// Returns an item of the full spectrum, in any of its n columns.
inline fn Packing.full_item(self, spectrum: [Complex<T>], row: Int, k: Int) -> Complex<T> {
  n = @shape.columns()
  kept = n / 2 + 1
  if 0 < 2 * k < n { return spectrum[row * kept + k] }
  mirrored = spectrum[@mirror_rows[row] * kept + min(k, n - k)].conjugate()
  if 2 * k > n { return mirrored }
  averaged(spectrum[row * kept + k], mirrored, @mirror_rows[row] == row, @half)
}

// Makes an array from each item's row and column.
inline fn filled_grid<T: Scalar>(
  shape: Shape,
  item: fn(Int, Int) -> Complex<T>,
) -> List<Complex<T>> {
  claim result.size == shape.size

  columns = shape.columns()
  var items = List.filled(shape.size, Complex<T>.zero())
  for row in 0..shape.size / columns {
    for k in 0..columns { items[row * columns + k] = item(row, k) }
  }

  items
}
