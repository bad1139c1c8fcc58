// Bluestein's algorithm, for a length that has no small factors. Since 2jk = j² + k² - (k - j)², a
// transform is a convolution with a chirp, and that can be padded to a length that's fast.
import ./circle { Circle }
import ./complex { Complex }
import ./factors { factor, fast_length }
import ./scalar { Scalar, ratio }
import ./sweep { Axis, Sweep, sweeps_for }

pub type Bluestein<T: Scalar> {
  pub readonly length: Size,
  width: Size,
  chirp: List<Complex<T>>,  // exp(-πi k²/length)
  filter: List<Complex<T>>,  // The spectrum of the chirp's conjugate, over the padded length.
  pub readonly sweeps: List<Sweep<T>>,  // These transform the padded length.
}

// For an axis whose neighbors are `width` items apart.
pub fn Bluestein.new(length: Size, width: Size, circle: Circle<T>) -> Bluestein<T> {
  // The square is reduced exactly, since as an angle it would lose most of its digits.
  chirp = List.filled_by(length, k => circle.root(Size(i128(k) * k % (2 * length)), 2 * length))
  padded = fast_length(2 * length - 1)
  Bluestein {
    length,
    width,
    filter: filter_for(chirp, padded, circle),
    chirp,
    sweeps: padded_sweeps(padded, width, circle),
  }
}

fn padded_sweeps<T: Scalar>(length: Size, width: Size, circle: Circle<T>) -> List<Sweep<T>> {
  sweeps_for(Axis { length, width, size: length * width }, factor(length).radices, circle)
}

fn filter_for<T: Scalar>(chirp: [Complex<T>], padded: Size, circle: Circle<T>) -> List<Complex<T>> {
  var filter = List.filled(padded, Complex<T>.zero()), spare = List<Complex<T>>()
  for k, z in chirp {
    filter[k] = z.conjugate()
    filter[(padded - k) % padded] = z.conjugate()
  }

  for sweep in padded_sweeps(padded, 1, circle) { sweep.run(edit filter, edit spare) }
  scale = ratio<T>(1, padded)
  for edit z in filter { z = z.scaled(scale) }
  filter
}

pub fn Bluestein.run(self, edit items: [Complex<T>]) {
  block_size = @length * @width
  var padded = List.filled(@filter.size * @width, Complex<T>.zero()), spare = List<Complex<T>>()
  for number in 0..items.size / block_size {
    edit block = items.chunk(number, block_size)
    if number > 0 { padded[block_size..].fill(Complex.zero()) }
    @each_item(@chirp, (at, chirp) => { padded[at] = block[at].times(chirp) })
    for sweep in @sweeps { sweep.run(edit padded, edit spare) }

    // A transform between two conjugations is an inverse transform.
    @each_item(@filter, (at, gain) => { padded[at] = padded[at].times(gain).conjugate() })
    for sweep in @sweeps { sweep.run(edit padded, edit spare) }
    @each_item(@chirp, (at, chirp) => { block[at] = padded[at].conjugate().times(chirp) })
  }
}

// Visits each place in a block, with the factor for its index along the axis.
inline fn Bluestein.each_item(self, factors: [Complex<T>], visit: fn(Int, Complex<T>)) {
  if @width == 1 {
    for k, z in factors { visit(k, z) }
  } else {
    for k, z in factors {
      for at in k * @width..(k + 1) * @width { visit(at, z) }
    }
  }
}
