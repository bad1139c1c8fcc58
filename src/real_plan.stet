// Plans for transforms of real data. Such a spectrum is its own mirror image, X[-k] = conj(X[k]),
// so only columns 0 to n/2 of it are kept, where n is the length of the last axis.
import ./bounds { ErrorBound, Roundings, real_error, real_grid_error }
import ./circle { Circle }
import ./complex { Complex }
import ./mirrors { Kept }
import ./packing { Packing }
import ./real_grid { RealGrid }
import ./scalar { Scalar }
import ./products { product }
import ./shape { BadShape, Shape, WrongSize, check_range, is_in_range, is_shape }
import ./whole_spectrum { WholeSpectrum }

pub type RealPlan<T: Scalar> {
  shape: Shape,
  spectrum_shape: Shape,
  internal readonly method: Method<T>,
}
  claim if @method is :packing(packing) {
    packing.size() == @shape.size and packing.spectrum_size() == @spectrum_shape.size
  }
  claim if @method is :whole(whole) {
    whole.size() == @shape.size and whole.size() == @spectrum_shape.size
  }

internal type Method<T: Scalar> = grid(RealGrid<T>) | packing(Packing<T>) | whole(WholeSpectrum<T>)

// Takes the length of each axis of the signal, such as `[samples]` or `[rows, columns]`.
pub fn RealPlan.new(lengths: [Int]) -> RealPlan<T> fails BadShape {
  claim never panics
  claim succeeds == (is_shape(lengths) and is_in_range<T>(product(lengths)))
  claim if fails :beyond_range { is_shape(lengths) }
  claim if succeeds {
    result.lengths() == lengths and result.size() == product(lengths)
  }

  claim if succeeds {
    result.spectrum_lengths() == lengths[..lengths.size - 1] + [lengths[lengths.size - 1] / 2 + 1]
  }

  shape = Shape(lengths)
  check_range<T>(shape.size)
  RealPlan.for_shape(shape)
}

internal fn RealPlan.for_shape(take shape: Shape) -> RealPlan<T> {
  proved require shape.has_plan()
  claim never panics

  spectrum_shape = shape.with_columns(shape.columns() / 2 + 1)
  circle = Circle<T>.new()
  method: Method<T> = match (RealGrid.for_shape(shape, circle), Kept.for_shape(shape)) {
    (some(grid), _) => :grid(grid)
    (none, :half) => :packing(Packing.new(shape, spectrum_shape, circle))
    (none, :whole) => :whole(WholeSpectrum<T>.new(shape))
  }

  RealPlan { shape, spectrum_shape, method }
}

pub fn RealPlan.lengths(self) -> [Int] { @shape.lengths }
pub fn RealPlan.size(self) -> Size { @shape.size }

// The signal's lengths, with n/2 + 1 in place of the last.
pub fn RealPlan.spectrum_lengths(self) -> [Int] { @spectrum_shape.lengths }
pub fn RealPlan.spectrum_size(self) -> Size { @spectrum_shape.size }

// Returns the columns from 0 to n/2 of what `Plan.forward` would.
pub fn RealPlan.forward(self, signal: [T]) -> List<Complex<T>> fails WrongSize {
  claim succeeds == (signal.size == @size())
  claim if succeeds { result.size == @spectrum_size() }

  @shape.check(signal.size)
  match @method {
    :grid(grid) => grid.forward(signal, @spectrum_size())
    :packing(packing) => packing.forward(signal)
    :whole(whole) => whole.forward(signal)
  }
}

// Undoes `forward`. Columns 0 and n/2 are their own mirror images, and any part of them that no
// real signal could have is left out, so the result is the real signal whose spectrum is nearest.
pub fn RealPlan.inverse(self, spectrum: [Complex<T>]) -> List<T> fails WrongSize {
  claim succeeds == (spectrum.size == @spectrum_size())
  claim if succeeds { result.size == @size() }

  @spectrum_shape.check(spectrum.size)
  @inverse_over(spectrum, @size())
}

// The same, without dividing by the number of items.
internal fn RealPlan.unscaled_inverse(self, spectrum: [Complex<T>]) -> List<T> {
  require spectrum.size == @spectrum_size()
  claim result.size == @size()

  @inverse_over(spectrum, 1)
}

fn RealPlan.inverse_over(self, spectrum: [Complex<T>], divisor: Size) -> List<T> {
  require spectrum.size == @spectrum_size()
  claim result.size == @size()

  match @method {
    :grid(grid) => grid.inverse(spectrum, @size(), divisor)
    :packing(packing) => packing.inverse(spectrum, divisor)
    :whole(whole) => whole.inverse(spectrum, divisor)
  }
}

// Holds for `forward` and for `inverse`. One after the other, they restore the input within twice
// this.
pub fn RealPlan.error_bound(self) -> ErrorBound { @roundings().bound<T>() }

internal fn RealPlan.roundings(self) -> Roundings {
  real_error(match @method {
    :grid(grid) => real_grid_error(grid)
    :packing(packing) => packing.inner.roundings()
    :whole(whole) => whole.inner.roundings()
  })
}
