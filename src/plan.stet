// Plans for transforms of complex data.
import ./bluestein { Bluestein }
import ./bounds { ErrorBound, Roundings, bluestein_error, grid_error, scaling_error, sweep_error }
import ./circle { Circle }
import ./complex { Complex }
import ./complex_grid
import ./direction { Direction }
import ./divisors { divides }
import ./factors { Factors, factor }
import ./grid { Grid }
import ./scalar { Scalar, ratio }
import ./products { product, product_of_join }
import ./shape {
  BadShape, Shape, WrongSize, check_range, is_in_range, is_plannable, is_shape, max_size,
}
import ./sweep { Axis, Sweep, sweeps_for }

// All that can be worked out ahead for one shape. Using a plan never changes it.
pub type Plan<T: Scalar> { internal readonly shape: Shape, internal readonly steps: List<Step<T>> }
  // No factor of a length is left out, or transformed twice.
  claim covered(@steps) == @shape.size
  claim every step in @steps { step.fits(@shape.size) }

internal type Step<T: Scalar> = grid(Grid<T>) | sweep(Sweep<T>) | bluestein(Bluestein<T>)

// How many items each of its transforms has.
spec fn Step.length(self) -> Int {
  match self {
    :grid(grid) => grid.rows() * grid.columns()
    :sweep(sweep) => sweep.network.length
    :bluestein(bluestein) => bluestein.length
  }
}

// Whether data of this size has whole lines for it.
spec fn Step.fits(self, size: Int) -> Bool {
  match self {
    :grid(grid) => grid.use is :complex and grid.rows() * grid.columns() == size
    :sweep(sweep) => divides(sweep.block_size(), size)
    :bluestein(bluestein) => divides(bluestein.block_size(), size)
  }
}

spec fn covered<T: Scalar>(steps: [Step<T>]) -> Int { product(steps.map(step => step.length())) }

// Takes the length of each axis, such as `[samples]` or `[rows, columns]`.
pub fn Plan.new(lengths: [Int]) -> Plan<T> fails BadShape {
  claim never panics
  claim succeeds == (is_shape(lengths) and is_in_range<T>(product(lengths)))
  claim if fails :beyond_range { is_shape(lengths) }
  claim if succeeds {
    result.lengths() == lengths and result.size() == product(lengths)
  }

  shape = Shape(lengths)
  check_range<T>(shape.size)
  Plan.for_shape(shape)
}

internal fn Plan.for_shape(take shape: Shape) -> Plan<T> {
  proved require shape.has_plan()
  claim never panics

  Plan { steps: steps_for(shape, Circle<T>.new()), shape }
}

// A grid does a line or an image with no large factors. Other shapes are done an axis at a time.
fn steps_for<T: Scalar>(shape: Shape, circle: Circle<T>) -> List<Step<T>> {
  proved require shape.has_plan()
  claim never panics
  claim covered(result) == shape.size
  claim every step in result { step.fits(shape.size) }

  if Grid.for_lengths(shape.lengths, :complex, circle) is some(grid) { return [:grid(grid)] }

  var steps = List<Step<T>>(), width: Size = shape.size
  for axis, length in shape.lengths {
    invariant covered(steps) == product(shape.lengths[..axis])
    invariant width >= 1 and width == product(shape.lengths[axis..])
    invariant every step in steps { step.fits(shape.size) }

    proof product_of_join([length], shape.lengths[axis + 1..])
    proof product_of_join(shape.lengths[..axis], shape.lengths[axis..])
    proof division_is_unique(width, length, product(shape.lengths[axis + 1..]), 0)
    proof division_is_unique(shape.size, width, product(shape.lengths[..axis]), 0)
    width /= length
    added = axis_steps(Axis { length, width, size: shape.size }, circle)
    proof product_of_join(steps.map(step => step.length()), added.map(step => step.length()))
    steps.append(added)
  }

  steps
}

// The small factors are swept out, and Bluestein's algorithm does what's left.
fn axis_steps<T: Scalar>(axis: Axis, circle: Circle<T>) -> List<Step<T>> {
  proved require axis.length >= 1 and axis.width >= 1 and 1 <= axis.size <= max_size
  proved require axis.size % (axis.length * axis.width) == 0
  proved require is_plannable(axis.length)
  claim never panics
  claim covered(result) == axis.length
  claim every step in result { step.fits(axis.size) }

  Factors { radices, rest } = factor(axis.length)
  sweeps = sweeps_for(axis, radices, circle)
  var steps = List<Step<T>>()
  spec lengths = sweeps.map(sweep => sweep.network.length)
  for at, sweep in take sweeps {
    invariant steps.map(step => step.length()) == lengths[..at]
    invariant every step in steps { step.fits(axis.size) }

    steps.push(:sweep(sweep))
  }

  if rest > 1 {
    steps.push(:bluestein(Bluestein.new(rest, axis.width * (axis.length / rest), circle)))
  }

  steps
}

pub fn Plan.lengths(self) -> [Int] { @shape.lengths }

// How many items a signal has, and so does its spectrum.
pub fn Plan.size(self) -> Size { @shape.size }

// Returns X[k] = Σ x[j] exp(-2πi jk/n), along every axis. The signal's memory is reused if the
// caller has no more use for it.
pub fn Plan.forward(self, take signal: List<Complex<T>>) -> List<Complex<T>> fails WrongSize {
  claim succeeds == (old signal.size == @size())
  claim if succeeds { result.size == @size() }

  @shape.check(signal.size)
  @run(edit signal, Direction<T>.forward())
  signal
}

// Returns x[j] = Σ X[k] exp(2πi jk/n) / n, along every axis, which undoes `forward`.
pub fn Plan.inverse(self, take spectrum: List<Complex<T>>) -> List<Complex<T>> fails WrongSize {
  claim succeeds == (old spectrum.size == @size())
  claim if succeeds { result.size == @size() }

  @shape.check(spectrum.size)
  @run(edit spectrum, Direction<T>.inverse(ratio<T>(1, @size())))
  spectrum
}

// The same, without dividing by the number of items.
internal fn Plan.unscaled_inverse(self, take spectrum: List<Complex<T>>) -> List<Complex<T>> {
  require spectrum.size == @size()
  claim result.size == @size()

  @run(edit spectrum, Direction<T>.inverse(T.from_int(1)))
  spectrum
}

// Holds for `forward` and for `inverse`. One after the other, they restore the input within twice
// this.
pub fn Plan.error_bound(self) -> ErrorBound { @roundings().bound<T>() }

internal fn Plan.roundings(self) -> Roundings {
  var total = Roundings(scaling_error)
  for step in @steps {
    total = total.plus(match step {
      :grid(grid) => Roundings(grid_error(grid))
      :sweep(sweep) => Roundings(sweep_error(sweep))
      :bluestein(bluestein) => bluestein_error(bluestein)
    })
  }

  total
}

// A lone step handles the direction as it reads and writes, which saves two passes over the data.
internal fn Plan.run(self, edit items: List<Complex<T>>, direction: Direction<T>) {
  require items.size == @size()
  claim items.size == old items.size

  if @steps is [:grid(grid)] { return complex_grid.transform(grid, edit items, direction) }
  if @steps is [:bluestein(bluestein)] { return bluestein.run(edit items, direction) }

  var spare = List<Complex<T>>()
  direction.enter_all(edit items)
  for step in @steps {
    invariant items.size == old items.size and (spare.is_empty() or spare.size == items.size)

    match step {
      :grid(grid) => complex_grid.transform(grid, edit items, Direction<T>.forward())
      :sweep(sweep) => sweep.run(edit items, edit spare)
      :bluestein(bluestein) => bluestein.run(edit items, Direction<T>.forward())
    }
  }

  direction.leave_all(edit items)
}
