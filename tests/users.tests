// These see only what a user of the package would.
import fourier {
  BadFilter, BadShape, Complex, Convolution, Edge, ErrorBound, Plan, RealConvolution, RealFilter,
  RealPlan, Scalar, WrongSize,
}
import tasks
import ./samples { size_of }
import ./signals { threaded_in_8 }

// A float that owns memory, as one of arbitrary precision would.
data Boxed { value: Box<F64> }

fn boxed(value: F64) -> Boxed { Boxed { value: Box.of(value) } }
fn Boxed.number(self) -> F64 { @value }

Boxed is Scalar {
  fn unit_roundoff() -> F64 { F64.epsilon() / 2.0 }
  fn from_int(n: Int) -> Boxed { boxed(F64(n)) }
  fn plus(self, other: Boxed) -> Boxed { boxed(@number() + other.number()) }
  fn minus(self, other: Boxed) -> Boxed { boxed(@number() - other.number()) }
  fn times(self, other: Boxed) -> Boxed { boxed(@number() * other.number()) }
  fn over(self, other: Boxed) -> Boxed { boxed(@number() / other.number()) }

  fn fused_times_plus(self, factor: Boxed, addend: Boxed) -> Boxed {
    boxed(@number().mul_add(factor.number(), addend.number()))
  }

  fn negated(self) -> Boxed { boxed(-@number()) }
  fn sin(self) -> Boxed { boxed(@number().sin()) }
  fn cos(self) -> Boxed { boxed(@number().cos()) }
}

fn wave(size: Size, step: Int) -> List<F64> { List.filled_by(size, at => F64(at * step).sin()) }

test "a float that owns memory gets the same answers as the one inside it" {
  lengths = [3, each(5, 40, 134)]
  signal = wave(3 * lengths[1], 1)
  spectrum = RealPlan<Boxed>.new(lengths).forward(signal.map(x => boxed(x)))
  expect spectrum.map(z => Complex(z.re.number(), z.im.number()))
    == RealPlan<F64>.new(lengths).forward(signal)
}

fn unboxed(items: [Complex<Boxed>]) -> List<Complex<F64>> {
  items.map(z => Complex(z.re.number(), z.im.number()))
}

test "a float that owns memory matches F64 on several threads, and with half a chirp's spectrum" {
  set_time_limit(120s)
  lengths =
    each([threaded_in_8.line].list(), copy threaded_in_8.image, [threaded_in_8.prime].list())
  plan = Plan<F64>.new(lengths)
  signal = wave(plan.size(), 1).map(x => Complex(x, x * x))
  spectrum = Plan<Boxed>.new(lengths).forward(signal.map(z => Complex(boxed(z.re), boxed(z.im))))
  expect unboxed(spectrum) == plan.forward(signal)
}

test "a float that owns memory matches F64 in large real transforms" {
  set_time_limit(120s)
  lengths = each([threaded_in_8.line].list(), copy threaded_in_8.image)
  (plan, boxed_plan) = (RealPlan<F64>.new(lengths), RealPlan<Boxed>.new(lengths))
  signal = wave(plan.size(), 1)
  spectrum = boxed_plan.forward(signal.map(x => boxed(x)))
  expect unboxed(spectrum) == plan.forward(signal)
  expect boxed_plan.inverse(spectrum).map(x => x.number()) == plan.inverse(unboxed(spectrum))
}

test "a float that owns memory matches F64 in patches, shared or not" {
  set_time_limit(120s)
  (size, taps) = (threaded_in_8.taps, each(20, threaded_in_8.taps))
  (signal, kernel) = (wave(size, 1), wave(taps, 2))
  output = RealConvolution<Boxed>.linear([size], [taps])
    .apply(signal.map(x => boxed(x)), kernel.map(x => boxed(x)))
  expect output.map(x => x.number())
    == RealConvolution<F64>.linear([size], [taps]).apply(signal, kernel)
}

test "a float that owns memory matches F64 in a filter, in patches, by channels or padded" {
  shapes: (List<Int>, List<Int>) = each(([300], [20]), ([150, 2], [9, 1]), ([4, 5, 6], [2, 3, 7]))
  (signal, kernel) = (wave(size_of(shapes.0), 1), wave(size_of(shapes.1), 2))
  edges = List.filled(shapes.0.size, each(Edge.mirror, :fill))
  filter =
    RealFilter<Boxed>.new(shapes.0, shapes.1, kernel.map(x => boxed(x)), edges, level: boxed(0.7))
  expect filter.apply(signal.map(x => boxed(x))).map(x => x.number())
    == RealFilter<F64>.new(shapes.0, shapes.1, kernel, edges, level: 0.7).apply(signal)
}

test "a type that states no range is never refused for it" {
  spectrum = RealPlan<Boxed>.new([2]).forward([boxed(3.0), boxed(1.0)])
  expect spectrum.map(z => z.re.number()) == [4.0, 2.0]
  expect Plan<Boxed>.new([256, 256]) succeeds
  expect Plan<Boxed>.new(List.filled(48, 2)) succeeds
}

// A pass over the rows for each axis would take a billion steps, and run out of time.
fn column_of_many_axes() -> List<Int> { [16_384].list() + List.filled(65_536, 1) }

test "a real plan isn't slowed by axes of length 1" {
  plan = RealPlan<F64>.new(column_of_many_axes())
  expect plan.forward(List.filled(plan.size(), 1.0))[0] == Complex(16_384.0, 0.0)
}

test "a convolution isn't slowed by axes of length 1" {
  ones = List.filled(16_384, Complex(1.0, 0.0))
  output = Convolution<F64>.circular(column_of_many_axes()).apply(ones, ones)
  expect output == ones.map(z => z.scaled(16_384.0))
}

test "several tasks can use one plan at once" {
  plan = RealPlan<F64>.new([134])
  steps = [1, 2, 3]
  expected = steps.map(step => plan.forward(wave(134, step)))
  simulate(only: [], () => {
    expect tasks.map(steps, step => plan.forward(wave(134, step))) == expected
  })
}

test "several tasks can use one filter at once, or copies of it" {
  filter = RealFilter<F64>.new([300], [9], wave(9, 2), [each(Edge.wrap, :fill)], level: 0.7)
  (steps, copies) = ([1, 2, 3], List.filled(2, filter))
  expected = steps.map(step => filter.apply(wave(300, step)))
  simulate(only: [], () => {
    expect tasks.map(steps, step => copies[step % 2].apply(wave(300, step))) == expected
  })
}

test "a NaN or an infinity spoils the result, and isn't hidden" {
  var signal = wave(each(12, 67, 256, 441), 1)
  signal[5] = each(F64.nan(), F64.infinity())
  spectrum = RealPlan<F64>.new([signal.size]).forward(signal)
  expect spectrum.all(z => not z.magnitude_squared().is_finite())
}

test "a NaN or an infinity spoils at least what a linear convolution's direct sum would" {
  var signal = wave(3000, 1)
  at = each(0, 1234, 2999)
  signal[at] = each(F64.nan(), F64.infinity())
  output = RealConvolution<F64>.linear([3000], [20]).apply(signal, wave(20, 2))
  expect output[at..at + 20].all(x => not x.is_finite())
}

test "a user can name each failure, and the bound" {
  expect Plan<F32>.new([0]) fails BadShape.empty_axis(0)
  expect Convolution<F32>.circular([2]).apply([], []) fails WrongSize { expected: 2, found: 0 }
  expect RealFilter<F32>.new([2], [1], [1.0], []) fails BadFilter.wrong_edge_count
  bound: ErrorBound = Plan<F32>.new([1024]).error_bound()
  expect 0.0 < bound.per_item < 1e-5
}
