// Takes data to the very ends of README.md's limits on how large and how small it may be.
import fourier { Complex, Convolution, Edge, Plan, RealConvolution, RealFilter, RealPlan, Scalar }
import ./direct { direct_convolution, direct_filter, errors, extended }
import ./floats { Exact, Half, Measured, Precise, distance, exact }
import ./samples { as_complex, norm, size_of }
import ./signals { Signal, SmallShape }

// A float type that can underflow.
trait Ranged: Measured {
  smallest() -> F64 uses nothing  // README.md's s.
  nearest(x: F64) -> Self uses nothing
}

Half is Ranged {
  fn smallest() -> F64 { (0.5).powi(14) }
  fn nearest(x: F64) -> Half { Half(x) }
}

F32 is Ranged {
  fn smallest() -> F64 { (0.5).powi(126) }
  fn nearest(x: F64) -> F32 { F32(x) }
}

// An F32 that has zero in place of each number that isn't normal.
data Flushed { value: F32 }

fn flushed(x: F32) -> Flushed {
  Flushed { value: if F64(x).abs() < F32.smallest() { 0.0 } else { x } }
}

Flushed is Scalar {
  fn unit_roundoff() -> F64 { F32.unit_roundoff() }
  fn largest_finite_number() -> F64 { F32.largest_finite_number() }
  fn from_int(n: Int) -> Flushed { flushed(F32(n)) }
  fn plus(self, other: Flushed) -> Flushed { flushed(@value + other.value) }
  fn minus(self, other: Flushed) -> Flushed { flushed(@value - other.value) }
  fn times(self, other: Flushed) -> Flushed { flushed(@value * other.value) }
  fn over(self, other: Flushed) -> Flushed { flushed(@value / other.value) }
  fn negated(self) -> Flushed { flushed(-@value) }
  fn sin(self) -> Flushed { flushed(@value.sin()) }
  fn cos(self) -> Flushed { flushed(@value.cos()) }
}

Flushed is Measured {
  fn precise(self) -> Precise { @value.precise() }
}

Flushed is Ranged {
  fn smallest() -> F64 { F32.smallest() / F32.unit_roundoff() }
  fn nearest(x: F64) -> Flushed { flushed(F32(x)) }
}

// README.md's three numbers.
data Limits { most: F64, least: F64, least_product: F64 }

fn limits_for<T: Ranged>(size: Int) -> Limits {
  most = T.largest_finite_number() / 10.0
  n = min(F64(size), most)
  Limits { most, least: 100.0 * T.smallest() * n.sqrt(), least_product: 100.0 * T.smallest() * n }
}

// The sum of some items' magnitudes, and their norm.
data Sizes { sum: F64, norm: F64 }

fn sizes_of(items: [Exact]) -> Sizes {
  Sizes { sum: items.sum(z => z.magnitude_squared().high.sqrt()), norm: norm(items) }
}

fn widened<T: Measured>(items: [Complex<T>]) -> List<Exact> { items.map(z => exact(z)) }

type End = low | high

fn End.of(self, low: F64, high: F64) -> F64? {
  if not (low <= high) { return none }
  if self is :low { low } else { high }
}

// The factors that take a signal to one end of its limits, and then a kernel to one end of what
// that leaves it. There are none if an input is all zeros, or the type has no room for the pair.
fn Limits.factors(self, signal: Sizes, kernel: Sizes, ends: (End, End)) -> (F64, F64)? {
  if signal.norm == 0.0 or kernel.norm == 0.0 { return none }
  largest_kernel = @most / kernel.sum * kernel.norm
  a = try ends.0.of(
    max(@least, @least_product / largest_kernel),
    min(@most / signal.sum * signal.norm, @most / @least),
  )

  // That may leave just one size, which rounding mustn't take away.
  b = try ends.1.of(max(@least, @least_product / a) * 0.999, min(largest_kernel, @most / a))
  (a / signal.norm, b / kernel.norm)
}

fn scaled<T: Ranged>(items: [Complex<F64>], factor: F64) -> List<Complex<T>> {
  items.map(z => Complex(T.nearest(z.re * factor), T.nearest(z.im * factor)))
}

fn Signal.items(self, size: Size, seed: u16, is_real: Bool) -> List<Complex<F64>> {
  if is_real { as_complex(@real_samples<F64>(size, seed)) } else { @samples<F64>(size, seed) }
}

fn real_parts<T: Scalar>(items: [Complex<T>]) -> List<T> { items.map(z => z.re) }

// A stated bound can be infinite in half precision, so these hold results to 100u too.
fn allowed<T: Scalar>(bound: F64) -> F64 { min(bound, 100.0 * T.unit_roundoff()) }

type Transform = forward | inverse | real_forward | real_inverse

fn Transform.run<T: Scalar>(self, lengths: [Int], items: [Complex<T>]) -> List<Complex<T>> {
  match self {
    :forward => Plan<T>.new(lengths).forward(copy items)
    :inverse => Plan<T>.new(lengths).inverse(copy items)
    :real_forward => RealPlan<T>.new(lengths).forward(real_parts(items))
    :real_inverse => as_complex(RealPlan<T>.new(lengths).inverse(items))
  }
}

// An F64's results are as good as exact here, and it's far from its own limits.
fn Transform.is_right<T: Ranged>(self, lengths: [Int], kind: Signal, end: End) -> Bool {
  signal = kind.items(size_of(lengths), 5, self is :real_forward | :real_inverse)
  items = if self is :real_inverse { Transform.real_forward.run(lengths, signal) } else { signal }
  (limits, sizes) = (limits_for<T>(size_of(lengths)), sizes_of(widened(items)))
  if sizes.norm == 0.0 { return true }
  least = if self is :inverse | :real_inverse { limits.least_product } else { limits.least }
  input = scaled<T>(items, end.of(least / sizes.norm, limits.most / sizes.sum) else return true)
  expected = @run(lengths, widened(input).map(z => Complex(z.re.high, z.im.high)))
  bound = if self is :forward | :inverse {
    Plan<T>.new(lengths).error_bound()
  } else {
    RealPlan<T>.new(lengths).error_bound()
  }

  found = errors(@run(lengths, input), widened(expected))
  found.per_item <= allowed<T>(bound.per_item) and found.overall <= allowed<T>(bound.overall)
}

test "a transform keeps its bound at either end of the limits" (
  transform: Transform,
  shape: SmallShape,
  kind: Signal,
  end: End,
) {
  expect transform.is_right<Half>(shape.lengths(), kind, end)
  expect transform.is_right<F32>(shape.lengths(), kind, end)
  expect transform.is_right<Flushed>(shape.lengths(), kind, end)
}

test "the largest transforms in half precision keep their bound at either end of the limits" {
  set_time_limit(120s)
  lengths: List<Int> = each([6480], [80, 81], [18, 18, 20], [2593], [6480, 1])
  expect each(Transform.all).is_right<Half>(lengths, each(Signal.steady, :impulse), each(End.all))
}

// This is far beyond the limits. A complex plan can take it, since it never has more than √2 times
// the sum.
test "a real plan needs no more range than a complex one for a large sum" (
  shape: SmallShape,
  kind: Signal,
  has_last_one: Bool,
) {
  lengths = if has_last_one { shape.lengths().map(n => 4 * n) + [1] } else { shape.lengths() }
  most = F32.largest_finite_number() / 1.5
  items = kind.items(size_of(lengths), 5, true)
  signal = scaled<F32>(items, most / max(sizes_of(widened(items)).sum, 1e-9))
  expect are_finite(Transform.forward.run(lengths, signal))
  expect are_finite(Transform.real_forward.run(lengths, signal))

  var spectrum = List.filled(size_of(lengths), Complex<F32>.zero())
  spectrum[0].re = F32(most)
  expect are_finite(Transform.inverse.run(lengths, spectrum))
  expect are_finite(
    Transform.real_inverse.run(lengths, spectrum[..RealPlan<F32>.new(lengths).spectrum_size()])
  )
}

fn are_finite(items: [Complex<F32>]) -> Bool {
  items.all(z => z.re.is_finite() and z.im.is_finite())
}

data Inputs { kinds: (Signal, Signal), ends: (End, End) }

// It's circular if it has no kernel's lengths.
fn Inputs.are_convolved<T: Ranged>(self, lengths: [Int], taps: [Int]?, is_real: Bool) -> Bool {
  real_plan = if taps is some(given) {
    RealConvolution<T>.linear(lengths, given)
  } else {
    RealConvolution<T>.circular(lengths)
  }

  (kernel_lengths, full) = (taps else lengths, real_plan.output_lengths())
  x = @kinds.0.items(size_of(lengths), 5, is_real)
  y = @kinds.1.items(size_of(kernel_lengths), 6, is_real)
  factors = limits_for<T>(size_of(full)).factors(sizes_of(widened(x)), sizes_of(widened(y)), @ends)
    else return true
  (signal, kernel) = (scaled<T>(x, factors.0), scaled<T>(y, factors.1))
  (found, bound) = if is_real {
    (as_complex(real_plan.apply(real_parts(signal), real_parts(kernel))), real_plan.error_bound())
  } else {
    plan = if taps is some(given) {
      Convolution<T>.linear(lengths, given)
    } else {
      Convolution<T>.circular(lengths)
    }

    (plan.apply(signal, kernel), plan.error_bound())
  }

  (a, b) = (widened(signal), widened(kernel))
  expected = direct_convolution(lengths, a, kernel_lengths, b, full)
  are_near(found, expected, allowed<T>(bound) * norm(a) * norm(b))
}

fn are_near<T: Measured>(found: [Complex<T>], expected: [Exact], most: F64) -> Bool {
  found.size == expected.size
    and List.filled_by(found.size, at => distance(found[at], expected[at])).all(gap => gap <= most)
}

test "a circular convolution keeps its bound at either end of the limits" (
  shape: SmallShape,
  inputs: Inputs,
  is_real: Bool,
) {
  expect inputs.are_convolved<Half>(shape.lengths(), none, is_real)
  expect inputs.are_convolved<F32>(shape.lengths(), none, is_real)
  expect inputs.are_convolved<Flushed>(shape.lengths(), none, is_real)
}

table Method  | lengths: List<Int> | taps: List<Int> {
  padded      | [17]               | [16]
  line        | [300]              | [9]
  image       | [24, 24]           | [3, 3]
  channels    | [150, 2]           | [4, 1]
  long_kernel | [3, 1]             | [9, 20]
  stack       | [4, 5, 6]          | [2, 3, 2]
}

test "a linear convolution keeps its bound at either end of the limits" (
  method: Method,
  inputs: Inputs,
  is_real: Bool,
) {
  expect inputs.are_convolved<Half>(method.lengths, method.taps[..], is_real)
  expect inputs.are_convolved<F32>(method.lengths, method.taps[..], is_real)
  expect inputs.are_convolved<Flushed>(method.lengths, method.taps[..], is_real)
}

fn Inputs.are_filtered<T: Ranged>(self, lengths: [Int], taps: [Int], edge: Edge) -> Bool {
  (x, y) = (@kinds.0.items(size_of(lengths), 5, true), @kinds.1.items(size_of(taps), 6, true))
  (edges, anchor) = (taps.map(_ => edge), taps.map(n => n / 2))
  whole =
    as_complex(extended(lengths, real_parts(widened(x)), taps, edges, anchor, (0.5).precise()))
  factors =
    limits_for<T>(whole.size).factors(sizes_of(whole), sizes_of(widened(y)), @ends) else return true
  (signal, kernel) = (scaled<T>(x, factors.0), scaled<T>(y, factors.1))
  level = T.nearest(0.5 * factors.0)
  filter = RealFilter<T>.new(lengths, taps, real_parts(kernel), edges, level: level)
  (a, b) = (real_parts(widened(signal)), real_parts(widened(kernel)))
  expected = direct_filter(lengths, a, taps, b, edges, anchor, level.precise())

  // This is tighter than the stated bound.
  most = 100.0 * T.unit_roundoff() * factors.0 * norm(whole) * norm(as_complex(b))
  are_near(as_complex(filter.apply(real_parts(signal))), as_complex(expected), most)
}

test "a filter keeps its bound at either end of the limits on its extended signal" (
  method: Method,
  inputs: Inputs,
  edge: Edge,
) {
  expect inputs.are_filtered<Half>(method.lengths, method.taps, edge)
  expect inputs.are_filtered<F32>(method.lengths, method.taps, edge)
  expect inputs.are_filtered<Flushed>(method.lengths, method.taps, edge)
}

test "the largest convolutions and filters in half precision are right at the ends of the limits" {
  set_time_limit(120s)
  shapes: (List<Int>, List<Int>) =
    each(([20_000], [5]), ([120, 120], [3, 3]), ([16, 16, 16], [3, 2, 3]))
  kinds = each((Signal.impulse, Signal.steady), (:steady, :impulse), (:noise, :noise))
  inputs = Inputs { kinds, ends: (each(End.all), each(End.all)) }
  expect inputs.are_convolved<Half>(shapes.0, shapes.1[..], true)
  expect inputs.are_filtered<Half>(shapes.0, shapes.1, :mirror)
}

test "an F64 convolution is right near both ends of the limits" {
  (factor, square) = each((1e153, 1e306), (1e-152, 1e-304))
  signal = [1.0, 2.0, 3.0, 4.0].map(x => x * factor)
  output = RealConvolution<F64>.circular([4]).apply(signal, [factor, factor, 0.0, 0.0])
  expect output.map(x => (x / square).round_to(9)) == [5.0, 3.0, 5.0, 7.0]
}

fn Limits.admit(self, signal: Sizes, kernel: Sizes) -> Bool {
  [signal, kernel].all(input => input.sum <= @most and input.norm >= @least)
    and @least_product <= signal.norm * kernel.norm <= @most
}

test "the limits leave room for ordinary images in half precision" {
  (pixel, middle) = (Sizes { sum: 1000.0, norm: 1000.0 }, Sizes { sum: 1.0, norm: 1.0 })
  expect limits_for<Half>(258 * 258).admit(pixel, middle)

  (ones, mean) = (Sizes { sum: 676.0, norm: 26.0 }, Sizes { sum: 1.0, norm: 0.333 })
  expect limits_for<Half>(26 * 26).admit(ones, mean)

  // A [64, 64] image of ones has a sum of 4096 and a norm of 64. Its spectrum has 4096 for both.
  limits = limits_for<Half>(64 * 64)
  expect limits.least <= 64.0 and limits.least_product <= 4096.0 <= limits.most
}

test "an average of ones gives ones in half precision, under fill" {
  (ones, mean) = (List.filled(24 * 24, Half(1.0)), List.filled(9, Half(1.0 / 9.0)))
  filter = RealFilter<Half>.new([24, 24], [3, 3], mean, [:fill, :fill], level: Half(1.0))
  expect filter.apply(ones).all(x => x.value.is_near(1.0, 0.01))
}
