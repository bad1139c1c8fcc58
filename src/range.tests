// Float types with a narrow range, in which a plan's own constants could overflow.
import /tests/floats { Half }
import /tests/samples { size_of }
import /tests/signals { Short, SmallShape, Tiny }
import ./complex { Complex }
import ./convolution { Convolution, RealConvolution }
import ./edges { Edge }
import ./plan { Plan }
import ./real_filter { RealFilter }
import ./real_plan { RealPlan }
import ./scalar { Scalar }
import ./shape { BadShape }

// Whether it inverts a spectrum that has only 1024 at frequency 0, within its bound.
fn inverts_steady(plan: Plan<Half>, expected: F64) -> Bool {
  var spectrum = List.filled(plan.size(), Complex<Half>.zero())
  spectrum[0].re = Half(1024.0)
  allowed = plan.error_bound().overall * expected
  allowed < expected / 10.0
    and plan.inverse(spectrum).all(z => (z.re.value - expected).hypot(z.im.value) <= allowed)
}

test "half precision inverts a spectrum that's within its range" {
  expect inverts_steady(Plan<Half>.new([64, 64]), 0.25)
}

test "half precision is refused a plan for over 6,550 items, before any of that is made" {
  expect Plan<Half>.new([6550]) succeeds
  expect RealPlan<Half>.new([6550]) succeeds
  lengths: List<Int> = each([6551], [6552], [256, 256], [2_147_483_647])
  expect Plan<Half>.new(lengths) fails :beyond_range
  expect RealPlan<Half>.new(lengths) fails :beyond_range
  expect Convolution<Half>.circular(lengths) fails :beyond_range
  expect RealConvolution<Half>.circular(lengths) fails :beyond_range
}

test "the other reasons for a refusal come before the range" {
  expect Plan<Half>.new([256, 256, 0]) fails :empty_axis(2)
  expect RealPlan<Half>.new([1 << 25, 1 << 25]) fails :too_large
  expect RealConvolution<Half>.linear([256, 256], [256]) fails :different_axes
}

test "a convolution counts its padded shape, or one patch" {
  expect Convolution<Half>.linear([6140], [5]) succeeds
  expect Convolution<Half>.linear([6141], [5]) fails :beyond_range  // It's padded to 7,680.
  expect RealConvolution<Half>.circular([3079]) fails :beyond_range
  expect RealConvolution<Half>.linear([7000], [7000]) fails :beyond_range

  ones = List.filled(20_000, Half(1.0))
  for k, x in RealConvolution<Half>.linear([20_000], [5]).apply(ones, ones[..5]) {
    expect x.value.is_near(F64(min(min(k + 1, 5), 20_004 - k)), 0.05)
  }
}

test "a stack isn't padded, so it counts its own items" {
  expect RealConvolution<Half>.circular([2, 2, 1637]) succeeds
  expect RealConvolution<Half>.circular([2, 2, 1638]) fails :beyond_range
}

// This keeps only the largest whole number that a value was made from, and panics at one that's
// beyond its stated range.
data Largest<range> { n: Int }

Largest<range> is Scalar {
  fn unit_roundoff() -> F64 { F32.unit_roundoff() }  // So it gets the same methods as an F32.
  fn largest_finite_number() -> F64 { F64(range) }

  fn from_int(n: Int) -> Largest<range> {
    if n.abs() > range { panic("{n} overflows") }
    Largest { n: n.abs() }
  }

  fn plus(self, other: Largest<range>) -> Largest<range> { Largest { n: max(@n, other.n) } }
  fn minus(self, other: Largest<range>) -> Largest<range> { @plus(other) }
  fn times(self, other: Largest<range>) -> Largest<range> { @plus(other) }
  fn over(self, other: Largest<range>) -> Largest<range> { @plus(other) }
  fn negated(self) -> Largest<range> { self }
  fn sin(self) -> Largest<range> { self }
  fn cos(self) -> Largest<range> { self }
}

const strict_limit = 2560

// The first is refused some of these tests' shapes, and the second none.
type Strict = Largest<strict_limit>
type Roomy = Largest<65_504>

fn largest_whole_number(lengths: [Int]) -> Int {
  (plan, real_plan) = (Plan<Roomy>.new(lengths), RealPlan<Roomy>.new(lengths))
  zeros = List.filled(plan.size(), Roomy.from_int(0))
  restored = plan.inverse(plan.forward(zeros.map(x => Complex(x, x)))).map(z => z.re.plus(z.im))
  (restored + real_plan.inverse(real_plan.forward(zeros))).map(x => x.n).max() else never
}

test "a type needs no whole number over 10 times the number of items" (shape: SmallShape) {
  expect largest_whole_number(shape.lengths()) <= 10 * size_of(shape.lengths())
}

test "a large prime can need whole numbers of nearly 10 times its length, and a power of two 4" {
  expect largest_whole_number([769]) == 7680 and largest_whole_number([4096]) == 4 * 4096
}

fn reals(lengths: [Int]) -> List<Strict> { List.filled(size_of(lengths), Strict.from_int(0)) }
fn items(lengths: [Int]) -> List<Complex<Strict>> { reals(lengths).map(x => Complex(x, x)) }

test "a transform is refused just if it's beyond the range, and otherwise never overflows" (
  shape: SmallShape,
  stretch: Short,
) {
  var lengths = shape.lengths()
  lengths[0] *= stretch
  if 10 * size_of(lengths) > strict_limit {
    expect Plan<Strict>.new(lengths) fails :beyond_range
    expect RealPlan<Strict>.new(lengths) fails :beyond_range
  } else {
    (plan, real_plan) = (Plan<Strict>.new(lengths), RealPlan<Strict>.new(lengths))
    expect plan.inverse(plan.forward(items(lengths))) succeeds
    expect real_plan.inverse(real_plan.forward(reals(lengths))) succeeds
  }
}

test "a circular convolution is refused just if it's beyond the range, and never overflows" (
  shape: SmallShape,
) {
  lengths = shape.lengths()
  if 10 * Convolution<F32>.circular(lengths).transform_size() > strict_limit {
    expect Convolution<Strict>.circular(lengths) fails :beyond_range
    expect RealConvolution<Strict>.circular(lengths) fails :beyond_range
  } else {
    expect Convolution<Strict>.circular(lengths).apply(items(lengths), items(lengths)) succeeds
    expect RealConvolution<Strict>.circular(lengths).apply(reals(lengths), reals(lengths)) succeeds
  }
}

test "a linear convolution is only refused if it's beyond the range, and never overflows" (
  shape: SmallShape,
  stretch: Short,
  taps: [Tiny; 3],
) {
  var signal = shape.lengths()
  signal[0] *= stretch
  kernel = List.filled_by(signal.size, axis => Int(taps[axis]))
  if 10 * Convolution<F32>.linear(signal, kernel).transform_size() > strict_limit {
    expect Convolution<Strict>.linear(signal, kernel) fails :beyond_range
  } else {
    expect Convolution<Strict>.linear(signal, kernel).apply(items(signal), items(kernel)) succeeds
  }

  // A real one may find a smaller transform than an F32's, which has lines or thinner patches.
  plan = RealConvolution<Strict>.linear(signal, kernel) catch reason {
    expect reason is :beyond_range
    expect 10 * RealConvolution<F32>.linear(signal, kernel).transform_size() > strict_limit
    return
  }

  expect 10 * plan.transform_size() <= strict_limit
  expect plan.apply(reals(signal), reals(kernel)) succeeds
}

test "a filter is only refused if it's beyond the range, and never overflows" (
  shape: SmallShape,
  stretch: Short,
  taps: [Short; 3],
  edge: Edge,
) {
  var signal = shape.lengths()
  signal[0] *= stretch
  kernel = List.filled_by(signal.size, axis => Int(taps[axis]))
  edges = kernel.map(_ => edge)
  wide = RealFilter<F32>.new(signal, kernel, reals(kernel).map(_ => F32(1.0)), edges)
  filter = RealFilter<Strict>.new(signal, kernel, reals(kernel), edges) catch reason {
    expect reason is BadShape(:beyond_range) and 10 * wide.transform_size() > strict_limit
    return
  }

  expect 10 * filter.transform_size() <= strict_limit
  expect filter.apply(reals(signal)) succeeds
}

test "a filter counts one patch, so half precision can filter a long line" {
  ones = List.filled(20_000, Half(1.0))
  output = RealFilter<Half>.new([20_000], [5], ones[..5], [:mirror]).apply(ones)
  expect output.size == 20_000 and output.all(x => x.value.is_near(5.0, 0.05))
}

// What a filter under zero and a linear convolution make of one bright pixel in a [256, 256] image,
// by a [3, 3] kernel that has only its middle item.
fn lone_pixel_results(pixel: F64, middle: F64) -> List<F64> {
  var image = List.filled(256 * 256, Half(0.0)), kernel = List.filled(9, Half(0.0))
  (image[128 * 256 + 128], kernel[4]) = (Half(pixel), Half(middle))
  filter = RealFilter<Half>.new([256, 256], [3, 3], kernel, [:zero, :zero])
  full = RealConvolution<Half>.linear([256, 256], [3, 3]).apply(image, kernel)
  [filter.apply(image)[128 * 256 + 128].value, full[129 * 258 + 129].value]
}

test "a small kernel doesn't vanish in half precision, and nor does a small signal" {
  set_time_limit(120s)
  (pixel, middle) = each((1000.0, 1.0), (1000.0, 0.0001), (0.0001, 1000.0))
  for x in lone_pixel_results(pixel, middle) { expect (x / (pixel * middle)).is_near(1.0, 0.01) }
}

test "a real plan takes a flat signal whose sum fits in half precision, and gives it back" {
  cases: List<(List<Int>, F64)> = [
    ([64, 64], 1.0),
    ([64, 64], 10.0),
    ([16], 2500.0),
    ([8, 8, 8], 100.0),
  ]
  for (lengths, level) in cases {
    plan = RealPlan<Half>.new(lengths)
    spectrum = plan.forward(List.filled(plan.size(), Half(level)))
    expect spectrum[0].re.value == level * F64(plan.size())
    expect plan.inverse(spectrum).all(x => x.value == level)
  }
}

test "half precision can have a tall kernel of one column, whose lines fit where a patch doesn't" {
  ones = List.filled(701, Half(1.0))
  expect RealConvolution<Half>.linear([2048, 2048], [701, 1]) succeeds
  expect RealFilter<Half>.new([2048, 2048], [701, 1], ones, [:zero, :zero]) succeeds
}

fn half_filter(signal: [Int], kernel: [Int]) -> RealFilter<Half> {
  ones = List.filled(size_of(kernel), Half(1.0))
  RealFilter<Half>.new(signal, kernel, ones, kernel.map(_ => Edge.zero))
}

test "half precision is given a large convolution or filter if some patch or line of it fits" {
  (signal, kernel) = each(
    ([512, 512], [3, 3]),
    ([100_000, 2], [31, 1]),
    ([2274, 57], [177, 1]),
    ([32, 2048], [15, 1]),
  )

  expect RealConvolution<Half>.linear(signal, kernel) succeeds
  expect half_filter(signal, kernel) succeeds
}

test "half precision is refused a small kernel on an image whose chosen patch doesn't fit" {
  expect RealConvolution<Half>.linear([1024, 1024], [3, 3]) fails :beyond_range
  expect half_filter([1024, 1024], [3, 3]) fails :beyond_range
}

test "a filter's patch has to hold its kernel, so it can be refused where its convolution isn't" {
  expect RealConvolution<Half>.linear([100], [10_000]) succeeds
  expect half_filter([100], [10_000]) fails :beyond_range
}

// An F32 that states a range of a million.
data Modest { value: F32 }

Modest is Scalar {
  fn unit_roundoff() -> F64 { F32.unit_roundoff() }
  fn largest_finite_number() -> F64 { 1e6 }
  fn from_int(n: Int) -> Modest { Modest { value: F32(n) } }
  fn plus(self, other: Modest) -> Modest { Modest { value: @value + other.value } }
  fn minus(self, other: Modest) -> Modest { Modest { value: @value - other.value } }
  fn times(self, other: Modest) -> Modest { Modest { value: @value * other.value } }
  fn over(self, other: Modest) -> Modest { Modest { value: @value / other.value } }
  fn negated(self) -> Modest { Modest { value: -@value } }
  fn sin(self) -> Modest { Modest { value: @value.sin() } }
  fn cos(self) -> Modest { Modest { value: @value.cos() } }
}

test "a thinner patch is used if the quickest is beyond the range" {
  (signal, kernel, edges) = ([1026, 372], [480, 6], [Edge.zero, :zero])
  ones = List.filled(480 * 6, F32(1.0))
  expect RealFilter<F32>.new(signal, kernel, ones, edges).transform_size() > 100_000
  expect RealFilter<Modest>.new(signal, kernel, ones.map(value => Modest { value }), edges) succeeds
}
