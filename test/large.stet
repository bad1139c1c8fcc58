// Checks accuracy and speed at sizes that a full direct sum can't reach. These are the sizes that
// run on several threads.
import fourier { Complex, Convolution, Edge, Plan, RealConvolution, RealFilter, RealPlan }
import math { exact_dot, tau }
import /tests/samples { norm, real_noise, real_norm }

data Failed { what: Text }

fn check(what: Str, value: F64, limit: F64) {
  Console.print("{what}: {value}, with a limit of {limit}")
  if not (value <= limit) { fail Failed { what } }
}

// One item of the direct sum of a real signal. Only the sines and cosines are rounded.
fn direct_item(lengths: [Int], signal: [F64], item: Int) -> Complex<F64> {
  size = signal.size
  angles = List.filled_by(size, at => {
    var turn = 0, j = at, k = item
    for length in reverse lengths {
      turn += (j % length) * (k % length) % length * (size / length)
      (j, k) = (j / length, k / length)
    }

    -tau * F64(turn % size) / F64(size)
  })

  Complex(exact_dot(signal, angles.map(a => a.cos())), exact_dot(signal, angles.map(a => a.sin())))
}

fn distance(a: Complex<F64>, b: Complex<F64>) -> F64 { a.minus(b).magnitude_squared().sqrt() }

fn check_transforms(lengths: [Int]) {
  plan = Plan<F64>.new(lengths)
  real_plan = RealPlan<F64>.new(lengths)
  signal = real_noise<F64>(plan.size(), 1)
  spectrum = plan.forward(signal.map(x => Complex.from_real(x)))
  compact = real_plan.forward(signal)

  // A typical item is as large as the signal's norm, so this is far tighter than the stated bound.
  for item in [1, plan.size() / 3, plan.size() - 2] {
    error = distance(spectrum[item], direct_item(lengths, signal, item)) / real_norm(signal)
    check("{lengths} item {item}", error, 1e-14)
  }

  n = lengths[lengths.size - 1]
  kept = n / 2 + 1
  gaps =
    List.filled_by(compact.size, at => distance(compact[at], spectrum[at / kept * n + at % kept]))
  check(
    "{lengths} real against complex",
    real_norm(gaps) / real_norm(signal) / F64(plan.size()).sqrt(),
    3e-15,
  )

  restored = plan.inverse(spectrum)
  misses = List.filled_by(signal.size, at => distance(restored[at], Complex.from_real(signal[at])))
  check("{lengths} round trip", real_norm(misses) / real_norm(signal), 3e-15)

  real_restored = real_plan.inverse(compact)
  real_misses = List.filled_by(signal.size, at => real_restored[at] - signal[at])
  check("{lengths} real round trip", real_norm(real_misses) / real_norm(signal), 3e-15)
}

// F64's results are as good as exact beside those of F32, which has twice as many lanes.
fn check_f32_transforms(lengths: [Int]) {
  (plan, real_plan) = (Plan<F32>.new(lengths), RealPlan<F32>.new(lengths))
  signal = real_noise<F64>(plan.size(), 5).map(x => F32(x))
  wide = signal.map(x => F64(x))
  spectrum = plan.forward(signal.map(x => Complex.from_real(x)))
  expected = Plan<F64>.new(lengths).forward(wide.map(x => Complex.from_real(x)))
  check("{lengths} in F32", relative_error(spectrum, expected), 1e-6)

  compact = real_plan.forward(signal)
  check(
    "{lengths} real in F32",
    relative_error(compact, RealPlan<F64>.new(lengths).forward(wide)),
    1e-6,
  )

  restored = real_plan.inverse(compact)
  misses = List.filled_by(signal.size, at => F64(restored[at]) - wide[at])
  check("{lengths} real round trip in F32", real_norm(misses) / real_norm(wide), 1e-6)
}

fn relative_error(found: [Complex<F32>], expected: [Complex<F64>]) -> F64 {
  gaps = List.filled_by(found.size, at => {
    distance(Complex(F64(found[at].re), F64(found[at].im)), expected[at])
  })

  real_norm(gaps) / norm(expected)
}

// Compares every item with a circular convolution that's too long to wrap, and so has no patches.
// The shapes are [rows, columns].
fn check_linear_convolution(signal_shape: [Int], kernel_shape: [Int]) {
  convolution = RealConvolution<F64>.linear(signal_shape, kernel_shape)
  shape = convolution.output_lengths()
  signal = real_noise<F64>(signal_shape[0] * signal_shape[1], 6)
  kernel = real_noise<F64>(kernel_shape[0] * kernel_shape[1], 7)
  expected = RealConvolution<F64>.circular(shape)
    .apply(padded(signal, signal_shape, shape), padded(kernel, kernel_shape, shape))
  scale = real_norm(signal) * real_norm(kernel)
  what = "{signal_shape} with {kernel_shape}"
  check(what, largest_gap(convolution.apply(signal, kernel), expected) / scale, 1e-16)

  in_f32 = RealConvolution<F32>.linear(signal_shape, kernel_shape)
    .apply(signal.map(x => F32(x)), kernel.map(x => F32(x)))
  check("{what} in F32", largest_gap(in_f32.map(x => F64(x)), expected) / scale, 5e-8)
}

fn padded(items: [F64], shape: [Int], larger: [Int]) -> List<F64> {
  List.filled_by(larger[0] * larger[1], at => {
    (row, column) = (at / larger[1], at % larger[1])
    if row < shape[0] and column < shape[1] { items[row * shape[1] + column] } else { 0.0 }
  })
}

fn largest_gap(found: [F64], expected: [F64]) -> F64 {
  var largest = 0.0
  for at, x in expected {
    gap = (found[at] - x).abs()
    if gap.is_nan() { return gap }
    largest = max(largest, gap)
  }

  largest
}

fn check_circular_convolution(size: Size) {
  (signal, kernel) = (real_noise<F64>(size, 2), real_noise<F64>(size, 3))
  output = RealConvolution<F64>.circular([size]).apply(signal, kernel)
  for item in [0, size / 3, size - 1] {
    expected = exact_dot(signal, List.filled_by(size, j => kernel[(size + item - j) % size]))
    check(
      "convolution item {item}",
      (output[item] - expected).abs() / real_norm(signal) / real_norm(kernel),
      1e-16,
    )
  }
}

fn check_within_bound(
  what: Str,
  plan: RealConvolution<F64>,
  signal: [F64],
  kernel: [F64],
  expected: [F64],
) {
  output = plan.apply(signal, kernel)
  if output.size != expected.size { fail Failed { what: "the size of {what}" } }
  check(
    what,
    largest_gap(output, expected) / real_norm(signal) / real_norm(kernel),
    plan.error_bound(),
  )
}

// The left channel is all ones and the right all twos, so each output counts the taps that overlap.
fn check_stereo() {
  (size, full, kernel) = (2_880_000, 2_880_100, List.filled(101, 1.0))
  overlaps = List.filled_by(full, k => F64(min(min(k + 1, 101), full - k)))
  check_within_bound(
    "interleaved stereo",
    RealConvolution<F64>.linear([size, 2], [101, 1]),
    List.filled_by(2 * size, at => F64(1 + at % 2)),
    kernel,
    List.filled_by(2 * full, at => F64(1 + at % 2) * overlaps[at / 2]),
  )

  check_within_bound(
    "stereo, channel by channel",
    RealConvolution<F64>.linear([2, size], [1, 101]),
    List.filled(size, 1.0) + List.filled(size, 2.0),
    kernel,
    overlaps + overlaps.map(count => 2.0 * count),
  )
}

// One green pixel gives a copy of the kernel, in green alone.
fn check_colours() {
  var image = List.filled(2048 * 2048 * 3, 0.0), expected = List.filled(2078 * 2078 * 3, 0.0)
  image[(5 * 2048 + 7) * 3 + 1] = 1.0
  kernel = List.filled_by(31 * 31, at => F64(at + 1))
  for at, x in kernel { expected[((5 + at / 31) * 2078 + 7 + at % 31) * 3 + 1] = x }
  plan = RealConvolution<F64>.linear([2048, 2048, 3], [31, 31, 1])
  check_within_bound("a colour image", plan, image, kernel, expected)
}

// Each item is its own place, and the kernel moves them all round by (1, 2, 3).
fn check_prime_stack() {
  (lengths, size) = ([71, 302, 302], 71 * 302 * 302)
  signal = List.filled_by(size, at => F64(at))
  var kernel = List.filled(size, 0.0)
  kernel[(1 * 302 + 2) * 302 + 3] = 1.0
  expected = List.filled_by(size, at => {
    (i, j, k) = (at / (302 * 302) - 1, at / 302 - 2, at - 3)
    F64((i.floor_mod(71) * 302 + j.floor_mod(302)) * 302 + k.floor_mod(302))
  })

  check_within_bound(
    "a real stack",
    RealConvolution<F64>.circular(lengths),
    signal,
    kernel,
    expected,
  )

  plan = Convolution<F64>.circular(lengths)
  output = plan.apply(signal.map(x => Complex.from_real(x)), kernel.map(x => Complex.from_real(x)))
  gap = largest_gap(output.map(z => z.re), expected).hypot(real_norm(output.map(z => z.im)))
  check("a complex stack", gap / real_norm(signal), plan.error_bound())
}

// README.md rounds these to two digits.
fn check_stated_bound(size: Size, per_item: F64, overall: F64) {
  bound = Plan<F64>.new([size]).error_bound()
  check("README.md's per_item for {size}", (bound.per_item / per_item - 1.0).abs(), 0.03)
  check("README.md's overall for {size}", (bound.overall / overall - 1.0).abs(), 0.03)
}

// The best of three tries.
fn seconds_for<E>(work: fn() fails E) -> F64 fails E {
  var best = F64.infinity()
  for _ in 0..3 {
    start = Clock.monotonic()
    work()
    best = min(best, (Clock.monotonic() - start).float_seconds())
  }

  best
}

fn best_seconds(size: Size) -> F64 {
  plan = Plan<F64>.new([size])
  var items = real_noise<F64>(size, 4).map(x => Complex.from_real(x))
  seconds_for(() => { items = plan.forward(items.take()) })
}

// The signal and the kernel both have this size. Patches gain the least there.
fn best_convolution_seconds(plan: RealConvolution<F64>, size: Size) -> F64 {
  samples = real_noise<F64>(size, 4)
  seconds_for(() => { _ = plan.apply(samples, samples) })
}

// Makes each kind of plan for a shape, and returns all that they give for these samples.
fn all_results(lengths: [Int], samples: [F64]) -> List<Complex<F64>> {
  signal = samples.map(x => Complex.from_real(x))
  (plan, real_plan) = (Plan<F64>.new(lengths), RealPlan<F64>.new(lengths))
  point = lengths.map(_ => 1)
  var taps = copy point
  taps[lengths.find_where(length => length > 1) else never] = 3
  reals = real_plan.inverse(real_plan.forward(samples))
    + RealConvolution<F64>.linear(lengths, point).apply(samples, samples[..1])
    + RealConvolution<F64>.linear(lengths, taps).apply(samples, samples[..3])
    + RealConvolution<F64>.circular(lengths).apply(samples, samples)
    + RealFilter<F64>.new(lengths, taps, samples[..3], lengths.map(_ => Edge.mirror)).apply(samples)
  plan.inverse(plan.forward(signal))
    + Convolution<F64>.linear(lengths, point).apply(signal, signal[..1])
    + Convolution<F64>.circular(lengths).apply(signal, signal)
    + reals.map(x => Complex.from_real(x))
}

// An axis of length 1 adds no data. So wherever they are, thousands of them give the same results
// as one does, in about the same time.
fn check_axes_of_one(lengths: [Int]) {
  samples = real_noise<F64>(Plan<F64>.new(lengths).size(), 8)
  for at in 0..=lengths.size {
    few = lengths[..at] + [1] + lengths[at..]
    many = lengths[..at] + List.filled(3001, 1) + lengths[at..]
    if all_results(many, samples) != all_results(few, samples) {
      fail Failed { what: "more axes of length 1 changed a result for {few}" }
    }

    usual = seconds_for(() => { _ = all_results(few, samples) })
    time = seconds_for(() => { _ = all_results(many, samples) })
    check("{few} slowed by 3,000 more axes", time / usual, 50.0)  // This is usually under 5.
  }
}

fn main() {
  check_transforms([3 << 19])
  check_transforms([5 * 81 * 2401])  // This is odd, and fills no row of lanes exactly.
  check_transforms([250_007])
  check_transforms([1_000_003])  // Only half of this one's chirp spectrum is kept.
  check_transforms([12 * 10_007])
  check_transforms([1040, 1392])
  check_transforms([1040, 1392, 1])
  check_transforms([1 << 20, 1])
  check_transforms([521, 514])
  check_transforms([30, 67, 64])
  check_transforms([2, 3 << 19])  // This is too thin for a grid, and its rows take three sweeps.
  check_f32_transforms([1 << 20])
  check_f32_transforms([1_000_003])
  check_f32_transforms([1040, 1392])
  check_f32_transforms([945, 1001])
  check_circular_convolution(250_007)
  check_linear_convolution([1, 1_000_000], [1, 101])
  check_linear_convolution([1, 1_000_000], [1, 96_000])
  check_linear_convolution([1040, 1392], [31, 31])
  check_linear_convolution([700, 650], [300, 401])
  check_stereo()
  check_colours()
  check_prime_stack()
  check_axes_of_one([1 << 16])
  check_axes_of_one([20_011, 2])
  check_axes_of_one([256, 256])
  check_axes_of_one([64, 67, 9])
  check_stated_bound(1009, 1.8e-13, 7.3e-13)
  check_stated_bound(1024, 8.9e-15, 8.9e-15)
  check_stated_bound(44_100, 2.5e-14, 2.5e-14)
  check_stated_bound(1_000_003, 3.8e-13, 5.1e-11)
  check_stated_bound(1 << 20, 1.7e-14, 1.7e-14)

  // These are usually under 10. A direct sum would take thousands of times as long.
  (prime, usual) = (262_139, best_seconds(1 << 18))
  check("a prime's time over a power of two's", best_seconds(prime) / usual, 100.0)
  for plan in [
    RealConvolution<F64>.linear([prime], [prime]),
    RealConvolution<F64>.circular([prime]),
  ] {
    check("a convolution's time over that", best_convolution_seconds(plan, prime) / usual, 100.0)
  }
}
