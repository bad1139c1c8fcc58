// Runs thousands of shapes through the methods that their plans really choose, since a panic or a
// misplaced item may need one exact shape. Give it a number, to try that many times more of them.
//
// A direct sum would be too slow, so each result is added up with weights whose total is known from
// the input. One wrong item would change that total by far more than rounding does.
import fourier { Complex, Convolution, Edge, Plan, RealConvolution, RealFilter, RealPlan, Scalar }
import math { exact_dot, pi }
import random { Rng }
import /tests/samples { Readable, as_complex, noise, norm, size_of }

data Failed { what: Text, error: F64 }

type Wide = Complex<F64>

fn widened<T: Readable>(items: [Complex<T>]) -> List<Wide> {
  items.map(z => Complex(z.re.to_f64(), z.im.to_f64()))
}

// Each call gets new noise. None of it is all zeros, since errors are relative to its norm.
fn drawn<T: Readable>(size: Size, edit rng: Rng) -> List<Complex<T>> {
  loop {
    items = noise<T>(size, rng.below(1 << 40))
    if items.any(z => z.re.to_f64() != 0.0) { return items }
  }
}

fn drawn_reals<T: Readable>(size: Size, edit rng: Rng) -> List<T> {
  drawn<T>(size, edit rng).map(z => z.re)
}

fn distance(found: [Wide], expected: [Wide]) -> F64 {
  if found.size != expected.size { return F64.infinity() }
  norm(List.filled_by(found.size, at => found[at].minus(expected[at])))
}

// An item's weight is the product of `weight(index, axis)` over the axes.
fn weighted_sum(lengths: [Int], items: [Wide], weight: fn(Int, Int) -> Wide) -> Wide {
  var sums = copy items
  for axis, length in reverse lengths {
    weights = List.filled_by(length, index => weight(index, axis))
    for_re = weights.flat_map(w => [w.re, -w.im].list())
    for_im = weights.flat_map(w => [w.im, w.re].list())
    parts = List.filled_by(2 * sums.size, at => if at % 2 == 0 {
      sums[at / 2].re
    } else {
      sums[at / 2].im
    })

    sums = parts.chunks(2 * length)
      .map(line => Complex(exact_dot(line, for_re), exact_dot(line, for_im)))
  }

  sums[0]
}

// Returns exp(πi k/n).
fn half_turns(k: Int, n: Int) -> Wide {
  angle = pi * F64(k % (2 * n)) / F64(n)
  Complex(angle.cos(), angle.sin())
}

// Steps of this size go through all n places, and scatter neighbors far apart.
fn stride(n: Int) -> Int {
  var step = n * 5 / 8
  while step.gcd(n) != 1 { step += 1 }
  step
}

// Of 30,000 shapes, the worst is off by about 30 roundoffs. One wrong item in a million would be
// over 10,000 of an F32's.
fn check<T: Scalar>(what: Str, error: F64) {
  if not (error <= 100.0 * T.unit_roundoff()) { fail Failed { what, error } }
}

// If v = exp(πi m/n) for an odd m, then Σ X[k] v^k = Σ x[j] (1 + i cot(π (m - 2j)/2n)).
fn spectrum_error(lengths: [Int], signal: [Wide], spectrum: [Wide]) -> F64 {
  odd = lengths.map(n => 2 * stride(n) + 1)
  found = weighted_sum(lengths, spectrum, (k, axis) => half_turns(odd[axis] * k, lengths[axis]))
  expected = weighted_sum(lengths, signal, (j, axis) => {
    point = half_turns(odd[axis] - 2 * j, 2 * lengths[axis])
    Complex(1.0, point.re / point.im)
  })

  distance([found], [expected]) / norm(spectrum)
}

fn check_transforms<T: Readable>(lengths: [Int], edit rng: Rng) {
  (plan, real_plan) = (Plan<T>.new(lengths), RealPlan<T>.new(lengths))
  signal = drawn<T>(plan.size(), edit rng)
  (spectrum, wide) = (plan.forward(signal), widened(signal))
  check<T>("{lengths} forward", spectrum_error(lengths, wide, widened(spectrum)))
  check<T>("{lengths} inverse", distance(widened(plan.inverse(spectrum)), wide) / norm(wide))

  samples = drawn_reals<T>(plan.size(), edit rng)
  (compact, full) = (real_plan.forward(samples), widened(plan.forward(as_complex(samples))))
  n = lengths[lengths.size - 1]
  expected = full.chunks(n).list().flat_map(row => copy row[..=n / 2])
  check<T>("{lengths} real forward", distance(widened(compact), expected) / norm(expected))

  (restored, original) = (as_complex(real_plan.inverse(compact)), widened(as_complex(samples)))
  check<T>("{lengths} real inverse", distance(widened(restored), original) / norm(original))
}

data Problem { signal: List<Int>, kernel: List<Int>, is_circular: Bool = false }

// A convolution multiplies polynomials. If v^n = 1, wrapping around doesn't change their values.
fn Problem.error(self, signal: [Wide], kernel: [Wide], output: [Wide]) -> F64 {
  lengths = List.filled_by(@signal.size, axis => {
    if @is_circular { @signal[axis] } else { @signal[axis] + @kernel[axis] - 1 }
  })

  if output.size != size_of(lengths) { return F64.infinity() }
  expected = value_of(@signal, signal, lengths).times(value_of(@kernel, kernel, lengths))
  distance([value_of(lengths, output, lengths)], [expected]) / norm(signal) / norm(kernel)
}

fn value_of(lengths: [Int], items: [Wide], periods: [Int]) -> Wide {
  steps = periods.map(n => 2 * stride(n))
  weighted_sum(lengths, items, (k, axis) => half_turns(steps[axis] * k, periods[axis]))
}

fn Problem.check<T: Readable>(self, edit rng: Rng) {
  (plan, real_plan) = if @is_circular {
    (Convolution<T>.circular(@signal), RealConvolution<T>.circular(@signal))
  } else {
    (Convolution<T>.linear(@signal, @kernel), RealConvolution<T>.linear(@signal, @kernel))
  }

  signal = drawn<T>(size_of(@signal), edit rng)
  kernel = drawn<T>(size_of(@kernel), edit rng)
  check<T>("{self}", @error(widened(signal), widened(kernel), widened(plan.apply(signal, kernel))))

  (a, b) = (signal.map(z => z.re), kernel.map(z => z.re))
  output = widened(as_complex(real_plan.apply(a, b)))
  check<T>("real {self}", @error(widened(as_complex(a)), widened(as_complex(b)), output))
}

// The index that an edge rule gives a position, or none for a zero or the level.
fn index_at(edge: Edge, length: Int, position: Int) -> Int? {
  (turns, rest) = (position.floor_div(length), position.floor_mod(length))
  match edge {
    :zero | :fill => if turns == 0 { rest } else { none }
    :nearest => position.clamp(0, length - 1)
    :mirror => if turns % 2 == 0 { rest } else { length - 1 - rest }
    :wrap => rest
  }
}

// The old place of each item in an array of new lengths. `source` takes an axis and a new index,
// and gives the old one.
fn old_places(lengths: [Int], new_lengths: [Int], source: fn(Int, Int) -> Int?) -> List<Int?> {
  var places: List<Int?> = [0]
  for axis, length in new_lengths {
    indexes = List.filled_by(length, k => source(axis, k))
    places = places.flat_map(outer => indexes.map(index => (try outer) * lengths[axis] + try index))
  }

  places
}

// A filter is compared with extending, convolving and cropping by hand.
fn Problem.check_filter<T: Readable>(self, edit rng: Rng) {
  axes = List.filled_by(@signal.size, axis => axis)
  edges = axes.map(_ => Edge.all[rng.below(Edge.all.size)])
  anchor = @kernel.map(length => Int(rng.below(length)))
  signal = drawn_reals<T>(size_of(@signal), edit rng)
  kernel = drawn_reals<T>(size_of(@kernel), edit rng)
  level = drawn_reals<T>(1, edit rng)[0]
  found = RealFilter<T>.new(@signal, @kernel, kernel, edges, anchor[..], level).apply(signal)

  lengths = axes.map(axis => @signal[axis] + @kernel[axis] - 1)
  starts = axes.map(axis => anchor[axis] - (@kernel[axis] - 1))
  items = old_places(@signal, lengths, (axis, k) => {
    index_at(edges[axis], @signal[axis], starts[axis] + k)
  })

  // Any other place has the level, unless it's beyond an edge whose rule is zero.
  not_zeros = old_places(@signal, lengths, (axis, k) => {
    if edges[axis] is :zero { index_at(:zero, @signal[axis], starts[axis] + k) } else { 0 }
  })

  extended = List.filled_by(items.size, place => {
    if items[place] is some(at) { return signal[at].to_f64() }
    if not_zeros[place] is none { 0.0 } else { level.to_f64() }
  })

  (plan, taps) = (RealConvolution<F64>.linear(lengths, @kernel), kernel.map(x => x.to_f64()))
  full = plan.apply(extended, taps)
  expected = old_places(plan.output_lengths(), @signal, (axis, k) => k + @kernel[axis] - 1)
    .map(place => full[place else never])

  scale = norm(as_complex(extended)) * norm(as_complex(taps))
  error = distance(widened(as_complex(found)), as_complex(expected)) / scale
  check<T>("a filter of {self}, with {edges} and {anchor}", error)
}

fn try_filters(problem: Problem, edit rng: Rng) {
  problem.check_filter<F64>(edit rng)
  problem.check_filter<F32>(edit rng)
}

fn try_transforms(lengths: [Int], edit rng: Rng) {
  check_transforms<F64>(lengths, edit rng)
  check_transforms<F32>(lengths, edit rng)
}

fn try_convolutions(problem: Problem, edit rng: Rng) {
  problem.check<F64>(edit rng)
  problem.check<F32>(edit rng)
}

const factors = [2, 2, 2, 2, 2, 2, 3, 3, 3, 5, 5, 7, 11, 13, 17, 31, 61]

// Each number of digits is about as likely. Most lengths are made of small factors, which few large
// numbers are by chance.
fn any_length(most: Int, edit rng: Rng) -> Int {
  limit = F64(most).pow(rng.float().sqrt()).to_int_clamped(1, most)
  if rng.below(4) == 0 { return limit }

  var length = 1
  for _ in 0..40 {
    factor = factors[rng.below(factors.size)]
    if length * factor <= limit { length *= factor }
  }

  length
}

// It has up to four axes, and most often two.
fn any_shape(most: Int, edit rng: Rng) -> List<Int> {
  axes = [1, 1, 2, 2, 2, 3, 4][rng.below(7)]
  var lengths = List<Int>()
  for _ in 0..axes {
    is_even_share = rng.below(3) > 0
    room = most / size_of(lengths)
    share = F64(room).pow(1.0 / F64(axes - lengths.size)).to_int_clamped(1, room)
    lengths.push(
      if rng.below(12) == 0 {
        1
      } else if is_even_share {
        any_length(share, edit rng)
      } else {
        any_length(room, edit rng)
      }
    )
  }

  rng.shuffle(edit lengths)
  lengths
}

// Either input may be the larger, along each axis.
fn any_problem(most: Int, edit rng: Rng) -> Problem {
  lengths = any_shape(most, edit rng)
  if rng.below(4) == 0 {
    return Problem { signal: lengths, kernel: lengths, is_circular: true }
  }

  any_linear(lengths, edit rng)
}

// Its output has these lengths.
fn any_linear(lengths: [Int], edit rng: Rng) -> Problem {
  kernel = lengths.map(length => any_length(length, edit rng))
  signal = List.filled_by(lengths.size, axis => lengths[axis] - kernel[axis] + 1)
  Problem { signal, kernel }
}

// The kernel is longer than 1 along two axes at most, and there's an extra axis for channels.
fn any_channels(most: Int, edit rng: Rng) -> Problem {
  count = any_length(most.isqrt(), edit rng)
  var signal = any_shape(most / count, edit rng)
  signal.insert(rng.below(signal.size + 1), count)
  var kernel = List.filled(signal.size, 1)
  for _ in 0..2 {
    axis = rng.below(signal.size)
    extra = any_length(signal[axis], edit rng) - 1
    signal[axis] -= extra
    kernel[axis] += extra
  }

  Problem { signal, kernel }
}

fn main() {
  var rng = random.new(1)
  for length in 1..=1300 { try_transforms([length], edit rng) }
  for rows in 1..=36 {
    for columns in 1..=36 {
      try_transforms([rows, columns], edit rng)
      try_convolutions(Problem { signal: [rows, columns], kernel: [3, 10] }, edit rng)
    }
  }

  rounds = Env.args().first()?.to_int() else 1
  for _ in 0..60 * rounds {
    for most in [3000, 3000, 3000, 3000, 30_000, 30_000, 400_000] {
      try_transforms(any_shape(most, edit rng), edit rng)
      try_convolutions(any_problem(most, edit rng), edit rng)
    }
  }

  for columns in [3, 4, 73] {
    stack = [67, 71, columns].list()
    try_convolutions(Problem { signal: stack, kernel: stack, is_circular: true }, edit rng)
  }

  // This has more channels than two batches hold.
  try_convolutions(Problem { signal: [30, 7, 10_001], kernel: [3, 1, 1] }, edit rng)
  for _ in 0..60 * rounds {
    for most in [3000, 30_000, 400_000] { try_convolutions(any_channels(most, edit rng), edit rng) }
  }

  // The first three have patches that threads share, and the last has several batches of channels.
  try_filters(Problem { signal: [500_000], kernel: [96_000] }, edit rng)
  try_filters(Problem { signal: [500, 450], kernel: [300, 401] }, edit rng)
  try_filters(Problem { signal: [3], kernel: [200_000] }, edit rng)
  try_filters(Problem { signal: [30, 7, 10_001], kernel: [3, 1, 1] }, edit rng)
  for _ in 0..60 * rounds {
    for most in [300, 3000, 3000, 30_000, 200_000] {
      try_filters(any_linear(any_shape(most, edit rng), edit rng), edit rng)
      try_filters(any_channels(most, edit rng), edit rng)
    }
  }
}
