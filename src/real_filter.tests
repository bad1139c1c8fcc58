import /tests/direct { direct_filter, filled_norm, filled_places }
import /tests/floats { Coarse, Half, Measured, Precise }
import /tests/samples { real_noise, real_norm, size_of }
import /tests/signals { Long, Short, Signal, Tiny }
import ./convolution { RealConvolution }

fn are_near(found: [F64], expected: [F64], allowed: F64) -> Bool {
  allowed < 1e-5
    and found.size == expected.size
    and List.filled_by(found.size, at => found[at] - expected[at]).all(gap => gap.abs() <= allowed)
}

// Whether a filter that was made from this kernel gives what's expected, within its bound. A level
// counts in the signal's norm for each place that it fills.
fn gives(filter: RealFilter<F64>, kernel: [F64], signal: [F64], expected: [F64]) -> Bool {
  (channel, border) = (filter.convolver.division.padding, filter.border)
  edges = (border.outer + [border.columns]).map(extension => extension.edge)
  places = (filter.convolver.division.channels?.count else 1)
    * filled_places(channel.signal.lengths, channel.kernel.lengths, edges)
  scale = real_norm(signal.list() + List.filled(places, border.level)) * real_norm(kernel)
  are_near(filter.apply(signal), expected, filter.error_bound() * scale)
}

// The kernel is the powers of ten, so each digit of an output shows one item of the signal.
fn spells(edge: Edge, signal: [F64], taps: Size, expected: [F64]) -> Bool {
  kernel = List.filled_by(taps, k => F64((10).pow(k)))
  gives(RealFilter<F64>.new([signal.size], [taps], kernel, [edge]), kernel, signal, expected)
}

test "each rule says what lies beyond the ends" {
  expect spells(:zero, [1, 2, 3, 4, 5], 5, [123, 1234, 12345, 23450, 34500])
  expect spells(:nearest, [1, 2, 3, 4, 5], 5, [11123, 11234, 12345, 23455, 34555])
  expect spells(:mirror, [1, 2, 3, 4, 5], 5, [21123, 11234, 12345, 23455, 34554])
  expect spells(:wrap, [1, 2, 3, 4, 5], 5, [45123, 51234, 12345, 23451, 34512])
}

test "the anchor is half of the kernel's length, unless it's given" {
  expect spells(:zero, [1, 2, 3, 4], 2, [12, 23, 34, 40])

  kernel: [F64] = [1, 10]
  causal = RealFilter<F64>.new([4], [2], kernel, [:zero], anchor: [0])
  expect gives(causal, kernel, [1, 2, 3, 4], [1, 12, 23, 34])
  expect gives(causal, kernel, [5, 6, 7, 8], [5, 56, 67, 78])

  nearest = RealFilter<F64>.new([4], [2], kernel, [:nearest], anchor: [0])
  expect gives(nearest, kernel, [1, 2, 3, 4], [11, 12, 23, 34])
}

test "the kernel may be longer than the signal" {
  expect spells(:zero, [1, 2], 7, [1200, 12000])
  expect spells(:nearest, [1, 2], 7, [1111222, 1112222])
  expect spells(:mirror, [1, 2], 7, [2211221, 2112211])
  expect spells(:wrap, [1, 2], 7, [2121212, 1212121])
  expect spells(:zero, [3], 3, [30])
  expect spells(each(Edge.nearest, :mirror, :wrap), [3], 3, [333])
}

test "each axis has its own rule, and zero wins beyond a corner" {
  signal: [F64] = [1, 2, 3, 4, 5, 6]
  kernel: [F64] = [1, 10, 100, 1000]
  first = RealFilter<F64>.new([2, 3], [2, 2], kernel, [:nearest, :wrap])
  second = RealFilter<F64>.new([2, 3], [2, 2], kernel, [:zero, :mirror])
  expect first.lengths() == [2, 3] and first.size() == 6
  expect gives(first, kernel, signal, [1245, 2356, 3164, 4545, 5656, 6464])
  expect gives(second, kernel, signal, [1245, 2356, 3366, 4500, 5600, 6600])
}

test "fill has the level beyond the ends, which is 0 unless it's given" {
  signal: [F64] = [1, 2, 3, 4, 5]
  kernel: [F64] = [1, 10, 100, 1000, 10_000]
  filled = RealFilter<F64>.new([5], [5], kernel, [:fill], level: 6.0)
  expect gives(filled, kernel, signal, [66123, 61234, 12345, 23456, 34566])
  expect spells(:fill, signal, 5, [123, 1234, 12345, 23450, 34500])

  zero = RealFilter<F64>.new([5], [5], kernel, [:zero], level: 6.0)
  expect gives(zero, kernel, signal, [123, 1234, 12345, 23450, 34500])
  mirror = RealFilter<F64>.new([5], [5], kernel, [:mirror], level: 6.0)
  expect gives(mirror, kernel, signal, [21123, 11234, 12345, 23455, 34554])
}

test "a filter keeps its level for each signal, and it may be negative" {
  kernel: [F64] = [1, 10]
  causal = RealFilter<F64>.new([4], [2], kernel, [:fill], anchor: [0], level: 3.0)
  expect gives(causal, kernel, [1, 2, 3, 4], [31, 12, 23, 34])
  expect gives(causal, kernel, [5, 6, 7, 8], [35, 56, 67, 78])
  expect causal.apply([1, 2, 3, 4, 5]) fails WrongSize { expected: 4, found: 5 }

  negative = RealFilter<F64>.new([4], [2], kernel, [:fill], anchor: [0], level: -2.0)
  expect gives(negative, kernel, [1, 2, 3, 4], [-19, 12, 23, 34])
}

test "the level goes on as far as the kernel reaches" {
  kernel = List.filled_by(7, k => F64((10).pow(k)))
  filter = RealFilter<F64>.new([2], [7], kernel, [:fill], level: 3.0)
  expect gives(filter, kernel, [4, 5], [3334533, 3345333])
}

test "beyond a corner, zero wins over fill, and fill wins over the rest" {
  kernel: [F64] = [1, 10, 100, 1000]
  cases: List<(List<Edge>, List<F64>)> = [
    ([:fill, :fill], [1245, 2356, 3767, 4577, 5677, 6777]),
    ([:fill, :wrap], [1245, 2356, 3164, 4577, 5677, 6477]),
    ([:nearest, :fill], [1245, 2356, 3767, 4545, 5656, 6767]),
    ([:fill, :zero], [1245, 2356, 3060, 4577, 5677, 6070]),
    ([:zero, :fill], [1245, 2356, 3767, 4500, 5600, 6700]),
  ]

  for (edges, expected) in cases {
    filter = RealFilter<F64>.new([2, 3], [2, 2], kernel, edges, level: 7.0)
    expect gives(filter, kernel, [1, 2, 3, 4, 5, 6], expected)
  }
}

test "a kernel along the first axis of a stack follows that axis's rule" {
  (lengths, taps, anchor) = ([3, 2, 2], [2, 1, 1], [0, 0, 0])
  (signal, kernel) = (List.filled_by(12, at => F64(at + 1)), [1.0, 10.0])
  rest: List<F64> = [15, 26, 37, 48, 59, 70, 81, 92]
  wrapped = RealFilter<F64>.new(lengths, taps, kernel, [:wrap, :zero, :zero], anchor[..])
  expect gives(wrapped, kernel, signal, [91.0, 102.0, 113.0, 124.0].list() + rest)

  filled = RealFilter<F64>.new(lengths, taps, kernel, [:fill, :zero, :zero], anchor[..], 7.0)
  expect gives(filled, kernel, signal, [71.0, 72.0, 73.0, 74.0].list() + rest)
}

test "a signal of one item has the level on each side, if the kernel reaches that far" {
  (point, edges) = ([1, 1, 1], List.filled(3, Edge.fill))
  expect gives(RealFilter<F64>.new(point, point, [4], edges, level: 7.0), [4], [3], [12])

  kernel: [F64] = [1, 10, 100]
  expect gives(RealFilter<F64>.new(point, [1, 3, 1], kernel, edges, level: 7.0), kernel, [3], [737])
}

test "one level serves every axis of a stack" {
  edges = List.filled(3, Edge.fill)
  filter = RealFilter<F64>.new([8, 16, 16], [3, 3, 3], List.filled(27, 1.0), edges, level: 2.0)
  output = filter.apply(List.filled(8 * 16 * 16, 3.0))
  places = [(0, 0, 0), (7, 15, 15), (0, 0, 5), (0, 5, 5), (4, 5, 5)]
  found = places.map(((i, j, k)) => output[(i * 16 + j) * 16 + k])
  expect are_near(found, [62, 62, 66, 72, 81], 1e-12)
}

// The choices for one axis. The anchor is taken modulo the kernel's length.
data Choice { edge: Edge, anchor: u8 }

data Problem { signal: List<Int>, kernel: List<Int>, choices: List<Choice>, level: Int = -2 }

// It has to keep its stated bound, and 100u too, which is tighter for all but tiny shapes.
fn Problem.is_solved<T: Measured>(self, kinds: (Signal, Signal), seed: u16) -> Bool {
  edges = @choices.map(choice => choice.edge)
  anchor = List.filled_by(@kernel.size, axis => Int(@choices[axis].anchor) % @kernel[axis])
  signal = kinds.0.real_samples<T>(size_of(@signal), seed)
  kernel = kinds.1.real_samples<T>(size_of(@kernel), seed +% 1)
  level = T.from_int(@level)
  filter = RealFilter<T>.new(@signal, @kernel, kernel, edges, anchor[..], level)
  (a, b) = (signal.map(x => x.precise()), kernel.map(x => x.precise()))
  found = filter.apply(signal)
  expected = direct_filter(@signal, a, @kernel, b, edges, anchor, level.precise())
  copies = F64(filter.border.most_copies())
  limit = min(filter.error_bound(), 100.0 * T.unit_roundoff() * copies.sqrt())
  places = filled_places(@signal, @kernel, edges)
  allowed = limit * filled_norm(a, level.precise(), places) * real_norm(b)
  gaps = List.filled_by(found.size, at => found[at].precise().minus(expected[at]).high.abs())
  found.size == expected.size and gaps.all(gap => gap <= allowed)
}

fn Problem.is_always_solved(self, kinds: (Signal, Signal), seed: u16) -> Bool {
  @is_solved<F64>(kinds, seed)
    and @is_solved<F32>(kinds, seed)
    and @is_solved<Precise>(kinds, seed)
    and @is_solved<Coarse>(kinds, seed)
}

const noises = (Signal.noise, Signal.noise)

test "every pair of short lengths gives the direct sum, with every rule and anchor" {
  edge = each(Edge.all)
  for a in 1..=6 {
    for b in 1..=14 {
      for anchor in 0..b {
        problem = Problem {
          signal: [a],
          kernel: [b],
          choices: [Choice { edge, anchor: u8(anchor) }],
        }

        expect problem.is_solved<F64>(noises, 1)
      }
    }
  }
}

test "a line's filter keeps its bound" (
  lengths: (Long, Long),
  choice: Choice,
  kinds: (Signal, Signal),
  seed: u16,
  level: i16,
) {
  problem = Problem { signal: [lengths.0], kernel: [lengths.1], choices: [choice], level }
  expect problem.is_always_solved(kinds, seed)
}

test "an image's filter keeps its bound" (
  a: (Short, Short),
  b: (Short, Short),
  choices: [Choice; 2],
) {
  problem = Problem { signal: [a.0, a.1], kernel: [b.0, b.1], choices: choices.list() }
  expect problem.is_solved<F64>(noises, 1)
}

test "a filter of four axes keeps its bound" (a: [Tiny; 4], b: [Tiny; 4], choices: [Choice; 4]) {
  problem = Problem {
    signal: a.map(n => Int(n)),
    kernel: b.map(n => Int(n)),
    choices: choices.list(),
  }

  expect problem.is_solved<F64>(noises, 1)
}

test "filtered channels keep their bound, in patches or padded, whichever input is larger" (
  choices: [Choice; 3],
) {
  set_time_limit(120s)
  shapes: List<(List<Int>, List<Int>)> = [
    ([150, 2], [4, 1]),
    ([2, 150], [1, 4]),
    ([3, 4], [1, 150]),
    ([2, 1, 3], [1, 40, 1]),
    ([15, 2, 16], [2, 1, 3]),
    ([2, 30, 6], [1, 4, 1]),
  ]

  for (signal, kernel) in shapes {
    ones = List.filled(size_of(kernel), 1.0)
    filter = RealFilter<F64>.new(signal, kernel, ones, kernel.map(_ => Edge.zero))
    expect filter.convolver.division.channels is not none
    problem = Problem { signal, kernel, choices: copy choices[..signal.size] }
    expect problem.is_solved<F64>(noises, 1)
  }
}

test "a filter of one column keeps its bound when its patches take the later axes as one" (
  choices: [Choice; 3],
) {
  problem = Problem { signal: [20, 5, 3], kernel: [4, 1, 1], choices: choices.list() }
  expect problem.is_solved<F64>(noises, 1) and problem.is_solved<F32>(noises, 1)
}

// A padded line, patches of a line and of an image, channels, a long kernel and a stack.
fn each_method() -> (List<Int>, List<Int>) {
  each(
    ([17], [16]),
    ([300], [20]),
    ([40, 37], [5, 12]),
    ([15, 16, 3], [2, 3, 1]),
    ([3, 1], [9, 20]),
    ([4, 5, 6], [2, 3, 7]),
  )
}

test "under fill on every axis, a signal that's flat at the level gives a flat result" {
  ((lengths, taps), level) = (each_method(), each(100.0, -0.37, 1e100))
  (signal, kernel) = (List.filled(size_of(lengths), level), real_noise<F64>(size_of(taps), 1))
  anchor = taps.map(n => n - 1)
  edges = taps.map(_ => Edge.fill)
  for filter in [
    RealFilter<F64>.new(lengths, taps, kernel, edges, level: level),
    RealFilter<F64>.new(lengths, taps, kernel, edges, anchor[..], level),
  ] {
    gains = filter.apply(signal).map(x => x / level)
    expect are_near(gains, List.filled(signal.size, kernel.sum()), 1e-13)
  }
}

test "a level changes nothing unless a sum reaches it, and fill with no level is zero" {
  (lengths, taps) = each_method()
  (signal, kernel) = (real_noise<F64>(size_of(lengths), 1), real_noise<F64>(size_of(taps), 2))
  edge = each(Edge.zero, :nearest, :mirror, :wrap)
  plain = RealFilter<F64>.new(lengths, taps, kernel, taps.map(_ => edge))
  unreached = taps.map(n => if n == 1 { Edge.fill } else { edge })
  var others = [RealFilter<F64>.new(lengths, taps, kernel, unreached, level: F64.nan())].list()
  if edge is :zero {
    others.push(RealFilter<F64>.new(lengths, taps, kernel, taps.map(_ => Edge.fill)))
  }

  for other in others {
    expect other.apply(signal) == plain.apply(signal) and other.error_bound() == plain.error_bound()
  }
}

test "a level far above the signal keeps the bound, under any mix of rules" (choices: [Choice; 3]) {
  set_time_limit(120s)
  shapes: List<(List<Int>, List<Int>)> = [
    ([14, 18], [3, 4]),
    ([15, 16, 2], [2, 3, 1]),
    ([3, 2, 4], [2, 3, 3]),
  ]
  for (signal, kernel) in shapes {
    problem = Problem { signal, kernel, choices: copy choices[..signal.size], level: 1_000_003 }
    expect problem.is_solved<F32>(noises, 1) and problem.is_solved<Coarse>((:silence, :steady), 1)
  }
}

test "a level that's NaN or infinite spoils every item whose sum reaches it" {
  ((lengths, taps), level) = (each_method(), each(F64.nan(), F64.infinity(), -F64.infinity()))
  (signal, kernel) = (List.filled(size_of(lengths), 1.0), List.filled(size_of(taps), 1.0))
  edges = [Edge.fill].list() + List.filled(taps.size - 1, each(Edge.fill, :zero))
  output = RealFilter<F64>.new(lengths, taps, kernel, edges, level: level).apply(signal)
  (a, b) = (signal.map(x => x.precise()), kernel.map(x => x.precise()))
  sums = direct_filter(lengths, a, taps, b, edges, taps.map(n => n / 2), level.precise())
  expect sums.any(sum => not sum.high.is_finite())
  for i, sum in sums { expect sum.high.is_finite() or not output[i].is_finite() }
}

test "channels have the bound of one of them, and a filter for several refuses just one" {
  (ones, edges) = (List.filled(81, 1.0), List.filled(4, each(Edge.all)))
  filter = RealFilter<F64>.new([2, 30, 20, 3], [1, 9, 9, 1], ones, edges)
  expect filter.error_bound()
    == RealFilter<F64>.new([30, 20], [9, 9], ones, edges[..2]).error_bound()
  expect filter.apply(List.filled(600, 1.0)) fails WrongSize { expected: 3600, found: 600 }
}

test "a padded filter's bound is the one in ERRORS.md" {
  linear = RealConvolution<F64>.linear([6, 5, 4], [5, 5, 2]).error_bound()
  edges: List<Edge> = [each(Edge.zero, :nearest), :mirror, :wrap]
  filter = RealFilter<F64>.new([6, 5, 4], [5, 5, 2], List.filled(50, 1.0), edges)
  copies = (if edges[0] is :zero { 1.0 } else { 3.0 }) * 2.0 * 2.0
  expect (filter.error_bound() / linear).is_near(copies.sqrt(), 1e-12)
}

// The radices are as in src/convolution.tests, and mirroring makes 4 copies of an item.
test "a filter in patches has the bound in ERRORS.md, whether they're in pairs or not" {
  (rows, layers) = each((14, 2.0), (6, 1.0))
  filter = RealFilter<F64>.new([rows, 14], [3, 3], List.filled(9, 1.0), [:mirror, :mirror])
  expect filter.convolver.method is :patches(patches)
    and patches.grid.rows() == 8
    and patches.grid.columns() == 24

  patch = 25.0 + 25.0 + 31.0526 + 4.0
  expected = (4.0 * layers).sqrt() * (3.0 * patch + 4.0)
  expect (filter.error_bound() / F64.unit_roundoff()).is_near(expected, 1e-3)
}

test "a NaN or an infinity spoils at least what the direct sum would" {
  (length, edge, at) = (each(30, 3000), each(Edge.all), each(0, 17, -1))
  var signal = List.filled(length, 1.0)
  signal[at.floor_mod(length)] = each(F64.nan(), F64.infinity())
  kernel = List.filled(20, 1.0)
  output = RealFilter<F64>.new([length], [20], kernel, [edge]).apply(signal)
  (a, b) = (signal.map(x => x.precise()), kernel.map(x => x.precise()))
  for i, sum in direct_filter([length], a, [20], b, [edge], [10]) {
    expect sum.high.is_finite() or not output[i].is_finite()
  }
}

test "a NaN in the kernel spoils every item, even if it only meets zeros" {
  taps = each(9, 900)
  kernel = [F64.nan()].list() + List.filled(taps - 1, 1.0)
  expect RealFilter<F64>.new([2], [taps], kernel, [:zero]).apply([1, 2]).all(x => x.is_nan())
}

test "the longest signal gets a filter" {
  filter = RealFilter<F64>.new([2_147_483_548], [101], List.filled(101, 1.0), [each(Edge.all)])
  expect filter.lengths() == [2_147_483_548] and filter.error_bound() < 1e-12
}

test "edge rules, an anchor or data that don't fit are refused" {
  three: [F64] = [1, 2, 3]
  expect RealFilter<F64>.new([4], [3], three, [:zero], [each(3, -1)]) fails :anchor_outside(0)
  expect RealFilter<F64>.new([4, 4], [3, 1], three, [:zero, :wrap], [2, 1]) fails :anchor_outside(1)
  expect RealFilter<F64>.new([4], [3], three, [:zero], [1, 1]) fails :wrong_anchor_size
  expect RealFilter<F64>.new([4], [3], three, [:zero], []) fails :wrong_anchor_size
  expect RealFilter<F64>.new([4], [3], three, [:zero, :zero]) fails :wrong_edge_count
  expect RealFilter<F64>.new([4], [3], three, []) fails :wrong_edge_count

  (taps, items) = each((2, 3), (4, 5))
  expect RealFilter<F64>.new([4], [3], List.filled(taps, 1.0), [:zero]) fails WrongSize {
    expected: 3,
    found: taps,
  }

  expect RealFilter<F64>.new([4], [3], three, [:zero])
    .apply(List.filled(items, 1.0)) fails WrongSize { expected: 4, found: items }
}

test "a filter is refused the shapes that a linear convolution is" {
  expect RealFilter<F64>.new([4, 4], [3], [1, 2, 3], [:zero, :zero]) fails :different_axes
  expect RealFilter<F64>.new([0], [3], [1, 2, 3], [:zero]) fails :empty_axis(0)
  expect RealFilter<F64>.new([], [], [], []) fails :no_axes
  expect RealFilter<F64>.new([2_147_483_549], [101], List.filled(101, 1.0), [
    each(Edge.all),
  ]) fails :too_large
}

test "a filter with several faults is refused for the first of them" {
  two: [F64] = [1, 2]
  expect RealFilter<F64>.new([0], [3], two, [:zero, :zero], [5, 5]) fails :empty_axis(0)
  expect RealFilter<F64>.new([4], [3], two, [:zero, :zero], [5, 5]) fails :wrong_edge_count
  expect RealFilter<F64>.new([4], [3], two, [:zero], [5, 5]) fails :wrong_anchor_size
  expect RealFilter<F64>.new([4], [3], two, [:zero], [5]) fails :anchor_outside(0)
  expect RealFilter<F64>.new([4], [3], two, [:zero], [1]) fails WrongSize { expected: 3, found: 2 }
}

test "the float type's range is the last reason" {
  (ones, lengths) = (List.filled(10_000, Half(1.0)), [100, 100])
  edges = List.filled(2, each(Edge.all))
  expect RealFilter<Half>.new([5], [5], ones[..5], edges[..1]) succeeds
  expect RealFilter<Half>.new(lengths, lengths, ones, edges) fails :beyond_range
  expect RealFilter<Half>.new(lengths, lengths, ones, edges, [100, 0]) fails :anchor_outside(0)
  expect RealFilter<Half>.new(lengths, lengths, ones, edges[..1]) fails :wrong_edge_count
  expect RealFilter<Half>.new(lengths, lengths, ones[1..], edges) fails WrongSize { .. }
}

test "a refusal says what's wrong" {
  expect "{BadFilter.wrong_edge_count}"
    == "the edge rules are for a different number of axes from the signal"
  expect "{BadFilter.wrong_anchor_size}"
    == "the anchor has a different number of axes from the kernel"
  expect "{BadFilter.anchor_outside(1)}" == "the anchor is outside the kernel along axis 1"
}
