// The slow, plain definitions that the package is compared with, in twice an F64's precision.
import /src/bounds { ErrorBound }
import /src/complex { Complex }
import /src/edges { Edge, Source }
import ./floats { Exact, Measured, Precise, distance, exact, exact_root }
import ./samples { norm, size_of }

// The indexes of each item of an array, in the order in which the items are stored.
pub fn all_indexes(lengths: [Int]) -> List<List<Int>> {
  var found: List<List<Int>> = [[]]
  for length in lengths {
    found = found.flat_map(start => List.filled_by(length, last => start + [last]))
  }

  found
}

// X[k] = the sum of x[j] exp(-2πi (j₁k₁/n₁ + j₂k₂/n₂ + …)).
pub fn direct_sum<T: Measured>(lengths: [Int], signal: [Complex<T>]) -> List<Exact> {
  size = size_of(lengths)
  roots = List.filled_by(size, k => exact_root(k, size))
  indexes = all_indexes(lengths)
  indexes.map(k => {
    var sum = Exact.zero()
    for at, j in indexes {
      var turn = 0
      for axis, length in lengths { turn += j[axis] * k[axis] * (size / length) }
      sum = sum.plus(exact(signal[at]).times(roots[turn % size]))
    }

    sum
  })
}

// The same with the opposite sign, over the number of items.
pub fn direct_inverse<T: Measured>(lengths: [Int], spectrum: [Complex<T>]) -> List<Exact> {
  scale = Precise.from_int(1).over(Precise.from_int(spectrum.size))
  direct_sum(lengths, spectrum.map(z => z.conjugate())).map(z => z.conjugate().scaled(scale))
}

// Adds signal[i] kernel[j] to output[i + j], wrapping around along any axis where that doesn't fit.
pub fn direct_convolution(
  signal_lengths: [Int],
  signal: [Exact],
  kernel_lengths: [Int],
  kernel: [Exact],
  lengths: [Int],
) -> List<Exact> {
  var output = List.filled(size_of(lengths), Exact.zero())
  kernel_indexes = all_indexes(kernel_lengths)
  for signal_at, i in all_indexes(signal_lengths) {
    for kernel_at, j in kernel_indexes {
      var at = 0
      for axis, length in lengths { at = at * length + (i[axis] + j[axis]) % length }
      output[at] = output[at].plus(signal[signal_at].times(kernel[kernel_at]))
    }
  }

  output
}

// What an edge rule puts at a position.
pub fn item_at(edge: Edge, length: Int, position: Int) -> Source {
  var index = position
  while not (0 <= index < length) {
    index = match edge {
      :zero => return :zero
      :fill => return :level
      :nearest => if index < 0 { 0 } else { length - 1 }
      :mirror => if index < 0 { -1 - index } else { 2 * length - 1 - index }
      :wrap => if index < 0 { index + length } else { index - length }
    }
  }

  :item(index)
}

// The number at some indexes, which may be beyond the edges.
fn extended_at(
  lengths: [Int],
  signal: [Precise],
  edges: [Edge],
  level: Precise,
  position: fn(Int) -> Int,
) -> Precise {
  var at = 0, is_filled = false
  for axis, length in lengths {
    match item_at(edges[axis], length, position(axis)) {
      :item(index) => at = at * length + index
      :level => is_filled = true
      :zero => return Precise.from_int(0)
    }
  }

  if is_filled { level } else { signal[at] }
}

// A signal with the margins that a kernel reaches from this anchor.
pub fn extended(
  lengths: [Int],
  signal: [Precise],
  kernel_lengths: [Int],
  edges: [Edge],
  anchor: [Int],
  level: Precise,
) -> List<Precise> {
  before = List.filled_by(lengths.size, axis => kernel_lengths[axis] - 1 - anchor[axis])
  all_indexes(List.filled_by(lengths.size, axis => lengths[axis] + kernel_lengths[axis] - 1))
    .map(i => extended_at(lengths, signal, edges, level, axis => i[axis] - before[axis]))
}

// output[i] = the sum of kernel[j] signal[i + anchor - j], where each axis has its own edge rule.
pub fn direct_filter(
  lengths: [Int],
  signal: [Precise],
  kernel_lengths: [Int],
  kernel: [Precise],
  edges: [Edge],
  anchor: [Int],
  level: Precise = Precise { high: 0.0 },
) -> List<Precise> {
  kernel_indexes = all_indexes(kernel_lengths)
  all_indexes(lengths).map(i => {
    var sum = Precise.from_int(0)
    for kernel_at, j in kernel_indexes {
      item = extended_at(lengths, signal, edges, level, axis => i[axis] + anchor[axis] - j[axis])
      sum = sum.plus(kernel[kernel_at].times(item))
    }

    sum
  })
}

// How many places of an extended signal have the level. They're those that have no zero, less those
// that have an item of the signal.
pub fn filled_places(lengths: [Int], kernel_lengths: [Int], edges: [Edge]) -> Int {
  var no_zero = 1, items = 1
  for axis, length in lengths {
    extended = length + kernel_lengths[axis] - 1
    no_zero *= if edges[axis] is :zero { length } else { extended }
    items *= if edges[axis] is :zero | :fill { length } else { extended }
  }

  no_zero - items
}

// The norm that a filter's bound is relative to.
pub fn filled_norm(signal: [Precise], level: Precise, places: Int) -> F64 {
  (signal.sum(x => x.high * x.high) + F64(places) * level.high * level.high).sqrt()
}

// The largest item's error and the norm of all the errors, each relative to the expected norm.
pub data Errors { per_item: F64, overall: F64 }

pub fn errors<T: Measured>(found: [Complex<T>], expected: [Exact]) -> Errors {
  if found.size != expected.size { panic("{found.size} items, and not {expected.size}") }
  distances = List.filled_by(found.size, at => distance(found[at], expected[at]))
  if distances.all(gap => gap == 0.0) { return Errors { per_item: 0.0, overall: 0.0 } }

  var largest = 0.0
  for gap in distances { largest = max(largest, gap) }
  Errors {
    per_item: largest / norm(expected),
    overall: distances.sum(gap => gap * gap).sqrt() / norm(expected),
  }
}

pub fn Errors.are_within(self, bound: ErrorBound, times: F64 = 1.0) -> Bool {
  bound.overall < 0.1 and @per_item <= times * bound.per_item and @overall <= times * bound.overall
}

// The error of the worst line, after a transform along one axis whose neighbors are `width` apart.
pub fn largest_line_error(
  signal: [Complex<F64>],
  found: [Complex<F64>],
  length: Size,
  width: Size,
) -> F64 {
  var largest = 0.0
  for block in 0..signal.size / (length * width) {
    for column in 0..width {
      line = List.filled_by(length, k => (block * length + k) * width + column)
      expected = direct_sum([length], line.map(at => signal[at]))
      largest = max(largest, errors(line.map(at => found[at]), expected).overall)
    }
  }

  largest
}

fn whole(re: Int, im: Int) -> Exact { Complex(Precise.from_int(re), Precise.from_int(im)) }

test "the direct sum gives the textbook's answers" {
  ramp = [whole(1, 0), whole(2, 0), whole(3, 0), whole(4, 0)]
  expect errors(direct_sum([4], ramp), [
    whole(10, 0),
    whole(-2, 2),
    whole(-2, 0),
    whole(-2, -2),
  ]).overall < 1e-29
  expect errors(direct_sum([2, 2], ramp), [
    whole(10, 0),
    whole(-2, 0),
    whole(-4, 0),
    whole(0, 0),
  ]).overall < 1e-29
}

test "errors are measured against the whole of what's expected" {
  found = errors([whole(3, 0), whole(0, 14)], [whole(6, 0), whole(0, 8)])
  expect found.per_item == 0.6 and found.overall.is_near((0.45).sqrt(), 1e-15)
}

test "a NaN is never taken for a small error" {
  found = errors([Complex(F64.nan(), 0.0), Complex(1.0, 0.0)], [whole(1, 0), whole(1, 0)])
  expect found.per_item.is_nan() and found.overall.is_nan()
}
