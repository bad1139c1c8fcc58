// Counts the work that each kind of plan has chosen to do, which has to grow as n log n.
import /tests/samples { size_of }
import /tests/signals { Tiny }
import ./convolution { Convolution, RealConvolution }
import ./edges { Edge }
import ./factors { factor }
import ./grid { Grid }
import ./network { Network }
import ./patches { Patches }
import ./plan { Plan }
import ./real_filter { RealFilter }
import ./real_plan { RealPlan }

// For each item, a butterfly takes time in proportion to the radices that it's made of.
fn work_per_item(network: Network<F32>) -> Int {
  network.passes.sum(pass => factor(pass.radix).radices.sum())
}

fn grid_work(grid: Grid<F32>) -> Int {
  grid.size() * (work_per_item(grid.down) + work_per_item(grid.across))
}

fn work(plan: Plan<F32>) -> Int {
  plan.steps.sum(step => match step {
    :grid(grid) => grid_work(grid)
    :sweep(sweep) => plan.size() * work_per_item(sweep.network)
    :bluestein(bluestein) => 2 * (plan.size() / bluestein.length) * grid_work(bluestein.grid)
  })
}

type TimedLength = Int where 1 <= it <= 20_000
type TimedSide = Int where 1 <= it <= 1100

// A power of two takes 2 n log n, and radix 61 takes 10.3. Bluestein's algorithm takes the most:
// two transforms of under 2.5n items, at 2 log(2.5n) + 0.2 each, where n is at least 67.
test "no length plans more than 12.5 n log n of work" (a: TimedLength, b: Tiny) {
  shapes: List<List<Int>> = [[a], [a, b], [b, a]]
  for lengths in shapes {
    size = F64(size_of(lengths))
    expect F64(work(Plan<F32>.new(lengths))) <= 12.5 * size * size.log2()
  }
}

test "the most awkward lengths plan at most 12.5 n log n of work" {
  size = each(61, 67, 97, 257, 61 * 61, 61 * 67, 67 * 67, 2 * 4099, 65_537)
  expect F64(work(Plan<F32>.new([size]))) <= 12.5 * F64(size) * F64(size).log2()
}

fn n_log_n(lengths: [Int]) -> F64 { F64(size_of(lengths)) * F64(size_of(lengths)).log2() }

// This is for the slower direction, and takes no credit for a grid's pairing of real lines.
fn real_work(plan: RealPlan<F32>) -> Int {
  match plan.method {
    :grid(grid) => max(grid_work(grid.from_real), grid_work(grid.to_real))
    :packing(packing) => work(packing.inner)
    :whole(whole) => work(whole.inner)
  }
}

test "a real plan does at most 12.5 n log n of work" (
  a: TimedLength,
  b: Tiny,
  c: TimedSide,
  d: TimedSide,
) {
  shapes: List<List<Int>> = [[a], [a, b], [b, a], [c, d]]
  for lengths in shapes {
    expect F64(real_work(RealPlan<F32>.new(lengths))) <= 12.5 * n_log_n(lengths)
  }
}

test "a real plan of an awkward length does at most 12.5 n log n of work" {
  size = each(61, 67, 2 * 67, 61 * 61, 61 * 67, 4099, 2 * 4099, 65_537)
  expect F64(real_work(RealPlan<F32>.new([size]))) <= 12.5 * n_log_n([size])
}

// Only a grid is shared among threads, and reads and writes real data with no copying. A line of up
// to 512 items is quicker without one.
test "last axes of 1 don't cost a real plan its grid, or a convolution its halved spectrum" (
  sides: [TimedSide; 2],
  ones: Tiny,
) {
  shapes: List<List<Int>> = [
    [8 * sides[0] + 512],
    [sides[0] + 1, sides[1] + 1],
    [sides[0].isqrt(), 5, 6],
  ]
  for lengths in shapes {
    longer = lengths + List.filled(ones, 1)
    expect RealPlan<F32>.new(longer).method is :grid(_)
      or RealPlan<F32>.new(lengths).method is not :grid(_)
    expect RealConvolution<F32>.circular(longer).convolver.method is :padded(plan)
      and RealConvolution<F32>.circular(lengths).convolver.method is :padded(plain)
      and plan.spectrum_size() <= plain.spectrum_size()
  }
}

fn pair_count(patches: Patches<F32>, size: Size) -> Int {
  (step, width) = (patches.step(), patches.output_width)
  size.ceil_div(2 * step.rows * width) * width.ceil_div(step.columns)
}

// The kernel is transformed once, and each pair of patches twice.
fn patch_work(patches: Patches<F32>, size: Size) -> Int {
  (1 + 2 * pair_count(patches, size)) * grid_work(patches.grid)
}

fn real_convolution_work(plan: RealConvolution<F32>) -> Int {
  count = plan.convolver.division.channels?.count else 1
  count * match plan.convolver.method {
    :patches(patches) => patch_work(patches, size_of(plan.output_lengths()) / count)
    :padded(padded) => 3 * real_work(padded)
  }
}

// A patch has to fill the lanes, so a small output counts as 1,024 items.
fn is_quick(plan: Convolution<F32>, real_plan: RealConvolution<F32>, limit: F64) -> Bool {
  allowed = limit * n_log_n([max(size_of(plan.output_lengths()), 1024)])
  F64(3 * work(plan.plan)) <= allowed and F64(real_convolution_work(real_plan)) <= allowed
}

// A search found up to 12 for lines. It found 61 for small, thin images, whose patches are three
// times as wide as they are, once the overlap is rounded up to whole rows of lanes.
fn is_linear_quick(signal: [Int], kernel: [Int]) -> Bool {
  limit = if signal.size == 1 { 20.0 } else { 75.0 }
  is_quick(
    Convolution<F32>.linear(signal, kernel),
    RealConvolution<F32>.linear(signal, kernel),
    limit,
  )
}

// The most is for three transforms with one axis of radix 61, and the other padded 2.5 times.
fn is_circular_quick(lengths: [Int]) -> Bool {
  is_quick(
    Convolution<F32>.circular(lengths),
    RealConvolution<F32>.circular(lengths),
    3.0 * 10.3 * 2.5,
  )
}

test "no convolution of lines plans more than n log n of work, times a constant" (
  a: TimedLength,
  b: TimedLength,
) {
  expect is_linear_quick([a], [b]) and is_circular_quick([a])
}

test "no convolution of images plans more than n log n of work, times a constant" (
  a: TimedSide,
  b: TimedSide,
  c: TimedSide,
  d: TimedSide,
) {
  expect is_linear_quick([a, b], [c, d]) and is_circular_quick([a, b])
}

test "the most awkward convolutions plan n log n of work, times a constant" {
  expect is_circular_quick([each(1, 61, 67, 97), each(61, 67, 97, 61 * 61)])
  expect is_linear_quick([54, 3], [14, 15]) and is_linear_quick([55, 2], [7, 16])
  for kernel in [1, 2, 18, 34, 65] {
    expect is_linear_quick([16, 2], [kernel, 34]) and is_linear_quick([kernel, 1030], [130, 1])
  }
}

type StackSide = Int where 2 <= it <= 150

test "a circular convolution of three or more axes plans just three transforms of its own shape" (
  sides: [StackSide; 6],
) {
  lengths = sides.map(side => Int(side))
  for axes in 3..=6 {
    stack = lengths[..axes]
    expect work(Convolution<F32>.circular(stack).plan) == work(Plan<F32>.new(stack))
    expect F64(work(Plan<F32>.new(stack))) <= 12.5 * n_log_n(stack)
  }

  // A real plan has a number for each row, so it can't be as large.
  for stack in [copy lengths[..3], [2, 1].list() + lengths[3..]] {
    expect real_convolution_work(RealConvolution<F32>.circular(stack))
      == 3 * real_work(RealPlan<F32>.new(stack))
  }
}

fn work_for_each_output(signal: [Int], kernel: [Int]) -> Int {
  plan = RealConvolution<F32>.linear(signal, kernel)
  real_convolution_work(plan) / size_of(plan.output_lengths())
}

// Three real transforms of the whole would take over 90 for each item of the larger ones.
test "a small kernel takes the same work for each item, however large the signal is" {
  expect work_for_each_output([each(100_000, (1 << 31) - 100)], [each(2, 101)]) <= 30
  expect work_for_each_output([each(1000, 1 << 20), 4000], [31, 31]) <= 45
}

type ChannelCount = Int where 1 <= it <= 20

// The channels lie before the kernel's long axes, between them and after them. An image's patches
// may be larger than a line's, and do more work, since they save copying each line. But they have
// to be small, or a small part of the output.
test "channels plan little more work or working space than convolving each one does" (
  counts: [ChannelCount; 3],
  sides: (TimedSide, TimedSide),
  taps: (TimedSide, Tiny),
) {
  (rows, height, width) = (sides.0 + 512, taps.0 + 1, taps.1)
  columns = if width == 1 { 1 } else { sides.1 }
  one = RealConvolution<F32>.linear([rows, columns], [height, width])
  for used in 1..8 {
    count = List.filled_by(3, at => if (used >> at) % 2 == 1 { Int(counts[at]) } else { 1 })
    signal: List<Int> = [count[0], rows, count[1], columns, count[2]]
    plan = RealConvolution<F32>.linear(signal, [1, height, 1, width, 1])
    by_hand = size_of(count) * real_convolution_work(one)
    if width == 1 and plan.convolver.method is :patches(patches) and not patches.grid.is_line {
      expect real_convolution_work(plan) <= 4 * by_hand
      expect plan.transform_size() <= 80_000 + size_of(plan.output_lengths()) / 4
    } else {
      expect real_convolution_work(plan) <= by_hand
      expect plan.transform_size() <= one.transform_size()
    }
  }
}

fn filter_for(signal: [Int], kernel: [Int]) -> RealFilter<F32> {
  RealFilter<F32>.new(
    signal,
    kernel,
    List.filled(size_of(kernel), F32(1.0)),
    kernel.map(_ => Edge.zero),
  )
}

// This is for applying it, which leaves out the kernel's transform.
fn filter_work(filter: RealFilter<F32>) -> Int {
  count = filter.convolver.division.channels?.count else 1
  count * match filter.convolver.method {
    :patches(patches) => 2 * pair_count(patches, filter.size() / count) * grid_work(patches.grid)
    :padded(padded) => 2 * real_work(padded)
  }
}

// Under the zero rule no item is copied, so the bound has to be within twice the convolution's.
fn filter_keeps_up(signal: [Int], kernel: [Int]) -> Bool {
  (filter, plan) = (filter_for(signal, kernel), RealConvolution<F32>.linear(signal, kernel))
  is_short = List.filled_by(signal.size, axis => kernel[axis] <= signal[axis]).all(fits => fits)
  limit = if signal.size == 1 { 20.0 } else { 75.0 }
  F64(filter_work(filter)) <= limit * n_log_n([max(size_of(plan.output_lengths()), 1024)])
    and (not is_short or filter_work(filter) <= 2 * real_convolution_work(plan))
    and filter.error_bound() <= 2.0 * plan.error_bound()
}

test "a line's filter plans n log n work, and keeps near its convolution's work and bound" (
  a: TimedLength,
  b: TimedLength,
) {
  expect filter_keeps_up([a], [b]) and filter_keeps_up([b], [a])
}

type FilterSide = Int where 1 <= it <= 200

test "a filter of an image or a stack keeps near its convolution's work and bound" (
  sides: [FilterSide; 4],
  a: Tiny,
  b: Tiny,
) {
  set_time_limit(120s)
  (signal, kernel) = ([Int(sides[0]), sides[1]].list(), [Int(sides[2]), sides[3]].list())
  expect filter_keeps_up(signal, kernel) and filter_keeps_up(kernel, signal)
  expect filter_keeps_up(signal + [a], kernel + [1]) and filter_keeps_up(signal, [kernel[0], 1])
  expect filter_keeps_up([a, signal[0], 3], [b, 2, kernel[0]])
}

test "a filter keeps near its convolution on a short image, which could have many thin bands" {
  expect filter_keeps_up([16, each(33, 50, 200)], [16, each(1, 2, 9)])
}

test "a filter whose kernel is far longer than its signal keeps its limits on work and bound" {
  set_time_limit(120s)
  expect filter_keeps_up([each(1, 3, 150)], [each(2789, 13_592, 165_454)])
  expect filter_keeps_up([9, 13], [28, 6760]) and filter_keeps_up([291, 1], [1, 668])
}

// ERRORS.md needs this for the low limits on data.
test "no transform has over 16 times the items of its convolution's output" (
  sides: [FilterSide; 4],
  shrink: [Tiny; 4],
) {
  lengths = List.filled_by(4, at => sides[at].ceil_div(shrink[at].pow(3)))
  for axes in 1..=2 {
    (signal, kernel) = (lengths[..axes], lengths[2..][..axes])
    plan = RealConvolution<F32>.linear(signal, kernel)
    most = 16 * size_of(plan.output_lengths())
    expect plan.transform_size() <= most and filter_for(signal, kernel).transform_size() <= most
  }
}

test "a short, thin image doesn't get patches that are nearly all waste" {
  one = RealConvolution<F32>.linear([513], [916])
  expect real_convolution_work(RealConvolution<F32>.linear([513, 17], [916, 1]))
    <= 17 * real_convolution_work(one)
}
