import /tests/direct { direct_inverse, direct_sum, errors }
import /tests/floats { Coarse, Measured, Precise, exact }
import /tests/samples { noise }
import /tests/signals { Signal, SmallShape }

test "the sign, the scaling and the layout" {
  ramp = [1.0, 2.0, 3.0, 4.0].map(x => Complex.from_real(x))
  spectrum = [Complex(10.0, 0.0), Complex(-2.0, 2.0), Complex(-2.0, 0.0), Complex(-2.0, -2.0)]
  expect Plan<F64>.new([4]).forward(ramp) == spectrum
  expect Plan<F64>.new([4]).inverse(spectrum) == ramp

  // Two rows of four. Only the first index matters to this signal, so only to its spectrum too.
  rows = [3.0, 3.0, 3.0, 3.0, 1.0, 1.0, 1.0, 1.0].map(x => Complex.from_real(x))
  expect Plan<F64>.new([2, 4]).forward(rows)
    == [16.0, 0.0, 0.0, 0.0, 8.0, 0.0, 0.0, 0.0].map(x => Complex.from_real(x))
}

// This is far tighter than the stated bound, which has to allow for the worst case.
fn is_accurate(lengths: [Int]) -> Bool {
  plan = Plan<F64>.new(lengths)
  signal = noise<F64>(plan.size(), 3)
  spectrum = plan.forward(signal)
  errors(spectrum, direct_sum(lengths, signal)).overall < 1e-15
    and errors(plan.inverse(spectrum), signal.map(z => exact(z))).overall < 2e-15
}

test "every short length gives the direct sum, and comes back" {
  for length in 1..=72 { expect is_accurate([length]) }
}

test "longer lengths give the direct sum and come back, with small factors, large ones or both" {
  expect is_accurate([each(121, 128, 2 * 67, 210, 251, 256, 6 * 67)])
}

test "arrays of several axes give the direct sum, and come back" {
  expect is_accurate([each(1, 2, 9), each(1, 5, 16)])
  expect is_accurate([3, 4, 5]) and is_accurate([2, 1, 3, 2, 2])
}

test "Bluestein's algorithm works on any axis" {
  expect is_accurate([67, 3])
    and is_accurate([3, 67])
    and is_accurate([2, 71, 2])
    and is_accurate([134, 2])
}

test "data that doesn't fit is refused" {
  plan = Plan<F64>.new([2, 3])
  found = each(0, 2, 3, 5, 7, 12)
  expect plan.forward(noise<F64>(found, 1)) fails WrongSize { expected: 6, found }
  expect plan.inverse(noise<F64>(found, 1)) fails WrongSize { expected: 6, found }
}

test "a bad shape is refused" { expect Plan<F32>.new([4, 0]) fails :empty_axis(1) }

test "a plan and its copy give the same answer, whatever they were used for before" {
  plan = Plan<F64>.new([6, 67])
  signal = noise<F64>(plan.size(), 4)
  first = plan.forward(signal)
  _ = plan.inverse(List.filled(plan.size(), Complex(F64.nan(), F64.infinity())))
  expect plan.forward(signal) == first and (copy plan).forward(signal) == first
}

fn keeps_bound<T: Measured>(lengths: [Int], kind: Signal, seed: u16) -> Bool {
  plan = Plan<T>.new(lengths)
  bound = plan.error_bound()
  signal = kind.samples<T>(plan.size(), seed)
  errors(plan.forward(signal), direct_sum(lengths, signal)).are_within(bound)
    and errors(plan.inverse(signal), direct_inverse(lengths, signal)).are_within(bound)
    and errors(plan.inverse(plan.forward(signal)), signal.map(z => exact(z))).are_within(bound, 2.0)
}

test "F64s keep the stated bound" (shape: SmallShape, kind: Signal, seed: u16) {
  expect keeps_bound<F64>(shape.lengths(), kind, seed)
}

test "F32s keep the stated bound" (shape: SmallShape, kind: Signal, seed: u16) {
  expect keeps_bound<F32>(shape.lengths(), kind, seed)
}

test "a type with more precision gets all of it" (shape: SmallShape, kind: Signal, seed: u16) {
  expect keeps_bound<Precise>(shape.lengths(), kind, seed)
}

test "a type whose errors all lean one way keeps the stated bound" (
  shape: SmallShape,
  kind: Signal,
  seed: u16,
) {
  expect keeps_bound<Coarse>(shape.lengths(), kind, seed)
}

test "the hardest signals keep the stated bound in Bluestein's algorithm" {
  expect keeps_bound<Coarse>([each(67, 127, 134)], each(Signal.all), 5)
}

fn roundings(lengths: [Int]) -> Roundings { Plan<F32>.new(lengths).roundings() }

test "the bound grows as log n, by the factors in README.md" {
  for size in List.filled_by(300, k => k + 1) + [1009, 4096, 67 * 67, 61 * 61, 10_007, 32_771] {
    Roundings { per_item, overall, .. } = roundings([size])
    factors = factor(size)
    per_bit = if factors.rest > 1 { 330.0 } else if size.count_ones() == 1 { 12.0 } else { 55.0 }
    expect per_item <= per_bit * F64(size).log2() + 4.0
    expect if factors.rest > 1 { overall > per_item } else { overall == per_item }
  }
}

test "the axes' bounds add up" {
  expect roundings([4]) == Roundings(17.0)
  expect roundings([4, 2, 16]) == Roundings(17.0 + 12.0 + 26.0)
}
