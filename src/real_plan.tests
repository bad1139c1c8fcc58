import /tests/direct { all_indexes, direct_inverse, direct_sum, errors }
import /tests/floats { Coarse, Exact, Measured, Precise, exact }
import /tests/samples { as_complex, noise, real_noise }
import /tests/signals { Signal, SmallShape, Tiny }
import ./factors { is_smooth }
import ./plan { Plan }

test "only the columns up to n/2 are kept" {
  plan = RealPlan<F64>.new([4])
  spectrum = [Complex(10.0, 0.0), Complex(-2.0, 2.0), Complex(-2.0, 0.0)]
  expect plan.forward([1.0, 2.0, 3.0, 4.0]) == spectrum
  expect plan.inverse(spectrum) == [1.0, 2.0, 3.0, 4.0]
  expect RealPlan<F64>.new([3, each(6, 7)]).spectrum_lengths() == [3, 4]
}

test "a last axis of 1 keeps the whole spectrum" {
  (line, image, signal) =
    (RealPlan<F64>.new([4, 1]), RealPlan<F64>.new([2, 2, 1]), [1.0, 2.0, 3.0, 4.0])
  expect line.spectrum_lengths() == [4, 1] and image.spectrum_lengths() == [2, 2, 1]
  expect line.forward(signal)
    == [Complex(10.0, 0.0), Complex(-2.0, 2.0), Complex(-2.0, 0.0), Complex(-2.0, -2.0)]
  expect image.forward(signal) == as_complex([10.0, -2.0, -4.0, 0.0])
  expect line.inverse(line.forward(signal)) == signal
    and image.inverse(image.forward(signal)) == signal
  expect line.inverse(as_complex([0.0, 4.0, 0.0, 0.0])) == [1.0, 0.0, -1.0, 0.0]
}

test "an image keeps half of its columns, or all of them if it has a last axis of 1" {
  (image, gray) = (RealPlan<F64>.new([2, 3]), RealPlan<F64>.new([2, 3, 1]))
  signal: [F64] = [1, 2, 3, 4, 5, 6]
  (sum, first, down) = (Complex(21.0, 0.0), Complex(-3.0, (3.0).sqrt()), Complex(-9.0, 0.0))
  zero = Complex<F64>.zero()
  expect image.spectrum_lengths() == [2, 2]
  expect is_rounding_of(image.forward(signal), [sum, first, down, zero])
  expect is_rounding_of(gray.forward(signal), [sum, first, first.conjugate(), down, zero, zero])

  // No real signal has this spectrum.
  nearest = gray.inverse(as_complex([0.0, 12.0, 0.0, 0.0, 0.0, 0.0]))
  expect is_rounding_of(as_complex(nearest), as_complex([2.0, -1.0, -1.0, 2.0, -1.0, -1.0]))
}

fn is_rounding_of(found: [Complex<F64>], expected: [Complex<F64>]) -> Bool {
  errors(found, expected.map(z => exact(z))).overall < 1e-15
}

fn direct_compact<T: Measured>(lengths: [Int], signal: [T]) -> List<Exact> {
  n = lengths[lengths.size - 1]
  direct_sum(lengths, as_complex(signal)).chunks(n).list().flat_map(row => copy row[..=n / 2])
}

// Each kept item counts twice, unless its mirror image is in its own column. Then the real part is
// taken.
fn direct_real_inverse<T: Measured>(lengths: [Int], spectrum: [Complex<T>]) -> List<Exact> {
  n = lengths[lengths.size - 1]
  var full = List<Exact>()
  for row in spectrum.chunks(n / 2 + 1) {
    for k, z in row {
      full.push(exact(z).scaled(Precise.from_int(if 2 * k % n == 0 { 1 } else { 2 })))
    }

    full.grow_by(n - row.size, Exact.zero())
  }

  as_complex(direct_inverse(lengths, full).map(z => z.re))
}

// This is far tighter than the stated bound. No real signal has the noise as its spectrum.
fn is_accurate(lengths: [Int]) -> Bool {
  plan = RealPlan<F64>.new(lengths)
  signal = real_noise<F64>(plan.size(), 5)
  spectrum = noise<F64>(plan.spectrum_size(), 6)
  errors(plan.forward(signal), direct_compact(lengths, signal)).overall < 1e-15
    and errors(as_complex(plan.inverse(spectrum)), direct_real_inverse(lengths, spectrum)).overall
      < 1e-15
}

test "every short length gives the direct sums" {
  for length in 1..=70 { expect is_accurate([length]) }
}

test "longer real lines give the direct sums" {
  expect is_accurate([each(127, 128, 2 * 67, 3 * 67, 4 * 67)])
}

test "real images whose rows don't fill the lanes give the direct sums" {
  expect is_accurate([each(4, 9, 18), each(4, 7, 17)])
}

test "real arrays of several axes give the direct sums, odd and even" {
  expect is_accurate([each(1, 2, 5), each(1, 2, 3, 8)])
  expect is_accurate([3, 4, each(5, 6)]) and is_accurate([67, 2])
}

test "any real array with a last axis of 1 gives the direct sums" (shape: SmallShape, ones: Tiny) {
  expect is_accurate(shape.lengths() + List.filled(ones, 1))
}

test "a long line with a last axis of 1 inverts to the real part of a complex one" {
  set_time_limit(120s)
  size = each(65_537, 2 * 32_771)
  spectrum = noise<F64>(size, 6)
  expected = Plan<F64>.new([size]).inverse(spectrum).map(z => exact(Complex.from_real(z.re)))
  expect errors(as_complex(RealPlan<F64>.new([size, 1]).inverse(spectrum)), expected).overall
    < 2e-15
}

fn keeps_bound<T: Measured>(lengths: [Int], kind: Signal, seed: u16) -> Bool {
  plan = RealPlan<T>.new(lengths)
  bound = plan.error_bound()
  signal = kind.real_samples<T>(plan.size(), seed)
  spectrum = kind.samples<T>(plan.spectrum_size(), seed)
  restored = as_complex(plan.inverse(plan.forward(signal)))
  errors(plan.forward(signal), direct_compact(lengths, signal)).are_within(bound)
    and errors(as_complex(plan.inverse(spectrum)), direct_real_inverse(lengths, spectrum))
      .are_within(bound)
    and errors(restored, as_complex(signal).map(z => exact(z))).are_within(bound, 2.0)
}

test "the built-in floats keep the stated bound" (shape: SmallShape, kind: Signal, seed: u16) {
  expect keeps_bound<F64>(shape.lengths(), kind, seed)
  expect keeps_bound<F32>(shape.lengths(), kind, seed)
}

test "a user's floats keep the stated bound" (shape: SmallShape, kind: Signal, seed: u16) {
  expect keeps_bound<Precise>(shape.lengths(), kind, seed)
  expect keeps_bound<Coarse>(shape.lengths(), kind, seed)
}

expect RealPlan<F64>.new([8]).roundings() == Roundings(2.0 * (17.0 + 22.0))

test "a real grid's bound has 22 added, and is doubled" {
  plan = RealPlan<F64>.new([16, 8])
  expect plan.method is :grid(_) and plan.roundings() == Roundings(2.0 * (26.0 + 25.0 + 4.0 + 22.0))
}

test "the bound grows as log n, by the factors in README.md" {
  for size in List.filled_by(300, k => k + 1) + [2018, 2205, 4096, 4410, 61 * 61, 32_749] {
    per_bit = if not is_smooth(size) { 330.0 } else if size.count_ones() == 1 { 12.0 } else { 55.0 }
    expect RealPlan<F32>.new([size]).roundings().per_item
      <= 2.0 * (per_bit * F64(size).log2() + 4.0 + 22.0)
  }
}

test "data that doesn't fit is refused" {
  plan = RealPlan<F64>.new([2, 6])
  expect plan.forward(real_noise<F64>(each(0, 8, 11, 13), 1)) fails WrongSize { expected: 12, .. }
  expect plan.inverse(noise<F64>(each(6, 12), 1)) fails WrongSize { expected: 8, .. }
  expect RealPlan<F64>.new([]) fails :no_axes
}
