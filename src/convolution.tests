import /tests/direct { direct_convolution }
import /tests/floats { Coarse, Measured, Precise, distance, exact }
import /tests/samples { as_complex, noise, norm, real_noise, size_of }
import /tests/signals { Long, Short, Signal, SmallShape, Tiny }

fn rounded(values: [F64]) -> List<F64> { values.map(x => x.round_to(9)) }

test "a linear convolution multiplies polynomials" {
  plan = RealConvolution<F64>.linear([3], [2])
  expect plan.output_lengths() == [4]
  expect rounded(plan.apply([1.0, 2.0, 3.0], [4.0, 5.0])) == [4.0, 13.0, 22.0, 15.0]
}

test "a circular convolution with an impulse is a rotation" {
  plan = RealConvolution<F64>.circular([3])
  expect rounded(plan.apply([1.0, 2.0, 3.0], [0.0, 1.0, 0.0])) == [3.0, 1.0, 2.0]
}

test "a circular convolution with a last axis of 1 wraps around" {
  plan = RealConvolution<F64>.circular([4, 1])
  expect plan.output_lengths() == [4, 1]
  expect rounded(plan.apply([1.0, 2.0, 3.0, 4.0], [1.0, 10.0, 0.0, 0.0]))
    == [41.0, 12.0, 23.0, 34.0]
}

test "neither input is conjugated" {
  i = Complex(0.0, 1.0)
  expect Convolution<F64>.linear([1], [1]).apply([i], [i]) == [Complex(-1.0, 0.0)]
}

fn rounded_parts(values: [Complex<F64>]) -> List<(F64, F64)> {
  values.map(z => (z.re.round_to(9), z.im.round_to(9)))
}

test "a complex convolution keeps every overlap if it's linear, and wraps if it's circular" {
  signal = [Complex(1.0, 1.0), Complex(2.0, 0.0), Complex(0.0, -1.0)]
  kernel = [Complex(0.0, 1.0), Complex(1.0, -1.0), Complex(0.0, 0.0)]
  expect rounded_parts(Convolution<F64>.linear([3], [2]).apply(signal, kernel[..2]))
    == [(-1.0, 1.0), (2.0, 2.0), (3.0, -2.0), (-1.0, -1.0)]
  expect rounded_parts(Convolution<F64>.circular([3]).apply(signal, kernel))
    == [(-2.0, 0.0), (2.0, 2.0), (3.0, -2.0)]
}

test "a real convolution of one item by one is their product, however many axes they have" {
  point = [1, 1, 1]
  expect rounded(RealConvolution<F64>.linear(point, point).apply([3.0], [4.0])) == [12.0]
  expect rounded(RealConvolution<F64>.circular(point).apply([3.0], [4.0])) == [12.0]
}

data Problem { signal: List<Int>, kernel: List<Int>, is_circular: Bool = false }

fn circular(lengths: [Int]) -> Problem {
  Problem { signal: lengths, kernel: lengths, is_circular: true }
}

// Whether no item is further from the direct sum than the limit times the inputs' norms.
fn Problem.agrees<T: Measured>(
  self,
  signal: [Complex<T>],
  kernel: [Complex<T>],
  found: [Complex<T>],
  limit: F64,
) -> Bool {
  lengths = if @is_circular {
    copy @signal
  } else {
    List.filled_by(@signal.size, axis => @signal[axis] + @kernel[axis] - 1)
  }

  (a, b) = (signal.map(z => exact(z)), kernel.map(z => exact(z)))
  expected = direct_convolution(@signal, a, @kernel, b, lengths)
  allowed = limit * norm(a) * norm(b)
  found.size == expected.size
    and List
      .filled_by(found.size, at => distance(found[at], expected[at]))
      .all(gap => gap <= allowed)
}

// Tries both plans. Each has to keep its stated bound, and 100u too, which is tighter for all but
// tiny shapes.
fn Problem.is_solved<T: Measured>(
  self,
  signal_kind: Signal,
  kernel_kind: Signal,
  seed: u16,
) -> Bool {
  signal = signal_kind.samples<T>(size_of(@signal), seed)
  kernel = kernel_kind.samples<T>(size_of(@kernel), seed +% 1)
  (real_signal, real_kernel) = (signal.map(z => z.re), kernel.map(z => z.re))
  plan = if @is_circular {
    Convolution<T>.circular(@signal)
  } else {
    Convolution<T>.linear(@signal, @kernel)
  }

  real_plan = if @is_circular {
    RealConvolution<T>.circular(@signal)
  } else {
    RealConvolution<T>.linear(@signal, @kernel)
  }

  real_output = as_complex(real_plan.apply(real_signal, real_kernel))
  limit = 100.0 * T.unit_roundoff()
  @agrees(signal, kernel, plan.apply(signal, kernel), min(limit, plan.error_bound()))
    and @agrees(
      as_complex(real_signal),
      as_complex(real_kernel),
      real_output,
      min(limit, real_plan.error_bound()),
    )
}

fn Problem.is_always_solved(self, signal: Signal, kernel: Signal, seed: u16) -> Bool {
  @is_solved<F64>(signal, kernel, seed)
    and @is_solved<F32>(signal, kernel, seed)
    and @is_solved<Precise>(signal, kernel, seed)
    and @is_solved<Coarse>(signal, kernel, seed)
}

test "every pair of short lengths gives the direct sum" {
  for a in 1..=12 {
    for b in 1..=12 {
      expect Problem { signal: [a], kernel: [b] }.is_solved<F64>(:noise, :noise, 1)
    }
  }
}

test "a linear convolution keeps its bound" (a: Long, b: Long, kinds: (Signal, Signal), seed: u16) {
  expect Problem { signal: [a], kernel: [b] }.is_always_solved(kinds.0, kinds.1, seed)
}

test "a linear convolution of two axes keeps its bound, whichever input is larger" (
  a: (Short, Short),
  kinds: (Signal, Signal),
) {
  problem = Problem { signal: [a.0 + 2, a.1 + 2], kernel: [9, 8] }
  expect problem.is_solved<F64>(kinds.0, kinds.1, 1)
}

test "a linear convolution of three axes keeps its bound" (
  a: (Tiny, Short, Tiny),
  b: (Tiny, Tiny, Short),
  seed: u16,
) {
  problem = Problem { signal: [a.0, a.1, a.2], kernel: [b.0, b.1, b.2] }
  expect problem.is_solved<F64>(:noise, :noise, seed)
}

test "convolved channels keep their bound, in patches or padded, whichever input is larger" {
  set_time_limit(120s)
  problem = each(
    Problem { signal: [150, 2], kernel: [4, 1] },
    Problem { signal: [3, 4], kernel: [1, 150] },
    Problem { signal: [2, 1, 3], kernel: [1, 40, 1] },
    Problem { signal: [15, 2, 16], kernel: [2, 1, 3] },
    Problem { signal: [2, 15, 5, 3], kernel: [1, 4, 1, 1] },
    Problem { signal: [30, 6], kernel: [3, 1] },
  )

  expect problem.is_always_solved(:noise, :noise, 1)
}

test "channels have the bound of one of them" {
  expect RealConvolution<F64>.linear([2, 300, 200, 3], [1, 9, 9, 1]).error_bound()
    == RealConvolution<F64>.linear([300, 200], [9, 9]).error_bound()
}

test "a circular convolution keeps its bound" (
  shape: SmallShape,
  kinds: (Signal, Signal),
  seed: u16,
) {
  expect circular(shape.lengths()).is_always_solved(kinds.0, kinds.1, seed)
}

test "a circular convolution wraps a prime length on any axis" {
  expect circular([67]).is_always_solved(each(Signal.all), :steady, 1)
  expect circular([67, 3]).is_solved<F64>(:noise, :noise, 1)
  expect circular([2, 71]).is_solved<F64>(:noise, :noise, 1)
}

test "a circular convolution of three axes does a prime length by Bluestein's algorithm" {
  set_time_limit(120s)
  lengths: List<Int> = each([67, 2, 2], [2, 71, 3], [2, 2, 67])
  kind = each(Signal.noise, :impulse, :chirp)
  expect circular(lengths).is_always_solved(kind, kind, 1)
}

test "a padded convolution's bound is the one in ERRORS.md" {
  u = F64.unit_roundoff()
  expect (Convolution<F64>.circular([4]).error_bound() / u).is_near(3.0 * 17.0 + 4.0, 1e-6)
  expect (RealConvolution<F64>.circular([8]).error_bound() / u).is_near(3.0 * 78.0 + 4.0, 1e-6)
  padded = Plan<F64>.new([144]).roundings().overall
  expect (Convolution<F64>.circular([67]).error_bound() / u).is_near(
    2.0 * (3.0 * padded + 5.0),
    1e-6,
  )
}

test "the bound for a stack with a prime axis is the one in ERRORS.md" {
  // src/bounds.tests has the figures for 127. The other two axes and the scaling add 28.
  (u, transforms) = (F64.unit_roundoff(), 2.0 * (2195.33 + 28.0) + 2791.29 + 28.0)
  expect (Convolution<F64>.circular([127, 2, 2]).error_bound() / u).is_near(transforms + 4.0, 0.1)
  expect (RealConvolution<F64>.circular([127, 2, 4]).error_bound() / u).is_near(
    2.0 * (transforms + 3.0 * 22.0) + 4.0,
    0.1,
  )
}

test "a convolution in patches has the bound in ERRORS.md" {
  plan = RealConvolution<F64>.linear([14, 14], [3, 3])
  expect plan.convolver.method is :patches(patches)
    and patches.grid.rows() == 8
    and patches.grid.columns() == 24

  // The radices are 8, and then 8 and 3.
  patch = 25.0 + 25.0 + 31.0526 + 4.0
  expect (plan.error_bound() / F64.unit_roundoff()).is_near(3.0 * 2.0 * patch + 4.0, 1e-3)
}

test "data that doesn't fit is refused, even if the padding has room for it" {
  plan = Convolution<F64>.linear([9], [5])
  real_plan = RealConvolution<F64>.linear([9], [5])
  (a, b, expected, found) = each((10, 5, 9, 10), (9, 4, 5, 4), (5, 9, 9, 5), (0, 5, 9, 0))
  expect plan.apply(noise<F64>(a, 1), noise<F64>(b, 2)) fails WrongSize { expected, found }
  expect real_plan.apply(real_noise<F64>(a, 1), real_noise<F64>(b, 2)) fails WrongSize {
    expected,
    found,
  }
}

test "a convolution in patches refuses data that doesn't fit" {
  plan = RealConvolution<F64>.linear([900], [5])
  expect plan.convolver.method is :patches(_)
  (a, b, expected, found) = each((901, 5, 900, 901), (900, 4, 5, 4), (5, 900, 900, 5))
  expect plan.apply(real_noise<F64>(a, 1), real_noise<F64>(b, 2)) fails WrongSize {
    expected,
    found,
  }
}

test "a plan for several channels refuses just one" {
  plan = RealConvolution<F64>.linear([900, 2], [5, 1])
  (a, b, expected, found) = each((900, 5, 1800, 900), (1800, 10, 5, 10))
  expect plan.apply(real_noise<F64>(a, 1), real_noise<F64>(b, 2)) fails WrongSize {
    expected,
    found,
  }
}
