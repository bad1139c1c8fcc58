// A user's float types, at sizes that are shared among threads or keep half of a chirp's
// spectrum.
import /tests/direct { errors }
import /tests/floats { Coarse, Precise, exact }
import /tests/samples { as_complex, noise, real_noise, real_norm }
import /tests/signals { Threaded, threaded_in_16, threaded_in_8 }
import ./complex { Complex }
import ./convolution { RealConvolution }
import ./plan { Plan }
import ./real_plan { RealPlan }
import ./scalar { Scalar }

fn Threaded.are_all_shared<T: Scalar>(self) -> Bool {
  shapes: List<List<Int>> = [[@line], @image]
  shapes.all(lengths => {
    Plan<T>.new(lengths).steps is [:grid(grid)]
      and grid.is_shared
      and RealPlan<T>.new(lengths).method is :grid(real)
      and real.from_real.is_shared
      and real.to_real.is_shared
  })
    and Plan<T>.new([@prime]).steps is [:bluestein(bluestein)]
    and bluestein.gains.mirror_sum is not none
    and RealConvolution<T>.linear([@taps], [@taps]).convolver.method is :patches(patches)
    and patches.grid.is_shared
}

test "the threaded sizes get the methods that they're meant to test" {
  set_time_limit(120s)
  expect threaded_in_8.are_all_shared<F64>() and threaded_in_16.are_all_shared<Coarse>()
}

// An F64's results are as good as exact beside a Coarse's.
fn widened(items: [Complex<Coarse>]) -> List<Complex<F64>> {
  items.map(z => Complex(z.re.value, z.im.value))
}

fn Threaded.each_shape(self) -> List<Int> { each([@line].list(), copy @image, [@prime].list()) }

test "a type whose errors all lean one way keeps the stated bound" {
  set_time_limit(120s)
  lengths = threaded_in_16.each_shape()
  plan = Plan<Coarse>.new(lengths)
  signal = noise<Coarse>(plan.size(), 1)
  expected = Plan<F64>.new(lengths).inverse(widened(signal)).map(z => exact(z))

  // The prime's `overall` is 15%, which would test little. On noise, it can keep to `per_item`.
  expect errors(plan.inverse(signal), expected).overall <= plan.error_bound().per_item < 0.01
}

test "threaded real transforms keep their bound in a type whose errors all lean one way" {
  set_time_limit(120s)
  lengths = each([threaded_in_16.line].list(), copy threaded_in_16.image)
  plan = RealPlan<Coarse>.new(lengths)
  signal = real_noise<Coarse>(plan.size(), 1)
  spectrum = plan.forward(signal)
  expected = RealPlan<F64>.new(lengths).forward(signal.map(x => x.value)).map(z => exact(z))
  expect errors(spectrum, expected).are_within(plan.error_bound())
  expect errors(as_complex(plan.inverse(spectrum)), as_complex(signal).map(z => exact(z)))
    .are_within(plan.error_bound(), 2.0)
}

test "shared patches keep their bound in a type whose errors all lean one way" {
  set_time_limit(120s)
  taps = threaded_in_16.taps
  plan = RealConvolution<Coarse>.linear([taps], [taps])
  (signal, kernel) = (real_noise<Coarse>(taps, 1), real_noise<Coarse>(taps, 2))
  (a, b) = (signal.map(x => x.value), kernel.map(x => x.value))
  expected = RealConvolution<F64>.linear([taps], [taps]).apply(a, b)
  allowed = plan.error_bound() * real_norm(a) * real_norm(b)
  for at, x in plan.apply(signal, kernel) { expect (x.value - expected[at]).abs() <= allowed }
}

// An F64 anywhere in the plan would cost it half of its digits.
test "a type with more precision gets all of it" {
  set_time_limit(120s)
  lengths = threaded_in_8.each_shape()
  plan = Plan<Precise>.new(lengths)
  signal = noise<Precise>(plan.size(), 1)
  spectrum = plan.forward(signal)
  rounded = Plan<F64>.new(lengths).forward(signal.map(z => Complex(z.re.high, z.im.high)))
  expect errors(rounded, spectrum).overall < 1e-15
  expect errors(plan.inverse(spectrum), signal).are_within(plan.error_bound(), 2.0)
}
