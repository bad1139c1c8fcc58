// Float types with a narrow range, in which a plan's own constants could overflow.
import fourier { Complex, Plan }
import ./floats { Half }

// Whether it inverts a spectrum that has only 1024 at frequency 0, within its bound.
fn inverts_steady(plan: Plan<Half>, expected: F64) -> Bool {
  var spectrum = List.filled(plan.size(), Complex<Half>.zero())
  spectrum[0].re = Half(1024.0)
  allowed = plan.error_bound().overall * expected
  allowed < expected / 10.0
    and plan.inverse(spectrum).all(z => (z.re.value - expected).hypot(z.im.value) <= allowed)
}

test "half precision inverts a spectrum that's within its range" {
  expect inverts_steady(Plan<Half>.new([64, 64]), 0.25)
}

test "it gives no wrong answer for a larger one" {
  expect inverts_steady(Plan<Half>.new([256, 256]), 0.015625) catch _ { true }
}
