// Checks accuracy and speed at sizes that a full direct sum can't reach.
import fourier { Complex, Plan, RealConvolution, RealPlan }
import math { exact_dot, tau }
import random

data Failed { what: Text }

fn check(what: Str, value: F64, limit: F64) {
  Console.print("{what}: {value}, with a limit of {limit}")
  if not (value <= limit) { fail Failed { what } }
}

fn noise(size: Size, seed: Int) -> List<F64> {
  var rng = random.new(seed)
  List.filled_by(size, _ => rng.normal())
}

fn norm(samples: [F64]) -> F64 { exact_dot(samples, samples).sqrt() }

// One item of the direct sum of a real signal. Only the sines and cosines are rounded.
fn direct_item(lengths: [Int], signal: [F64], item: Int) -> Complex<F64> {
  size = signal.size
  angles = List.filled_by(size, at => {
    var turn = 0, j = at, k = item
    for length in reverse lengths {
      turn += (j % length) * (k % length) % length * (size / length)
      (j, k) = (j / length, k / length)
    }

    -tau * F64(turn % size) / F64(size)
  })

  Complex(exact_dot(signal, angles.map(a => a.cos())), exact_dot(signal, angles.map(a => a.sin())))
}

fn distance(a: Complex<F64>, b: Complex<F64>) -> F64 { a.minus(b).magnitude_squared().sqrt() }

fn check_transforms(lengths: [Int]) {
  plan = Plan<F64>.new(lengths)
  real_plan = RealPlan<F64>.new(lengths)
  signal = noise(plan.size(), 1)
  spectrum = plan.forward(signal.map(x => Complex.from_real(x)))
  compact = real_plan.forward(signal)

  // A typical item is as large as the signal's norm, so this is far tighter than the stated bound.
  for item in [1, plan.size() / 3, plan.size() - 2] {
    error = distance(spectrum[item], direct_item(lengths, signal, item)) / norm(signal)
    check("{lengths} item {item}", error, 1e-14)
  }

  n = lengths[lengths.size - 1]
  kept = n / 2 + 1
  gaps =
    List.filled_by(compact.size, at => distance(compact[at], spectrum[at / kept * n + at % kept]))
  check(
    "{lengths} real against complex",
    norm(gaps) / norm(signal) / F64(plan.size()).sqrt(),
    3e-15,
  )

  restored = plan.inverse(spectrum)
  misses = List.filled_by(signal.size, at => distance(restored[at], Complex.from_real(signal[at])))
  check("{lengths} round trip", norm(misses) / norm(signal), 3e-15)

  real_restored = real_plan.inverse(compact)
  real_misses = List.filled_by(signal.size, at => real_restored[at] - signal[at])
  check("{lengths} real round trip", norm(real_misses) / norm(signal), 3e-15)
}

fn check_circular_convolution(size: Size) {
  (signal, kernel) = (noise(size, 2), noise(size, 3))
  output = RealConvolution<F64>.circular([size]).apply(signal, kernel)
  for item in [0, size / 3, size - 1] {
    expected = exact_dot(signal, List.filled_by(size, j => kernel[(size + item - j) % size]))
    check(
      "convolution item {item}",
      (output[item] - expected).abs() / norm(signal) / norm(kernel),
      1e-16,
    )
  }
}

fn best_seconds(size: Size) -> F64 {
  plan = Plan<F64>.new([size])
  var items = noise(size, 4).map(x => Complex.from_real(x)), best = F64.infinity()
  for _ in 0..3 {
    start = Clock.monotonic()
    items = plan.forward(items)
    best = min(best, (Clock.monotonic() - start).float_seconds())
  }

  best
}

fn main() {
  check_transforms([3 << 19])  // This takes three sweeps.
  check_transforms([250_007])
  check_transforms([12 * 10_007])
  check_transforms([521, 514])
  check_transforms([30, 67, 64])
  check_circular_convolution(250_007)

  // It's usually about 5. A direct sum would take thousands of times as long.
  check(
    "a prime's time over a power of two's",
    best_seconds(262_139) / best_seconds(1 << 18),
    100.0,
  )
}
