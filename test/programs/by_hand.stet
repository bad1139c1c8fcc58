// Measures a convolution that's made in one call, or the same one made by hand from simpler plans.
// Its arguments are like `call linear 2880000x2 101x1`, or for a circular one, `hand real 71x67x67`
// or `call complex 71x67x67`. It prints the microseconds that passed, those of processor time, and
// the peak memory in kilobytes. test/costs.sh and test/filters.sh run this.
//
// `call mirror 2048x2048 31x31` applies a filter with that edge rule. With `hand`, it's just the
// matching linear convolution, whose edges are left as they are. Neither counts making its plan.
import fourier { Complex, Convolution, Edge, Plan, RealConvolution, RealFilter, RealPlan }
import unix { Process }
import /tests/samples { size_of }

data BadArguments {}

fn parse_shape(word: Str) -> List<Int> {
  word.split('x').map(part => part.to_int() else fail BadArguments {})
}

fn samples(lengths: [Int]) -> List<F64> { List.filled_by(size_of(lengths), at => F64(at % 7)) }

// The processor time and the peak memory so far.
fn usage() -> (Int, Int) {
  :ok(user, system, bytes) = Process.resource_usage() else panic("the usage can't be read")
  (user + system, bytes / 1000)
}

// Each time is the best of three tries.
fn report<E>(work: fn() -> Size fails E) fails E {
  var passed = Int.max_value(), busy = Int.max_value()
  for _ in 0..3 {
    (start, before) = (Clock.monotonic(), usage().0)
    if work() == 0 { panic("there's no output") }
    passed = min(passed, (Clock.monotonic() - start).micros())
    busy = min(busy, usage().0 - before)
  }

  Console.print("{passed} {busy} {usage().1}")
}

// The places of the items whose indexes are 0 along all but these axes.
fn places(lengths: [Int], axes: [Int]) -> List<Int> {
  var found: List<Int> = [0]
  for axis in axes {
    step = size_of(lengths[axis + 1..])
    found = found.flat_map(start => List.filled_by(lengths[axis], k => start + k * step))
  }

  found
}

// Copies out one channel at a time, convolves it, and copies that into the output.
fn convolve_each(lengths: [Int], signal: [F64], kernel_lengths: [Int], kernel: [F64]) -> List<F64> {
  axes = List.filled_by(lengths.size, axis => axis)
  convolved = axes.filter(axis => kernel_lengths[axis] > 1)
  others = axes.filter(axis => kernel_lengths[axis] == 1)
  full = axes.map(axis => lengths[axis] + kernel_lengths[axis] - 1)
  plan = RealConvolution<F64>.linear(
    convolved.map(axis => lengths[axis]),
    convolved.map(axis => kernel_lengths[axis]),
  )

  (down, last) = (convolved[..convolved.size - 1], convolved[convolved.size - 1])
  (rows, columns, step) = (places(lengths, down), lengths[last], size_of(lengths[last + 1..]))
  (full_rows, full_step) = (places(full, down), size_of(full[last + 1..]))
  targets = places(full, others)
  var channel = List.filled(rows.size * columns, 0.0), output = List.filled(size_of(full), 0.0)
  for number, start in places(lengths, others) {
    for row, offset in rows {
      for k, edit x in channel.chunk(row, columns) { x = signal[start + offset + k * step] }
    }

    (done, target) = (plan.apply(channel, kernel), targets[number])
    for row, offset in full_rows {
      for k, x in done.chunk(row, full[last]) { output[target + offset + k * full_step] = x }
    }
  }

  output
}

fn report_linear(is_by_hand: Bool, lengths: [Int], kernel_lengths: [Int]) {
  (signal, kernel) = (samples(lengths), samples(kernel_lengths))
  report(() => {
    if is_by_hand {
      return convolve_each(lengths, signal, kernel_lengths, kernel).size
    }

    RealConvolution<F64>.linear(lengths, kernel_lengths).apply(signal, kernel).size
  })
}

fn report_filter(is_by_hand: Bool, edge: Edge, lengths: [Int], kernel_lengths: [Int]) {
  (signal, kernel) = (samples(lengths), samples(kernel_lengths))
  if is_by_hand {
    plan = RealConvolution<F64>.linear(lengths, kernel_lengths)
    report(() => plan.apply(signal, kernel).size)
  } else {
    filter =
      RealFilter<F64>.new(lengths, kernel_lengths, kernel, lengths.map(_ => edge), level: 100.0)
    report(() => filter.apply(signal).size)
  }
}

fn product(take spectrum: List<Complex<F64>>, gains: [Complex<F64>]) -> List<Complex<F64>> {
  for k, gain in gains { spectrum[k] = spectrum[k].times(gain) }
  spectrum
}

fn report_real(is_by_hand: Bool, lengths: [Int]) {
  (signal, kernel) = (samples(lengths), samples(lengths))
  report(() => {
    if not is_by_hand {
      return RealConvolution<F64>.circular(lengths).apply(signal, kernel).size
    }

    plan = RealPlan<F64>.new(lengths)
    spectrum = product(plan.forward(signal), plan.forward(kernel))
    plan.inverse(spectrum).size
  })
}

fn report_complex(is_by_hand: Bool, lengths: [Int]) {
  signal = samples(lengths).map(x => Complex(x, 1.0))
  kernel = signal.map(z => z.conjugate())
  report(() => {
    if not is_by_hand {
      return Convolution<F64>.circular(lengths).apply(signal, kernel).size
    }

    plan = Plan<F64>.new(lengths)
    spectrum = product(plan.forward(signal), plan.forward(kernel))
    plan.inverse(spectrum).size
  })
}

fn main() {
  words = Env.args().map(word => "{word}")
  match words[..] {
    [way, "linear", signal, kernel] => {
      report_linear(way == "hand", parse_shape(signal), parse_shape(kernel))
    }
    [way, rule, signal, kernel] if Edge.from_name(rule) is some(edge) => {
      report_filter(way == "hand", edge, parse_shape(signal), parse_shape(kernel))
    }
    [way, "real", shape] => report_real(way == "hand", parse_shape(shape))
    [way, "complex", shape] => report_complex(way == "hand", parse_shape(shape))
    else => fail BadArguments {}
  }
}
