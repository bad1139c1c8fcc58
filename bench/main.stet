// Times plans for the shapes that it's given, such as 1024 or 512x512, or else for a typical set.
import fourier { Complex, Plan, RealPlan, Scalar }

data NotAShape { word: Text }

const typical = ["64", "1024", "1009", "44100", "1048576", "1000003", "1024x1024", "128x128x128"]

// The best of five rounds, in microseconds for each call.
fn microseconds<E>(size: Size, work: fn() fails E) -> Text fails E {
  repeats = 1 + 1_000_000 / size
  var best = F64.infinity()
  for _ in 0..5 {
    start = Clock.monotonic()
    for _ in 0..repeats { work() }
    best = min(best, (Clock.monotonic() - start).float_seconds() * 1e6 / F64(repeats))
  }

  best.to_fixed(1).pad_start(12)
}

fn timings<T: Scalar>(lengths: [Int]) -> Text {
  plan = Plan<T>.new(lengths)
  real_plan = RealPlan<T>.new(lengths)
  samples = List.filled_by(plan.size(), at => T.from_int(at % 7))
  signal = samples.map(sample => Complex.from_real(sample))
  microseconds(plan.size(), () => { _ = Plan<T>.new(lengths) })
    + microseconds(plan.size(), () => { _ = plan.forward(signal) })
    + microseconds(plan.size(), () => { _ = real_plan.forward(samples) })
}

fn main() {
  words: List<Text> = if Env.args().is_empty() {
    typical.map(word => "{word}")
  } else {
    Env.args().map(word => "{word}")
  }

  titles = ["F64 plan", "complex", "real", "F32 plan", "complex", "real"]
  Console.print("microseconds" + titles.map(title => title.pad_start(12)).join(""))
  for word in words {
    lengths = word.split('x').map(part => part.to_int() else fail NotAShape { word })
    Console.print(word.pad_end(12) + timings<F64>(lengths) + timings<F32>(lengths))
  }
}
