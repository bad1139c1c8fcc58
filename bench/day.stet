// Times a day's work for a tuner and a microscope. Each plan is made once, and its time is counted.
// Name some of the parts, such as `frames` or `prime`, to run only those.
import fourier { Complex, Plan, RealConvolution, RealPlan }
import /tests/samples { real_noise }

// Prints how long some work took, and the checksum that it returned.
fn report<E>(name: Str, work: fn() -> F64 fails E) -> Duration fails E {
  start = Clock.monotonic()
  checksum = work()
  elapsed = Clock.monotonic() - start
  Console.print("{name.pad_end(32)}{"{elapsed.ms()}".pad_start(7)} ms  {checksum.to_fixed(1)}")
  elapsed
}

// Each frame starts a little further into one recording.
fn frames(length: Size) -> Duration {
  sound = real_noise<F32>(length + 50_000 * 16, 1)
  report("frames of {length}", () => {
    plan = RealPlan<F32>.new([length])
    var checksum = 0.0
    for frame in 0..50_000 {
      spectrum = plan.forward(sound[16 * frame..16 * frame + length])
      checksum += F64(spectrum[frame % spectrum.size].re) / 100.0
    }

    checksum
  })
}

// From here on, each input starts one item further into the same noise.
fn images(rows: Size, columns: Size) -> Duration {
  size = rows * columns
  pixels = real_noise<F32>(size + 20, 2)
  report("images of {rows}x{columns}", () => {
    plan = RealPlan<F32>.new([rows, columns])
    var checksum = 0.0
    for image in 0..20 {
      spectrum = plan.forward(pixels[image..image + size])
      checksum += F64(spectrum[1001 * image].re) + F64(plan.inverse(spectrum)[1001 * image])
    }

    checksum
  })
}

fn blurs(rows: Size, columns: Size) -> Duration {
  size = rows * columns
  (pixels, kernel) = (real_noise<F32>(size + 20, 2), real_noise<F32>(31 * 31, 3))
  report("blurs of {rows}x{columns}", () => {
    plan = RealConvolution<F32>.linear([rows, columns], [31, 31])
    var checksum = 0.0
    for image in 0..20 {
      checksum += F64(plan.apply(pixels[image..image + size], kernel)[70_001 * image])
    }

    checksum
  })
}

fn recordings(taps: Size) -> Duration {
  size = 2_880_000
  (sound, kernel) = (real_noise<F64>(size + 10, 4), real_noise<F64>(taps, 5))
  report("recordings with {taps} taps", () => {
    plan = RealConvolution<F64>.linear([size], [taps])
    var checksum = 0.0
    for recording in 0..10 {
      checksum += plan.apply(sound[recording..recording + size], kernel)[280_001 * recording]
    }

    checksum
  })
}

fn signals(size: Size) -> Duration {
  parts = real_noise<F64>(size + 21, 6)
  report("signals of {size}", () => {
    plan = Plan<F64>.new([size])
    var checksum = 0.0
    for number in 0..20 {
      signal = List.filled_by(size, at => Complex(parts[number + at], parts[number + at + 1]))
      spectrum = plan.forward(signal)
      checksum += spectrum[1001 * number].re
      checksum += plan.inverse(spectrum)[1001 * number].im
    }

    checksum
  })
}

fn is_wanted(part: Str) -> Bool {
  Env.args().is_empty() or Env.args().any(word => "{word}" == part)
}

fn main() {
  var total = 0s
  if is_wanted("frames") { total += frames(4096) + frames(4410) + frames(2205) }
  if is_wanted("images") { total += images(2048, 2048) + images(1040, 1392) }
  if is_wanted("blurs") { total += blurs(2048, 2048) + blurs(1040, 1392) }
  if is_wanted("filter") { total += recordings(101) }
  if is_wanted("echo") { total += recordings(96_000) }
  if is_wanted("power") { total += signals(1_048_576) }
  if is_wanted("prime") { total += signals(1_000_003) }
  Console.print("{"in all".pad_end(32)}{"{total.ms()}".pad_start(7)} ms")
}
