// Times calls beside the ones that README.md compares them with, in F64 and F32, and fails if any
// is over its stated cost. With no argument, it compares processor time, which other programs
// disturb less, and so is meant for one core. Given a number, it also draws that many shapes of
// each kind, and compares the time that passes. test/costs.sh and slow/stated.sh run this.
import fourier { Complex, Edge, Plan, RealConvolution, RealFilter, RealPlan, Scalar }
import random { Rng }
import unix { Process }
import /tests/samples { size_of }

// Each cost is stated as "at most about", which is taken to allow this much more.
const about = 1.1

// If it has a start, it counts the time that has passed since then.
type Race { start: MonotonicTime?, misses: Size = 0 }

fn Race.now(self) -> Int {
  if @start is some(start) { return (Clock.monotonic() - start).micros() }
  :ok(user, system, _) = Process.resource_usage() else panic("the usage can't be read")
  user + system
}

// The microseconds that some work takes. Quick work is repeated.
fn Race.time<E>(self, work: fn() -> Size fails E) -> F64 fails E {
  start = @now()
  var count = 0
  loop {
    if work() == 0 { panic("there's no output") }
    count += 1
    spent = @now() - start
    if spent >= 5000 { return F64(spent) / F64(count) }
  }
}

// The two take turns, and the best time of each counts. A miss gets more turns.
fn Race.run<E>(
  edit self,
  what: Str,
  limit: F64,
  call: fn() -> Size fails E,
  other: fn() -> Size fails E,
) fails E {
  var own = F64.infinity(), usual = F64.infinity()
  for turn in 1..=15 {
    (own, usual) = (min(own, @time(call)), min(usual, @time(other)))
    if turn >= 3 and own <= limit * usual { break }
  }

  is_miss = own > about * limit * usual
  @misses += Int(is_miss)
  verdict = if is_miss { "OVER" } else { "within" }
  Console.print("{what}: {(own / usual).to_fixed(2)} times, {verdict} about {limit}")
}

fn samples<T: Scalar>(lengths: [Int]) -> List<T> {
  List.filled_by(size_of(lengths), at => T.from_int(at % 7))
}

fn filter_for<T: Scalar>(lengths: [Int], taps: [Int], edge: Edge) -> RealFilter<T> {
  RealFilter<T>.new(lengths, taps, samples<T>(taps), taps.map(_ => edge), level: T.from_int(3))
}

// The kernel has one column, along the axis after its long one.
fn Race.one_column<T: Scalar>(edit self, lengths: [Int], taps: [Int]) {
  var wider = copy taps
  wider[(taps.find_where(n => n > 1) else panic("the kernel isn't tall")) + 1] = 3
  (signal, kernel, wide_kernel) = (samples<T>(lengths), samples<T>(taps), samples<T>(wider))
  plan = RealConvolution<T>.linear(lengths, taps)
  wide_plan = RealConvolution<T>.linear(lengths, wider)
  @run(
    "a convolution of {lengths} by {taps}, beside {wider}",
    1.5,
    () => plan.apply(signal, kernel).size,
    () => wide_plan.apply(signal, wide_kernel).size,
  )

  (filter, wide_filter) =
    (filter_for<T>(lengths, taps, :zero), filter_for<T>(lengths, wider, :zero))
  @run(
    "a filter of {lengths} by {taps}, beside {wider}",
    1.5,
    () => filter.apply(signal).size,
    () => wide_filter.apply(signal).size,
  )
}

fn Race.filter<T: Scalar>(edit self, lengths: [Int], taps: [Int], edge: Edge) {
  (signal, kernel) = (samples<T>(lengths), samples<T>(taps))
  (filter, plan) = (filter_for<T>(lengths, taps, edge), RealConvolution<T>.linear(lengths, taps))
  @run(
    "a filter of {lengths} by {taps} under {edge}, beside its convolution",
    2.0,
    () => filter.apply(signal).size,
    () => plan.apply(signal, kernel).size,
  )
}

// The shape gets a last axis of 1. The complex plan reuses one list, so it's timed with no copying.
fn Race.last_axis<T: Scalar>(edit self, lengths: [Int]) {
  (shape, signal) = (lengths + [1], samples<T>(lengths))
  (plan, real_plan) = (Plan<T>.new(shape), RealPlan<T>.new(shape))
  spectrum = real_plan.forward(signal)
  var items = List.filled(signal.size, Complex<T>.zero())
  @run(
    "a real transform of {shape}",
    1.25,
    () => real_plan.forward(signal).size,
    () => {
      items = plan.forward(items.take())
      items.size
    },
  )

  @run(
    "its inverse",
    1.25,
    () => real_plan.inverse(spectrum).size,
    () => {
      items = plan.inverse(items.take())
      items.size
    },
  )

  (circular, plain) = (RealConvolution<T>.circular(shape), RealConvolution<T>.circular(lengths))
  @run(
    "a circular convolution of {shape}, beside {lengths}",
    1.25,
    () => circular.apply(signal, signal).size,
    () => plain.apply(signal, signal).size,
  )
}

fn Race.listed<T: Scalar>(edit self) {
  @one_column<T>([4096, 4096], [1001, 1])
  @one_column<T>([2048, 2048], [701, 1])
  @last_axis<T>([2048, 2048])
  @last_axis<T>([1040, 1392])
  @last_axis<T>([1_048_576])
  for edge in [Edge.zero, :nearest, :mirror, :fill] {
    @filter<T>([48_000, 16], [2049, 1], edge)
    @filter<T>([91_055, 6], [173, 6], edge)
    @filter<T>([131_072, 8], [301, 8], edge)
  }

  @filter<T>([62_500, 128], [2389, 1], :zero)
  if @start is none { return }

  // These only show anything on several cores.
  @filter<T>([10_739, 119], [7, 119], :wrap)
  for edge in [Edge.zero, :mirror, :fill] { @filter<T>([2_000_000, 8], [301, 3], edge) }
}

// Each number of digits is about as likely.
fn between(least: Int, most: Int, edit rng: Rng) -> Int {
  (F64(least) * (F64(most + 1) / F64(least)).pow(rng.float())).to_int_clamped(least, most)
}

fn Race.drawn_column<T: Scalar>(edit self, edit rng: Rng) {
  (size, columns) = (between(200_000, 6_000_000, edit rng), between(4, 4096, edit rng))
  (rows, channels) = (size / columns, between(2, 4, edit rng))
  taps = between(3, rows, edit rng)
  match rng.below(4) {
    0 => @one_column<T>([rows, columns.ceil_div(channels), channels], [taps, 1, 1])
    1 => @one_column<T>([channels, rows, columns.ceil_div(channels)], [1, taps, 1])
    else => @one_column<T>([rows, columns], [taps, 1])
  }
}

fn Race.drawn_filter<T: Scalar>(edit self, edit rng: Rng) {
  (size, columns) = (between(200_000, 6_000_000, edit rng), between(2, 160, edit rng))
  rows = size / columns
  taps = [between(2, min(rows, 20_000), edit rng), between(1, columns, edit rng)]
  @filter<T>([rows, columns], taps, Edge.all[rng.below(Edge.all.size)])
}

// It has one to three axes before the last, and half of the time they have only small factors.
fn Race.drawn_last_axis<T: Scalar>(edit self, edit rng: Rng) {
  (axes, is_smooth) = (1 + rng.below(3), rng.below(2) == 0)
  most = [3_000_000, 2000, 150][axes - 1]
  @last_axis<T>(List.filled_by(axes, _ => {
    length = between(most.isqrt(), most, edit rng)
    if is_smooth { length - length % (1 << max(length.bit_width() - 5, 0)) } else { length }
  }))
}

fn Race.all<T: Scalar>(edit self, draws: Int, edit rng: Rng) {
  @listed<T>()
  for _ in 0..draws {
    @drawn_column<T>(edit rng)
    @drawn_filter<T>(edit rng)
    @drawn_last_axis<T>(edit rng)
  }
}

fn main() -> u8 {
  draws = Env.args().first()?.to_int()
  var race = Race { start: draws.map(_ => Clock.monotonic()) }, rng = random.new(1)
  Console.print("In F64:")
  race.all<F64>(draws else 0, edit rng)
  Console.print("In F32:")
  race.all<F32>(draws else 0, edit rng)
  u8(race.misses > 0)
}
