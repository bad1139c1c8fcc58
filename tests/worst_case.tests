// Checks the stated bounds against the worst that any float type could do on these inputs.
import /src/complex { Complex }
import /src/convolution { Convolution, RealConvolution }
import /src/edges { Edge }
import /src/plan { Plan }
import /src/real_filter { RealFilter }
import /src/real_plan { RealPlan }
import ./direct { filled_places }
import ./samples { as_complex, size_of }
import ./signals { Signal }
import ./traced { Traced, traced, traced_norm, worst_error }

fn samples(kind: Signal, size: Size, seed: u64 = 0) -> List<Complex<Traced>> {
  traced(kind.samples<F64>(size, 5), seed)
}

// How much of a bound on each item the worst one can use up.
fn share(items: [Complex<Traced>], bound: F64) -> F64 {
  worst_error(items) * Traced.unit_roundoff() / (bound * traced_norm(items))
}

// The inverse has all of the forward transform's roundings, and its scaling too. A tone's errors
// all meet in one item.
fn inverse_share(lengths: [Int], kind: Signal) -> F64 {
  plan = Plan<Traced>.new(lengths)
  share(plan.inverse(samples(kind, plan.size())), plan.error_bound().per_item)
}

test "no float type could break a transform's bound" {
  set_time_limit(120s)
  lengths: List<Int> = each([2], [15], [24], [37], [67], [120], [4, 14], [4, 2, 8], [2, 67])
  expect inverse_share(lengths, each(Signal.tone, :chirp)) <= 1.0
}

test "some float type could use over half of a transform's bound, so halving it would show" {
  expect 0.5 < inverse_share([each(64, 256)], :tone) <= 1.0
}

test "no float type could break a real transform's bound" {
  set_time_limit(120s)
  lengths: List<Int> = each([15], [16], [64], [105], [134], [8, 12], [2, 3, 4])
  (plan, kind) = (RealPlan<Traced>.new(lengths), each(Signal.steady, :tone))
  bound = plan.error_bound().per_item
  expect share(plan.forward(samples(kind, plan.size()).map(z => z.re)), bound) <= 1.0
  expect share(as_complex(plan.inverse(samples(kind, plan.spectrum_size()))), bound) <= 1.0
}

fn keeps_bound(
  signal: [Complex<Traced>],
  kernel: [Complex<Traced>],
  output: [Complex<Traced>],
  bound: F64,
) -> Bool {
  worst_error(output) * Traced.unit_roundoff() <= bound * traced_norm(signal) * traced_norm(kernel)
}

test "no float type could break a circular convolution's bound" {
  set_time_limit(120s)
  lengths: List<Int> = each([16], [64], [67], [8, 6])
  (signal, kernel) = (samples(:tone, size_of(lengths)), samples(:tone, size_of(lengths), 1))
  plan = Convolution<Traced>.circular(lengths)
  expect keeps_bound(signal, kernel, plan.apply(signal, kernel), plan.error_bound())
}

// The first is padded, and the others are made in patches.
test "no float type could break a real linear convolution's bound" {
  set_time_limit(120s)
  shapes: (List<Int>, List<Int>) = each(([17], [16]), ([100], [30]), ([14, 14], [3, 3]))
  plan = RealConvolution<Traced>.linear(shapes.0, shapes.1)
  signal = samples(:steady, size_of(shapes.0)).map(z => z.re)
  kernel = samples(:steady, size_of(shapes.1), 1).map(z => z.re)
  output = plan.apply(signal, kernel)
  expect keeps_bound(as_complex(signal), as_complex(kernel), as_complex(output), plan.error_bound())
}

// The first is padded, the second has a pair of patches, and the others have a lone one. An impulse
// at an end is the item that's copied the most.
test "no float type could break a filter's bound" {
  set_time_limit(120s)
  shapes: (List<Int>, List<Int>) = each(([17], [16]), ([120], [9]), ([2], [130]), ([3, 8], [6, 9]))
  (edge, size) = (each(Edge.nearest, :mirror), size_of(shapes.0))
  signal = traced(each(Signal.steady, :impulse).samples<F64>(size, 0)).map(z => z.re)
  kernel = samples(:steady, size_of(shapes.1), 1).map(z => z.re)
  filter = RealFilter<Traced>.new(shapes.0, shapes.1, kernel, shapes.0.map(_ => edge))
  output = as_complex(filter.apply(signal))
  expect keeps_bound(as_complex(signal), as_complex(kernel), output, filter.error_bound())
}

// With a silent signal, all of the error comes from the level.
test "no float type could break the bound of a filter whose level counts in the signal's norm" {
  set_time_limit(120s)
  shapes: (List<Int>, List<Int>) = each(([17], [16]), ([120], [9]), ([2], [130]), ([3, 8], [6, 9]))
  signal = samples(each(Signal.steady, :silence), size_of(shapes.0)).map(z => z.re)
  kernel = samples(:steady, size_of(shapes.1), 1).map(z => z.re)
  (edges, level) = (shapes.0.map(_ => Edge.fill), samples(:steady, 1, 2)[0].re)
  filter = RealFilter<Traced>.new(shapes.0, shapes.1, kernel, edges, level: level)
  counted = as_complex(signal + List.filled(filled_places(shapes.0, shapes.1, edges), level))
  output = as_complex(filter.apply(signal))
  expect keeps_bound(counted, as_complex(kernel), output, filter.error_bound())
}
