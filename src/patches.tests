import /tests/direct { direct_convolution, direct_filter, filled_norm, filled_places }
import /tests/floats { Measured, distance, exact }
import /tests/samples { as_complex, norm, real_noise }
import ./complex { Complex }
import ./edges { Edge, Extension }
import ./patching { Inputs }

fn is_accurate<T: Measured>(patching: Patching) -> Bool {
  (a, b, output) = (patching.inputs.signal, patching.inputs.kernel, patching.output)
  (signal, kernel) = (real_noise<T>(a.rows * a.columns, 1), real_noise<T>(b.rows * b.columns, 2))
  var found = List.filled(output.rows * output.columns, T.from_int(1000))
  Patches.new(patching, Circle<T>.new()).convolve(signal, kernel, edit found)
  (x, y) = (as_complex(signal).map(z => exact(z)), as_complex(kernel).map(z => exact(z)))
  expected = direct_convolution([a.rows, a.columns], x, [b.rows, b.columns], y, [
    output.rows,
    output.columns,
  ])
  allowed = 6.0 * T.unit_roundoff() * norm(x) * norm(y)
  gaps = List.filled_by(found.size, at => distance(Complex.from_real(found[at]), expected[at]))
  found.size == expected.size and gaps.all(gap => gap <= allowed)
}

fn sides(rows: Size, columns: Size) -> Sides { Sides { rows, columns } }

fn line(signal: Size, kernel: Size, patch: Sides) -> Patching {
  inputs = Inputs { signal: sides(1, signal), kernel: sides(1, kernel), is_line: true }
  Patching { inputs, output: inputs.full(), patch }
}

fn image(signal: Sides, kernel: Sides, patch: Sides, is_shared: Bool) -> Patching {
  inputs = Inputs { signal, kernel, is_line: false }
  Patching { inputs, output: inputs.full(), patch, is_shared }
}

type Samples = Int where 1 <= it <= 1200
type Taps = Int where 1 <= it <= 35
type Pixels = Int where 1 <= it <= 45
type Few = Int where 1 <= it <= 4

test "the patches of a line join up" (signal: Samples, kernel: Taps, is_shared: Bool) {
  patching = Patching { ..line(signal, kernel, sides(16, 16)), is_shared }
  expect is_accurate<F64>(patching) and is_accurate<F32>(patching)
}

test "the patches of an image join up" (
  signal: (Pixels, Pixels),
  kernel: (Few, Few),
  is_shared: Bool,
) {
  patching = image(sides(signal.0, signal.1), sides(kernel.0, kernel.1), sides(16, 32), is_shared)
  expect is_accurate<F64>(patching) and is_accurate<F32>(patching)
}

// Each axis has its own edge rule and anchor.
fn filters_accurately<T: Measured>(patching: Patching, edges: [Edge], anchors: [u8]) -> Bool {
  (a, b) = (patching.inputs.signal, patching.inputs.kernel)
  (lengths, taps) = ([Int(a.rows), a.columns], [Int(b.rows), b.columns])
  anchor = List.filled_by(2, axis => Int(anchors[axis]) % taps[axis])
  extensions =
    List.filled_by(2, axis => Extension(edges[axis], lengths[axis], taps[axis], anchor[axis]))
  (signal, kernel) = (real_noise<T>(a.rows * a.columns, 1), real_noise<T>(b.rows * b.columns, 2))
  patches = Patches.new(patching.keeping_size(), Circle<T>.new())
  level = T.from_int(-2)
  var found = List.filled(signal.size, T.from_int(1000))
  border = Border(extensions[Int(patching.inputs.is_line)..], level)
  patches.filter(patches.gains(kernel), signal, border, edit found)
  (x, y) = (signal.map(item => item.precise()), kernel.map(item => item.precise()))
  expected = direct_filter(lengths, x, taps, y, edges, anchor, level.precise())
  copies = F64(extensions[0].most_copies() * extensions[1].most_copies())
  scale = filled_norm(x, level.precise(), filled_places(lengths, taps, edges)) * norm(as_complex(y))
  allowed = 6.0 * T.unit_roundoff() * copies.sqrt() * scale
  List
    .filled_by(found.size, at => found[at].precise().minus(expected[at]).high.abs())
    .all(gap => gap <= allowed)
}

test "a filter's patches extend a line" (
  lengths: (Samples, Taps),
  edges: [Edge; 2],
  anchors: [u8; 2],
  is_shared: Bool,
) {
  patching = Patching { ..line(lengths.0, lengths.1, sides(16, 16)), is_shared }
  expect filters_accurately<F64>(patching, edges, anchors)
  expect filters_accurately<F32>(patching, edges, anchors)
}

test "a filter's patches extend an image" (
  signal: (Pixels, Pixels),
  kernel: (Few, Few),
  edges: [Edge; 2],
  anchors: [u8; 2],
  is_shared: Bool,
) {
  patching =
    image(sides(signal.0, signal.1), sides(kernel.0, 3 * kernel.1), sides(16, 32), is_shared)
  expect filters_accurately<F64>(patching, edges, anchors)
  expect filters_accurately<F32>(patching, edges, anchors)
}

test "a job can have several bands" { expect is_accurate<F64>(line(9000, 3, sides(8, 8))) }

test "patches can be shared among threads" {
  set_time_limit(120s)
  patch = sides(96, 96)
  expect is_accurate<F64>(Patching { ..line(20_000, 3, patch), is_shared: true })
  expect is_accurate<F64>(image(sides(200, 100), sides(2, 2), patch, true))
}
