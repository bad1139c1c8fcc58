// Checks every item of some large filtered signals. test/filters.sh builds and runs this.
import fourier { Edge, RealConvolution, RealFilter }
import /tests/samples { real_norm }

data Failed { what: Text }

fn check(what: Str, found: [F64], expected: [F64], allowed: F64) {
  if found.size != expected.size { fail Failed { what: "the size of {what}" } }
  for at, x in found {
    if not ((x - expected[at]).abs() <= allowed) { fail Failed { what: "item {at} of {what}" } }
  }

  Console.print("{what}: within {allowed}")
}

// Under each rule, how many of 31 taps meet item 0 of 2,048, for each output.
fn taps_on_first(edge: Edge) -> List<F64> {
  List.filled_by(2048, i => {
    own = Int(i <= 15)
    F64(match edge {
      :zero | :fill => own
      :nearest => max(16 - i, 0)
      :mirror => own + Int(i <= 14)
      :wrap => own + Int(i >= 2048 - 15)
    })
  })
}

// One corner of one channel is lit, so each output counts the copies of it that the kernel covers.
fn check_lit_corner(edge: Edge, channels: Size) {
  (lengths, taps) = ([2048, 2048, channels], [31, 31, 1])
  (axes, lit, counts) = (if channels == 1 { 2 } else { 3 }, channels / 2, taps_on_first(edge))
  var image = List.filled(2048 * 2048 * channels, 0.0)
  var expected = copy image
  image[lit] = 1.0
  for at in 0..2048 * 2048 {
    expected[at * channels + lit] = counts[at / 2048] * counts[at % 2048]
  }

  (edges, ones) = (List.filled(axes, edge), List.filled(31 * 31, 1.0))
  what = "a lit corner of {lengths} under {edge}"
  filter = RealFilter<F64>.new(lengths[..axes], taps[..axes], ones, edges)
  check_filter(what, filter, image, ones, expected)

  in_f32 = RealFilter<F32>.new(lengths[..axes], taps[..axes], ones.map(x => F32(x)), edges)
  output = in_f32.apply(image.map(x => F32(x))).map(x => F64(x))
  check(
    "{what} in F32",
    output,
    expected,
    in_f32.error_bound() * real_norm(image) * real_norm(ones),
  )
}

// A camera reads 100 in the dark, and one corner of one channel is bright.
fn check_dark_field(channels: Size) {
  (lengths, taps) = ([2048, 2048, channels], [31, 31, 1])
  (axes, lit, counts) = (if channels == 1 { 2 } else { 3 }, channels / 2, taps_on_first(:fill))
  var image = List.filled(2048 * 2048 * channels, 100.0)
  var expected = copy image
  image[lit] = 1061.0
  for at in 0..2048 * 2048 {
    expected[at * channels + lit] += counts[at / 2048] * counts[at % 2048]
  }

  // These limits are far tighter than the bound, which is relative to the whole image's norm.
  (edges, mean) = (List.filled(axes, Edge.fill), List.filled(31 * 31, 1.0 / 961.0))
  what = "a dark field of {lengths} under fill"
  filter = RealFilter<F64>.new(lengths[..axes], taps[..axes], mean, edges, level: 100.0)
  check(what, filter.apply(image), expected, 1e-12)

  in_f32 =
    RealFilter<F32>.new(lengths[..axes], taps[..axes], mean.map(x => F32(x)), edges, level: 100.0)
  output = in_f32.apply(image.map(x => F32(x))).map(x => F64(x))
  check("{what} in F32", output, expected, 1e-3)
}

fn check_filter(what: Str, filter: RealFilter<F64>, signal: [F64], kernel: [F64], expected: [F64]) {
  check(
    what,
    filter.apply(signal),
    expected,
    filter.error_bound() * real_norm(signal) * real_norm(kernel),
  )
}

// Each output counts the rows of ones that a column of 1,001 ones covers.
fn check_one_column() {
  (lengths, taps, ones) = ([4096, 4096], [1001, 1], List.filled(4096 * 4096, 1.0))
  check(
    "a convolution by one column",
    RealConvolution<F64>.linear(lengths, taps).apply(ones, ones[..1001]),
    List.filled_by(5096 * 4096, at => F64(min(min(at / 4096 + 1, 1001), 5096 - at / 4096))),
    1e-10,
  )

  check(
    "a filter of one column",
    RealFilter<F64>.new(lengths, taps, ones[..1001], [:zero, :zero]).apply(ones),
    List.filled_by(ones.size, at => F64(min(min(at / 4096 + 501, 1001), 4596 - at / 4096))),
    1e-10,
  )
}

fn check_thin() {
  ones = List.filled(2_000_000 * 8, 1.0)
  check(
    "a long, thin signal under zero",
    RealFilter<F64>.new([2_000_000, 8], [301, 3], ones[..903], [:zero, :zero]).apply(ones),
    List.filled_by(ones.size, at => {
      (row, column) = (at / 8, at % 8)
      F64(min(min(row + 151, 301), 2_000_150 - row) * if column is 0 | 7 { 2 } else { 3 })
    }),
    1e-10,
  )

  size = 91_055 * 6
  check(
    "one under nearest",
    RealFilter<F64>.new([91_055, 6], [173, 6], ones[..1038], [:nearest, :nearest])
      .apply(ones[..size]),
    List.filled(size, 1038.0),
    1e-10,
  )
}

fn main() {
  table: List<(Edge, List<F64>)> = [
    (:zero, [1, 1, 1, 0, 0]),
    (:nearest, [256, 240, 1, 0, 0]),
    (:mirror, [4, 4, 1, 0, 0]),
    (:wrap, [1, 1, 1, 0, 1]),
  ]

  for (edge, values) in table {
    counts = taps_on_first(edge)
    places = [(0, 0), (0, 1), (15, 15), (16, 16), (2047, 2047)]
    if places.map(((i, j)) => counts[i] * counts[j]) != values {
      fail Failed { what: "the expected values under {edge}" }
    }

    check_lit_corner(edge, 1)
    check_lit_corner(edge, 3)
  }

  check_dark_field(1)
  check_dark_field(3)
  check_one_column()
  check_thin()

  ones = List.filled(64 * 512 * 512, 1.0)
  check_filter(
    "a causal filter of stereo sound",
    RealFilter<F64>.new([2_880_000, 2], [101, 1], ones[..101], [:zero, :zero], anchor: [0, 0]),
    List.filled_by(2 * 2_880_000, at => F64(1 + at % 2)),
    ones[..101],
    List.filled_by(2 * 2_880_000, at => F64((1 + at % 2) * min(at / 2 + 1, 101))),
  )

  check_filter(
    "a mirrored stack",
    RealFilter<F64>.new([64, 512, 512], [9, 15, 15], ones[..2025], [:mirror, :mirror, :mirror]),
    ones,
    ones[..2025],
    List.filled(ones.size, 2025.0),
  )
}
