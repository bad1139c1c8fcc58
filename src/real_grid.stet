// Real transforms on a grid, for even and odd lengths alike. Two real lines are transformed at
// once, as the real and imaginary parts of one. Each has a spectrum that's its own mirror image,
// which tells them apart, and leaves only half as many lines for the other pass.
import parallel
import cpu/simd512
import ./circle { Circle }
import ./complex { Complex }
import ./grid { Grid, new_tile }
import ./lanes { Lanes, Runs, is_low_precision, lane_count, loads_ahead, store_runs, transpose }
import ./mirrors { Kept, averaged_lanes, averaged_with_itself }
import ./reals { load_reals, nearest_lane, store_reals }
import ./scalar { Scalar, ratio }
import ./shape { Shape }
import ./sheet { Sheet }

pub type RealGrid<T: Scalar> {
  pub readonly from_real: Grid<T>,
  pub readonly to_real: Grid<T>,
  kept: Kept,
  half: T,
}

// Returns none for a shape that a grid doesn't suit.
pub fn RealGrid.for_shape(shape: Shape, circle: Circle<T>) -> RealGrid<T>? {
  proved require shape.has_plan()
  claim never panics

  // A short line's whole spectrum is quicker to get from a complex transform.
  (kept, n) = (Kept.for_shape(shape), lane_count<T>())
  if kept is :whole and shape.long_axes().size == 1 and shape.size <= 2 * n * n { return none }
  RealGrid.new(
    try Grid.for_lengths(shape.lengths, :from_real, circle),
    try Grid.for_lengths(shape.lengths, :to_real, circle),
    kept,
  )
}

fn RealGrid.new(take from_real: Grid<T>, take to_real: Grid<T>, kept: Kept) -> RealGrid<T> {
  RealGrid { half: ratio<T>(1, 2), from_real, to_real, kept }
}

// `size` is the spectrum's.
pub fn RealGrid.forward(self, signal: [T], size: Size) -> List<Complex<T>> {
  claim result.size == size

  if is_low_precision<T>() { @forward_in<16>(signal, size) } else { @forward_in<8>(signal, size) }
}

fn RealGrid.forward_in<T, n>(self, signal: [T], size: Size) -> List<Complex<T>> {
  claim result.size == size

  grid = @from_real
  (rows, columns, is_shared, half) = (grid.rows(), grid.columns(), grid.is_shared, @half)
  (sheet, empty) = grid.begin(size, Complex<T>.zero(), () => {
    grid.transform_columns((j, t) => {
      (at, left) = (j * columns + 2 * t * n, columns - 2 * t * n)
      if is_shared {
        signal.prefetch(at + loads_ahead * columns)
        signal.prefetch(at + loads_ahead * columns + n)
      }

      // Separating the two lines doubles them, so they're halved first, and can't overflow there.
      Lanes {
        re: load_reals<T, n>(signal, at, 0, nearest_lane<n>(left)),
        im: load_reals<T, n>(signal, at + n, 0, nearest_lane<n>(left - n)),
      }.scaled(half)
    })
  })

  var spectrum = empty
  if grid.is_line {
    grid.write_line<n, Complex<T>>(
      edit spectrum,
      1,
      (edit tile, s) => @transform_rows(edit tile, sheet, s),
      (edit part, at, s, z, mirrored) => put_both_halves(edit part, at, rows, s * n, z, mirrored),
    )
  } else {
    spectrum.edit_split((rows / 2 + 1) * @kept.width(columns), (edit lower, edit upper) => {
      @write_halves(sheet, 0, grid.row_tiling.strips(), edit lower, edit upper)
    })
  }

  @each_real_frequency(at => { spectrum[at].im = T.from_int(0) })
  spectrum
}

// Visits the items of the spectrum that are their own mirror images.
inline fn RealGrid.each_real_frequency(self, visit: fn(Int)) {
  grid = @from_real
  (rows, columns) = if grid.is_line { (1, grid.size()) } else { (grid.rows(), grid.columns()) }
  for row in 0..2 - rows % 2 {
    start = row * (rows / 2) * @kept.width(columns)
    visit(start)
    if columns % 2 == 0 { visit(start + columns / 2) }
  }
}

// Each tile of the sheet has the spectra of two tiles of real columns. This separates their outputs
// for tile s of the rows, and transforms that.
simd fn RealGrid.transform_rows<T, n>(self, edit tile: [Lanes<T, n>], sheet: Sheet<T, n>, s: Size) {
  simd512.enable()
  grid = @from_real
  (rows, first) = (grid.rows(), s * n)
  for pair in 0..grid.column_tiling.tiles {
    grid.look_ahead(sheet, grid.tile_map, pair, first)
    grid.look_ahead(sheet, grid.tile_map, pair, rows - first - (n - 1))
    spectra = grid.tile_map.tile(sheet, pair)
    outputs = spectra[first..first + n]

    // Output k's mirror image is output `rows - k`, but output 0 is its own.
    own = spectra[if s == 0 { 0 } else { rows - first }..][..1]
    mirrors = spectra[rows - first - (n - 1)..][..n - 1]
    grid.place_block(edit tile, s, 2 * pair, i => {
      outputs[i].first_real(if i == 0 { own[0] } else { mirrors[n - 1 - i] })
    })

    if (2 * pair + 1) * n >= grid.columns() { break }
    grid.place_block(edit tile, s, 2 * pair + 1, i => {
      outputs[i].second_real(if i == 0 { own[0] } else { mirrors[n - 1 - i] })
    })
  }

  grid.across.run(edit tile)
}

// Stores part of a run of a line's spectrum, from `first` up, and its mirror image from the run's
// end down.
inline fn put_both_halves<T: Scalar, n>(
  edit part: [Complex<T>],
  start: Size,
  run_size: Size,
  first: Size,
  z: Lanes<T, n>,
  mirrored: Lanes<T, n>,
) {
  top = start + run_size - first
  if first + n <= run_size and start + run_size < part.size {
    z.store(edit part, start + first)
    mirrored.reversed().conjugate().store(edit part, top - (n - 1))
    return
  }

  lanes = min(n, run_size - first)
  for lane in 0..min(lanes, part.size - start - first) { part[start + first + lane] = z.at(lane) }
  for lane in max(0, top + 1 - part.size)..lanes {
    part[top - lane] = mirrored.at(lane).conjugate()
  }
}

// Finishes the strips of an image from `first` up to `end`. Each transformed row k gives row k of
// the spectrum, which is in `lower`, and row -k, which is in `upper`. A parallel loop can't hand
// out one list forward and the other backward, so this splits them in two until one strip is left.
fn RealGrid.write_halves<T, n>(
  self,
  sheet: Sheet<T, n>,
  first: Size,
  end: Size,
  edit lower: [Complex<T>],
  edit upper: [Complex<T>],
) {
  decreases end - first

  if end - first <= 1 { return @write_strip(sheet, first, edit lower, edit upper) }

  grid = @from_real
  middle = (first + end) / 2
  (top, cut) = (grid.row_tiling.start(first) * n, grid.row_tiling.start(middle) * n)
  width = @kept.width(grid.columns())
  lower.edit_split((cut - top) * width, (edit early, edit late) => {
    upper.edit_split(
      upper.size - (cut - max(top, 1)) * width,
      (edit late_upper, edit early_upper) => {
        _ = parallel.both_complete(
          () => @write_halves(sheet, first, middle, edit early, edit early_upper),
          () => @write_halves(sheet, middle, end, edit late, edit late_upper),
        )
      },
    )
  })
}

simd fn RealGrid.write_strip<T, n>(
  self,
  sheet: Sheet<T, n>,
  number: Size,
  edit lower: [Complex<T>],
  edit upper: [Complex<T>],
) {
  simd512.enable()
  grid = @from_real
  (rows, columns) = (grid.rows(), grid.columns())
  width = @kept.width(columns)
  top = grid.row_tiling.start(number) * n
  var tile = new_tile<T, n>(grid.across)
  for s in grid.row_tiling.start(number)..grid.row_tiling.start(number + 1) {
    @transform_rows(edit tile, sheet, s)
    k = s * n
    runs = Runs {
      start: (k - top) * width,
      step: width,
      size: width,
      first: 0,
      end: min(n, rows / 2 + 1 - k),
    }

    store_runs(edit lower, runs, column => tile[column])

    // Rows 0 and rows/2 are their own mirror images.
    mirrored_runs = Runs {
      start: upper.size - (k + 1 - max(top, 1)) * width,
      step: -width,
      size: width,
      first: Int(k == 0),
      end: min(n, (rows + 1) / 2 - k),
    }

    store_runs(edit upper, mirrored_runs, column => {
      tile[if column == 0 { 0 } else { columns - column }].conjugate()
    })
  }
}

// `size` is the signal's. A real signal is its own conjugate, so it's the forward transform of its
// spectrum's conjugate, scaled.
pub fn RealGrid.inverse(self, spectrum: [Complex<T>], size: Size, divisor: Size) -> List<T> {
  claim result.size == size

  scale = ratio<T>(1, divisor)
  if is_low_precision<T>() {
    @inverse_in<16>(spectrum, size, scale)
  } else {
    @inverse_in<8>(spectrum, size, scale)
  }
}

fn RealGrid.inverse_in<T, n>(self, spectrum: [Complex<T>], size: Size, scale: T) -> List<T> {
  claim result.size == size

  grid = @to_real
  (rows, columns) = (grid.rows(), grid.columns())
  (sheet, empty) = grid.begin(size, T.from_int(0), () => {
    match @kept {
      :half if grid.is_line => grid.transform_columns((j, t) => {
        line_row<T, n>(spectrum, size, j * columns + t * n, columns)
      })
      :half => grid.transform_columns((j, t) => @image_row<n>(spectrum, j, t * n))
      :whole => grid.transform_columns((j, t) => @whole_row<n>(spectrum, j, t * n))
    }
  })

  var signal = empty
  if grid.is_line {
    grid.write_line<n, T>(
      edit signal,
      2,
      (edit tile, s) => @transform_real_rows(edit tile, sheet, s),
      (edit part, at, s, z, _) => {
        scaled = z.scaled(scale)
        store_reals(scaled.re, edit part, at + s * n, at + rows)
        store_reals(scaled.im, edit part, at + s * n + n, at + rows)
      },
    )
  } else {
    strip_size = grid.row_tiling.start(1) * n * columns
    signal.parallel_chunks(strip_size, (start, edit part) => {
      @write_real_rows(sheet, start / strip_size, scale, edit part)
    })
  }

  signal
}

// The conjugates of the items from `at` on, in the full spectrum of a line of this size. Any part
// that no real signal could have is left out.
inline fn line_row<T: Scalar, n>(
  spectrum: [Complex<T>],
  size: Size,
  at: Size,
  step: Size,
) -> Lanes<T, n> {
  if 0 < at and 2 * (at + n - 1) < size { return Lanes<T, n>.load(spectrum, at, step).conjugate() }
  if size < 2 * at and at + n <= size {
    return Lanes<T, n>.load(spectrum, size - at - (n - 1), -step).reversed()
  }

  var lanes = Lanes<T, n>.zero()
  for k in at..min(at + n, size) {
    z = if 2 * k > size { spectrum[size - k] } else { spectrum[k].conjugate() }
    lanes.re[k - at] = z.re
    if k > 0 and 2 * k != size { lanes.im[k - at] = z.im }
  }

  lanes
}

// The same for row j of an image's spectrum, from a column on.
inline fn RealGrid.image_row<T, n>(
  self,
  spectrum: [Complex<T>],
  j: Size,
  column: Size,
) -> Lanes<T, n> {
  (rows, columns) = (@to_real.rows(), @to_real.columns())
  width = columns / 2 + 1
  z = Lanes<T, n>.load(spectrum, j * width + column, width).conjugate()
  if 0 < column and 2 * (column + n - 1) < columns { return z }

  // Only columns 0 and columns/2 have their mirror images among those that are kept.
  opposite = if j == 0 { 0 } else { rows - j }
  images = Lanes<T, n>.load(spectrum, opposite * width + column, -width)
  first = i32(if column == 0 { 0 } else { -1 })
  last = i32(if columns % 2 == 0 { min(columns / 2 - column, n) } else { -1 })
  z.with_lanes((first, last), averaged_lanes(z, images, opposite == j, @half))
}

// The same for a whole spectrum, in which each item is averaged with its mirror image.
inline fn RealGrid.whole_row<T, n>(
  self,
  spectrum: [Complex<T>],
  j: Size,
  column: Size,
) -> Lanes<T, n> {
  (rows, columns) = (@to_real.rows(), @to_real.columns())
  (at, opposite) = (j * columns + column, if j == 0 { 0 } else { rows - j })

  // The mirror images run down from here, except that column 0's is in column 0.
  top = (if @to_real.is_line { rows - j } else { opposite + 1 }) * columns - column
  var mirrors = if top >= n - 1 {
    Lanes<T, n>.load(spectrum, top - (n - 1), -columns).reversed()
  } else {
    Lanes<T, n>.filled_by(k => spectrum.get(top - k) else Complex.zero())
  }

  if column == 0 { mirrors = mirrors.with_lane(0, spectrum[opposite * columns]) }
  z = Lanes<T, n>.load(spectrum, at, columns)
  var means = averaged_lanes(z.conjugate(), mirrors, false, @half)

  // An item may be its own image in column 0, or where the items and their images cross. That's
  // rare, so it's quicker to mend those lanes afterwards.
  if column == 0 and opposite == j { means = means.with_lane(0, averaged_with_itself(z.at(0))) }
  lane = (top - at) / 2
  if at + lane == top - lane and 0 <= lane < n and column + lane > 0 {
    means = means.with_lane(lane, averaged_with_itself(spectrum[at + lane]))
  }

  means
}

// Transforms tiles s and s + 1 of the rows, whose results are the real and the imaginary parts.
simd fn RealGrid.transform_real_rows<T, n>(
  self,
  edit tile: [Lanes<T, n>],
  sheet: Sheet<T, n>,
  s: Size,
) {
  simd512.enable()
  grid = @to_real
  (columns, places) = (grid.columns(), grid.across.places[..])
  var blocks = [[Lanes<T, n>.zero(); n]; 2]
  for t in 0..grid.column_tiling.tiles {
    for half in 0..2 {
      grid.look_ahead(sheet, grid.tile_map, t, (s + half) * n)
      rows = grid.tile_map.tile(sheet, t)[(s + half) * n..][..n]
      grid.turn_block(s + half, t, i => rows[i], (i, z) => { blocks[half][i] = z })
    }

    // Column -j is the conjugate of column j, which may be the same one.
    for i in 0..min(n, columns / 2 + 1 - t * n) {
      (j, first, second) = (t * n + i, blocks[0][i], blocks[1][i])
      if j > 0 {
        tile[places[columns - j]] = first.minus_i(second).conjugate()
      }

      tile[places[j]] = first.plus_i(second)
    }
  }

  grid.across.run(edit tile)
}

simd fn RealGrid.write_real_rows<T, n>(
  self,
  sheet: Sheet<T, n>,
  number: Size,
  take scale: T,
  edit part: [T],
) {
  simd512.enable()
  grid = @to_real
  (columns, first) = (grid.columns(), grid.row_tiling.start(number))
  var tile = new_tile<T, n>(grid.across)
  for s in first..grid.row_tiling.start(number + 1) by 2 {
    @transform_real_rows(edit tile, sheet, s)
    (start, height) = ((s - first) * n * columns, min(2 * n, grid.rows() - s * n))
    for t in 0..columns / n {
      for lane in 0..height { part.prefetch(start + lane * columns + (t + 2) * n) }
      outputs = tile[t * n..t * n + n]
      transpose(
        i => outputs[i].scaled(scale),
        (lane, z) => {
          at = start + lane * columns + t * n
          if lane < height { store_reals(z.re, edit part, at, at + n) }
          if lane + n < height {
            store_reals(z.im, edit part, at + n * columns, at + n * columns + n)
          }
        },
      )
    }

    for column in columns / n * n..columns {
      z = tile[column].scaled(scale)
      for lane in 0..height {
        part[start + lane * columns + column] = if lane < n { z.re[lane] } else { z.im[lane - n] }
      }
    }
  }
}
