// Linear convolution of a real line or image, by the overlap-save method. The signal is cut into
// overlapping patches that are a few times the kernel's size, so a small kernel needs only small
// transforms, which stay in the cache. Two patches, one above the other, go through each complex
// transform, and a *band* is the rows of the output that such a pair gives.
//
// A line is treated as an image that's exactly as wide as a patch. A filter extends its signal as
// it loads each patch, and so never copies it.
import parallel
import cpu/simd512
import ./board { Board, Span }
import ./circle { Circle }
import ./edges { Border }
import ./grid_convolution { Gains }
import ./folding { Sides }
import ./grid { Form, Grid }
import ./lanes { Lanes, is_low_precision, lane_count, loads_ahead }
import ./patching { Patching }
import ./reals { load_extended, load_level, load_reals, nearest_lane, store_reals }
import ./scalar { Scalar }
import ./scaling { split_for }

// Each job has its own board, so there shouldn't be many more jobs than cores.
const max_jobs = 32

pub type Patches<T: Scalar> {
  pub readonly grid: Grid<T>,
  signal_width: Size,
  kernel_width: Size,
  pub readonly output_width: Size,
  overlap: Sides,  // The top and the left of each patch's result, where it wrapped around.
  // Whether the caller's kernel is the larger input, and so is the one that's cut.
  is_swapped: Bool,
}

pub fn Patches.new(patching: Patching, circle: Circle<T>) -> Patches<T> {
  proved require patching.is_usable(lane_count<T>())
  claim never panics

  Patching { inputs, output, patch, is_shared } = patching
  form: Form = if inputs.is_line { :line } else { :image }
  Patches {
    grid: Grid.new(patch, form, :convolution, is_shared, circle),
    signal_width: width_of(patching, inputs.signal),
    kernel_width: width_of(patching, inputs.kernel),
    output_width: width_of(patching, output),
    overlap: inputs.overlap(patch, lane_count<T>()),
    is_swapped: inputs.is_swapped,
  }
}

fn width_of(patching: Patching, sides: Sides) -> Size {
  if patching.inputs.is_line { patching.patch.columns } else { sides.columns }
}

// Loads n items of a row from a column on, with zeros for those that are outside the image. Its
// last row may be short.
inline fn load_row<T: Scalar, n>(items: [T], width: Size, row: Int, column: Int) -> [T; n] {
  at = row * width + column
  items.prefetch(at + loads_ahead * width)
  load_reals<T, n>(items, at, nearest_lane<n>(-column), nearest_lane<n>(width - column))
}

pub fn Patches.convolve(self, signal: [T], kernel: [T], edit output: [T]) {
  (cut, whole) = if @is_swapped { (kernel, signal) } else { (signal, kernel) }
  if is_low_precision<T>() {
    @convolve_in<16>(cut, whole, edit output)
  } else {
    @convolve_in<8>(cut, whole, edit output)
  }
}

fn Patches.convolve_in<T, n>(self, signal: [T], kernel: [T], edit output: [T]) {
  down = @step().rows
  @fill<n>(@gains_in<n>(kernel), edit output, (row, column) => {
    Lanes {
      re: load_row<T, n>(signal, @signal_width, row, column),
      im: load_row<T, n>(signal, @signal_width, row + down, column),
    }
  })
}

pub fn Patches.gains(self, kernel: [T]) -> Gains<T> {
  if is_low_precision<T>() { @gains_in<16>(kernel) } else { @gains_in<8>(kernel) }
}

fn Patches.gains_in<T, n>(self, kernel: [T]) -> Gains<T> {
  Gains.new(@grid, false, split_for(@grid.size()), (row, t) => {
    Lanes { re: load_row<T, n>(kernel, @kernel_width, row, t * n), im: [T.from_int(0); n] }
  })
}

// Fills a filter's output.
pub fn Patches.filter(self, gains: Gains<T>, signal: [T], border: Border<T>, edit output: [T]) {
  if is_low_precision<T>() {
    @filter_in<16>(gains, signal, border, edit output)
  } else {
    @filter_in<8>(gains, signal, border, edit output)
  }
}

fn Patches.filter_in<T, n>(
  self,
  gains: Gains<T>,
  signal: [T],
  border: Border<T>,
  edit output: [T],
) {
  (down, is_paired) = (@step().rows, @is_paired(output.size))
  @fill<n>(gains, edit output, (row, column) => {
    Lanes {
      re: @load_shifted<n>(signal, border, row, column),
      im: if is_paired {
        @load_shifted<n>(signal, border, row + down, column)
      } else {
        [T.from_int(0); n]
      },
    }
  })
}

// Whether an output of this size needs the lower patch of a pair. If not, a filter leaves that
// empty, which tightens its bound.
pub fn Patches.is_paired(self, size: Size) -> Bool { size > @band_size() / 2 }

// Loads n items of a row of an extended signal that's been moved back by the anchor, which is the
// size of the margin after it.
inline fn Patches.load_shifted<T, n>(
  self,
  signal: [T],
  border: Border<T>,
  row: Int,
  column: Int,
) -> [T; n] {
  (width, position) = (@signal_width, column + border.columns.after)
  if @grid.is_line {
    signal.prefetch((row + loads_ahead) * width + position)
    return load_extended<T, n>(signal, border, row * width + position)
  }

  rows = border.outer[0]
  match rows.source(row + rows.after) {
    :item(source) => {
      signal.prefetch((source + loads_ahead) * width + position)
      load_extended<T, n>(signal.chunk(source, width), border, position)
    }
    :level => load_level<T, n>(border, position)
    :zero => [T.from_int(0); n]
  }
}

// `load` gives n items of a row of each patch in a pair, from the upper one's row and column.
fn Patches.fill<T, n>(
  self,
  gains: Gains<T>,
  edit output: [T],
  load: pure fn(Int, Int) -> Lanes<T, n>,
) {
  band_size = @band_size()
  bands = output.size.ceil_div(band_size)
  per_job = if @grid.is_shared { bands } else { bands.ceil_div(max_jobs) }
  output.parallel_chunks(per_job * band_size, (start, edit part) => {
    @fill_bands<n>(gains, start / @output_width, edit part, load)
  })
}

// How far apart the patches are.
pub inline fn Patches.step(self) -> Sides {
  Sides { rows: @grid.rows() - @overlap.rows, columns: @grid.columns() - @overlap.columns }
}

fn Patches.band_size(self) -> Size { 2 * @step().rows * @output_width }

// Fills a part of the output that starts with a band, at this row.
fn Patches.fill_bands<T, n>(
  self,
  gains: Gains<T>,
  first_row: Size,
  edit part: [T],
  load: pure fn(Int, Int) -> Lanes<T, n>,
) {
  step = @step()
  var board = Board<T, n>.new(@grid)
  for number in 0..part.size.ceil_div(@band_size()) {
    edit band = part.chunk_up_to(number, @band_size())
    top = first_row + 2 * number * step.rows - @overlap.rows
    for column in 0..@output_width by step.columns {
      left = column - @overlap.columns
      gains.convolve(
        @grid,
        edit board,
        Span { first: @overlap.rows, end: @grid.rows() },
        (row, t) => load(top + row, left + t * n),
      )

      band.edit_split(min(band.size, @band_size() / 2), (edit upper, edit lower) => {
        @write_band(board, column, edit upper, edit lower)
      })
    }
  }
}

// Copies a pair's results to the two halves of its band, from a column on. The lower half may be
// short or empty.
fn Patches.write_band<T, n>(
  self,
  board: Board<T, n>,
  column: Size,
  edit upper: [T],
  edit lower: [T],
) {
  if not @grid.is_shared { return @write_rows(board, 0, column, edit upper, edit lower) }

  size = n * @output_width
  pairs = lower.size.ceil_div(size)
  parallel.each_index(pairs, k => {
    @write_rows(
      board,
      k * n,
      column,
      edit upper.chunk_up_to(k, size),
      edit lower.chunk_up_to(k, size),
    )
  })

  upper[min(pairs * size, upper.size)..].parallel_chunks(size, (start, edit rows) => {
    var nothing = List<T>()
    @write_rows(board, pairs * n + start / @output_width, column, edit rows, edit nothing)
  })
}

simd fn Patches.write_rows<T, n>(
  self,
  board: Board<T, n>,
  first: Size,
  column: Size,
  edit upper: [T],
  edit lower: [T],
) {
  simd512.enable()
  (width, top, margin) = (@output_width, @overlap.rows + first, @overlap.columns / n)
  end = min(column + @step().columns, width)
  rows = Span { first: top, end: top + upper.size.ceil_div(width) }
  tiles = Span { first: margin, end: margin + (end - column).ceil_div(n) }
  ahead = if @grid.is_shared { 4 * n } else { 2 * width }
  board.each_row(@grid, rows, tiles, (row, t, z) => {
    start = (row - top) * width
    at = start + column + (t - margin) * n
    upper.prefetch(at + ahead)
    lower.prefetch(at + ahead)
    store_reals(z.re, edit upper, at, min(start + end, upper.size))
    store_reals(z.conjugate().im, edit lower, at, min(start + end, lower.size))
  })
}
