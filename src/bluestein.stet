// Bluestein's algorithm, for a length that has no small factors. Since 2jk = j² + k² - (k - j)², a
// transform is a convolution with a chirp, and that can be padded to a length that's fast.
import parallel
import cpu/simd512
import ./board { Board, Span }
import ./circle { Circle }
import ./complex { Complex }
import ./direction { Direction }
import ./divisors { max_radix }
import ./factors { fast_length }
import ./grid_convolution { Gains }
import ./grid { Grid }
import ./network { max_length }
import ./lanes { Lanes, is_low_precision, lane_count }
import ./scalar { Scalar }
import ./shape { max_axis }
import ./tables { Table }

pub type Bluestein<T: Scalar> {
  pub readonly length: Size,
  width: Size,
  pub readonly grid: Grid<T>,  // For the padded length.
  chirp: Chirp<T>,
  pub readonly gains: Gains<T>,  // The spectrum of the chirp's conjugate.
}

// The data is made of blocks of this size, which have whole lines.
pub spec fn Bluestein.block_size(self) -> Int { @length * @width }

// exp(-πi k²/length) for each item k of a grid, as a product of three factors.
type Chirp<T: Scalar> {
  rows: Table<T>,
  tiles: Table<T>,
  // For the first lane of each row of each tile, a block at a time.
  starts: List<Complex<T>>,
  tile_count: Size,
}

// For an axis whose neighbors are `width` items apart.
pub fn Bluestein.new(length: Size, width: Size, circle: Circle<T>) -> Bluestein<T> {
  proved require max_radix < length <= max_axis
  claim never panics
  claim result.length == length and result.block_size() == length * width

  Bluestein.on_grid(
    length,
    width,
    Grid.for_line(fast_length(2 * length - 1), :convolution, circle),
    circle,
  )
}

fn Bluestein.on_grid(
  length: Size,
  width: Size,
  take grid: Grid<T>,
  circle: Circle<T>,
) -> Bluestein<T> {
  require grid.size() >= 2 * length - 1
  proved require 1 <= length <= max_axis and grid.is_line and grid.use is :convolution
  claim never panics

  Bluestein {
    length,
    width,
    chirp: Chirp.new(length, grid.columns(), circle),
    gains: if is_low_precision<T>() {
      chirp_gains<T, 16>(length, grid, circle)
    } else {
      chirp_gains<T, 8>(length, grid, circle)
    },
    grid,
  }
}

// Returns exp(-πi phase/length). The phase is reduced exactly, since as an angle it would lose most
// of its digits.
fn half_turns<T: Scalar>(phase: i128, length: Size, circle: Circle<T>) -> Complex<T> {
  proved require phase >= 0 and 1 <= length <= max_axis
  claim never panics

  circle.root(Size(phase % (2 * length)), 2 * length)
}

fn square(k: Size) -> i128 {
  claim never panics
  claim result >= 0

  proof product_grows(k, 1 << 56, k, 1 << 56)
  i128(k) * k
}

// If item k is in a row that starts at a, and a lane of a tile that starts at b, then k² = (a + b)²
// + 2a × lane + (2b + lane) × lane.
fn Chirp.new(length: Size, columns: Size, circle: Circle<T>) -> Chirp<T> {
  proved require 1 <= length <= max_axis and 1 <= columns <= max_length
  claim never panics

  n = lane_count<T>()
  (rows, tile_count) = (length.ceil_div(columns), columns.ceil_div(n))
  Chirp {
    rows: Table.filled_by(
      rows,
      (row, lane) => half_turns(2 * row * columns * lane, length, circle),
    ),
    tiles: Table.filled_by(tile_count, (t, lane) => {
      half_turns((2 * t * n + lane) * lane, length, circle)
    }),
    starts: parallel.filled_by(rows.round_up(n) * tile_count, at => {
      (row, t) = (at / n / tile_count * n + at % n, at / n % tile_count)
      half_turns(square(row * columns + t * n), length, circle)
    }),
    tile_count,
  }
}

inline fn Chirp.applied<T, n>(self, row: Size, t: Size, z: Lanes<T, n>) -> Lanes<T, n> {
  z.times_each(@rows.row<n>(row)).times_each(@tiles.row<n>(t)).times(@starts[@start<n>(row, t)])
}

inline fn Chirp.start<T, n>(self, row: Size, t: Size) -> Size {
  (row / n * @tile_count + t) * n + row % n
}

// Transforms a line that has the chirp's conjugate at k and at -k. Each of these roots is worked
// out by itself, since their errors count for more than the signal's.
fn chirp_gains<T: Scalar, n>(length: Size, grid: Grid<T>, circle: Circle<T>) -> Gains<T> {
  proved require 1 <= length <= max_axis and grid.is_for(:convolution, n)
  claim never panics

  // The chirp at length - k is the one at k, negated if the length is odd.
  half = parallel.filled_by(length / 2 + 1, k => half_turns(square(k), length, circle).conjugate())
  (size, columns) = (grid.size(), grid.columns())
  Gains.new(grid, true, 1, (row, t) => {
    Lanes<T, n>.filled_by(lane => {
      at = row * columns + t * n + lane
      k = min(at, size - at)
      if k < 0 or k >= length { return Complex.zero() }
      if k < half.size { return half[k] }
      if length % 2 == 0 { half[length - k] } else { half[length - k].times_i().times_i() }
    })
  })
}

// Transforms each line of the axis.
pub fn Bluestein.run(self, edit items: [Complex<T>], direction: Direction<T>) {
  if is_low_precision<T>() {
    @run_in<16>(edit items, direction)
  } else {
    @run_in<8>(edit items, direction)
  }
}

fn Bluestein.run_in<T, n>(self, edit items: [Complex<T>], direction: Direction<T>) {
  var board = Board<T, n>.new(@grid)
  var lines = List.filled(if @width == 1 { 0 } else { min(n, @width) * @length }, Complex<T>.zero())
  for number in 0..items.size / (@length * @width) {
    edit block = items.chunk(number, @length * @width)
    if @width == 1 {
      @run_line(edit block, edit board, direction)
      continue
    }

    // Neighboring lines are copied together, since their items share the cache's lines.
    for first in 0..@width by n {
      count = min(n, @width - first)
      for k in 0..@length {
        for i, z in block[k * @width + first..][..count] { lines[i * @length + k] = z }
      }

      for i in 0..count {
        @run_line(edit lines.chunk(i, @length), edit board, direction)
      }

      for k in 0..@length {
        for i in 0..count { block[k * @width + first + i] = lines[i * @length + k] }
      }
    }
  }
}

fn Bluestein.run_line<T, n>(
  self,
  edit line: [Complex<T>],
  edit board: Board<T, n>,
  direction: Direction<T>,
) {
  columns = @grid.columns()
  @gains.convolve(
    @grid,
    edit board,
    Span { first: 0, end: @length.ceil_div(columns) },
    (row, t) => {
      at = row * columns + t * n
      if at >= line.size { return Lanes<T, n>.zero() }
      @chirp.starts.prefetch(@chirp.start<n>(row + n, t))
      @chirp.applied(row, t, direction.entering(Lanes<T, n>.load(line, at, columns)))
    },
  )

  // A short line isn't worth sharing.
  part_size = if @grid.is_shared { n * columns } else { line.size }
  line.parallel_chunks(part_size, (start, edit part) => {
    @write_rows(board, start / columns, edit part, direction)
  })
}

simd fn Bluestein.write_rows<T, n>(
  self,
  board: Board<T, n>,
  first: Size,
  edit part: [Complex<T>],
  direction: Direction<T>,
) {
  simd512.enable()
  columns = @grid.columns()
  rows = Span { first, end: first + part.size.ceil_div(columns) }
  board.each_row(@grid, rows, Span { first: 0, end: @chirp.tile_count }, (row, t, z) => {
    start = (row - first) * columns
    @chirp.starts.prefetch(@chirp.start<n>(row, t + 4))
    part.prefetch(start + (t + 2) * n)
    part.prefetch(start + (t + 2) * n + n / 2)
    direction.leaving(@chirp.applied(row, t, z.conjugate()))
      .store_before(edit part, start + t * n, min(start + columns, part.size))
  })
}
