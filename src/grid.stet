// Transforms an image, or a line that's been folded into a matrix, in two passes through memory.
// The first transforms the columns, n at a time, and puts them on a board with each block
// transposed. The second then has n rows side by side. A line has twiddle factors between the two.
import parallel
import cpu/simd512
import ./board { Board, Cell, Layout }
import ./circle { Circle }
import ./complex { Complex }
import ./direction { Direction }
import ./factors { is_smooth }
import ./kernel { Kernel, cycles_per_row }
import ./lanes { Lanes, Runs, is_narrow, lane_count, store_runs, transpose }
import ./scalar { Scalar }
import ./tables { Phases, fine_row, phases_by }

// A shorter line would leave most of the lanes idle.
const min_line_length = 32

// Real data needs only half of the columns' outputs, and making it needs only half of the columns.
pub type Use = complex | from_real | to_real

pub type Grid<T: Scalar> {
  pub readonly down: Kernel<T>,    // Transforms columns.
  pub readonly across: Kernel<T>,  // Transforms rows.
  pub readonly layout: Layout,
  pub readonly is_line: Bool,
  pub readonly twiddles: List<Phases<T>>,  // For each tile of columns, if it's a line.
}

pub data Sides { rows: Size, columns: Size }

// Returns none for a shape that a grid doesn't suit.
pub fn Grid.for_lengths(lengths: [Int], use: Use, circle: Circle<T>) -> Grid<T>? {
  if not lengths.all(length => is_smooth(length)) { return none }
  match lengths.filter(length => length > 1)[..] {
    [length] if length >= min_line_length =>
      Grid.new(fold(length, use, lane_count<T>()), true, use, circle)
    // A tile of a thin image would be mostly empty, or far larger than the cache.
    [rows, columns] if min(rows, columns) >= max(4, max(rows, columns) / 1024) =>
      Grid.new(Sides { rows, columns }, false, use, circle)
    else => none
  }
}

pub fn Grid.new(
  sides: Sides,
  is_line: Bool,
  use: Use,
  circle: Circle<T>,
  may_share: Bool = true,
) -> Grid<T> {
  n = lane_count<T>()
  kept = sides.kept(use, n)
  size = sides.rows * sides.columns
  Grid {
    down: Kernel.for_length(sides.rows, circle),
    across: Kernel.for_length(sides.columns, circle),
    layout: Layout(kept.rows.ceil_div(n), kept.columns.ceil_div(n), may_share),
    is_line,
    twiddles: phases_by(
      kept.rows,
      if is_line { kept.columns } else { 0 },
      (k, j) => circle.root(k * j % size, size),
      (k, j) => circle.root(k * j % size, size),
    ),
  }
}

// How much of the matrix goes on the board.
fn Sides.kept(self, use: Use, n: Size) -> Sides {
  match use {
    :complex => self
    :from_real => Sides { rows: @rows / 2 + 1, columns: @columns }
    :to_real => Sides { rows: @rows.round_up(2 * n), columns: @columns / 2 + 1 }
  }
}

// Chooses the quickest matrix to fold a line into, which is usually one that fills the lanes.
pub fn fold(length: Size, use: Use, n: Size) -> Sides {
  var choices = List<Sides>()
  for short in reverse 1..=length.isqrt() {
    if short * short * 64 < length and not choices.is_empty() { break }
    if length % short != 0 { continue }
    choices.push(Sides { rows: short, columns: length / short })
    choices.push(Sides { rows: length / short, columns: short })
  }

  choices.min_by(sides => sides.cycles(use, n)) else never
}

// Roughly how long a transform takes.
fn Sides.cycles(self, use: Use, n: Size) -> F64 {
  kept = @kept(use, n)
  (row_tiles, column_tiles) = (kept.rows.ceil_div(n), kept.columns.ceil_div(n))
  downs = if use is :from_real { column_tiles.ceil_div(2) } else { column_tiles }
  acrosses = if use is :to_real { row_tiles.ceil_div(2) } else { row_tiles }
  F64(downs) * tile_cycles(@rows)
    + F64(row_tiles * column_tiles * n) * 10.0
    + F64(acrosses) * tile_cycles(@columns)
}

// A longer tile has to work in a slower cache.
pub fn tile_cycles(length: Size) -> F64 {
  60.0 + F64(length) * (6.0 + cycles_per_row(length) + F64(length).sqrt() / 8.0)
}

pub inline fn Grid.rows(self) -> Size { @down.length }
pub inline fn Grid.columns(self) -> Size { @across.length }
pub fn Grid.size(self) -> Size { @rows() * @columns() }

// Room for a kernel's output, and zeros after it to fill the last block.
pub fn new_tile<T: Scalar, n>(kernel: Kernel<T>) -> List<Lanes<T, n>> {
  List.filled(kernel.length.round_up(n), Lanes<T, n>.zero())
}

// Fills a board by `first_pass`, and makes a list for the result. Only one thread can clear a list,
// so the others get on with the pass meanwhile.
pub inline fn Grid.begin<T, n, Item: Copy + Owned>(
  self,
  edit board: Board<T, n>,
  size: Size,
  zero: Item,
  first_pass: pure fn(edit Board<T, n>),
) -> List<Item> {
  claim result.size == size

  if @layout.is_shared() {
    return parallel.both_complete(() => List.filled(size, zero), () => first_pass(edit board)).0
  }

  first_pass(edit board)
  List.filled(size, zero)
}

pub fn Grid.transform(self, edit items: [Complex<T>], direction: Direction<T>) {
  require items.size == @size()

  if is_narrow<T>() {
    @transform_in<16>(edit items, direction)
  } else {
    @transform_in<8>(edit items, direction)
  }
}

fn Grid.transform_in<T, n>(self, edit items: [Complex<T>], direction: Direction<T>) {
  (rows, columns) = (@rows(), @columns())
  var board = Board<T, n>.new(@layout)
  @transform_columns(edit board, (j, t) => {
    direction.entering(Lanes<T, n>.load(items, j * columns + t * n))
  })

  board.turn()
  if @is_line {
    @write_line(
      edit board,
      edit items,
      1,
      (edit tile, strip, s) => @transform_rows(edit tile, strip, s),
      (edit part, at, s, z, _) => direction.leaving(z)
        .store_before(edit part, at + s * n, at + rows),
    )
  } else {
    strip_size = @layout.rows.start(1) * n * columns
    items.parallel_chunks(strip_size, (start, edit part) => {
      @write_rows(board.strip(start / strip_size), start / strip_size, edit part, direction)
    })
  }
}

// The first pass. `load` takes a row's number and a tile's.
pub inline fn Grid.transform_columns<T, n>(
  self,
  edit board: Board<T, n>,
  load: pure fn(Size, Size) -> Lanes<T, n>,
) {
  board.each_strip((number, edit strip) => @transform_column_strip(edit strip, number, load))
}

simd fn Grid.transform_column_strip<T, n>(
  self,
  edit strip: [Cell<T, n>],
  number: Size,
  load: pure fn(Size, Size) -> Lanes<T, n>,
) {
  simd512.enable()
  var tile = List.filled(@layout.rows.tiles * n, Lanes<T, n>.zero())
  for t in @layout.columns.start(number)..@layout.columns.start(number + 1) {
    @down.run(edit tile, j => load(j, t))
    for s in 0..@layout.rows.tiles {
      rows = tile[s * n..s * n + n]
      @put_block(edit strip, s, t, i => rows[i])
    }
  }
}

// Puts n rows of a transformed tile of columns on the board.
pub inline fn Grid.put_block<T, n>(
  self,
  edit strip: [Cell<T, n>],
  s: Size,
  t: Size,
  row: fn(Int) -> Lanes<T, n>,
) {
  (cell, at) = @layout.in_column_strip(s, t)
  @layout.make_room(edit strip[cell], at)
  edit block = strip[cell][at]
  if not @is_line {
    return transpose(row, (i, z) => { block[i] = z })
  }

  (fine, coarse) = (@twiddles[t].fine_rows<n>(), @twiddles[t].coarse.row<n>(s))
  transpose(
    i => row(i).times_each(fine_row<T, n>(fine, i)).times_each(coarse),
    (i, z) => { block[i] = z },
  )
}

// The second pass, for tile s of a strip of rows.
pub simd fn Grid.transform_rows<T, n>(
  self,
  edit tile: [Lanes<T, n>],
  strip: [Cell<T, n>],
  s: Size,
) {
  simd512.enable()
  layout = @layout
  @across.run(edit tile, j => {
    (cell, block) = layout.in_row_strip(s, j / n)
    strip[cell][block][j % n]
  })
}

// Finishes a strip of an image's rows.
simd fn Grid.write_rows<T, n>(
  self,
  strip: [Cell<T, n>],
  number: Size,
  edit part: [Complex<T>],
  direction: Direction<T>,
) {
  simd512.enable()
  columns = @columns()
  first = @layout.rows.start(number)
  var tile = new_tile<T, n>(@across)
  for s in first..@layout.rows.start(number + 1) {
    @transform_rows(edit tile, strip, s)
    runs = Runs {
      start: (s - first) * n * columns,
      step: columns,
      size: columns,
      first: 0,
      end: min(n, @rows() - s * n),
    }

    store_runs(edit part, runs, k => direction.leaving(tile[k]))
  }
}

// Finishes a line. Output k of a tile of rows goes to run k of the line, where each run is as long
// as a column. `transform` is given every `step`th tile. `put` takes a part of the line, where the
// run starts in it, the tile's number, its output k, and its output k from the end.
pub inline fn Grid.write_line<T, n, Item: Owned>(
  self,
  edit board: Board<T, n>,
  edit line: [Item],
  step: Size,
  transform: pure fn(edit [Lanes<T, n>], [Cell<T, n>], Size),
  put: pure fn(edit [Item], Size, Size, Lanes<T, n>, Lanes<T, n>),
) {
  if not @layout.is_shared() {
    return @write_all_runs(board, edit line, step, transform, put)
  }

  // A thread can only edit one stretch of the line, so the outputs wait on the board.
  board.each_strip((number, edit strip) => @transform_in_place(edit strip, number, step, transform))
  line.parallel_chunks(n * @rows(), (start, edit part) => {
    @write_runs(board, start / @rows(), edit part, step, put)
  })
}

simd fn Grid.write_all_runs<T, n, Item: Owned>(
  self,
  board: Board<T, n>,
  edit line: [Item],
  step: Size,
  transform: pure fn(edit [Lanes<T, n>], [Cell<T, n>], Size),
  put: pure fn(edit [Item], Size, Size, Lanes<T, n>, Lanes<T, n>),
) {
  simd512.enable()
  (rows, columns) = (@rows(), @columns())
  var tile = new_tile<T, n>(@across)
  for s in 0..@layout.rows.tiles by step {
    transform(edit tile, board.strip(0), s)
    for k in 0..line.size.ceil_div(rows) {
      put(edit line, k * rows, s, tile[k], tile[columns - 1 - k])
    }
  }
}

simd fn Grid.transform_in_place<T, n>(
  self,
  edit strip: [Cell<T, n>],
  number: Size,
  step: Size,
  transform: pure fn(edit [Lanes<T, n>], [Cell<T, n>], Size),
) {
  simd512.enable()
  var tile = new_tile<T, n>(@across)
  for s in @layout.rows.start(number)..@layout.rows.start(number + 1) by step {
    transform(edit tile, strip, s)
    for t in 0..tile.size / n {
      place = @output_place(s, t)
      (cell, at) = @layout.in_row_strip(place.0, place.1)
      edit block = strip[cell][at]
      rows = tile[t * n..t * n + n]
      for i in 0..n { block[i] = rows[i] }
    }
  }
}

simd fn Grid.write_runs<T, n, Item: Owned>(
  self,
  board: Board<T, n>,
  first: Size,
  edit part: [Item],
  step: Size,
  put: pure fn(edit [Item], Size, Size, Lanes<T, n>, Lanes<T, n>),
) {
  simd512.enable()
  (rows, last) = (@rows(), @columns() - 1)
  for s in 0..@layout.rows.tiles by step {
    block = @output_block(board, s, first / n)
    for i in 0..part.size.ceil_div(rows) {
      mirror: Size = last - first - i
      put(edit part, i * rows, s, block[i], @output_block(board, s, mirror / n)[mirror % n])
    }
  }
}

// Where block t of the outputs for tile s waits. Real outputs come from two tiles of half the
// length, so their second half goes in the next one.
inline fn Grid.output_place(self, s: Size, t: Size) -> (Size, Size) {
  if t < @layout.columns.tiles { (s, t) } else { (s + 1, t - @layout.columns.tiles) }
}

inline fn Grid.output_block<T, n>(self, board: Board<T, n>, s: Size, t: Size) -> [Lanes<T, n>] {
  place = @output_place(s, t)
  board.by_rows(@layout, place.0, place.1)
}
