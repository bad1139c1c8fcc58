// Working space for a matrix, which threads can edit either by its columns or by its rows.
//
// With n lanes, a *tile* is n whole columns or n whole rows, and a *block* is where two tiles
// cross. A *strip* is the neighboring tiles that one job does, and a *cell* is where two strips
// cross. Each cell is a list of its own, so handing the cells out the other way moves none of their
// data.
import ./lanes { Lanes }
import ./scalar { Scalar }

// A matrix with fewer blocks than this is done on one thread.
const min_shared_blocks = 128

// About how many strips a larger one has each way.
const wanted_strips = 16

type Count = Int where 0 <= it <= 1 << 28
type Shift = Int where 0 <= it <= 28

// How one side's tiles are grouped. Each strip but the last has 2^shift of them.
pub data Tiling { tiles: Count, shift: Shift }

// A strip has an even number of tiles, since real data is done two tiles at a time.
fn Tiling.new(tiles: Count, strips: Size) -> Tiling {
  Tiling { tiles, shift: max(1, (tiles.ceil_div(strips) - 1).bit_width()) }
}

pub fn Tiling.strips(self) -> Size { @tiles.ceil_div(1 << @shift) }
pub fn Tiling.start(self, strip: Size) -> Count { min(strip << @shift, @tiles) }
pub inline fn Tiling.strip_of(self, tile: Count) -> Count { tile >> @shift }
inline fn Tiling.within_strip(self, tile: Count) -> Count { tile & ((1 << @shift) - 1) }

pub data Layout { rows: Tiling, columns: Tiling, cell_height: Count }

pub fn Layout.new(row_tiles: Count, column_tiles: Count, may_share: Bool) -> Layout {
  is_shared = may_share and row_tiles * column_tiles >= min_shared_blocks
  strips = if is_shared { wanted_strips } else { 1 }
  rows = Tiling(row_tiles, strips)
  Layout { rows, columns: Tiling(column_tiles, strips), cell_height: rows.start(1) }
}

pub fn Layout.is_shared(self) -> Bool { @rows.strips() > 1 or @columns.strips() > 1 }

// Where the block for row tile s and column tile t is in its cell.
inline fn Layout.block_number(self, s: Count, t: Count) -> Size {
  @columns.within_strip(t) * @cell_height + @rows.within_strip(s)
}

pub type Block<T: Scalar, n> = [Lanes<T, n>; n]
pub type Cell<T: Scalar, n> = List<Block<T, n>>

// A cell grows as its blocks are first needed, so that each is still in the cache from being
// cleared.
pub inline fn Layout.make_room<T: Scalar, n>(self, edit cell: Cell<T, n>, block: Size) {
  if cell.is_empty() { cell.reserve_exact(@cell_height * @columns.start(1)) }
  while cell.size <= block { cell.push([Lanes<T, n>.zero(); n]) }
}

// Each of these is the number of a block's cell in its strip, and the block's number in that.
pub inline fn Layout.in_row_strip(self, s: Count, t: Count) -> (Size, Size) {
  (@columns.strip_of(t), @block_number(s, t))
}

pub inline fn Layout.in_column_strip(self, s: Count, t: Count) -> (Size, Size) {
  (@rows.strip_of(s), @block_number(s, t))
}

// The cells, one strip after another. It starts with strips of columns.
pub type Board<T: Scalar, n> { cells: List<Cell<T, n>>, strip_size: Size }

pub fn Board.new(layout: Layout) -> Board<T, n> {
  strip_size = layout.rows.strips()
  Board { cells: List.filled(strip_size * layout.columns.strips(), Cell<T, n>()), strip_size }
}

// Changes from strips of columns to strips of rows, or back.
pub fn Board.turn(edit self) {
  if @cells.size == 1 { return }
  (strips, size) = (@cells.size / @strip_size, @strip_size)
  var cells = @cells.take()
  @cells = List.filled_by(cells.size, at => cells[at % strips * size + at / strips].take())
  @strip_size = strips
}

pub inline fn Board.strip(self, number: Size) -> [Cell<T, n>] { @cells.chunk(number, @strip_size) }

// Runs a job for each strip, on several threads if there are several strips.
pub inline fn Board.each_strip(edit self, job: pure fn(Int, edit [Cell<T, n>])) {
  size = @strip_size
  @cells.parallel_chunks(size, (start, edit strip) => job(start / size, edit strip))
}

// Returns a block of a board that's in strips of rows.
pub inline fn Board.by_rows(self, layout: Layout, s: Count, t: Count) -> [Lanes<T, n>] {
  @cells[layout.rows.strip_of(s) * @strip_size + layout.columns.strip_of(t)][layout.block_number(
    s, t,
  )]
}

// The same for one that's in strips of columns.
pub inline fn Board.by_columns(self, layout: Layout, s: Count, t: Count) -> [Lanes<T, n>] {
  @cells[layout.columns.strip_of(t) * @strip_size + layout.rows.strip_of(s)][layout.block_number(
    s, t,
  )]
}
