// Working space for a matrix, which threads can edit either by its columns or by its rows. It has a
// *cell* wherever a strip of columns crosses a strip of rows. Each cell is a list of its own, so
// handing them out the other way moves none of their data. A strip of rows is then a short sheet.
import ./grid { Grid }
import ./lanes { Lanes }
import ./scalar { Scalar }
import ./sheet { TileMap, Tiling, cleared }

pub type Cell<T: Scalar, n> = List<Lanes<T, n>>

// The cells are kept one strip of rows after another. A board that isn't shared has only one.
pub type Board<T: Scalar, n> { cells: List<Cell<T, n>>, pub readonly columns: Tiling }

pub fn Board.new(grid: Grid<T>) -> Board<T, n> {
  tiles = grid.column_tiling.tiles
  if not grid.is_shared {
    cell = cleared<T, n>(tiles * grid.tile_map.height)
    return Board { cells: [cell], columns: grid.column_tiling }
  }

  columns = Tiling.shared(tiles, 2)
  Board { cells: List.filled(grid.row_tiling.strips() * columns.strips(), Cell<T, n>()), columns }
}

// Where the tiles of columns are in a strip of rows.
pub inline fn Board.map(self, grid: Grid<T>, strip: Size) -> TileMap {
  @columns.map(n * (grid.row_tiling.start(strip + 1) - grid.row_tiling.start(strip)))
}

// Runs a job for each strip of rows, on several threads if there are several strips.
pub inline fn Board.each_row_strip(
  edit self,
  grid: Grid<T>,
  job: pure fn(Size, TileMap, edit [Cell<T, n>]),
) {
  (size, columns, rows) = (@columns.strips(), @columns, grid.row_tiling)
  @cells.parallel_chunks(size, (start, edit strip) => {
    number = start / size
    job(number, columns.map(n * (rows.start(number + 1) - rows.start(number))), edit strip)
  })
}

// The same for columns. The job is given its first tile, the one after its last, and its cells.
pub inline fn Board.each_column_strip(edit self, job: pure fn(Span, edit [Cell<T, n>])) {
  columns = @columns
  size = @cells.size / columns.strips()
  @turn(size)
  @cells.parallel_chunks(size, (start, edit strip) => {
    job(
      Span { first: columns.start(start / size), end: columns.start(start / size + 1) },
      edit strip,
    )
  })

  @turn(columns.strips())
}

// Transposes the list of cells, which has this many strips.
fn Board.turn(edit self, strips: Size) {
  if @cells.size == 1 { return }
  var cells = @cells.take()
  size = cells.size / strips
  @cells = List.filled_by(cells.size, at => cells[at % strips * size + at / strips].take())
}

pub data Span { first: Size, end: Size }

// Visits part of what `Gains.convolve` left, with each row's number and its tile's.
pub inline fn Board.each_result(
  self,
  grid: Grid<T>,
  rows: Span,
  tiles: Span,
  visit: fn(Size, Size, Lanes<T, n>),
) {
  if not grid.is_shared {
    (cell, height) = (@cells[0][..], grid.tile_map.height)
    for row in rows.first..rows.end {
      for t in tiles.first..tiles.end { visit(row, t, cell[t * height + row].conjugate()) }
    }

    return
  }

  // These rows aren't in the cache, so they're read a block at a time.
  for s in rows.first / n..rows.end.ceil_div(n) {
    number = grid.row_tiling.strip_of(s)
    (strip, map) = (@cells.chunk(number, @columns.strips()), @map(grid, number))
    top = grid.row_tiling.start(number) * n
    for t in tiles.first..tiles.end {
      grid.look_ahead(strip, map, t, s * n - top)
      tile = map.tile(strip, t)
      for row in max(s * n, rows.first)..min(s * n + n, rows.end) {
        visit(row, t, tile[row - top].conjugate())
      }
    }
  }
}
