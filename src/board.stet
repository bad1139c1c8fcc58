// Working space for a matrix, which threads can edit either by its columns or by its rows. It has a
// *cell* wherever a strip of columns crosses a strip of rows. Each cell is a list of its own, so
// handing them out the other way moves none of their data. A strip of rows is then a short sheet.
import ./grid { Grid }
import ./lanes { Lanes }
import ./scalar { Scalar }
import ./sheet { TileMap, Tiling, add_rows, cleared }

pub type Cell<T: Scalar, n> = List<Lanes<T, n>>

// The cells are kept one strip of rows after another. A board that isn't shared has only one.
pub type Board<T: Scalar, n> { cells: List<Cell<T, n>>, columns: Tiling }

pub fn Board.new(grid: Grid<T>) -> Board<T, n> {
  tiles = grid.column_tiling.tiles
  if not grid.is_shared {
    cell = cleared<T, n>(tiles * grid.tile_map.height)
    return Board { cells: [cell], columns: grid.column_tiling }
  }

  columns = Tiling.shared(tiles, 2)
  Board { cells: List.filled(grid.row_tiling.strips() * columns.strips(), Cell<T, n>()), columns }
}

// Transforms the columns. `load` is as in `Grid.transform_columns`.
pub inline fn Board.fill(edit self, grid: Grid<T>, load: pure fn(Size, Size) -> Lanes<T, n>) {
  @each_column_strip((tiles, edit strip) => fill_strip(grid, edit strip, tiles, load))
}

fn fill_strip<T: Scalar, n>(
  grid: Grid<T>,
  edit strip: [Cell<T, n>],
  span: Span,
  load: pure fn(Size, Size) -> Lanes<T, n>,
) {
  if not grid.is_shared {
    return grid.transform_tiles(edit strip[0], 0, load, (_, _) => {})
  }

  // A shared board's tiles are in pieces, so they're transformed elsewhere and then dealt out.
  for number, edit cell in strip {
    rows = rows_in_cell<T, n>(grid, number)
    cell.clear()
    cell.reserve_exact((span.end - span.first) * (rows.end - rows.first))
  }

  (height, at_once) =
    (grid.tile_map.height, min(grid.column_tiling.per_strip, span.end - span.first))
  var tiles = cleared<T, n>(at_once * height)
  for first in span.first..span.end by at_once {
    count = min(at_once, span.end - first)
    grid.transform_tiles(edit tiles[..count * height], first, load, (start, run) => {
      each_piece<T, n>(grid, Span { first: start, end: start + run.size }, (number, _, rows) => {
        add_rows(edit strip[number], run[rows.first - start..rows.end - start])
      })
    })
  }
}

// Cuts some rows of a tile of columns where they cross from one cell to the next. `visit` takes the
// cell's number, all of its rows, and those of them that are wanted.
pub inline fn each_piece<T: Scalar, n>(grid: Grid<T>, rows: Span, visit: fn(Size, Span, Span)) {
  height = grid.row_tiling.per_strip * n
  for number in rows.first / height..rows.end.ceil_div(height) {
    all = rows_in_cell<T, n>(grid, number)
    visit(number, all, Span { first: max(all.first, rows.first), end: min(all.end, rows.end) })
  }
}

// The rows of a tile of columns that are in this cell.
inline fn rows_in_cell<T: Scalar, n>(grid: Grid<T>, cell: Size) -> Span {
  Span { first: grid.row_tiling.start(cell) * n, end: grid.row_tiling.start(cell + 1) * n }
}

// Where the tiles of columns are in a strip of rows.
inline fn strip_map<T: Scalar, n>(grid: Grid<T>, columns: Tiling, number: Size) -> TileMap {
  rows = rows_in_cell<T, n>(grid, number)
  columns.map(rows.end - rows.first)
}

// The part of tile t of the columns that's in this strip of rows.
pub inline fn Board.piece(self, grid: Grid<T>, number: Size, t: Size) -> [Lanes<T, n>] {
  from self

  strip_map<T, n>(grid, @columns, number).tile(@cells.chunk(number, @columns.strips()), t)
}

// Runs a job for each strip of rows, on several threads if there are several strips.
pub inline fn Board.each_row_strip(
  edit self,
  grid: Grid<T>,
  job: pure fn(Size, TileMap, edit [Cell<T, n>]),
) {
  (size, columns) = (@columns.strips(), @columns)
  @cells.parallel_chunks(size, (start, edit strip) => {
    number = start / size
    job(number, strip_map<T, n>(grid, columns, number), edit strip)
  })
}

// The same for columns. The job is given its first tile, the one after its last, and its cells.
pub inline fn Board.each_column_strip(edit self, job: pure fn(Span, edit [Cell<T, n>])) {
  columns = @columns
  size = @cells.size / columns.strips()
  @turn(size)
  @cells.parallel_chunks(size, (start, edit strip) => {
    job(
      Span { first: columns.start(start / size), end: columns.start(start / size + 1) },
      edit strip,
    )
  })

  @turn(columns.strips())
}

// Transposes the list of cells, which has this many strips.
fn Board.turn(edit self, strips: Size) {
  if @cells.size == 1 { return }
  var cells = @cells.take()
  size = cells.size / strips
  @cells = List.filled_by(cells.size, at => cells[at % strips * size + at / strips].take())
}

pub data Span { first: Size, end: Size }

// Visits some rows of some tiles of columns, with their numbers.
pub inline fn Board.each_row(
  self,
  grid: Grid<T>,
  rows: Span,
  tiles: Span,
  visit: fn(Size, Size, Lanes<T, n>),
) {
  if not grid.is_shared {
    (cell, height) = (@cells[0][..], grid.tile_map.height)
    for row in rows.first..rows.end {
      for t in tiles.first..tiles.end { visit(row, t, cell[t * height + row]) }
    }

    return
  }

  // These rows aren't in the cache, so they're read a block at a time.
  for s in rows.first / n..rows.end.ceil_div(n) {
    number = grid.row_tiling.strip_of(s)
    (strip, map) =
      (@cells.chunk(number, @columns.strips()), strip_map<T, n>(grid, @columns, number))
    top = grid.row_tiling.start(number) * n
    for t in tiles.first..tiles.end {
      grid.look_ahead(strip, map, t, s * n - top)
      tile = map.tile(strip, t)
      for row in max(s * n, rows.first)..min(s * n + n, rows.end) { visit(row, t, tile[row - top]) }
    }
  }
}
