// Circular convolution on a grid, in three passes that stay on one board. The first transforms the
// columns. The second transforms each row, multiplies it by the kernel's spectrum and transforms it
// back, and the third does the same for the columns. The spectrum is never put in order.
import parallel
import cpu/simd512
import ./board { Board, Cell }
import ./grid { Grid, new_tile }
import ./lanes { Lanes, transpose }
import ./scalar { Scalar, ratio }
import ./tables { Table }

// A kernel's spectrum, over the grid's size. There's a table for each tile of rows.
pub type Gains<T: Scalar> { tiles: List<Table<T>> }

// `load` is as in `Grid.transform_columns`.
pub inline fn Gains.new<T, n>(
  grid: Grid<T>,
  edit board: Board<T, n>,
  load: pure fn(Size, Size) -> Lanes<T, n>,
) -> Gains<T> {
  grid.transform_columns(edit board, load)
  board.turn()
  tiles = parallel.filled_by(grid.layout.rows.tiles, s => gains_of_tile(grid, board, s))
  board.turn()
  Gains { tiles }
}

simd fn gains_of_tile<T: Scalar, n>(grid: Grid<T>, board: Board<T, n>, s: Size) -> Table<T> {
  simd512.enable()
  var tile = new_tile<T, n>(grid.across)
  grid.transform_rows(edit tile, board.strip(grid.layout.rows.strip_of(s)), s)
  scale = ratio<T>(1, grid.size())
  Table<T>.of_rows<n>(grid.columns(), k => tile[k].scaled(scale))
}

// The gains at column k of tile s of the rows.
pub inline fn Gains.row<T, n>(self, s: Size, k: Size) -> Lanes<T, n> { @tiles[s].row<n>(k) }

// The rows of a result that are wanted.
pub data Rows { first: Size, end: Size }

// Convolves what `load` gives, and leaves the wanted rows for `Board.by_columns`. They first go
// through `finish`, which takes a row's number, a tile's, and the result's conjugate.
pub inline fn Gains.convolve<T, n>(
  self,
  grid: Grid<T>,
  edit board: Board<T, n>,
  wanted: Rows,
  load: pure fn(Size, Size) -> Lanes<T, n>,
  finish: pure fn(Size, Size, Lanes<T, n>) -> Lanes<T, n>,
) {
  grid.transform_columns(edit board, load)
  board.turn()
  board.each_strip((number, edit strip) => @filter_rows(grid, edit strip, number))
  board.turn()
  board.each_strip((number, edit strip) => finish_columns(grid, edit strip, number, wanted, finish))
}

// A transform between two conjugations is an inverse transform. This makes the first conjugation.
simd fn Gains.filter_rows<T, n>(self, grid: Grid<T>, edit strip: [Cell<T, n>], number: Size) {
  simd512.enable()
  layout = grid.layout
  var spectrum = new_tile<T, n>(grid.across), tile = new_tile<T, n>(grid.across)
  for s in layout.rows.start(number)..layout.rows.start(number + 1) {
    grid.transform_rows(edit spectrum, strip, s)
    grid.across.run(edit tile, k => spectrum[k].times_each(@row<n>(s, k)).conjugate())
    for t in 0..layout.columns.tiles {
      (cell, at) = layout.in_row_strip(s, t)
      edit block = strip[cell][at]
      rows = tile[t * n..t * n + n]
      transpose(i => rows[i], (i, z) => { block[i] = z })
    }
  }
}

simd fn finish_columns<T: Scalar, n>(
  grid: Grid<T>,
  edit strip: [Cell<T, n>],
  number: Size,
  wanted: Rows,
  finish: pure fn(Size, Size, Lanes<T, n>) -> Lanes<T, n>,
) {
  simd512.enable()
  layout = grid.layout
  var tile = new_tile<T, n>(grid.down)
  for t in layout.columns.start(number)..layout.columns.start(number + 1) {
    grid.down.run(edit tile, k => {
      (cell, at) = layout.in_column_strip(k / n, t)
      z = strip[cell][at][k % n]
      if grid.is_line { grid.twiddles[t].applied(k, z) } else { z }
    })

    for s in wanted.first / n..wanted.end.ceil_div(n) {
      (cell, at) = layout.in_column_strip(s, t)
      edit block = strip[cell][at]
      rows = tile[s * n..s * n + n]
      for i in 0..n { block[i] = finish(s * n + i, t, rows[i]) }
    }
  }
}
