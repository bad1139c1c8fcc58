// Circular convolution on a grid, in three passes that stay on one board. The first transforms the
// columns. The second transforms each row, multiplies it by the kernel's spectrum and transforms it
// back, and the third does the same for the columns. The spectrum is never put in order.
//
// An inverse transform is a forward one between two conjugations. The first is made with the
// product, and the second is left to whoever reads the result.
import parallel
import cpu/simd512
import ./board { Board, Cell, Span, each_piece }
import ./grid { Grid, new_tile }
import ./network { Network }
import ./lanes { Lanes }
import ./scalar { Scalar, ratio }
import ./sheet { TileMap }
import ./tables { Table }

// The spectrum of a convolution's kernel, which in Bluestein's algorithm is made from the chirp.
// It's multiplied by `split`, and divided by the grid's size. There's a table for each tile of
// rows, whose outputs are in the order that the network leaves them in.
pub type Gains<T: Scalar> {
  tiles: List<Table<T>>,
  // If this is set, a tile s that has no table is the mirror image of tile `mirror_sum - s`.
  pub readonly mirror_sum: Size?,
  split: Size,  // What the signal's spectrum is divided by. See scaling.stet.
}

// `load` is as in `Grid.transform_columns`. `is_even` says that it's a line that has the same items
// at k and -k, and then so does its spectrum, and a large one is only half kept.
pub inline fn Gains.new<T, n>(
  grid: Grid<T>,
  is_even: Bool,
  split: Size,
  load: pure fn(Size, Size) -> Lanes<T, n>,
) -> Gains<T> {
  sheet = grid.transform_columns(load)

  // `gains_of_tile` needs this, and its proof is far slower without it.
  prove grid.tile_map.has_strips(sheet, grid.column_tiling.tiles)
  mirror_sum = if is_even and grid.is_shared { mirror_sum_of(grid.down, n) } else { none }
  kept = mirror_sum.map(sum => sum / 2 + 1) else grid.row_tiling.tiles
  Gains {
    tiles: parallel.filled_by(kept, s => gains_of_tile(grid, sheet, s, split)),
    mirror_sum,
    split,
  }
}

// The network's last digit splits its places into groups. Group 0 has the outputs that are
// multiples of that radix. In the rest, output -k is as far from the end as output k is from their
// start.
fn mirror_sum_of<T: Scalar>(down: Network<T>, n: Size) -> Size? {
  require n is 8 | 16
  claim never panics
  claim if result is some(sum) { sum / 2 < down.length.ceil_div(n) }

  group = down.length / (try down.passes.last()).radix
  if group % n == 0 { (down.length + group) / n - 1 } else { none }
}

simd fn gains_of_tile<T: Scalar, n>(
  grid: Grid<T>,
  sheet: [Cell<T, n>],
  s: Size,
  split: Size,
) -> Table<T> {
  require grid.is_for(:convolution, n) and s < grid.row_tiling.tiles
  require grid.tile_map.fits(sheet, grid.column_tiling.tiles)
  claim never panics

  simd512.enable()
  var tile = new_tile<T, n>(grid.across)
  load_rows(edit tile, grid, sheet, grid.tile_map, s, s * n)
  grid.across.run_reversed(edit tile)
  scale = ratio<T>(split, grid.size())
  Table<T>.of_rows<n>(grid.columns(), at => tile[at].scaled(scale))
}

// Loads tile s of the rows, in order. It starts at row `top` of the sheet.
simd fn load_rows<T: Scalar, n>(
  edit tile: [Lanes<T, n>],
  grid: Grid<T>,
  sheet: [Cell<T, n>],
  map: TileMap,
  s: Size,
  top: Size,
) {
  simd512.enable()
  for t in 0..grid.column_tiling.tiles {
    grid.look_ahead(sheet, map, t, top)
    rows = map.tile(sheet, t)[top..top + n]
    edit block = tile[t * n..t * n + n]
    grid.turn_block(s, t, i => rows[i], (i, z) => { block[i] = z })
  }
}

// The gains for tile s of the rows, at one of its `columns` places.
pub inline fn Gains.row<T, n>(self, s: Size, at: Size, columns: Size) -> Lanes<T, n> {
  if s < @tiles.size { return @tiles[s].row<n>(at) }
  @tiles[(@mirror_sum else never) - s].row<n>(columns - 1 - at).reversed()
}

// Convolves what `load` gives, and leaves the conjugates of the result's wanted rows for
// `Board.each_row`.
pub inline fn Gains.convolve<T, n>(
  self,
  grid: Grid<T>,
  edit board: Board<T, n>,
  wanted: Span,
  load: pure fn(Size, Size) -> Lanes<T, n>,
) {
  board.fill(grid, load)
  board.each_row_strip(
    grid,
    (number, map, edit strip) => @convolve_rows(grid, edit strip, map, number),
  )
  board.each_column_strip((tiles, edit strip) => {
    if grid.is_shared {
      finish_columns(grid, edit strip, tiles, wanted)
    } else {
      for t in 0..tiles.end { grid.down.run(edit strip[0].chunk(t, grid.tile_map.height)) }
    }
  })
}

simd fn Gains.convolve_rows<T, n>(
  self,
  grid: Grid<T>,
  edit strip: [Cell<T, n>],
  map: TileMap,
  number: Size,
) {
  simd512.enable()
  var tile = new_tile<T, n>(grid.across)
  (first, is_split, scale) = (grid.row_tiling.start(number), @split > 1, ratio<T>(1, @split))
  for s in first..grid.row_tiling.start(number + 1) {
    top = (s - first) * n
    load_rows(edit tile, grid, strip, map, s, top)
    grid.across.run_twice(edit tile, (start, edit run) => {
      for at, edit z in run {
        scaled = if is_split { z.scaled(scale) } else { z }
        z = scaled.times_each(@row<n>(s, start + at, grid.columns())).conjugate()
      }
    })

    for t in 0..grid.column_tiling.tiles {
      grid.look_ahead(strip, map, t, top)
      (cell, start) = map.find(t)
      edit block = strip[cell][start + top..start + top + n]
      rows = tile[t * n..t * n + n]
      grid.turn_block_back(s, t, i => rows[i], (i, z) => { block[i] = z })
    }
  }
}

simd fn finish_columns<T: Scalar, n>(
  grid: Grid<T>,
  edit strip: [Cell<T, n>],
  span: Span,
  wanted: Span,
) {
  simd512.enable()
  var tile = new_tile<T, n>(grid.down)
  for t in 0..span.end - span.first {
    grid.down.run_with(edit tile, (start, edit run) => {
      each_piece<T, n>(grid, Span { first: start, end: start + run.size }, (number, all, rows) => {
        piece = strip[number].chunk(t, all.end - all.first)
        for row in rows.first..rows.end { run[row - start] = piece[row - all.first] }
      })
    })

    each_piece<T, n>(grid, wanted, (number, all, rows) => {
      edit piece = strip[number].chunk(t, all.end - all.first)
      for row in rows.first..rows.end { piece[row - all.first] = tile[row] }
    })
  }
}
