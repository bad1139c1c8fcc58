// Complex transforms on a grid.
import cpu/simd512
import ./board { Board, Cell }
import ./complex { Complex }
import ./direction { Direction }
import ./grid { Grid, new_tile }
import ./lanes { Lanes, Runs, is_low_precision, store_runs }
import ./scalar { Scalar }
import ./sheet { Sheet, TileMap }

pub fn transform<T: Scalar>(grid: Grid<T>, edit items: [Complex<T>], direction: Direction<T>) {
  require grid.use is :complex and items.size == grid.size()

  if is_low_precision<T>() {
    transform_in<T, 16>(grid, edit items, direction)
  } else {
    transform_in<T, 8>(grid, edit items, direction)
  }
}

fn transform_in<T: Scalar, n>(grid: Grid<T>, edit items: [Complex<T>], direction: Direction<T>) {
  proved require grid.is_for(:complex, n) and items.size == grid.rows() * grid.columns()

  if grid.is_line and grid.is_shared {
    return transform_long_line<T, n>(grid, edit items, direction)
  }

  sheet = first_pass<T, n>(grid, items, direction)
  if grid.is_line {
    finish_line(grid, sheet, edit items, direction)
  } else {
    finish_image(grid, sheet, edit items, direction)
  }
}

fn first_pass<T: Scalar, n>(
  grid: Grid<T>,
  items: [Complex<T>],
  direction: Direction<T>,
) -> Sheet<T, n> {
  proved require grid.is_for(:complex, n) and items.size == grid.rows() * grid.columns()
  claim never panics
  claim grid.tile_map.fits(result, grid.column_tiling.tiles)

  columns = grid.columns()
  grid.transform_columns((j, t) => {
    direction.entering(Lanes<T, n>.load(items, j * columns + t * n, columns))
  })
}

fn finish_line<T: Scalar, n>(
  grid: Grid<T>,
  sheet: Sheet<T, n>,
  edit items: [Complex<T>],
  direction: Direction<T>,
) {
  proved require grid.is_for(:complex, n) and items.size == grid.rows() * grid.columns()
  proved require not grid.is_shared and grid.tile_map.fits(sheet, grid.column_tiling.tiles)
  claim never panics

  rows = grid.rows()
  grid.write_line<n, Complex<T>>(
    edit items,
    1,
    (edit tile, s) => transform_rows(grid, edit tile, sheet, grid.tile_map, s, s * n),
    (edit part, at, s, z, _) => {
      direction.leaving(z).store_before(edit part, at + s * n, at + rows)
    },
  )
}

fn finish_image<T: Scalar, n>(
  grid: Grid<T>,
  sheet: Sheet<T, n>,
  edit items: [Complex<T>],
  direction: Direction<T>,
) {
  proved require grid.is_for(:complex, n) and items.size == grid.rows() * grid.columns()
  proved require grid.tile_map.fits(sheet, grid.column_tiling.tiles)
  claim never panics

  strip_size = grid.strip_height() * grid.columns()
  items.parallel_chunks(strip_size, (start, edit part) => {
    proof grid.chunk_is_strip(start, part.size)
    write_rows(grid, sheet, start / strip_size, edit part, direction)
  })
}

// The second pass, for tile s of the rows, which starts at row `top` of the sheet.
simd fn transform_rows<T: Scalar, n>(
  grid: Grid<T>,
  edit tile: [Lanes<T, n>],
  sheet: [Cell<T, n>],
  map: TileMap,
  s: Size,
  top: Size,
) {
  require grid.is_for(:complex, n) and tile.size == grid.columns().round_up(n)
  require map.fits(sheet, grid.column_tiling.tiles)
    and s < grid.row_tiling.tiles
    and top + n <= map.height
  claim never panics

  simd512.enable()
  for t in 0..grid.column_tiling.tiles {
    grid.look_ahead(sheet, map, t, top)
    rows = map.tile(sheet, t)[top..top + n]
    grid.place_block(edit tile, s, t, i => rows[i])
  }

  grid.across.run(edit tile)
}

// Finishes a strip of an image's rows.
simd fn write_rows<T: Scalar, n>(
  grid: Grid<T>,
  sheet: Sheet<T, n>,
  number: Size,
  edit part: [Complex<T>],
  direction: Direction<T>,
) {
  require grid.is_for(:complex, n) and grid.tile_map.fits(sheet, grid.column_tiling.tiles)
  require grid.is_strip(number, part.size)
  claim never panics

  simd512.enable()
  columns = grid.columns()
  first = grid.row_tiling.start(number)
  var tile = new_tile<T, n>(grid.across)
  for s in first..grid.row_tiling.start(number + 1) {
    transform_rows(grid, edit tile, sheet, grid.tile_map, s, s * n)
    runs = Runs {
      start: (s - first) * n * columns,
      step: columns,
      size: columns,
      first: 0,
      end: min(n, grid.rows() - s * n),
    }

    store_runs(edit part, runs, k => direction.leaving(tile[k]))
  }
}

// Each tile of rows has outputs for all parts of a line, and a thread can only edit one part. So
// the outputs wait on a board, in place of the rows that they came from.
fn transform_long_line<T: Scalar, n>(
  grid: Grid<T>,
  edit items: [Complex<T>],
  direction: Direction<T>,
) {
  columns = grid.columns()
  var board = Board<T, n>.new(grid)
  board.fill(
    grid,
    (j, t) => direction.entering(Lanes<T, n>.load(items, j * columns + t * n, columns)),
  )
  board.each_row_strip(
    grid,
    (number, map, edit strip) => transform_strip(grid, edit strip, map, number),
  )
  items.parallel_chunks(n * grid.rows(), (start, edit part) => {
    write_runs(grid, board, start / grid.rows() / n, edit part, direction)
  })
}

simd fn transform_strip<T: Scalar, n>(
  grid: Grid<T>,
  edit strip: [Cell<T, n>],
  map: TileMap,
  number: Size,
) {
  simd512.enable()
  var tile = new_tile<T, n>(grid.across)
  first = grid.row_tiling.start(number)
  for s in first..grid.row_tiling.start(number + 1) {
    top = (s - first) * n
    transform_rows(grid, edit tile, strip, map, s, top)
    for t in 0..grid.column_tiling.tiles {
      (cell, start) = map.find(t)
      edit block = strip[cell][start + top..start + top + n]
      for i, z in tile[t * n..t * n + n] { block[i] = z }
    }
  }
}

// Writes the n runs of the line whose outputs are in tile t of the columns.
simd fn write_runs<T: Scalar, n>(
  grid: Grid<T>,
  board: Board<T, n>,
  t: Size,
  edit part: [Complex<T>],
  direction: Direction<T>,
) {
  simd512.enable()
  (rows, runs) = (grid.rows(), part.size / grid.rows())
  for number in 0..grid.row_tiling.strips() {
    piece = board.piece(grid, number, t)
    first = grid.row_tiling.start(number) * n
    for top in 0..piece.size by n {
      for i in 0..runs {
        at = i * rows + first + top
        piece.prefetch(top + i + 2 * n)
        part.prefetch(at + 2 * n)
        part.prefetch(at + 2 * n + n / 2)
        direction.leaving(piece[top + i]).store_before(edit part, at, i * rows + rows)
      }
    }
  }
}
