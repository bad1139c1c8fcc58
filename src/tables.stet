// Rows of lanes that a plan keeps. They're stored flat, so that a plan's type has no lane count.
import parallel
import ./complex { Complex }
import ./lanes { Lanes, lane_count }
import ./scalar { Scalar }

pub type Table<T: Scalar> { parts: List<T> }

pub fn Table.filled_by(rows: Size, item: fn(Int, Int) -> Complex<T>) -> Table<T> {
  n = lane_count<T>()
  var parts = List.filled(2 * n * rows, T.from_int(0))
  for row in 0..rows {
    for lane in 0..n {
      z = item(row, lane)
      parts[2 * n * row + lane] = z.re
      parts[2 * n * row + n + lane] = z.im
    }
  }

  Table { parts }
}

pub inline fn Table.of_rows<T, n>(rows: Size, row: fn(Size) -> Lanes<T, n>) -> Table<T> {
  var parts = List.filled(2 * n * rows, T.from_int(0))
  for at in 0..rows {
    lanes = row(at)
    edit stored = parts[2 * n * at..2 * n * at + 2 * n]
    for lane in 0..n { stored[lane] = lanes.re[lane] }
    for lane in 0..n { stored[n + lane] = lanes.im[lane] }
  }

  Table { parts }
}

pub inline fn Table.row<T, n>(self, at: Size) -> Lanes<T, n> { row_of<T, n>(@parts, at) }

inline fn row_of<T: Scalar, n>(parts: [T], at: Size) -> Lanes<T, n> {
  row = parts[2 * n * at..2 * n * at + 2 * n]
  Lanes<T, n>.filled_by(lane => Complex { re: row[lane], im: row[n + lane] })
}

// A factor for each item of a tile of n columns. Row sn + i has the product of coarse row s and
// fine row i, which takes a fraction of the memory, and is quicker than reading a full table.
pub type Phases<T: Scalar> { pub readonly coarse: Table<T>, pub readonly fine: Table<T> }

// Makes them for each tile of a matrix. Each function takes sn or i, and a column.
pub fn phases_by<T: Scalar>(
  rows: Size,
  columns: Size,
  coarse: pure fn(Int, Int) -> Complex<T>,
  fine: pure fn(Int, Int) -> Complex<T>,
) -> List<Phases<T>> {
  n = lane_count<T>()
  parallel.filled_by(columns.ceil_div(n), t => Phases {
    coarse: Table.filled_by(rows.ceil_div(n), (s, lane) => coarse(s * n, t * n + lane)),
    fine: Table.filled_by(n, (i, lane) => fine(i, t * n + lane)),
  })
}

// Multiplies row `at` of the tile by its factors.
pub inline fn Phases.applied<T, n>(self, at: Size, z: Lanes<T, n>) -> Lanes<T, n> {
  z.times_each(@fine.row<n>(at % n)).times_each(@coarse.row<n>(at / n))
}

pub inline fn Phases.fine_rows<T, n>(self) -> [T] { @fine.parts[..2 * n * n] }
pub inline fn fine_row<T: Scalar, n>(rows: [T], at: Size) -> Lanes<T, n> { row_of<T, n>(rows, at) }
