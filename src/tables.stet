// Rows of lanes that a plan keeps. They're stored flat, so that a plan's type has no lane count.
import ./complex { Complex }
import ./lanes { Lanes, lane_count }
import ./scalar { Scalar }

pub type Table<T: Scalar> { parts: List<T> }

pub spec fn Table.has_rows(self, rows: Int) -> Bool { @parts.size == 2 * lane_count<T>() * rows }

pub fn Table.filled_by(rows: Size, item: fn(Int, Int) -> Complex<T>) -> Table<T> {
  claim result.has_rows(rows)

  n = lane_count<T>()
  var parts = List.filled(2 * n * rows, T.from_int(0))
  for row in 0..rows {
    for lane in 0..n {
      z = item(row, lane)
      parts[2 * n * row + lane] = z.re
      parts[2 * n * row + n + lane] = z.im
    }
  }

  Table { parts }
}

pub inline fn Table.of_rows<T, n>(rows: Size, row: fn(Size) -> Lanes<T, n>) -> Table<T> {
  claim if n == lane_count<T>() { result.has_rows(rows) }

  var parts = List.filled(2 * n * rows, T.from_int(0))
  for at in 0..rows {
    lanes = row(at)
    edit stored = parts[2 * n * at..2 * n * at + 2 * n]
    for lane in 0..n { stored[lane] = lanes.re[lane] }
    for lane in 0..n { stored[n + lane] = lanes.im[lane] }
  }

  Table { parts }
}

pub inline fn Table.row<T, n>(self, at: Size) -> Lanes<T, n> { row_of<T, n>(@parts, at) }

pub inline fn row_of<T: Scalar, n>(parts: [T], at: Size) -> Lanes<T, n> {
  row = parts[2 * n * at..2 * n * at + 2 * n]
  Lanes<T, n>.filled_by(lane => Complex { re: row[lane], im: row[n + lane] })
}

// The twiddle factors for one tile. Row tn + i has the product of coarse row t and fine row i,
// which takes a fraction of the memory, and is quicker than reading a full table.
pub data Twiddles<T: Scalar> { coarse: Table<T>, fine: Table<T> }

// A table's first n rows, which `row_of` can then read with no test.
pub inline fn Table.block<T, n>(self) -> [T] { @parts[..2 * n * n] }
