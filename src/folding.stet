// Chooses the matrix that a line is folded into.
import ./network { cycles_per_row, max_length }
import ./shape { max_size }

// A patch can be several times as large as its convolution's output.
pub const max_items = 16 * max_size

// A matrix with fewer blocks of n by n than this is quicker on one thread.
const min_shared_blocks = 600

// Real data needs only half of the columns' outputs, and making it needs only half of the columns.
// A convolution is complex, and leaves the columns' outputs where the network puts them.
pub type Use = complex | convolution | from_real | to_real

pub data Sides { rows: Size, columns: Size }

// Whether a grid can have these sides.
pub fn Sides.are_within_limits(self) -> Bool {
  1 <= @rows <= max_length and 1 <= @columns <= max_length and i128(@rows) * @columns <= max_items
}

// How much of the matrix is kept between the two passes.
pub fn Sides.kept(self, use: Use, n: Size) -> Sides {
  match use {
    :complex | :convolution => self
    :from_real => Sides { rows: @rows / 2 + 1, columns: @columns }
    :to_real => Sides { rows: @rows.round_up(2 * n), columns: @columns / 2 + 1 }
  }
}

pub fn Sides.are_worth_sharing(self, use: Use, n: Size) -> Bool {
  proved require @are_within_limits() and n is 8 | 16
  claim never panics

  kept = @kept(use, n)
  kept.rows.ceil_div(n) * kept.columns.ceil_div(n) >= min_shared_blocks
}

// Chooses the quickest matrix to fold a line into, which is usually one that fills the lanes.
pub fn fold(length: Size, use: Use, n: Size) -> Sides {
  proved require 1 <= length <= max_length and n is 8 | 16
  claim never panics
  claim result.rows * result.columns == length and result.are_within_limits()
  claim if length >= n - 1 { result.suit(use, n) }

  var choices = List<Sides>()
  for short in reverse 1..=length.isqrt() {
    invariant every sides in choices {
      sides.rows * sides.columns == length and sides.are_within_limits()
    }

    if short * short * 64 < length and not choices.is_empty() { break }
    if length % short != 0 { continue }
    choices.push(Sides { rows: short, columns: length / short })
    choices.push(Sides { rows: length / short, columns: short })
  }

  choices.filter(sides => sides.suit(use, n)).min_by(sides => sides.cycles(use, n))
    else Sides { rows: length, columns: 1 }
}

// Real columns have to be long enough for a block of their outputs to have mirror images.
pub fn Sides.suit(self, use: Use, n: Size) -> Bool { use is not :from_real or @rows >= n - 1 }

// Roughly how long a transform takes.
fn Sides.cycles(self, use: Use, n: Size) -> F64 {
  proved require @are_within_limits() and n is 8 | 16
  claim never panics

  kept = @kept(use, n)
  (row_tiles, column_tiles) = (kept.rows.ceil_div(n), kept.columns.ceil_div(n))
  downs = if use is :from_real { column_tiles.ceil_div(2) } else { column_tiles }
  acrosses = if use is :to_real { row_tiles.ceil_div(2) } else { row_tiles }
  F64(downs) * tile_cycles(@rows)
    + F64(row_tiles * column_tiles * n) * 10.0
    + F64(acrosses) * tile_cycles(@columns)
    + 6.0 * F64(@columns)  // For clearing the tile that the rows are done in.
}

// A longer tile has to work in a slower cache.
pub fn tile_cycles(length: Size) -> F64 {
  proved require 1 <= length <= max_size
  claim never panics

  60.0 + F64(length) * (6.0 + cycles_per_row(length) + F64(length).sqrt() / 8.0)
}
