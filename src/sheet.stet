// Working space for a matrix. With n lanes, a *tile* is n whole columns or n whole rows, and a
// *block* is where two tiles cross. A *strip* is the neighboring tiles that one job does.
import cpu/simd512
import ./lanes { Lanes }
import ./scalar { Scalar }

// A list for each strip of columns, which has that strip's tiles one after another.
pub type Sheet<T: Scalar, n> = List<List<Lanes<T, n>>>

const rows_ahead = 16

// The longest side has 2^32 items, and a tile takes at least 8 of them.
pub type Count = Int where 0 <= it <= 1 << 29
type Width = Int where 1 <= it <= 1 << 29
type Height = Int where 1 <= it <= 1 << 32

// Answers mustn't depend on the machine, so plans are made for this many cores on all of them.
pub const typical_cores = 4

// How one side's tiles are grouped. The last strip may be short.
pub data Tiling { tiles: Count, per_strip: Width }

// Makes a dozen or more strips that keep the cores equally busy. Each has a multiple of `unit`
// tiles.
pub fn Tiling.shared(tiles: Width, unit: Width) -> Tiling {
  claim result.tiles == tiles and result.per_strip % unit == 0

  choices = List.filled_by(9, extra => {
    Tiling { tiles, per_strip: tiles.ceil_div(12 + extra).round_up(unit) }
  })

  choices.min_by(tiling => tiling.longest_share()) else never
}

// How many tiles the busiest core does, if the strips are dealt out in turn.
fn Tiling.longest_share(self) -> Size {
  round = typical_cores * @per_strip
  @tiles / round * @per_strip + min(@tiles % round, @per_strip)
}

pub inline fn Tiling.strips(self) -> Size { @tiles.ceil_div(@per_strip) }
pub inline fn Tiling.start(self, strip: Count) -> Count { min(strip * @per_strip, @tiles) }
pub inline fn Tiling.strip_of(self, tile: Count) -> Count { tile / @per_strip }

// Where the tiles are on a sheet, if each has `height` rows.
pub data TileMap { per_strip: Width, height: Height }

pub inline fn Tiling.map(self, height: Height) -> TileMap {
  TileMap { per_strip: @per_strip, height }
}

// Whether a sheet has room for this many tiles.
pub fn TileMap.fits<T: Scalar, n>(self, sheet: [List<Lanes<T, n>>], tiles: Count) -> Bool {
  claim never panics
  claim result == @has_strips(sheet, tiles)
  claim if result {
    every t in 0..tiles {
      t / @per_strip < sheet.size
        and t % @per_strip * @height + @height <= sheet[t / @per_strip].size
    }
  }

  var left: Count = tiles
  for strip, list in sheet {
    invariant left == max(tiles - strip * @per_strip, 0)

    if list.size < min(left, @per_strip) * @height { return false }
    left = max(left - @per_strip, 0)
  }

  left == 0
}

pub spec fn TileMap.has_strips<T: Scalar, n>(self, sheet: [List<Lanes<T, n>>], tiles: Int) -> Bool {
  tiles <= sheet.size * @per_strip
    and every strip, list in sheet { @has_strip(list.size, strip, tiles) }
}

pub spec fn TileMap.has_strip(self, rows: Int, strip: Int, tiles: Int) -> Bool {
  rows >= min(@per_strip, tiles - strip * @per_strip) * @height
}

// Returns the number of a tile's list, and where in that it starts.
pub inline fn TileMap.find(self, tile: Count) -> (Size, Size) {
  (tile / @per_strip, tile % @per_strip * @height)
}

pub inline fn TileMap.tile<T: Scalar, n>(
  self,
  sheet: [List<Lanes<T, n>>],
  tile: Count,
) -> [Lanes<T, n>] {
  (strip, start) = @find(tile)
  sheet[strip][start..start + @height]
}

// Makes rows of zeros. Memory that isn't in the cache is cleared sooner if it's asked for ahead.
pub simd fn cleared<T: Scalar, n>(rows: Size) -> List<Lanes<T, n>> {
  claim never panics
  claim result.size == rows

  simd512.enable()
  var list = List<Lanes<T, n>>()
  list.reserve_exact(rows)
  for at in 0..rows {
    list.prefetch(at + rows_ahead)
    list.push(Lanes<T, n>.zero())
  }

  list
}

// Appends rows to a list that has room for them, in the same way.
pub simd fn add_rows<T: Scalar, n>(edit list: List<Lanes<T, n>>, rows: [Lanes<T, n>]) {
  claim never panics
  claim list.size == old list.size + rows.size

  simd512.enable()
  for row in rows {
    list.prefetch(list.size + rows_ahead)
    list.push(row)
  }
}

// Makes a list of zeros of any type, in the same way.
pub fn large_list<Item: Copy + Owned>(size: Size, zero: Item) -> List<Item> {
  claim never panics
  claim result.size == size

  var list = List<Item>()
  list.reserve_exact(size)
  for start in 0..size by 128 {
    for k in 0..16 { list.prefetch(start + 512 + 8 * k) }
    list.grow_to(min(start + 128, size), zero)
  }

  list
}
