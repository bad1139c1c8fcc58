// Working space for a matrix. With n lanes, a *tile* is n whole columns or n whole rows, and a
// *block* is where two tiles cross. A *strip* is the neighboring tiles that one job does.
import cpu/simd512
import ./lanes { Lanes }
import ./scalar { Scalar }

// A list for each strip of columns, which has that strip's tiles one after another.
pub type Sheet<T: Scalar, n> = List<List<Lanes<T, n>>>

const rows_ahead = 16

type Count = Int where 0 <= it <= 1 << 28
type Shift = Int where 0 <= it <= 28

// How one side's tiles are grouped. Each strip but the last has 2^shift of them.
pub data Tiling { tiles: Count, shift: Shift }

// A strip gets at least this many tiles. It's an even number, since real data is done in pairs.
pub fn Tiling.new(tiles: Count, per_strip: Count) -> Tiling {
  Tiling { tiles, shift: max(1, (per_strip - 1).bit_width()) }
}

pub inline fn Tiling.strips(self) -> Size { (@tiles + (1 << @shift) - 1) >> @shift }
pub inline fn Tiling.start(self, strip: Count) -> Count { min(strip << @shift, @tiles) }
pub inline fn Tiling.strip_of(self, tile: Count) -> Count { tile >> @shift }

// Where the tiles are on a sheet, if each has `height` rows.
pub data TileMap { shift: Shift, height: Height }

type Height = Int where 1 <= it <= 1 << 32

pub inline fn Tiling.map(self, height: Height) -> TileMap { TileMap { shift: @shift, height } }

// Returns the number of a tile's list, and where in that it starts.
pub inline fn TileMap.find(self, tile: Count) -> (Size, Size) {
  (tile >> @shift, (tile & ((1 << @shift) - 1)) * @height)
}

pub inline fn TileMap.tile<T: Scalar, n>(
  self,
  sheet: [List<Lanes<T, n>>],
  tile: Count,
) -> [Lanes<T, n>] {
  (strip, start) = @find(tile)
  sheet[strip][start..start + @height]
}

// Makes rows of zeros. Memory that isn't in the cache is cleared sooner if it's asked for ahead.
pub simd fn cleared<T: Scalar, n>(rows: Size) -> List<Lanes<T, n>> {
  simd512.enable()
  var list = List<Lanes<T, n>>()
  list.reserve_exact(rows)
  for at in 0..rows {
    list.prefetch(at + rows_ahead)
    list.push(Lanes<T, n>.zero())
  }

  list
}

// Appends rows to a list that has room for them, in the same way.
pub simd fn add_rows<T: Scalar, n>(edit list: List<Lanes<T, n>>, rows: [Lanes<T, n>]) {
  simd512.enable()
  for row in rows {
    list.prefetch(list.size + rows_ahead)
    list.push(row)
  }
}

// Makes a list of zeros of any type, in the same way.
pub fn large_list<Item: Copy + Owned>(size: Size, zero: Item) -> List<Item> {
  claim result.size == size

  var list = List<Item>()
  list.reserve_exact(size)
  for start in 0..size by 128 {
    invariant list.size == min(start, size)

    for k in 0..16 { list.prefetch(start + 512 + 8 * k) }
    list.grow_to(min(start + 128, size), zero)
  }

  list
}
