// Working space for a matrix. With n lanes, a *tile* is n whole columns or n whole rows, and a
// *block* is where two tiles cross. A *strip* is the neighboring tiles that one job does.
import ./lanes { Lanes }
import ./scalar { Scalar }

// A list for each strip of columns, which has that strip's tiles one after another.
pub type Sheet<T: Scalar, n> = List<List<Lanes<T, n>>>

type Count = Int where 0 <= it <= 1 << 28
type Shift = Int where 0 <= it <= 28

// How one side's tiles are grouped. Each strip but the last has 2^shift of them.
pub data Tiling { tiles: Count, shift: Shift }

// A strip gets at least this many tiles. It's an even number, since real data is done in pairs.
pub fn Tiling.new(tiles: Count, per_strip: Count) -> Tiling {
  Tiling { tiles, shift: max(1, (per_strip - 1).bit_width()) }
}

pub inline fn Tiling.strips(self) -> Size { (@tiles + (1 << @shift) - 1) >> @shift }
pub inline fn Tiling.start(self, strip: Count) -> Count { min(strip << @shift, @tiles) }
pub inline fn Tiling.strip_of(self, tile: Count) -> Count { tile >> @shift }

// Where the tiles are on a sheet, if each has `height` rows.
pub data TileMap { shift: Shift, height: Height }

type Height = Int where 1 <= it <= 1 << 32

pub inline fn Tiling.map(self, height: Height) -> TileMap { TileMap { shift: @shift, height } }

// Returns the number of a tile's list, and where in that it starts.
pub inline fn TileMap.find(self, tile: Count) -> (Size, Size) {
  (tile >> @shift, (tile & ((1 << @shift) - 1)) * @height)
}

pub inline fn TileMap.tile<T: Scalar, n>(
  self,
  sheet: [List<Lanes<T, n>>],
  tile: Count,
) -> [Lanes<T, n>] {
  (strip, start) = @find(tile)
  sheet[strip][start..start + @height]
}
