// Transforms an image, or a line that's been folded into a matrix, in two passes through memory.
// The first transforms the columns, n at a time, and leaves them on a sheet. The second transposes
// blocks of that to get n rows side by side. A line has twiddle factors between the two.
import parallel
import cpu/simd512
import ./circle { Circle }
import ./divisors { chunk_has_rows, has_small_factors, is_chunk }
import ./factors { is_smooth }
import ./folding { Sides, Use, fold, max_items }
import ./network { Network, max_length }
import ./lanes { Lanes, lane_count, transpose }
import ./products { product, product_skips_ones }
import ./scalar { Scalar }
import ./shape { max_size }
import ./sheet { Count, Sheet, TileMap, Tiling, cleared, large_list }
import ./tables { Table, Twiddles, row_of }

// A shorter line would leave most of the lanes idle.
const min_line_length = 32

// A shared grid's strips of columns are this many tiles wide, since memory is quicker to read in
// longer pieces.
const strip_tiles = 4

// How many runs of a line one job writes.
const runs_at_once = 8

// A sheet of this many rows fits in a core's first cache.
const cached_sheet_rows = 320

pub type Grid<T: Scalar> {
  pub readonly down: Network<T>,    // Transforms columns.
  pub readonly across: Network<T>,  // Transforms rows.
  pub readonly is_line: Bool,
  pub readonly use: Use,
  pub readonly is_shared: Bool,  // Whether its strips go to several threads.
  pub readonly row_tiling: Tiling,
  pub readonly column_tiling: Tiling,
  pub readonly tile_map: TileMap,  // For its sheet.
  twiddles: List<Twiddles<T>>,     // For each tile of rows, if it's a line.
}
  claim @rows() * @columns() <= max_items
    and (@use is not :from_real or @rows() >= lane_count<T>() - 1)
  // The tiles cover all that's kept, and none of them is empty.
  claim @row_tiling.tiles == @kept_rows().ceil_div(lane_count<T>())
  claim @column_tiling.tiles
    == if @use is :from_real { @whole_tiles().ceil_div(2) } else { @whole_tiles() }
  claim @tile_map.per_strip == @column_tiling.per_strip
  claim @tile_map.height == max(@rows(), @row_tiling.tiles * lane_count<T>())
  claim if @is_shared {
    @column_tiling.per_strip <= strip_tiles
  } else {
    @row_tiling.per_strip == @row_tiling.tiles and @column_tiling.per_strip == @column_tiling.tiles
  }
  claim @use is not :to_real or @row_tiling.per_strip % 2 == 0
  claim not @is_line or @twiddles.size == @row_tiling.tiles
  claim every twiddles in @twiddles {
    twiddles.coarse.has_rows(@whole_tiles()) and twiddles.fine.has_rows(lane_count<T>())
  }

spec fn Grid.kept_rows(self) -> Int {
  match @use {
    :complex | :convolution => @rows()
    :from_real => @rows() / 2 + 1
    :to_real => @rows().round_up(2 * lane_count<T>())
  }
}

// How many tiles of columns there are, before any are paired.
spec fn Grid.whole_tiles(self) -> Int {
  (if @use is :to_real { @columns() / 2 + 1 } else { @columns() }).ceil_div(lane_count<T>())
}

// Whether it was made for this use, and has n lanes.
pub inline fn Grid.is_for(self, use: Use, n: Size) -> Bool { @use == use and n == lane_count<T>() }

// Returns none for a shape that a grid doesn't suit.
pub fn Grid.for_lengths(lengths: [Int], use: Use, circle: Circle<T>) -> Grid<T>? {
  proved require product(lengths) <= max_size
    and every length in lengths { 1 <= length <= max_length }
  claim never panics

  // It transforms along each axis that has more than one item, and no others.
  claim if result is some(grid) { grid.lengths() == lengths.filter(length => length > 1) }
  claim if result is some(grid) {
    grid.use == use and grid.rows() * grid.columns() == product(lengths)
  }

  if not lengths.all(length => is_smooth(length)) { return none }
  proof product_skips_ones(lengths)
  match lengths.filter(length => length > 1)[..] {
    [length] if length >= min_line_length => Grid.for_line(length, use, circle)
    // A tile of a thin image would be mostly empty, or far larger than the cache.
    [rows, columns] if min(rows, columns) >= max(4, max(rows, columns) / 1024) => {
      sides = Sides { rows, columns }
      n = lane_count<T>()
      if not sides.suit(use, n) { return none }
      Grid.new(sides, :image, use, sides.are_worth_sharing(use, n), circle)
    }
    else => none
  }
}

pub fn Grid.for_line(length: Size, use: Use, circle: Circle<T>) -> Grid<T> {
  proved require has_small_factors(length) and min_line_length <= length <= max_length
  claim never panics
  claim result.is_line and result.use == use and result.rows() * result.columns() == length

  n = lane_count<T>()
  sides = fold(length, use, n)
  Grid.new(sides, :line, use, sides.are_worth_sharing(use, n), circle)
}

pub type Form = line | image

pub fn Grid.new(sides: Sides, form: Form, use: Use, is_shared: Bool, circle: Circle<T>) -> Grid<T> {
  require sides.suit(use, lane_count<T>()) and sides.are_within_limits()
  proved require has_small_factors(sides.rows) and has_small_factors(sides.columns)
  claim never panics
  claim result.rows() == sides.rows and result.columns() == sides.columns
  claim result.is_line == (form is :line) and result.use == use and result.is_shared == is_shared

  n = lane_count<T>()
  kept = sides.kept(use, n)
  (row_tiles, whole_tiles) = (kept.rows.ceil_div(n), kept.columns.ceil_div(n))
  is_line = form is :line

  // Two tiles of real columns are transformed as one.
  column_tiles = if use is :from_real { whole_tiles.ceil_div(2) } else { whole_tiles }
  column_tiling = Tiling {
    tiles: column_tiles,
    per_strip: if is_shared { min(strip_tiles, column_tiles) } else { column_tiles },
  }

  down = Network.for_length(sides.rows, circle)
  Grid {
    across: Network.for_length(sides.columns, circle),
    is_line,
    use,
    is_shared,
    row_tiling: if is_shared {
      Tiling.shared(row_tiles, if use is :to_real { 2 } else { 1 })
    } else {
      Tiling { tiles: row_tiles, per_strip: row_tiles }
    },
    column_tiling,
    tile_map: column_tiling.map(max(sides.rows, row_tiles * n)),
    twiddles: if is_line { line_twiddles(sides, use, down, circle) } else { [] },
    down,
  }
}

// Output k of column j has the factor exp(-2πi jk/size).
fn line_twiddles<T: Scalar>(
  sides: Sides,
  use: Use,
  down: Network<T>,
  circle: Circle<T>,
) -> List<Twiddles<T>> {
  spec lanes = lane_count<T>()
  proved require sides.are_within_limits() and down.length == sides.rows
  claim never panics
  claim result.size == sides.kept(use, lanes).rows.ceil_div(lanes)
  claim every twiddles in result {
    twiddles.coarse.has_rows(sides.kept(use, lanes).columns.ceil_div(lanes))
      and twiddles.fine.has_rows(lanes)
  }

  (n, size) = (lane_count<T>(), sides.rows * sides.columns)
  kept = sides.kept(use, n)
  parallel.filled_by(kept.rows.ceil_div(n), s => {
    outputs = List.filled_by(n, lane => {
      row = s * n + lane
      if use is :convolution and row < sides.rows { Int(down.order[row]) } else { row }
    })

    prove every output in outputs { 0 <= output <= sides.rows + 2 * n }
    prove sides.columns * (sides.rows + 2 * n) <= 2 * max_items
    Twiddles {
      coarse: Table.filled_by(kept.columns.ceil_div(n), (t, lane) => {
        proof product_grows(t * n, sides.columns, outputs[lane], sides.rows + 2 * n)
        prove t * n * outputs[lane] <= 2 * max_items
        circle.root(t * n * outputs[lane] % size, size)
      }),
      fine: Table.filled_by(n, (j, lane) => circle.root(j * outputs[lane] % size, size)),
    }
  })
}

pub inline fn Grid.rows(self) -> Size { @down.length }
pub inline fn Grid.columns(self) -> Size { @across.length }
pub fn Grid.size(self) -> Size { @rows() * @columns() }

// The shape of the data that it transforms.
pub spec fn Grid.lengths(self) -> [Int] {
  if @is_line { [@rows() * @columns()] } else { [@rows(), @columns()] }
}

// How many rows a whole strip has.
pub inline fn Grid.strip_height(self) -> Size { @row_tiling.start(1) * lane_count<T>() }

// Whether a strip's rows have this many items.
pub fn Grid.is_strip(self, number: Count, size: Size) -> Bool {
  top = number * @row_tiling.per_strip * lane_count<T>()
  0 <= number * @row_tiling.per_strip < @row_tiling.tiles
    and number >= 0
    and size == min(@strip_height(), @rows() - top) * @columns()
}

// Cutting an image into chunks of a strip's size gives each strip its own rows.
pub proof fn Grid.chunk_is_strip(self, start: Int, size: Int) {
  spec whole = @strip_height() * @columns()
  claim if @use is not :from_real and is_chunk(start, size, whole, @rows() * @columns()) {
    start / whole <= @row_tiling.tiles and @is_strip(start / whole, size)
  }

  chunk_has_rows(start, size, @strip_height(), @rows(), @columns())
}

// Room for a network's output, and rows after it to fill the last block.
pub fn new_tile<T: Scalar, n>(network: Network<T>) -> List<Lanes<T, n>> {
  claim result.size == network.length.round_up(n)

  cleared<T, n>(network.length.round_up(n))
}

// Runs the first pass, and makes a list for the result. Only one thread can clear a list, so the
// others get on with the pass meanwhile.
pub inline fn Grid.begin<T, n, Item: Copy + Owned>(
  self,
  size: Size,
  zero: Item,
  first_pass: pure fn() -> Sheet<T, n>,
) -> (Sheet<T, n>, List<Item>) {
  claim result.1.size == size

  if not @is_shared { return (first_pass(), List.filled(size, zero)) }
  (items, sheet) = parallel.both_complete(() => large_list(size, zero), () => first_pass())
  (sheet, items)
}

// The first pass. `load` takes a row's number and a tile's.
pub inline fn Grid.transform_columns<T, n>(
  self,
  load: pure fn(Size, Size) -> Lanes<T, n>,
) -> Sheet<T, n> {
  claim @tile_map.has_strips(result, @column_tiling.tiles)

  is_small = not @is_shared and @column_tiling.tiles * @tile_map.height <= cached_sheet_rows
  if is_small and @use is not :convolution { return [@small_sheet(load)] }

  parallel.filled_by(@column_tiling.strips(), strip => {
    (first, end) = (@column_tiling.start(strip), @column_tiling.start(strip + 1))
    proof @sheet_fits(end - first)
    var tiles = cleared<T, n>((end - first) * @tile_map.height)
    @transform_tiles(edit tiles, first, load, (_, _) => {})
    tiles
  })
}

proof fn Grid.sheet_fits(self, tiles: Int) {
  claim if 0 <= tiles <= @column_tiling.tiles { 0 <= tiles * @tile_map.height <= 1 << 56 }

  if 0 <= tiles <= @column_tiling.tiles {
    product_grows(tiles, @columns(), @tile_map.height, @rows() + 48)
  }
}

// Loads and transforms as many tiles of columns as there's room for, from `first` on. `drain` is
// given all of their rows in order, a run at a time, with where that starts in its tile.
pub inline fn Grid.transform_tiles<T, n>(
  self,
  edit tiles: [Lanes<T, n>],
  first: Size,
  load: fn(Size, Size) -> Lanes<T, n>,
  drain: fn(Size, [Lanes<T, n>]),
) {
  @load_tiles(edit tiles, first, load)
  for t in 0..tiles.size / @tile_map.height {
    edit tile = tiles.chunk(t, @tile_map.height)
    if @use is :convolution {
      @down.run_reversed_with(edit tile, drain)
      drain(@rows(), tile[@rows()..])
    } else {
      @down.run(edit tile)
      drain(0, tile)
    }
  }
}

// A small matrix can be read in any order, so its sheet needn't be cleared first.
simd fn Grid.small_sheet<T, n>(self, load: fn(Size, Size) -> Lanes<T, n>) -> List<Lanes<T, n>> {
  claim result.size == @column_tiling.tiles * @tile_map.height

  simd512.enable()
  height = @tile_map.height
  var tiles = List<Lanes<T, n>>()
  tiles.reserve_exact(@column_tiling.tiles * height)
  for t in 0..@column_tiling.tiles {
    invariant tiles.size == t * height

    for j in @down.order { tiles.push(load(j, t)) }
    tiles.grow_to((t + 1) * height, Lanes<T, n>.zero())
    @down.run(edit tiles.chunk(t, height))
  }

  tiles
}

// This reads a whole row at a time.
simd fn Grid.load_tiles<T, n>(
  self,
  edit tiles: [Lanes<T, n>],
  first: Size,
  load: fn(Size, Size) -> Lanes<T, n>,
) {
  simd512.enable()
  height = @tile_map.height
  count = tiles.size / height
  for j in 0..@rows() {
    at = if @use is :convolution { j } else { Size(@down.places[j]) }
    for t in 0..count { tiles[t * height + at] = load(j, first + t) }
  }
}

// Asks for n rows of a tile that's a little after tile t. The processor can't guess where that is.
pub inline fn Grid.look_ahead<T, n>(
  self,
  sheet: [List<Lanes<T, n>>],
  map: TileMap,
  t: Size,
  row: Int,
) {
  if not @is_shared or t + 16 / n >= @column_tiling.tiles { return }
  tile = map.tile(sheet, t + 16 / n)
  for i in 0..n { tile.prefetch(row + i) }
}

// Transposes the block where row tile s crosses column tile t, and applies its twiddle factors.
pub inline fn Grid.turn_block<T, n>(
  self,
  s: Size,
  t: Size,
  row: fn(Int) -> Lanes<T, n>,
  put: fn(Int, Lanes<T, n>),
) {
  if not @is_line { return transpose(row, put) }
  (fine, coarse) = (@twiddles[s].fine.block<n>(), @twiddles[s].coarse.row<n>(t))
  transpose(row, (i, z) => put(i, z.times_each(row_of<T, n>(fine, i)).times_each(coarse)))
}

// The same steps in reverse order.
pub inline fn Grid.turn_block_back<T, n>(
  self,
  s: Size,
  t: Size,
  row: fn(Int) -> Lanes<T, n>,
  put: fn(Int, Lanes<T, n>),
) {
  if not @is_line { return transpose(row, put) }
  (fine, coarse) = (@twiddles[s].fine.block<n>(), @twiddles[s].coarse.row<n>(t))
  transpose(i => row(i).times_each(row_of<T, n>(fine, i)).times_each(coarse), put)
}

// Turns a block, and puts its rows where the network needs them.
pub inline fn Grid.place_block<T, n>(
  self,
  edit tile: [Lanes<T, n>],
  s: Size,
  t: Size,
  row: fn(Int) -> Lanes<T, n>,
) {
  places = @across.places[t * n..t * n + n]
  @turn_block(s, t, row, (i, z) => { tile[places[i]] = z })
}

// Finishes a line. Output k of a tile of rows goes to run k of the line, where each run is as long
// as a column. `transform` is given every `step`th tile. `put` takes a part of the line, where the
// run starts in it, the tile's number, its output k, and its output k from the end.
pub inline fn Grid.write_line<T, n, Item: Owned>(
  self,
  edit line: [Item],
  step: Size,
  transform: pure fn(edit [Lanes<T, n>], Size),
  put: pure fn(edit [Item], Size, Size, Lanes<T, n>, Lanes<T, n>),
) {
  if not @is_shared {
    var tile = new_tile<T, n>(@across)
    for s in 0..@row_tiling.tiles by step {
      transform(edit tile, s)
      @write_runs(tile, s, 0, edit line, put)
    }

    return
  }

  // A thread can only edit one stretch of the line, so all of the tiles have to be ready first.
  tiles = parallel.filled_by(@row_tiling.tiles.ceil_div(step), number => {
    var tile = new_tile<T, n>(@across)
    transform(edit tile, number * step)
    tile
  })

  rows = @rows()
  line.parallel_chunks(runs_at_once * rows, (start, edit part) => {
    for number, tile in tiles {
      if tiles.get(number + 1) is some(next) {
        for k in 0..runs_at_once {
          next.prefetch(start / rows + k)
          part.prefetch(k * rows + (number + 1) * step * n + step * n / 2)
          part.prefetch(k * rows + (number + 2) * step * n)
        }
      }

      @write_runs(tile, number * step, start / rows, edit part, put)
    }
  })
}

// Writes tile s's share of each run in a part of the line, which starts with run `first`.
simd fn Grid.write_runs<T, n, Item: Owned>(
  self,
  tile: [Lanes<T, n>],
  s: Size,
  first: Size,
  edit part: [Item],
  put: pure fn(edit [Item], Size, Size, Lanes<T, n>, Lanes<T, n>),
) {
  simd512.enable()
  (rows, count) = (@rows(), part.size.ceil_div(@rows()))
  (outputs, mirrors) = (tile[first..first + count], tile[@columns() - first - count..][..count])
  for k in 0..count {
    put(edit part, k * rows, s, outputs[k], mirrors[count - 1 - k])
  }
}
