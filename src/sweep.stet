// The outer transform. A sweep is one step of Stockham's algorithm, with a radix of up to a
// thousand or so. It copies a few lines at a time into a tile that stays in the cache, has the
// network transform them, and copies them out. So a million points only go through memory twice.
import ./circle { Circle }
import ./complex { Complex }
import ./divisors { max_radix, radices_have_small_factors }
import ./factors { balanced_groups, product_of }
import ./network { Network, max_length }
import ./lanes { Lanes }
import ./products { product, product_of_join }
import ./scalar { Scalar }
import ./shape { max_size }

// Lines that aren't side by side are copied one item at a time, so more lanes wouldn't help.
const lane_count = 8

// The length of network to aim for at most. A tile of F64s is then 128 KB.
const cached_length = 1024

// Below this, a second sweep costs more than leaving lanes idle does.
const min_split_length = 16

// One axis of an array of `size` items. Neighbors along it are `width` items apart.
pub data Axis { length: Size, width: Size, size: Size }

// Splits each transform along an axis into `network.length` shorter ones, of length `rest`.
pub type Sweep<T: Scalar> {
  pub readonly network: Network<T>,
  rest: Size,
  width: Size,
  twiddles: List<Complex<T>>,  // For each of the network's outputs, a factor for each position.
}
  claim @rest >= 1 and @width >= 1 and @block_size() <= max_size
  claim @twiddles.size == if @rest == 1 { 0 } else { @network.length * @rest }

// The data is made of blocks of this size, which have whole lines.
pub spec fn Sweep.block_size(self) -> Int { @network.length * @rest * @width }

// Returns sweeps that take these radices out of the axis. If they're all of its factors, that
// transforms it.
pub fn sweeps_for<T: Scalar>(axis: Axis, radices: [Int], circle: Circle<T>) -> List<Sweep<T>> {
  proved require every radix in radices { 2 <= radix <= max_radix }
  proved require axis.length >= 1 and axis.width >= 1 and axis.length * axis.width <= max_size
  proved require product(radices) >= 1 and axis.length % product(radices) == 0
  proved require axis.length <= max_length
  claim never panics
  claim product(result.map(sweep => sweep.network.length)) == product(radices)
  claim every sweep in result { sweep.block_size() == axis.length * axis.width }

  var sweeps = List<Sweep<T>>(), span = axis.length, width = axis.width
  groups = balanced_groups(radices, sweep_count(radices, axis.size))
  spec lengths = groups.map(group => product(group))
  spec unswept = axis.length / product(radices)
  for at, group in groups {
    invariant sweeps.map(sweep => sweep.network.length) == lengths[..at]
    invariant span == product(lengths[at..]) * unswept
    invariant 1 <= span <= axis.length and span * width == axis.length * axis.width
    invariant every sweep in sweeps { sweep.block_size() == axis.length * axis.width }

    proof product_of_join([lengths[at]], lengths[at + 1..])
    proof radices_have_small_factors(group)
    prove lengths[at] <= span <= axis.length
    network = Network.for_length(product_of(group), circle)
    rest = span / network.length
    proof division_is_unique(span, network.length, product(lengths[at + 1..]) * unswept, 0)
    twiddles = List.filled_by(if rest == 1 { 0 } else { span }, k => {
      prove (k / rest) * (k % rest) <= k by { mul_monotonic(k % rest, rest, k / rest) }
      circle.root((k / rest) * (k % rest), span)
    })

    sweeps.push(Sweep { network, rest, width, twiddles })
    span = rest
    width *= network.length
  }

  sweeps
}

// Uses as few sweeps as the cache allows, but splits a lone line so that its parts fill the lanes.
fn sweep_count(radices: [Int], size: Size) -> Size {
  proved require 1 <= product(radices) <= max_length and every radix in radices { radix >= 1 }
  claim never panics
  claim 1 <= result <= 64

  length = product_of(radices)
  if length > cached_length {
    return (length - 1).bit_width().ceil_div((cached_length - 1).bit_width())
  }

  if length >= min_split_length and size / length < lane_count { 2 } else { 1 }
}

// `spare` is working space, which starts empty and can be passed on to the next sweep.
pub fn Sweep.run(self, edit items: List<Complex<T>>, edit spare: List<Complex<T>>) {
  require spare.is_empty() or spare.size == items.size
  proved require items.size % @block_size() == 0
  claim never panics
  claim items.size == old items.size
  claim spare.is_empty() or spare.size == items.size

  length = @network.length
  line_count = items.size / length
  spec blocks = items.size / @block_size()
  proof division_is_unique(items.size, length, blocks * @rest * @width, 0)
  if @rest > 1 { spare.grow_to(items.size, Complex.zero()) }

  var tile = List.filled(length, Lanes<T, lane_count>.zero())
  var factors = List.filled(if @rest == 1 { 0 } else { length }, Lanes<T, lane_count>.zero())
  var cursor = Cursor {}
  for first in 0..line_count by lane_count {
    invariant @is_at(cursor, first)  // The cursor keeps step with the line's number.

    lines = @next_lines(
      edit cursor,
      min(lane_count, line_count - first),
      proof_only(first),
      proof_only(blocks),
    )
    gather(items, lines.from, @rest * @width, @network.places, edit tile)
    @network.run(edit tile)
    if @rest == 1 {
      // The last step puts each line back where it was.
      scatter(tile, lines.to, @width, edit items)
    } else {
      gather(@twiddles, lines.position, @rest, @network.places, edit factors)
      multiply(edit tile, factors, @network.places)
      scatter(tile, lines.to, @width, edit spare)
    }
  }

  if @rest > 1 { swap(edit items, edit spare) }
}

type Offsets = [Size; lane_count]

// Where each lane's line is read from and written to, and which twiddle factors it takes.
data Lines { from: Offsets, to: Offsets, position: Offsets }

// The next line. Counting up saves the divisions that would find these from the line's number.
data Cursor { block: Size = 0, position: Size = 0, column: Size = 0 }

spec fn Sweep.is_at(self, cursor: Cursor, line: Int) -> Bool {
  cursor.position < @rest
    and cursor.column < @width
    and (cursor.block * @rest + cursor.position) * @width + cursor.column == line
}

// Whether this many rows, `step` apart, are all in a list from each of the starts.
spec fn are_inside(starts: Offsets, rows: Int, step: Int, size: Int) -> Bool {
  every lane in 0..lane_count { starts[lane] + (rows - 1) * step < size }
}

// If there are fewer lines than lanes, the last line is repeated, and so is written more than once.
fn Sweep.next_lines(
  self,
  edit cursor: Cursor,
  count: Int,
  first: ProofOnly<Int>,
  blocks: ProofOnly<Int>,
) -> Lines {
  spec size = blocks * @block_size()
  proved require @is_at(cursor, first) and 1 <= count <= lane_count
  proved require first + count <= blocks * @rest * @width and size <= max_size
  claim never panics
  claim if count == lane_count { @is_at(cursor, first + lane_count) }
  claim are_inside(result.from, @network.length, @rest * @width, size)
  claim are_inside(result.to, @network.length, @width, size)
  claim are_inside(result.position, @network.length, @rest, @network.length * @rest)

  var lines = Lines { from: [0; lane_count], to: [0; lane_count], position: [0; lane_count] }
  for lane in 0..lane_count {
    invariant @is_at(cursor, first + if count == lane_count { lane } else { min(lane, count - 1) })
    invariant every done in 0..lane {
      lines.from[done] + (@network.length - 1) * @rest * @width < size
        and lines.to[done] + (@network.length - 1) * @width < size
        and lines.position[done] < @rest
    }

    prove cursor.block < blocks
    proof mul_monotonic(cursor.block + 1, blocks, @block_size())
    proof mul_monotonic(cursor.position + 1, @rest, @width)
    proof mul_monotonic(cursor.position + 1, @rest, @width * @network.length)
    start = cursor.block * (@network.length * @rest * @width) + cursor.column
    lines.from[lane] = start + cursor.position * @width
    lines.to[lane] = start + cursor.position * @width * @network.length
    lines.position[lane] = cursor.position
    if lane + 1 < count or count == lane_count { @advance(edit cursor) }
  }

  lines
}

inline fn Sweep.advance(self, edit cursor: Cursor) {
  cursor.column += 1
  if cursor.column < @width { return }
  cursor.column = 0
  cursor.position += 1
  if cursor.position < @rest { return }
  cursor.position = 0
  cursor.block += 1
}

inline fn are_adjacent(starts: Offsets) -> Bool {
  for lane in 1..lane_count {
    if starts[lane] != starts[0] + lane { return false }
  }

  true
}

simd fn gather<T: Scalar>(
  items: [Complex<T>],
  starts: Offsets,
  step: Size,
  places: [u32],
  edit tile: [Lanes<T, lane_count>],
) {
  proved require are_inside(starts, tile.size, step, items.size)
  proved require tile.size <= places.size and every k in 0..tile.size { places[k] < tile.size }
  claim never panics

  if are_adjacent(starts) {
    for k in 0..tile.size {
      start = starts[0] + k * step
      row = items[start..start + lane_count]
      tile[places[k]] = Lanes<T, lane_count>.filled_by(lane => row[lane])
    }
  } else {
    for k in 0..tile.size {
      offset = k * step
      tile[places[k]] = Lanes<T, lane_count>.filled_by(lane => items[starts[lane] + offset])
    }
  }
}

simd fn scatter<T: Scalar>(
  tile: [Lanes<T, lane_count>],
  starts: Offsets,
  step: Size,
  edit items: [Complex<T>],
) {
  proved require are_inside(starts, tile.size, step, items.size)
  claim never panics

  if are_adjacent(starts) {
    for k, lanes in tile {
      start = starts[0] + k * step
      edit row = items[start..start + lane_count]
      for lane in 0..lane_count { row[lane] = lanes.at(lane) }
    }
  } else {
    for k, lanes in tile {
      offset = k * step
      for lane in 0..lane_count { items[starts[lane] + offset] = lanes.at(lane) }
    }
  }
}

simd fn multiply<T: Scalar>(
  edit tile: [Lanes<T, lane_count>],
  factors: [Lanes<T, lane_count>],
  places: [u32],
) {
  require factors.size == tile.size

  for k in 0..tile.size { tile[k] = tile[k].times_each(factors[places[k]]) }
}
