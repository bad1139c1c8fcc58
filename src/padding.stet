// How a convolution's arrays are padded to a shape that's fast to transform, and how its result is
// taken back out. A transform convolves circularly, so the padding has to keep the ends apart.
import ./divisors { has_small_factors }
import ./edges { Border, Extension, Source }
import ./factors { fast_length, is_smooth }
import ./products { are_axes, is_within, product, product_of_larger, product_only_grows }
import ./scalar { Scalar }
import ./shape { BadShape, Shape, WrongSize, is_in_range, is_shape, max_axis }

pub type Padding {
  pub readonly signal: Shape,
  pub readonly kernel: Shape,
  pub readonly padded: Shape,
  used: Shape,  // The corner of the padded array in which the convolution comes out.
  // Along an axis where this is shorter than `used`, that wraps around.
  pub readonly output: Shape,
}
  claim is_within(@signal.lengths, @output.lengths) and is_within(@kernel.lengths, @output.lengths)
  claim is_within(@output.lengths, @used.lengths) and is_within(@used.lengths, @padded.lengths)
  // The ends never meet, unless that's just where the output wraps around.
  claim every axis, length in @used.lengths {
    length == @signal.lengths[axis] + @kernel.lengths[axis] - 1
      or @padded.lengths[axis] == @output.lengths[axis]
  }
  claim every axis, length in @used.lengths { length < 2 * @output.lengths[axis] }
  claim @padded.has_plan() and every length in @output.lengths { length <= max_axis }

// The output's lengths for a linear convolution.
pub spec fn full_lengths(signal: [Int], kernel: [Int]) -> [Int] {
  range_list(0, min(signal.size, kernel.size)).map(axis => signal[axis] + kernel[axis] - 1)
}

// No linear convolution can be made unless this holds.
pub spec fn are_convolvable(signal: [Int], kernel: [Int]) -> Bool {
  is_shape(signal)
    and is_shape(kernel)
    and signal.size == kernel.size
    and is_shape(full_lengths(signal, kernel))
}

// The most items that padding may give: the output's, if it were a quarter longer along each axis.
pub spec fn linear_room(signal: [Int], kernel: [Int]) -> Int {
  product(full_lengths(signal, kernel).map(n => n + n / 4))
}

// The most items that a patch may have. It's seldom as large as the output, unless that's tiny.
spec fn patch_room(signal: [Int], kernel: [Int]) -> Int {
  min(100 * linear_room(signal, kernel), 1 << 52)
}

// Whether a padded shape may have this many items.
pub spec fn has_room<T: Scalar>(size: Int) -> Bool { size <= 1 << 48 and is_in_range<T>(size) }

// Whether a linear convolution has room for any padding or patch that it might get.
pub spec fn has_patch_room<T: Scalar>(signal: [Int], kernel: [Int]) -> Bool {
  has_room<T>(linear_room(signal, kernel)) and is_in_range<T>(patch_room(signal, kernel))
}

// Whether it has more axes than a line or an image.
spec fn is_stack(lengths: [Int]) -> Bool { lengths.count(n => n > 1) >= 3 }

// A stack isn't padded. Otherwise, an axis with a large prime factor may get 2.5 times as long.
pub spec fn circular_room(lengths: [Int]) -> Int {
  if is_stack(lengths) { return product(lengths) }
  product(lengths.map(n => if has_small_factors(n) { n } else { 5 * n / 2 }))
}

pub fn Padding.linear(signal_lengths: [Int], kernel_lengths: [Int]) -> Padding fails BadShape {
  claim never panics
  claim never fails :beyond_range
  claim if succeeds { are_convolvable(signal_lengths, kernel_lengths) }
  claim if are_convolvable(signal_lengths, kernel_lengths)
      and linear_room(signal_lengths, kernel_lengths) <= 1 << 48 {
    succeeds
  }

  claim if succeeds {
    result.padded.size <= linear_room(signal_lengths, kernel_lengths)
  }

  claim if succeeds {
    result.signal.lengths == signal_lengths and result.kernel.lengths == kernel_lengths
  }

  claim if succeeds {
    is_full_size(result.output.lengths, signal_lengths, kernel_lengths)
  }

  claim if succeeds {
    every length in result.padded.lengths { has_small_factors(length) }
  }

  signal = Shape(signal_lengths)
  kernel = Shape(kernel_lengths)
  axes = signal.lengths.size
  if kernel.lengths.size != axes { fail :different_axes }
  full = List.filled_by(axes, axis => signal.lengths[axis] + kernel.lengths[axis] - 1)
  prove full == full_lengths(signal_lengths, kernel_lengths)
  used = Shape(full)
  fast = used.lengths.map(length => fast_length(length))
  proof product_of_larger(fast, full_lengths(signal_lengths, kernel_lengths).map(n => n + n / 4))
  Padding { signal, kernel, padded: Shape.padded(fast), used, output: used }
}

// In a line or an image, an axis with a large prime factor is convolved linearly, and then wrapped.
// That avoids Bluestein's algorithm, which has a looser bound. But it more than doubles the size
// for each such axis, which is too much for a stack.
pub fn Padding.circular(lengths: [Int]) -> Padding fails BadShape {
  claim never panics
  claim never fails :beyond_range
  claim if succeeds { is_shape(lengths) }
  claim if is_shape(lengths) and circular_room(lengths) <= 1 << 48 { succeeds }
  claim if succeeds { result.padded.size <= circular_room(lengths) }
  claim if succeeds {
    result.signal.lengths == lengths and result.kernel.lengths == lengths
  }

  claim if succeeds { result.output.lengths == lengths }
  claim if succeeds and not is_stack(lengths) {
    every length in result.padded.lengths { has_small_factors(length) }
  }

  shape = Shape(lengths)
  if lengths.count(n => n > 1) > 2 {
    return Padding { signal: shape, kernel: shape, padded: shape, used: shape, output: shape }
  }

  spec most = lengths.map(n => if has_small_factors(n) { n } else { 5 * n / 2 })
  unwrapped = shape.lengths.map(n => if is_smooth(n) { n } else { 2 * n - 1 })
  proof product_of_larger(unwrapped, most)
  used = Shape.padded(unwrapped)
  fast = List.filled_by(lengths.size, axis => {
    if is_smooth(shape.lengths[axis]) {
      shape.lengths[axis]
    } else {
      fast_length(used.lengths[axis])
    }
  })

  proof product_of_larger(fast, most)
  padded = Shape.padded(fast)
  Padding { signal: shape, kernel: shape, padded, used, output: shape }
}

// The padding along only these axes.
pub fn Padding.along(self, axes: [Int]) -> Padding {
  proved require axes.size > 0 and are_axes(axes, @output.lengths.size)
  claim never panics
  claim result.padded.size <= @padded.size

  Padding {
    signal: @signal.along(axes),
    kernel: @kernel.along(axes),
    padded: @padded.along(axes),
    used: @used.along(axes),
    output: @output.along(axes),
  }
}

pub spec fn is_full_size(output: [Int], signal: [Int], kernel: [Int]) -> Bool {
  output.size == signal.size
    and kernel.size == signal.size
    and every axis in 0..output.size { output[axis] == signal[axis] + kernel[axis] - 1 }
}

pub spec fn Padding.is_linear(self) -> Bool {
  is_full_size(@output.lengths, @signal.lengths, @kernel.lengths)
}

// Copies an array of the signal's or the kernel's shape into the corner of a padded one.
pub fn Padding.pad<Item: Copy + Owned>(self, shape: Shape, items: [Item], zero: Item) -> List<Item>
    fails WrongSize {
  proved require is_within(shape.lengths, @padded.lengths)
  claim never panics
  claim succeeds == (items.size == shape.size)
  claim if succeeds { result.size == @padded.size }

  // Each item keeps its indexes, and none is overwritten.
  claim if succeeds {
    every row in 0..shape.rows() {
      identical(
        result[row_start(row, shape, @padded)..][..shape.columns()],
        items.chunk(row, shape.columns()),
      )
    }
  }

  // The rest are zeros.
  claim if succeeds {
    every at, item in result {
      identical(item, zero)
        or any row in 0..shape.rows() { 0 <= at - row_start(row, shape, @padded) < shape.columns() }
    }
  }

  shape.check(items.size)
  var padded = List.filled(@padded.size, zero)
  (starts, columns) = (row_starts(shape, @padded), shape.columns())
  for row, start in starts {
    invariant every done in 0..row {
      identical(padded[starts[done]..][..columns], items.chunk(done, columns))
    }

    prove every done in 0..row { starts[done] + columns <= start } by {
      rows_stay_apart(done, row, shape, @padded)
    }

    source = items.chunk(row, columns)
    for k, item in source { padded[start + k] = item }
  }

  padded
}

// Passes such an array to `transform` once it's padded. One that needs no padding isn't copied.
pub fn Padding.with_padded<Item: Copy + Owned, Result: Owned>(
  self,
  shape: Shape,
  items: [Item],
  zero: Item,
  transform: fn([Item]) -> Result fails WrongSize,
) -> Result fails WrongSize {
  proved require is_within(shape.lengths, @padded.lengths)

  shape.check(items.size)
  if shape.size == @padded.size { transform(items) } else { transform(@pad(shape, items, zero)) }
}

pub fn Padding.unpad<Item: Copy + Owned>(
  self,
  padded: [Item],
  zero: Item,
  plus: fn(Item, Item) -> Item,
) -> List<Item> {
  require padded.size == @padded.size
  claim never panics
  claim result.size == @output.size

  if @padded.size == @output.size { return padded.map(item => plus(zero, item)) }

  var output = List.filled(@output.size, zero)
  columns = @output.columns()
  targets = row_starts(@used, @output)
  for row, start in row_starts(@used, @padded) {
    for k, item in padded[start..start + @used.columns()] {
      at = targets[row] + if k < columns { k } else { k - columns }
      output[at] = plus(output[at], item)
    }
  }

  output
}

// Copies a filter's signal into the corner of a padded array, with the margins of each axis.
pub fn Padding.extend<Item: Copy + Owned>(
  self,
  signal: [Item],
  border: Border<Item>,
  zero: Item,
) -> List<Item> {
  var padded = List.filled(@padded.size, zero)
  (columns, start) = (border.columns.length, -border.columns.before)
  for row, source in source_rows(border.outer, @padded.lengths) {
    edit target = padded.chunk(row, @padded.columns())
    match source {
      :item(index) => border.extend_row(signal.chunk(index, columns), start, edit target)
      :level => border.extend_level_row(start, edit target)
      :zero => {}
    }
  }

  padded
}

// What each row of a padded array extends: a row of the signal, or one of the level or of zeros.
fn source_rows(extensions: [Extension], rooms: [Int]) -> List<Source> {
  var rows: List<Source> = [:item(0)]
  for axis, extension in extensions {
    room = rooms[axis]
    if room == 1 { continue }  // It would change nothing, and there can be any number of these.
    rows = List.filled_by(rows.size * room, row => {
      extension.source_in(rows[row / room], row % room - extension.before)
    })
  }

  rows
}

// Takes a filter's result out of a padded array. It starts at the indexes of the kernel's last
// item, since the sums before that wrap around.
pub fn Padding.crop<Item: Copy + Owned>(self, padded: [Item], edit output: [Item]) {
  corner = (row_starts(@kernel, @padded).last() else never) + @kernel.columns() - 1
  columns = @signal.columns()
  for row, start in row_starts(@signal, @padded) {
    items = padded[corner + start..][..columns]
    for k, edit item in output.chunk(row, columns) { item = items[k] }
  }
}

// The most items that `unpad` adds up for one of the output's.
pub fn Padding.max_terms(self) -> Int {
  var terms = 1
  for axis, length in @output.lengths { terms *= @used.lengths[axis].ceil_div(length) }
  terms
}

// The number, in an array of the `outer` lengths, of the item that has the same indexes. An index
// that's too large wraps around.
pub spec fn row_in(row: Int, lengths: [Int], outer: [Int]) -> Int {
  length = lengths.last() else return 0
  room = outer.last() else return 0
  if length < 1 or room < 1 { return 0 }
  row_in(row / length, lengths[..lengths.size - 1], outer[..outer.size - 1]) * room
    + row % length % room
}

pub spec fn row_start(row: Int, shape: Shape, outer: Shape) -> Int {
  row_in(row, shape.lengths[..shape.lengths.size - 1], outer.lengths[..outer.lengths.size - 1])
    * outer.columns()
}

proof fn rows_keep_order(a: Int, b: Int, lengths: [Int], outer: [Int]) {
  require is_within(lengths, outer), 0 <= a < b < product(lengths)
  claim row_in(a, lengths, outer) < row_in(b, lengths, outer)

  length = lengths.last() else return
  (rest, outer_rest) = (lengths[..lengths.size - 1], outer[..outer.size - 1])
  if a / length < b / length { rows_keep_order(a / length, b / length, rest, outer_rest) }
}

proof fn rows_stay_apart(a: Int, b: Int, shape: Shape, outer: Shape) {
  require is_within(shape.lengths, outer.lengths), 0 <= a < b < shape.rows()
  claim row_start(a, shape, outer) + shape.columns() <= row_start(b, shape, outer)

  (lengths, rooms) =
    (shape.lengths[..shape.lengths.size - 1], outer.lengths[..outer.lengths.size - 1])
  rows_keep_order(a, b, lengths, rooms)
}

// Where each row of one shape starts in an array of another.
fn row_starts(shape: Shape, outer: Shape) -> List<Int> {
  proved require shape.lengths.size == outer.lengths.size
  claim never panics
  claim result.size == shape.rows()
  claim every row, start in result { start == row_start(row, shape, outer) }
  claim every start in result { 0 <= start <= outer.size - outer.columns() }

  var rows: List<Int> = [0]
  for axis, length in shape.lengths[..shape.lengths.size - 1] {
    invariant rows.size == product(shape.lengths[..axis])
    invariant every row, found in rows {
      found == row_in(row, shape.lengths[..axis], outer.lengths[..axis])
        and 0 <= found < product(outer.lengths[..axis])
    }

    proof product_only_grows(shape.lengths, axis + 1)
    proof product_only_grows(outer.lengths, axis + 1)
    room = outer.lengths[axis]

    // This axis would change nothing, and there can be any number like it.
    if length == 1 and room == 1 { continue }
    rows =
      List.filled_by(rows.size * length, row => rows[row / length] * room + row % length % room)
  }

  rows.map(row => row * outer.columns())
}
