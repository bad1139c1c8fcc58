// How a convolution's arrays are padded to a shape that's fast to transform, and how its result is
// taken back out. A transform convolves circularly, so the padding has to keep the ends apart.
import ./factors { fast_length, is_smooth }
import ./shape { BadShape, Length, Shape, WrongSize }

pub type Padding {
  pub readonly signal: Shape,
  pub readonly kernel: Shape,
  pub readonly padded: Shape,
  used: Shape,  // The corner of the padded array in which the convolution comes out.
  // Along an axis where this is shorter than `used`, that wraps around.
  pub readonly output: Shape,
}

pub fn Padding.linear(signal_lengths: [Int], kernel_lengths: [Int]) -> Padding fails BadShape {
  claim if succeeds {
    result.signal.lengths == signal_lengths and result.kernel.lengths == kernel_lengths
  }

  claim if succeeds {
    is_full_size(result.output.lengths, signal_lengths, kernel_lengths)
  }

  signal = Shape(signal_lengths)
  kernel = Shape(kernel_lengths)
  axes = signal.lengths.size
  if kernel.lengths.size != axes { fail :different_axes }
  used = Shape(List.filled_by(axes, axis => signal.lengths[axis] + kernel.lengths[axis] - 1))
  Padding {
    signal,
    kernel,
    padded: Shape(used.lengths.map(length => fast_length(length))),
    used,
    output: used,
  }
}

// An axis with a large prime factor is convolved linearly, and then wrapped. That avoids
// Bluestein's algorithm, whose error would spoil the convolution's bound.
pub fn Padding.circular(lengths: [Int]) -> Padding fails BadShape {
  claim if succeeds {
    result.signal.lengths == lengths and result.kernel.lengths == lengths
  }

  claim if succeeds { result.output.lengths == lengths }

  shape = Shape(lengths)
  used = Shape(shape.lengths.map(n => if is_smooth(n) { n } else { 2 * n - 1 }))
  padded = Shape(shape.lengths.map(n => if is_smooth(n) { n } else { fast_length(2 * n - 1) }))
  Padding { signal: shape, kernel: shape, padded, used, output: shape }
}

pub spec fn is_full_size(output: [Int], signal: [Int], kernel: [Int]) -> Bool {
  output.size == signal.size
    and kernel.size == signal.size
    and every axis in 0..output.size { output[axis] == signal[axis] + kernel[axis] - 1 }
}

// Copies an array of the signal's or the kernel's shape into the corner of a padded one.
pub fn Padding.pad<Item: Copy + Owned>(self, shape: Shape, items: [Item], zero: Item) -> List<Item>
    fails WrongSize {
  claim succeeds == (items.size == shape.size)
  claim if succeeds { result.size == @padded.size }

  shape.check(items.size)
  var padded = List.filled(@padded.size, zero)
  for row, start in row_starts(shape, @padded) {
    for k, item in items.chunk(row, shape.columns()) { padded[start + k] = item }
  }

  padded
}

pub fn Padding.unpad<Item: Copy + Owned>(
  self,
  padded: [Item],
  zero: Item,
  plus: fn(Item, Item) -> Item,
) -> List<Item> {
  require padded.size == @padded.size
  claim result.size == @output.size

  var output = List.filled(@output.size, zero)
  columns = @output.columns()
  targets = row_starts(@used, @output)
  for row, start in row_starts(@used, @padded) {
    for k, item in padded[start..start + @used.columns()] {
      at = targets[row] + if k < columns { k } else { k - columns }
      output[at] = plus(output[at], item)
    }
  }

  output
}

// The most items that `unpad` adds up for one of the output's.
pub fn Padding.max_terms(self) -> Int {
  var terms = 1
  for axis, length in @output.lengths { terms *= @used.lengths[axis].ceil_div(length) }
  terms
}

// Where each row of one shape starts in an array of another, if an index that's too large wraps
// around.
fn row_starts(shape: Shape, outer: Shape) -> List<Int> {
  var rows: List<Int> = [0]
  for axis, length in shape.lengths[..shape.lengths.size - 1] {
    room = outer.lengths[axis]
    rows = rows.flat_map(row => List.filled_by(length, k => row * room + k % room))
  }

  rows.map(row => row * outer.columns())
}
