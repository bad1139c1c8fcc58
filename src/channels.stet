// Where a kernel is longer than 1 along just one or two axes, its signal is a set of separate lines
// or images, its *channels*. This splits them, has each one convolved, and joins the results.
import ./padding { Padding }
import ./products { are_axes }
import ./shape { Length, Shape }

// A job does its channels in turn, so only an eighth of them ever need working space at once.
const min_per_job = 8
const max_jobs = 32

// About as many items as a core's cache holds, and enough to be worth a job.
const job_items = 32_768

// How many items of one channel are joined before the next one's, which share their cache lines.
const joined_at_once = 64

pub type Channels {
  pub readonly count: Size,
  signal: Layout,
  output: Layout,
  is_planar: Bool,  // Whether they lie one after another, and so can be used where they are.
}

// Where the channels are in an array. A line has one row.
data Layout {
  size: Length,  // How many items a channel has.
  channel_axes: List<Stride>,
  rows: Stride,
  columns: Stride,
}

// An axis whose neighbors are `step` items apart.
data Stride { length: Size, step: Size }

// Each channel is a line or an image along these axes. Returns none if there's only one.
pub fn Channels.along(padding: Padding, axes: [Int]) -> Channels? {
  proved require are_axes(axes, padding.output.lengths.size)
  claim never panics

  if not (1 <= axes.size <= 2) or padding.output.long_axes().all(axis => axes.has(axis)) {
    return none
  }

  (signal, output) = (Layout(padding.signal, axes), Layout(padding.output, axes))
  Channels {
    count: padding.signal.size / signal.size,
    signal,
    output,
    is_planar: padding.signal.long_axes().all(axis => axis < axes[0] or axes.has(axis)),
  }
}

// The same channels for a filter, whose output has its signal's shape.
pub fn Channels.keeping_size(self) -> Channels { Channels { ..self, output: @signal } }

fn Layout.new(shape: Shape, axes: [Int]) -> Layout {
  proved require 1 <= axes.size <= 2 and are_axes(axes, shape.lengths.size)
  claim never panics

  var strides = List.filled(shape.lengths.size, Stride { length: 1, step: 0 }), step = shape.size
  for axis, length in shape.lengths {
    step /= length
    strides[axis] = Stride { length, step }
  }

  Layout {
    size: shape.along(axes).size,
    channel_axes: shape.long_axes().filter(axis => not axes.has(axis)).map(axis => strides[axis]),
    rows: if axes.size == 2 { strides[axes[0]] } else { Stride { length: 1, step: 0 } },
    columns: strides[axes[axes.size - 1]],
  }
}

fn Layout.start(self, channel: Size) -> Size {
  var start = 0, rest = channel
  for axis in reverse @channel_axes {
    start += rest % axis.length * axis.step
    rest /= axis.length
  }

  start
}

// Fills the output. `convolve` takes one channel of the signal, and fills that of the output.
pub fn Channels.convolve_each<Item: Copy + Owned>(
  self,
  signal: [Item],
  edit output: [Item],
  zero: Item,
  convolve: pure fn([Item], edit [Item]),
) {
  if @is_planar {
    return @convolve_batch(signal, 0, edit output, zero, convolve)
  }

  // A thread can only edit one stretch of a list, so the results wait in a batch to be joined.
  size = @output.size
  at_once = min(@count.ceil_div(2), max_jobs * @per_job())
  var results = List.filled(at_once * size, zero)
  for first in 0..@count by at_once {
    edit batch = results[..min(at_once, @count - first) * size]
    @convolve_batch(signal, first, edit batch, zero, convolve)
    @output.join(batch, first, edit output)
  }
}

fn Channels.per_job(self) -> Size { max(min_per_job, job_items / @output.size) }

// Fills a batch with the results of the channels from `first` on, one after another.
fn Channels.convolve_batch<Item: Copy + Owned>(
  self,
  signal: [Item],
  first: Size,
  edit batch: [Item],
  zero: Item,
  convolve: pure fn([Item], edit [Item]),
) {
  size = @output.size
  batch.parallel_chunks(@per_job() * size, (start, edit part) => {
    var items = List.filled(if @is_planar { 0 } else { @signal.size }, zero)
    for k in 0..part.size / size {
      channel = first + start / size + k
      if not @is_planar { @signal.split(signal, channel, edit items) }
      source = if @is_planar { signal.chunk(channel, @signal.size) } else { items[..] }
      convolve(source, edit part.chunk(k, size))
    }
  })
}

// Copies one channel out of an array.
fn Layout.split<Item: Copy + Owned>(self, array: [Item], channel: Size, edit items: [Item]) {
  (start, step) = (@start(channel), @columns.step)
  for row in 0..@rows.length {
    source = array[start + row * @rows.step..]
    for k, edit item in items.chunk(row, @columns.length) { item = source[k * step] }
  }
}

// Copies a batch of channels, from `first` on, into an array.
fn Layout.join<Item: Copy + Owned>(self, batch: [Item], first: Size, edit array: [Item]) {
  starts = List.filled_by(batch.size / @size, k => @start(first + k))
  Stride { length, step } = @columns

  // Items that are a large power of two apart compete for a few places in the cache.
  at_once = if step % 256 == 0 { 8 } else { joined_at_once }
  for row in 0..@rows.length {
    for left in 0..length by at_once {
      for channel, start in starts {
        source = batch.chunk(channel * @rows.length + row, length)
        edit target = array[start + row * @rows.step..]
        for k in left..min(left + at_once, length) { target[k * step] = source[k] }
      }
    }
  }
}
