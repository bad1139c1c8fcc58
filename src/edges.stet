// What a filter finds beyond the ends of its signal.
import ./shape { max_axis }

// The comments show how each rule extends the items a b c d.
pub type Edge =
  | zero     // 0 0 a b c d 0 0
  | nearest  // a a a b c d d d
  | mirror   // b a a b c d d c
  | wrap     // c d a b c d a b
  | fill     // v v a b c d v v, where v is the filter's level

// What's at a position of an extended signal. An item of the signal is given by its index.
pub type Source = item(Size) | level | zero

pub type AxisLength = Int where 1 <= it <= max_axis
pub type Margin = Int where 0 <= it < max_axis

// One axis of a signal, with the margins that a kernel reaches. Its own items have the positions
// from 0 up to `length`, so the margin before it has negative ones.
pub data Extension { edge: Edge, length: AxisLength, before: Margin, after: Margin }

pub fn Extension.new(
  edge: Edge,
  length: AxisLength,
  taps: AxisLength,
  anchor: Margin,
) -> Extension {
  proved require anchor < taps
  claim never panics

  Extension { edge, length, before: taps - 1 - anchor, after: anchor }
}

// Beyond the margins there are only zeros, since anything else would add to the errors.
pub inline fn Extension.source(self, position: Int) -> Source {
  claim never panics
  claim if result is :item(index) { index < @length }

  // The level never hides an item of the signal, or gets into an axis that has another rule.
  claim if result is :level { @edge is :fill and not (0 <= position < @length) }
  claim result
    == if -@before <= position < @length + @after {
      by_rule(@edge, @length, position)
    } else {
      :zero
    }

  if 0 <= position < @length { return :item(position) }
  if not (-@before <= position < @length + @after) { return :zero }
  match @edge {
    :zero => :zero
    :nearest => :item(if position < 0 { 0 } else { @length - 1 })
    :mirror => {
      phase = phase_of(position, 2 * @length)
      :item(min(phase, 2 * @length - 1 - phase))
    }
    :wrap => :item(phase_of(position, @length))
    :fill => :level
  }
}

// What's at a position along this axis, in a row that the earlier axes took from `row`. Beyond a
// corner zero wins, and then the level.
pub inline fn Extension.source_in(self, row: Source, position: Int) -> Source {
  spec both = [row, @source(position)]
  claim (result is :zero) == both.has(:zero)
  claim (result is :level) == (both.has(:level) and not both.has(:zero))

  match (row, @source(position)) {
    (:item(outer), :item(index)) => :item(outer * @length + index)
    (:zero, _) | (_, :zero) => :zero
    else => :level
  }
}

// Only a kernel that's longer than its signal needs the division, which is slow.
inline fn phase_of(position: Int, period: Size) -> Size {
  if -period <= position < 0 { return position + period }
  if 0 <= position < period { return position }
  if period <= position < 2 * period { return position - period }
  position.floor_mod(period)
}

// The table in README.md.
spec fn by_rule(edge: Edge, n: Int, position: Int) -> Source {
  if n < 1 { return :zero }
  phase = position.floor_mod(2 * n)
  match edge {
    :zero => if 0 <= position < n { :item(position) } else { :zero }
    :nearest => :item(max(0, min(position, n - 1)))
    :mirror => :item(if phase < n { phase } else { 2 * n - 1 - phase })
    :wrap => :item(position.floor_mod(n))
    :fill => if 0 <= position < n { :item(position) } else { :level }
  }
}

// The most positions that any one item is at.
pub fn Extension.most_copies(self) -> Size {
  Extension { edge, length, before, after } = self
  match edge {
    :zero | :fill => 1
    :nearest => 1 + if length == 1 { before + after } else { max(before, after) }
    :wrap => 1 + (before + after).ceil_div(length)
    :mirror => {
      // Each margin has some whole reflections, and then part of one. After an even number of
      // them, that part has the items from the margin's own end of the signal.
      (wholes, first, last) = (before / length + after / length, before % length, after % length)
      parts_meet = if wholes % 2 == 0 { first + last > length } else { min(first, last) > 0 }
      1 + wholes + Int(first + last > 0) + Int(parts_meet)
    }
  }
}

// All that lies around a signal: each axis's margins, and the level for those whose rule is fill.
pub data Border<Item: Copy + Owned> {
  outer: List<Extension>,  // For the axes before the last. A line has none, and an image has one.
  columns: Extension,      // For the last axis.
  level: Item,
}

// Takes an extension for each axis.
pub fn Border.new(extensions: [Extension], take level: Item) -> Border<Item> {
  require extensions.size > 0
  claim never panics

  last = extensions.size - 1
  Border { outer: copy extensions[..last], columns: extensions[last], level }
}

// Copies an extended row, from a position on, into a target that starts as zeros.
pub inline fn Border.extend_row(self, row: [Item], start: Int, edit target: [Item]) {
  Extension { length, before, after, .. } = @columns
  for position in max(start, -before)..min(start + target.size, length + after) {
    match @columns.source(position) {
      :item(index) => target[position - start] = row[index]
      :level => target[position - start] = @level
      :zero => {}
    }
  }
}

// The same for a row that's all at the level, as one beyond an image's filled edge is.
pub inline fn Border.extend_level_row(self, start: Int, edit target: [Item]) {
  for k, edit item in target {
    if @columns.source_in(:level, start + k) is :level { item = @level }
  }
}

// The most times that one item appears in the extended signal.
pub fn Border.most_copies(self) -> Size {
  var copies = @columns.most_copies()
  for extension in @outer { copies *= extension.most_copies() }
  copies
}
