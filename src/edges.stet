// What a filter finds beyond the ends of its signal.
import ./shape { max_axis }

// The comments show how each rule extends the items a b c d.
pub type Edge =
  | zero     // 0 0 a b c d 0 0
  | nearest  // a a a b c d d d
  | mirror   // b a a b c d d c
  | wrap     // c d a b c d a b

pub type AxisLength = Int where 1 <= it <= max_axis
pub type Margin = Int where 0 <= it < max_axis

// One axis of a signal, with the margins that a kernel reaches. Its own items have the positions
// from 0 up to `length`, so the margin before it has negative ones.
pub data Extension { edge: Edge, length: AxisLength, before: Margin, after: Margin }

pub fn Extension.new(
  edge: Edge,
  length: AxisLength,
  taps: AxisLength,
  anchor: Margin,
) -> Extension {
  proved require anchor < taps
  claim never panics

  Extension { edge, length, before: taps - 1 - anchor, after: anchor }
}

// The index of the item that's at a position, or none if there's a zero. Beyond the margins there
// are only zeros, since anything else would add to the errors.
pub inline fn Extension.source(self, position: Int) -> Size? {
  claim never panics
  claim if result is some(index) { index < @length }
  claim result
    == if -@before <= position < @length + @after {
      by_rule(@edge, @length, position)
    } else {
      none
    }

  if 0 <= position < @length { return position }
  if not (-@before <= position < @length + @after) { return none }
  match @edge {
    :zero => none
    :nearest => if position < 0 { 0 } else { @length - 1 }
    :mirror => {
      phase = phase_of(position, 2 * @length)
      min(phase, 2 * @length - 1 - phase)
    }
    :wrap => phase_of(position, @length)
  }
}

// Only a kernel that's longer than its signal needs the division, which is slow.
inline fn phase_of(position: Int, period: Size) -> Size {
  if -period <= position < 0 { return position + period }
  if 0 <= position < period { return position }
  if period <= position < 2 * period { return position - period }
  position.floor_mod(period)
}

// The table in README.md.
spec fn by_rule(edge: Edge, n: Int, position: Int) -> Int? {
  if n < 1 { return none }
  phase = position.floor_mod(2 * n)
  match edge {
    :zero => if 0 <= position < n { position } else { none }
    :nearest => max(0, min(position, n - 1))
    :mirror => if phase < n { phase } else { 2 * n - 1 - phase }
    :wrap => position.floor_mod(n)
  }
}

// The most positions that any one item is at.
pub fn Extension.most_copies(self) -> Size {
  Extension { edge, length, before, after } = self
  match edge {
    :zero => 1
    :nearest => 1 + if length == 1 { before + after } else { max(before, after) }
    :wrap => 1 + (before + after).ceil_div(length)
    :mirror => {
      // Each margin has some whole reflections, and then part of one. After an even number of
      // them, that part has the items from the margin's own end of the signal.
      (wholes, first, last) = (before / length + after / length, before % length, after % length)
      parts_meet = if wholes % 2 == 0 { first + last > length } else { min(first, last) > 0 }
      1 + wholes + Int(first + last > 0) + Int(parts_meet)
    }
  }
}
