// Moves real numbers in and out of lanes.
import ./edges { Border }
import ./scalar { Scalar }

// Loads n items from `at` on. Only the lanes from `first` up to `end` are kept, and the others get
// zeros, as do any that are outside the list.
pub inline fn load_reals<T: Scalar, n>(items: [T], at: Int, first: i32, end: i32) -> [T; n] {
  row = if 0 <= at <= items.size - n {
    whole_row<T, n>(items[at..at + n])
  } else if at <= -n or at >= items.size {
    [T.from_int(0); n]
  } else {
    edge_row<T, n>(items, at)
  }

  var kept = [T.from_int(0); n]
  for lane in 0..n {
    kept[lane] = if (first <= i32(lane)) & (i32(lane) < end) { row[lane] } else { T.from_int(0) }
  }

  kept
}

// Returns the number of a lane, or of the nearest end of the row.
pub inline fn nearest_lane<n>(lane: Int) -> i32 { i32(lane.clamp(0, n)) }

inline fn whole_row<T: Scalar, n>(items: [T]) -> [T; n] {
  var row = [T.from_int(0); n]
  for lane in 0..n { row[lane] = items[lane] }
  row
}

fn edge_row<T: Scalar, n>(items: [T], at: Int) -> [T; n] {
  var row = [T.from_int(0); n]
  for k in max(at, 0)..min(at + n, items.size) { row[k - at] = items[k] }
  row
}

// Loads n items of an extended row, from a position on.
pub inline fn load_extended<T: Scalar, n>(items: [T], border: Border<T>, at: Int) -> [T; n] {
  if 0 <= at <= items.size - n { return whole_row<T, n>(items[at..at + n]) }
  if at + n <= -border.columns.before or at >= items.size + border.columns.after {
    return [T.from_int(0); n]
  }

  margin_row<T, n>(items, border, at)
}

fn margin_row<T: Scalar, n>(items: [T], border: Border<T>, at: Int) -> [T; n] {
  var row = [T.from_int(0); n]
  border.extend_row(items, at, edit row)
  row
}

// The same for a row that's all at the level, as one beyond an image's filled edge is.
pub fn load_level<T: Scalar, n>(border: Border<T>, at: Int) -> [T; n] {
  if 0 <= at <= border.columns.length - n { return [border.level; n] }
  var row = [T.from_int(0); n]
  border.extend_level_row(at, edit row)
  row
}

// Stores the lanes from `at` on, but none at `end` or after it.
pub inline fn store_reals<T: Scalar, n>(lanes: [T; n], edit items: [T], at: Int, end: Int) {
  if at + n <= end {
    edit row = items[at..at + n]
    for lane in 0..n { row[lane] = lanes[lane] }
  } else {
    for lane in 0..end - at { items[at + lane] = lanes[lane] }
  }
}
