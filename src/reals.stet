// Moves real numbers in and out of lanes.
import hint
import ./scalar { Scalar }

// Loads n items from `at` on, with zeros in place of those that aren't from `start` up to `end`.
pub inline fn load_reals<T: Scalar, n>(items: [T], at: Int, start: Int, end: Int) -> [T; n] {
  if start <= at and at + n <= end { return whole_row<T, n>(items[at..at + n]) }
  if at + n <= start or at >= end { return [T.from_int(0); n] }
  if at < 0 or at + n > items.size {
    hint.cold_path()
    return edge_row<T, n>(items, at, start, end)
  }

  (first, last) = (i32(max(start - at, 0)), i32(min(end - at, n)))
  var row = whole_row<T, n>(items[at..at + n])
  for lane in 0..n {
    row[lane] = if (first <= i32(lane)) & (i32(lane) < last) { row[lane] } else { T.from_int(0) }
  }

  row
}

inline fn whole_row<T: Scalar, n>(items: [T]) -> [T; n] {
  var row = [T.from_int(0); n]
  for lane in 0..n { row[lane] = items[lane] }
  row
}

fn edge_row<T: Scalar, n>(items: [T], at: Int, start: Int, end: Int) -> [T; n] {
  hint.no_inline()
  var row = [T.from_int(0); n]
  for k in max(at, start)..min(at + n, end) { row[k - at] = items[k] }
  row
}

// Stores the lanes from `at` on, but none at `end` or after it.
pub inline fn store_reals<T: Scalar, n>(lanes: [T; n], edit items: [T], at: Int, end: Int) {
  if at + n <= end {
    edit row = items[at..at + n]
    for lane in 0..n { row[lane] = lanes[lane] }
  } else {
    for lane in 0..end - at { items[at + lane] = lanes[lane] }
  }
}
