// Moves real numbers in and out of lanes.
import ./scalar { Scalar }

// Loads n items from `at` on, with zeros in place of those that aren't from `start` up to `end`.
pub inline fn load_reals<T: Scalar, n>(items: [T], at: Int, start: Int, end: Int) -> [T; n] {
  var loaded = [T.from_int(0); n]
  if start <= at and at + n <= end {
    row = items[at..at + n]
    for lane in 0..n { loaded[lane] = row[lane] }
    return loaded
  }

  if at + n <= start or at >= end { return loaded }
  (first, last) = (i32(max(start - at, 0)), i32(min(end - at, n)))
  if at < 0 or at + n > items.size {
    var few = [T.from_int(0); n]
    for lane in Int(first)..Int(last) { few[lane] = items[at + lane] }
    return few
  }

  row = items[at..at + n]
  for lane in 0..n { loaded[lane] = row[lane] }
  for lane in 0..n {
    loaded[lane] = if (first <= i32(lane)) & (i32(lane) < last) {
      loaded[lane]
    } else {
      T.from_int(0)
    }
  }

  loaded
}

// Stores the lanes from `at` on, but none at `end` or after it.
pub inline fn store_reals<T: Scalar, n>(lanes: [T; n], edit items: [T], at: Int, end: Int) {
  if at + n <= end {
    edit row = items[at..at + n]
    for lane in 0..n { row[lane] = lanes[lane] }
  } else {
    for lane in 0..end - at { items[at + lane] = lanes[lane] }
  }
}
