import /tests/direct { direct_sum, errors, noise, size_of }
import ./lanes { lane_count }

fn largest_error(radices: [Int]) -> F64 {
  length = size_of(radices)
  lines = List.filled_by(lane_count, lane => noise<F64>(length, lane))
  var tile = List.filled_by(length, at => Lanes.filled_by(lane => lines[lane][at]))
  var spare = copy tile
  Kernel.new(radices, Circle<F64>.new()).run(edit tile, edit spare)

  var largest = 0.0
  for lane, line in lines {
    largest =
      max(largest, errors(tile.map(item => item.at(lane)), direct_sum([length], line)).overall)
  }

  largest
}

test "each radix gives the direct sum in every lane" {
  expect largest_error([each(2, 3, 4, 5, 7, 11, 61)]) < 5e-16
}

test "any two radices work together, in either order" {
  expect largest_error([each(2, 3, 4, 5, 7), each(2, 3, 4, 5, 7)]) < 5e-16
}

test "a pass works between two others" { expect largest_error([3, each(2, 3, 4, 5, 7), 2]) < 5e-16 }
