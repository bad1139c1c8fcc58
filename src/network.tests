import /tests/direct { direct_sum, errors }
import /tests/samples { noise, size_of }

fn largest_error(radices: [Int]) -> F64 {
  length = size_of(radices)
  lines = List.filled_by(8, lane => noise<F64>(length, lane))
  network = Network.new(radices, Circle<F64>.new())
  rows = List.filled_by(length, j => Lanes<F64, 8>.filled_by(lane => lines[lane][j]))
  var tile = copy rows, reversed = copy rows
  for j, row in rows { tile[network.places[j]] = row }
  network.run(edit tile)
  network.run_reversed(edit reversed)

  var largest = 0.0
  for lane, line in lines {
    expected = direct_sum([length], line)
    from_reversed = List.filled_by(length, k => reversed[network.places[k]].at(lane))
    largest = max(largest, errors(tile.map(item => item.at(lane)), expected).overall)
    largest = max(largest, errors(from_reversed, expected).overall)
  }

  largest
}

test "each radix gives the direct sum in every lane" {
  expect largest_error([each(2..=17)]) < 5e-16 and largest_error([61]) < 5e-16
}

test "any two radices work together, in either order" {
  expect largest_error([each(2, 3, 4, 5, 7), each(2..=17)]) < 5e-16
}

test "a pass works between two others" { expect largest_error([3, each(2, 3, 4, 5, 7), 2]) < 5e-16 }

test "a tile that's too long for the cache is done in runs" {
  expect largest_error([16, 9, 2]) < 5e-16
}
