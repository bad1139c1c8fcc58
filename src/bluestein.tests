import /tests/direct { errors, largest_line_error }
import /tests/plain { plain_inverse, plain_transform }
import /tests/samples { noise }
import ./folding { fold }

fn largest_error(blocks: Size, length: Size, width: Size) -> F64 {
  signal = noise<F64>(blocks * length * width, 2)
  var items = copy signal
  Bluestein.new(length, width, Circle<F64>.new()).run(edit items, Direction<F64>.forward())
  largest_line_error(signal, items, length, width)
}

// Lengths 5 and 8 are padded to exactly 2n - 1, and 9 would fit in 16 if one too few were asked
// for.
test "Bluestein's algorithm gives the direct sum at any length" {
  expect largest_error(1, each(1, 2, 5, 8, 9, 67, 97, 127), 1) < 1e-15
}

test "Bluestein's algorithm transforms each line of an axis" {
  expect largest_error(each(1, 3), 11, each(1, 2, 9)) < 1e-15
}

// The error bound takes this from a theorem on sums of exponentials.
test "the chirp's spectrum is nowhere above 7√n" {
  length = each(67, 71, 101, 257, 1009, 67 * 67)
  Bluestein { grid, gains, .. } = Bluestein.new(length, 1, Circle<F64>.new())
  for k in 0..grid.size() {
    (row, column) = (k % grid.rows(), k / grid.rows())
    gain = gains.row<8>(row / 8, column, grid.columns()).at(row % 8)
    expect gain.scaled(F64(grid.size())).magnitude_squared() <= 49.0 * F64(length)
  }
}

// The plain transform is only fast on small factors, but the algorithm doesn't care about those.
test "Bluestein's algorithm shares a long line among threads, in both directions" {
  set_time_limit(120s)
  length = each(4125, 4374, 6144)
  circle = Circle<F64>.new()
  grid =
    Grid.new(fold(fast_length(2 * length - 1), :convolution, 8), :line, :convolution, true, circle)
  bluestein = Bluestein.on_grid(length, 1, grid, circle)
  expect bluestein.gains.mirror_sum is not none

  signal = noise<F64>(length, 3)
  var spectrum = copy signal, inverse = copy signal
  bluestein.run(edit spectrum, Direction<F64>.forward())
  bluestein.run(edit inverse, Direction<F64>.inverse(1.0 / F64(length)))
  expect errors(spectrum, plain_transform([length], signal)).overall < 1e-15
  expect errors(inverse, plain_inverse([length], signal)).overall < 1e-15
}
