import /tests/direct { largest_line_error, noise }

fn largest_error(blocks: Size, length: Size, width: Size) -> F64 {
  signal = noise<F64>(blocks * length * width, 2)
  var items = copy signal
  Bluestein.new(length, width, Circle<F64>.new()).run(edit items)
  largest_line_error(signal, items, length, width)
}

// Lengths 5 and 8 are padded to exactly 2n - 1, and 9 would fit in 16 if one too few were asked
// for.
test "it gives the direct sum at any length" {
  expect largest_error(1, each(1, 2, 5, 8, 9, 67, 97, 127), 1) < 1e-15
}

test "it transforms each line of an axis" {
  expect largest_error(each(1, 3), 11, each(1, 2, 9)) < 1e-15
}

// The error bound takes this from a theorem on sums of exponentials.
test "the chirp's spectrum is nowhere above 7√n" {
  length = each(67, 71, 101, 257, 1009, 67 * 67)
  filter = Bluestein.new(length, 1, Circle<F64>.new()).filter
  expect filter.all(z => z.scaled(F64(filter.size)).magnitude_squared() <= 49.0 * F64(length))
}
