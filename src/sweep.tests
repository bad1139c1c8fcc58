import /tests/direct { largest_line_error }
import /tests/samples { noise }
import ./factors { factor }

// Transforms the middle axis of a 3-D array, and returns the error of its worst line.
fn largest_error(blocks: Size, length: Size, width: Size, sweeps: [Sweep<F64>]) -> F64 {
  signal = noise<F64>(blocks * length * width, 1)
  var items = copy signal, spare = List<Complex<F64>>()
  for sweep in sweeps { sweep.run(edit items, edit spare) }
  largest_line_error(signal, items, length, width)
}

test "sweeps transform an axis, however its lines fall into lanes" {
  (blocks, length, width) = (each(1, 3, 8), each(1, 6, 20), each(1, 3, 8, 9))
  axis = Axis { length, width, size: blocks * length * width }
  sweeps = sweeps_for(axis, factor(length).radices, Circle<F64>.new())
  expect largest_error(blocks, length, width, sweeps) < 5e-16
}

// Planning only chooses three sweeps for over a million points.
test "three sweeps in a row transform an axis" {
  width = each(1, 3)
  circle = Circle<F64>.new()
  sweeps = sweeps_for(Axis { length: 24, width, size: 48 * width }, [4], circle)
    + sweeps_for(Axis { length: 6, width: 4 * width, size: 48 * width }, [3], circle)
    + sweeps_for(Axis { length: 2, width: 12 * width, size: 48 * width }, [2], circle)
  expect sweeps.size == 3 and largest_error(2, 24, width, sweeps) < 5e-16
}

test "a line is split if it's alone, or too long for the cache" {
  expect sweep_count(factor(8).radices, 8) == 1
  expect sweep_count(factor(1024).radices, 1024) == 2
  expect sweep_count(factor(1024).radices, 1024 * 8) == 1
  expect sweep_count(factor(1 << 20).radices, 1 << 30) == 2
  expect sweep_count(factor(1 << 21).radices, 1 << 21) == 3
}
