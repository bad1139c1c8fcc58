import /tests/direct { errors, noise }
import /tests/floats { Measured }
import /tests/plain { plain_inverse, plain_transform }
import ./circle { Circle }
import ./folding { Sides }

fn is_accurate<T: Measured>(sides: Sides, is_line: Bool) -> Bool {
  grid = Grid.new(sides, is_line, :complex, Circle<T>.new())
  lengths: List<Int> = if is_line { [grid.size()] } else { [sides.rows, sides.columns] }
  signal = noise<T>(grid.size(), 1)
  var spectrum = copy signal, inverse = copy signal
  transform(grid, edit spectrum, Direction<T>.forward())
  transform(grid, edit inverse, Direction<T>.inverse(grid.size()))
  errors(spectrum, plain_transform(lengths, signal)).overall < 6.0 * T.unit_roundoff()
    and errors(inverse, plain_inverse(lengths, signal)).overall < 6.0 * T.unit_roundoff()
}

type Side = Int where 1 <= it <= 40

test "a grid transforms a line or an image, however it falls into tiles" (
  rows: Side,
  columns: Side,
  is_line: Bool,
) {
  sides = Sides { rows, columns }
  expect is_accurate<F64>(sides, is_line) and is_accurate<F32>(sides, is_line)
}

test "so does one that's shared among threads, with short strips at its ends" {
  set_time_limit(120s)
  sides = each(Sides { rows: 100, columns: 77 }, Sides { rows: 26, columns: 275 })
  expect Grid.new(sides, true, :complex, Circle<F64>.new()).is_shared
  expect is_accurate<F64>(sides, each(true, false))
}
