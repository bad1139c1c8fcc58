import /tests/direct { errors }
import /tests/floats { Measured }
import /tests/plain { plain_inverse, plain_transform }
import /tests/samples { noise }
import ./circle { Circle }
import ./folding { Sides }
import ./grid { Form }
import ./scalar { ratio }

fn is_accurate<T: Measured>(sides: Sides, form: Form, is_shared: Bool) -> Bool {
  grid = Grid.new(sides, form, :complex, is_shared, Circle<T>.new())
  lengths: List<Int> = if form is :line { [grid.size()] } else { [sides.rows, sides.columns] }
  signal = noise<T>(grid.size(), 1)
  var spectrum = copy signal, inverse = copy signal
  transform(grid, edit spectrum, Direction<T>.forward())
  transform(grid, edit inverse, Direction<T>.inverse(ratio<T>(1, grid.size())))
  errors(spectrum, plain_transform(lengths, signal)).overall < 6.0 * T.unit_roundoff()
    and errors(inverse, plain_inverse(lengths, signal)).overall < 6.0 * T.unit_roundoff()
}

type Side = Int where 1 <= it <= 40

test "a grid transforms a line or an image, however it falls into tiles" (
  rows: Side,
  columns: Side,
  form: Form,
  is_shared: Bool,
) {
  sides = Sides { rows, columns }
  expect is_accurate<F64>(sides, form, is_shared) and is_accurate<F32>(sides, form, is_shared)
}

test "a grid can be shared though its sheet would fit in the cache" {
  expect is_accurate<F64>(Sides { rows: 1, columns: 33 }, :image, true)
}

test "a large grid can be shared, with short strips at its ends" {
  set_time_limit(120s)
  sides = each(Sides { rows: 100, columns: 77 }, Sides { rows: 26, columns: 275 })
  expect is_accurate<F64>(sides, each(Form.all), true)
}
