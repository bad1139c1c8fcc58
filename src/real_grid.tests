import /tests/direct { errors }
import /tests/floats { Exact, Measured, Precise, exact }
import /tests/plain { plain_inverse, plain_transform }
import /tests/samples { as_complex, noise, real_noise }
import ./bounds { Roundings, real_grid_error }
import ./folding { Sides }
import ./grid { Form }

// No real signal has the noise as its spectrum, so the inverse has to find the nearest.
fn is_accurate<T: Measured>(sides: Sides, form: Form, is_shared: Bool, kept: Kept) -> Bool {
  circle = Circle<T>.new()
  grid = RealGrid.new(
    Grid.new(sides, form, :from_real, is_shared, circle),
    Grid.new(sides, form, :to_real, is_shared, circle),
    kept,
  )

  size = sides.rows * sides.columns
  n = if form is :line { size } else { sides.columns }
  (lengths, width) = ([size / n, n], if kept is :whole { n } else { n / 2 + 1 })
  (signal, spectrum) = (real_noise<T>(size, 1), noise<T>(size / n * width, 2))
  expected =
    plain_transform(lengths, as_complex(signal)).chunks(n).list().flat_map(row => copy row[..width])

  // An item counts twice if its mirror image isn't kept.
  weighted = List.filled_by(size, at => {
    (row, k) = (at / n, at % n)
    if k >= width { return Exact.zero() }
    exact(spectrum[row * width + k]).scaled(Precise.from_int(1 + Int((n - k) % n >= width)))
  })

  nearest = as_complex(plain_inverse(lengths, weighted).map(z => z.re))
  allowed = 6.0 * T.unit_roundoff()
  errors(grid.forward(signal, spectrum.size), expected).overall < allowed
    and errors(as_complex(grid.inverse(spectrum, size, size)), nearest).overall < allowed
}

type Side = Int where 1 <= it <= 50

test "a real grid transforms a line or an image, however it falls into tiles" (
  rows: Side,
  columns: Side,
  form: Form,
  is_shared: Bool,
) {
  // These are the fewest rows that each type's grid takes.
  expect is_accurate<F64>(Sides { rows: rows + 6, columns }, form, is_shared, :half)
  expect is_accurate<F32>(Sides { rows: rows + 14, columns }, form, is_shared, :half)
}

test "a real grid that keeps the whole spectrum is accurate, however it falls into tiles" (
  rows: Side,
  columns: Side,
  form: Form,
  is_shared: Bool,
) {
  expect is_accurate<F64>(Sides { rows: rows + 6, columns }, form, is_shared, :whole)
  expect is_accurate<F32>(Sides { rows: rows + 14, columns }, form, is_shared, :whole)
}

test "a real grid is accurate when it's shared among threads" {
  set_time_limit(120s)
  sides = each(Sides { rows: 128, columns: 135 }, Sides { rows: 105, columns: 160 })
  expect is_accurate<F64>(sides, each(Form.all), true, each(Kept.all))
}

test "the frequencies that are their own mirror images are exactly real" {
  line = RealGrid.for_shape(Shape([90]), Circle<F64>.new()) else never
  spectrum = line.forward(real_noise<F64>(90, 1), 46)
  expect spectrum[0].im == 0.0 and spectrum[45].im == 0.0 and spectrum[44].im != 0.0
}

expect RealGrid.for_shape(Shape([64, 1]), Circle<F64>.new()) is none

test "the bound is that of whichever direction has the larger one" {
  circle = Circle<F64>.new()
  (cheap, costly) = (Sides { rows: 16, columns: 16 }, Sides { rows: 64, columns: 4 })
  (forward, inverse) = each((cheap, costly), (costly, cheap))
  grid = RealGrid.new(
    Grid.new(forward, :line, :from_real, false, circle),
    Grid.new(inverse, :line, :to_real, false, circle),
    :half,
  )

  // The radices are 8, 8 and 4, and the scaling costs 4.
  expect real_grid_error(grid) == Roundings(25.0 + 25.0 + 13.0 + 4.0)
}
