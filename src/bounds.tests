import /tests/floats { Coarse }
import ./circle { Circle }
import ./folding { Sides, Use }

test "a bound leaves room for the errors of errors" {
  roundings = Roundings { per_item: 1024.0, overall: 262_144.0 }
  expect roundings.bound<Coarse>() == ErrorBound { per_item: 1.0 / 512.0, overall: 0.5 }
}

test "a type that's too coarse is promised nothing" {
  bound = Roundings { per_item: 10.0, overall: each(524_288.0, 1e9) }.bound<Coarse>()
  expect bound == ErrorBound { per_item: F64.infinity(), overall: F64.infinity() }
}

// Measured errors are far below the bounds, so they wouldn't show that a term was missing. These
// figures are worked out by hand from ERRORS.md.
fn agrees(found: F64, expected: F64) -> Bool { (found - expected).abs() < 0.01 }

test "each radix costs what its parts do" {
  (radix, cost) = each(
    (2, 1.0),
    (3, 20.05),
    (4, 2.0),
    (5, 27.83),
    (6, 21.05),
    (7, 35.39),
    (8, 14.0),
    (10, 28.83),
    (11, 50.75),
    (12, 22.05),
    (13, 58.69),
    (14, 36.39),
    (15, 47.89),
    (16, 15.0),
    (61, 313.41),
  )

  expect agrees(butterfly_error(radix), cost)
}

fn grid_of(rows: Size, columns: Size, use: Use) -> Grid<F64> {
  Grid.new(Sides { rows, columns }, :line, use, false, Circle<F64>.new())
}

test "a grid costs both of its kernels, and 11 for each pass" {
  // The radices are 16 and 8, and then 12.
  expect agrees(grid_error(grid_of(128, 12, :complex)), 15.0 + 14.0 + 22.05 + 3.0 * 11.0)
}

test "a pair of patches costs twice what its grid does" {
  expect patch_error(grid_of(16, 8, :filter)) == Roundings(2.0 * (26.0 + 25.0 + 4.0))
}

test "Bluestein's algorithm pays for three roots in each chirp, and for its filter" {
  bluestein = Bluestein.new(127, 1, Circle<F64>.new())
  expect grid_error(bluestein.grid) == 52.0 and bluestein.gains.mirror_sum is none

  // Running it costs 7 (2 × 52 + 7) + 66, and the filter's error is 52 + 8.
  Roundings { per_item, overall } = bluestein_error(bluestein)
  expect agrees(per_item, 843.0 + 296.98)  // 3.5 × √2 × 60
  expect agrees(overall, 843.0 + 1352.33)  // 2 × √127 × 60
}

test "a filter that's half kept costs √2 times as much" {
  bluestein = Bluestein.new(32_749, 1, Circle<F64>.new())
  expect grid_error(bluestein.grid) == 104.0 and bluestein.gains.mirror_sum is not none

  // Running it costs 7 (2 × 104 + 7) + 66, and the filter's error is √2 (104 + 8).
  Roundings { per_item, overall } = bluestein_error(bluestein)
  expect agrees(per_item, 1571.0 + 784.0)     // 3.5 × 2 × 112
  expect agrees(overall, 1571.0 + 57_327.37)  // 2 × √32,749 × √2 × 112
}
