import /tests/floats { Coarse }
import /tests/traced { Traced, traced, worst_error }
import ./circle { Circle }
import ./complex { Complex }
import ./folding { Sides, Use }
import ./lanes { Lanes }
import ./plan { Plan }

test "a bound leaves room for the errors of errors" {
  roundings = Roundings { per_item: 1024.0, overall: 262_144.0, per_input: 0.0 }
  expect roundings.bound<Coarse>() == ErrorBound { per_item: 1.0 / 512.0, overall: 0.5 }
}

test "a type that's too coarse is promised nothing" {
  bound =
    Roundings { per_item: 10.0, overall: each(524_288.0, 1e9), per_input: 0.0 }.bound<Coarse>()
  expect bound == ErrorBound { per_item: F64.infinity(), overall: F64.infinity() }
}

// Measured errors are far below the bounds, so they wouldn't show that a term was missing. These
// figures are worked out by hand from ERRORS.md.
fn agrees(found: F64, expected: F64) -> Bool { (found - expected).abs() < 0.01 }

test "each radix costs what its parts do" {
  (radix, cost) = each(
    (2, 1.0),
    (3, 20.05),
    (4, 2.0),
    (5, 27.83),
    (6, 21.05),
    (7, 35.39),
    (8, 14.0),
    (10, 28.83),
    (11, 50.75),
    (12, 22.05),
    (13, 58.69),
    (14, 36.39),
    (15, 47.89),
    (16, 15.0),
    (61, 313.41),
  )

  expect agrees(butterfly_error(radix), cost)
}

fn grid_of(rows: Size, columns: Size, use: Use) -> Grid<F64> {
  Grid.new(Sides { rows, columns }, :line, use, false, Circle<F64>.new())
}

test "a grid costs both of its networks, and 11 for each pass" {
  // The radices are 16 and 8, and then 12.
  expect agrees(grid_error(grid_of(128, 12, :complex)), 15.0 + 14.0 + 22.05 + 3.0 * 11.0)
}

test "a pair of patches costs twice what its grid does" {
  expect patch_error(grid_of(16, 8, :convolution)) == Roundings(2.0 * (26.0 + 25.0 + 4.0))
}

test "Bluestein's algorithm pays for three roots in each chirp, and for the chirp's spectrum" {
  bluestein = Bluestein.new(127, 1, Circle<F64>.new())
  expect grid_error(bluestein.grid) == 52.0 and bluestein.gains.mirror_sum is none

  // Running it costs 7 (2 × 52 + 7) + 66, and the spectrum's error is 52 + 8.
  Roundings { per_item, overall, per_input } = bluestein_error(bluestein)
  expect agrees(per_item, 843.0 + 296.98)   // 3.5 × √2 × 60
  expect agrees(overall, 843.0 + 1352.33)   // 2 × √127 × 60
  expect agrees(per_input, 66.0 + 2725.29)  // √254 × (111 + 60)
}

test "a chirp's spectrum that's half kept costs √2 times as much" {
  bluestein = Bluestein.new(32_749, 1, Circle<F64>.new())
  expect grid_error(bluestein.grid) == 104.0 and bluestein.gains.mirror_sum is not none

  // Running it costs 7 (2 × 104 + 7) + 66, and the spectrum's error is √2 (104 + 8).
  Roundings { per_item, overall, per_input } = bluestein_error(bluestein)
  expect agrees(per_item, 1571.0 + 784.0)     // 3.5 × 2 × 112
  expect agrees(overall, 1571.0 + 57_327.37)  // 2 × √32,749 × √2 × 112
  expect agrees(per_input, 66.0 + 95_560.61)  // √65,498 × (215 + √2 × 112)
}

// The rest try each step of the argument against the worst that any float type could do.
test "a root can be off by nearly all that's allowed for it" {
  (n, circle) = (each(8, 360, 1001), Circle<Traced>.new())
  expect 7.0 < worst_error(List.filled_by(n, k => circle.root(k, n))) <= root_error
}

// Numbers of size 1, at angles from 0 to nearly a right angle.
fn turned_units(seed: u64) -> Lanes<Traced, 8> {
  units = traced(List.filled_by(8, k => Complex((0.2 * F64(k)).cos(), (0.2 * F64(k)).sin())), seed)
  Lanes<Traced, 8>.filled_by(lane => units[lane])
}

fn worst_lane(row: Lanes<Traced, 8>) -> F64 { worst_error(List.filled_by(8, lane => row.at(lane))) }

test "a product keeps to what's allowed for it" {
  (row, factor) = (turned_units(0), turned_units(1).at(each(0..8)))
  expect worst_lane(row.times(factor)) <= product_error
  expect worst_error(List.filled_by(8, lane => row.at(lane).times(factor))) <= product_error
}

// The worst error of a sum of signals is at most the sum of theirs, so impulses are the hardest
// signals for the bound of εu‖x‖₁ on each output.
test "each butterfly keeps to its cost, whichever input has the signal" {
  set_time_limit(120s)
  radix = each(2..=17)
  network = Network.new([radix], Circle<Traced>.new())
  for input in 0..radix {
    var tile = List.filled(radix, Lanes<Traced, 8>.zero())
    tile[input] = turned_units(0)
    network.run(edit tile)
    expect tile.all(row => worst_lane(row) <= butterfly_error(radix) + 1e-9)
  }
}

test "no item of a chirp's spectrum can be off by more than 2r (ε + 8), and its scaling" {
  set_time_limit(120s)
  bluestein = Bluestein.new(127, 1, Circle<Traced>.new())
  (length, grid, gains) = (bluestein.length, bluestein.grid, bluestein.gains)
  allowed = 2.0 * F64(length) * (grid_error(grid) + root_error)
    + 2.0 * chirp_peak * F64(length).sqrt() * scaling_error
  for s in 0..grid.row_tiling.tiles {
    for at in 0..grid.columns() {
      expect worst_lane(gains.row<8>(s, at, grid.columns())) * F64(grid.size()) <= allowed
    }
  }
}

test "a plan with Bluestein's algorithm keeps to `per_input`" {
  set_time_limit(120s)
  plan = Plan<Traced>.new([each(1, 2), 67])
  var impulse = List.filled(plan.size(), Complex<F64>.zero())
  impulse[5] = Complex(0.6, 0.8)
  expect worst_error(plan.inverse(traced(impulse))) * F64(plan.size()) <= plan.roundings().per_input
}
