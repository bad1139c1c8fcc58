// Worst-case errors. ERRORS.md derives each of these numbers.
import ./bluestein { Bluestein }
import ./grid { Grid }
import ./network { Network }
import ./real_grid { RealGrid }
import ./scalar { Scalar }
import ./sweep { Sweep }

// How far a result can be from the exact one. Both are fractions of the exact result's norm, which
// is the square root of the sum of its items' squared magnitudes.
pub data ErrorBound {
  per_item: F64,  // For any one item's error.
  overall: F64,   // For the norm of all the items' errors.
}

// The same two bounds to first order, as multiples of the unit roundoff.
pub data Roundings {
  per_item: F64,
  overall: F64,
  // For any one item's error, over the sum of the inputs' magnitudes, scaled as the result is.
  per_input: F64,
}

pub const root_error = 8.0
pub const product_error = 3.0

// For working out 1/n and multiplying by it.
pub const scaling_error = 4.0

// For turning a real signal's spectrum into that of its packed samples, or back.
const packing_error = 22.0

// For multiplying by a root of unity.
const twiddle_error = root_error + product_error

// For multiplying by the chirp, which is kept as three roots.
const chirp_error = 3.0 * twiddle_error

// No sum of n terms of a chirp of length n, at any frequency, is more than this times √n.
const chirp_peak = 3.5

pub fn Roundings.new(count: F64) -> Roundings {
  Roundings { per_item: count, overall: count, per_input: count }
}

pub fn Roundings.plus(self, other: Roundings) -> Roundings {
  Roundings {
    per_item: @per_item + other.per_item,
    overall: @overall + other.overall,
    per_input: @per_input + other.per_input,
  }
}

// Allows for the errors of errors, by enough that a round trip is within twice the result. If the
// type is too coarse to promise anything, the bounds are infinite.
pub fn Roundings.bound<T: Scalar>(self) -> ErrorBound {
  margin = 1.0 - 2.0 * @overall * T.unit_roundoff()
  unit = if margin > 0.0 { T.unit_roundoff() / margin } else { F64.infinity() }
  ErrorBound { per_item: @per_item * unit, overall: @overall * unit }
}

fn butterfly_error(radix: Size) -> F64 {
  match radix {
    8 | 16 => simple_error(4) + twiddle_error + simple_error(radix / 4)
    6 | 10 | 14 => simple_error(2) + simple_error(radix / 2)
    12 | 15 => simple_error(3) + simple_error(radix / 3)
    else => simple_error(radix)
  }
}

// The radix is 2, 4 or odd.
fn simple_error(radix: Size) -> F64 {
  match radix {
    2 => 1.0
    4 => 2.0
    else => F64(radix).sqrt() * (root_error + F64(radix / 2 + 2)) + 1.0
  }
}

// A network's first pass has no twiddle factors, and its sweep's or its grid's take their place in
// the count.
fn network_error<T: Scalar>(network: Network<T>) -> F64 {
  network.passes.sum(pass => butterfly_error(pass.radix) + twiddle_error)
}

pub fn sweep_error<T: Scalar>(sweep: Sweep<T>) -> F64 { network_error(sweep.network) }

pub fn grid_error<T: Scalar>(grid: Grid<T>) -> F64 {
  network_error(grid.down) + network_error(grid.across)
}

pub fn real_grid_error<T: Scalar>(grid: RealGrid<T>) -> Roundings {
  Roundings(max(grid_error(grid.from_real), grid_error(grid.to_real)) + scaling_error)
}

pub fn bluestein_error<T: Scalar>(bluestein: Bluestein<T>) -> Roundings {
  transform = grid_error(bluestein.grid)
  convolving = 2.0 * transform + product_error + scaling_error
  running = 2.0 * chirp_peak * convolving + 2.0 * chirp_error

  // Half of the chirp's spectrum may have all of its error, which counts twice if it's mirrored.
  spectrum = (transform + root_error)
    * if bluestein.gains.mirror_sum is none { 1.0 } else { (2.0).sqrt() }
  Roundings {
    per_item: running + (2.0).sqrt() * chirp_peak * spectrum,
    overall: running + 2.0 * F64(bluestein.length).sqrt() * spectrum,
    per_input: (2.0 * F64(bluestein.length)).sqrt() * (convolving + spectrum) + 2.0 * chirp_error,
  }
}

// Each item of a compact spectrum stands for up to two of the full one's.
pub fn real_error(inner: Roundings) -> Roundings {
  total = inner.plus(Roundings(packing_error))
  total.plus(total)
}

// For whatever is loaded into a patch's grid.
pub fn loaded_patch_error<T: Scalar>(grid: Grid<T>) -> Roundings {
  Roundings(grid_error(grid) + scaling_error)
}

// A pair of patches can hold an item of the signal twice, so its norm can be √2 times the signal's.
pub fn patch_error<T: Scalar>(grid: Grid<T>) -> Roundings {
  Roundings(2.0 * (grid_error(grid) + scaling_error))
}

// For three transforms and a product, with `terms` of the results added up for each output.
pub fn convolution_error<T: Scalar>(transform: Roundings, terms: Int) -> F64 {
  transforms = 2.0 * transform.overall + transform.per_input
  Roundings(F64(terms) * (transforms + product_error + F64(terms))).bound<T>().per_item
}

// For a filter whose transform may be given this many copies of one item of the signal.
pub fn filter_error<T: Scalar>(transform: Roundings, copies: Int) -> F64 {
  F64(copies).sqrt() * convolution_error<T>(transform, 1)
}
