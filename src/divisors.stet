// Which lengths are made of small factors alone, and so can be done by radices.
import ./products { product }

// A radix costs time in proportion to itself, so a larger prime is left to Bluestein's algorithm.
pub const max_radix = 61

pub spec fn divides(divisor: Int, n: Int) -> Bool { divisor >= 1 and n % divisor == 0 }

// Whether it has no prime factor up to max_radix.
pub spec fn is_rough(n: Int) -> Bool {
  n >= 1 and every small in 2..=max_radix { n % small != 0 }
}

// Whether it has no prime factor over max_radix.
pub spec fn has_small_factors(n: Int) -> Bool {
  n >= 1 and every divisor in 2..=n { n % divisor != 0 or not is_rough(divisor) }
}

// This follows Euclid's algorithm.
proof fn rough_divisor_skips_radix(a: Int, radix: Int, divisor: Int) {
  require a >= 1, 1 <= radix <= max_radix, is_rough(divisor), a * radix % divisor == 0
  claim a % divisor == 0
  decreases radix

  if radix > 1 {
    left = divisor % radix

    // The divisor goes into a × divisor and a × radix, and so into a × left.
    division_is_unique(a * left, divisor, a - divisor / radix * (a * radix / divisor), 0)
    rough_divisor_skips_radix(a, left, divisor)
  }
}

pub proof fn multiple_keeps_small_factors(a: Int, radix: Int) {
  require has_small_factors(a), 1 <= radix <= max_radix
  claim has_small_factors(a * radix)

  prove every divisor in 2..=a * radix {
    if a * radix % divisor == 0 { not is_rough(divisor) }
  } by {
    if is_rough(divisor) { rough_divisor_skips_radix(a, radix, divisor) }
  }
}

pub proof fn radices_have_small_factors(radices: [Int]) {
  require every radix in radices { 1 <= radix <= max_radix }
  claim has_small_factors(product(radices))

  last = radices.last() else return
  radices_have_small_factors(radices[..radices.size - 1])
  multiple_keeps_small_factors(product(radices[..radices.size - 1]), last)
}

pub proof fn group_fits(start: Int, size: Int, total: Int) {
  claim if size >= 1 and 0 <= start < total and start % size == 0 and total % size == 0 {
    start + size <= total
  }
}

// Whether `parallel_chunks` would give this chunk, when it cuts a list into those of size `whole`.
pub spec fn is_chunk(start: Int, size: Int, whole: Int, total: Int) -> Bool {
  0 <= start < total and divides(whole, start) and size == min(whole, total - start)
}

pub proof fn chunk_has_rows(start: Int, size: Int, height: Int, rows: Int, columns: Int) {
  claim if height >= 1
      and columns >= 1
      and is_chunk(start, size, height * columns, rows * columns) {
    top = start / (height * columns) * height
    0 <= top < rows and start == top * columns and size == min(height, rows - top) * columns
  }
}
