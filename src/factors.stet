// Decides how a length is split into radices, and which lengths to pad to.
import ./shape { Length, max_size, product }

// A radix costs time in proportion to itself, so a larger prime is left to Bluestein's algorithm.
pub const max_radix = 61

pub data Factors { radices: List<Int>, rest: Length }

// Takes out 4s, and then every prime up to max_radix.
pub fn factor(length: Length) -> Factors {
  claim product(result.radices) * result.rest == length
  claim every radix in result.radices { 2 <= radix <= max_radix }

  var factors = Factors { radices: [], rest: length }
  factors.take_out(4)
  for radix in 2..=max_radix { factors.take_out(radix) }

  factors
}

fn Factors.take_out(edit self, radix: Int) {
  require 2 <= radix <= max_radix
  claim product(@radices) * @rest == product(old @radices) * old @rest
  claim if every taken in old @radices { 2 <= taken <= max_radix } {
    every taken in @radices { 2 <= taken <= max_radix }
  }

  while @rest % radix == 0 {
    decreases @rest

    @radices.push(radix)
    @rest /= radix
  }
}

// Whether radices can do all of a length.
pub fn is_smooth(length: Length) -> Bool { factor(length).rest == 1 }

pub fn product_of(radices: [Int]) -> Size {
  var length = 1
  for radix in radices { length *= radix }
  length
}

// Deals the radices out into groups whose products are about equal.
pub fn balanced_groups(radices: [Int], count: Size) -> List<List<Int>> {
  require count > 0

  var groups = List.filled(count, List<Int>()), products = List.filled(count, 1)
  for radix in reverse radices.sorted() {
    smallest = products.find_min_by(size => size) else never
    groups[smallest].push(radix)
    products[smallest] *= radix
  }

  groups.filter(group => not group.is_empty())
}

// The least length from `length` up that's a power of two times 1, 3, 5, 9 or 15. These are the
// quickest to transform, and the most accurate.
pub fn fast_length(length: Length) -> Length {
  claim length <= result and 4 * result < 5 * length + 4

  var step = 1
  while 16 * step < length { step *= 2 }
  count = match length.ceil_div(step) {
    7 => 8
    11 => 12
    13 | 14 => 15
    else => length.ceil_div(step)
  }

  count * step
}
