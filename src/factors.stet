// Decides how a length is split into radices, and which lengths to pad to.
import ./divisors {
  has_small_factors, is_rough, max_radix, multiple_keeps_small_factors, radices_have_small_factors,
}
import ./products {
  multiply_item, product, product_bounds_items, product_in_any_order, product_only_grows,
  product_skips_empty_groups, product_skips_ones,
}
import ./shape { Length, max_size }

pub data Factors { radices: List<Int>, rest: Length }

// Takes out 4s, and then every prime up to max_radix.
pub fn factor(length: Length) -> Factors {
  claim never panics
  claim product(result.radices) * result.rest == length
  claim every radix in result.radices { 2 <= radix <= max_radix }
  claim every radix in result.radices { radix is 2 | 4 or radix % 2 == 1 }
  claim is_rough(result.rest)
  claim result.rest == 1 or max_radix < result.rest <= length and not has_small_factors(length)

  var factors = Factors { radices: [], rest: length }
  factors.take_out(4)
  for radix in 2..=max_radix {
    invariant every small in 2..radix { factors.rest % small != 0 }

    factors.take_out(radix)
  }

  // What's left divides itself, so it can't be a radix.
  prove factors.rest % factors.rest == 0
  factors
}

fn Factors.take_out(edit self, radix: Int) {
  require 2 <= radix <= max_radix
  claim product(@radices) * @rest == product(old @radices) * old @rest
  claim every taken in @radices {
    (old @radices).has(taken) or taken == radix and (old @rest) % radix == 0
  }

  claim @rest % radix != 0
  claim every small in 2..=max_radix {
    if (old @rest) % small != 0 { @rest % small != 0 }
  }

  while @rest % radix == 0 {
    decreases @rest

    @radices.push(radix)
    @rest /= radix
  }
}

// Whether radices can do all of a length.
pub fn is_smooth(length: Length) -> Bool {
  claim result == has_small_factors(length)

  factors = factor(length)
  proof radices_have_small_factors(factors.radices)
  factors.rest == 1
}

pub fn product_of(radices: [Int]) -> Size {
  proved require product(radices) <= max_size and every radix in radices { radix >= 1 }
  claim never panics
  claim result == product(radices)

  var length = 1
  for at, radix in radices {
    invariant length == product(radices[..at])

    proof product_only_grows(radices, at + 1)
    length *= radix
  }

  length
}

// Deals the radices out into groups whose products are about equal.
pub fn balanced_groups(radices: [Int], count: Size) -> List<List<Int>> {
  require count > 0
  proved require count <= max_size
    and product(radices) <= max_size
    and every radix in radices { radix >= 1 }
  claim never panics
  claim product(result.map(group => product(group))) == product(radices)
  claim every group in result {
    every radix in group { radices.has(radix) }
  }

  var groups = List.filled(count, List<Int>()), products = List.filled(count, 1)
  largest_first = radices.sorted().reversed()
  proof product_in_any_order(largest_first, radices)
  proof product_skips_ones(products)
  for at, radix in largest_first {
    invariant products == groups.map(group => product(group))
    invariant product(products) == product(largest_first[..at])
    invariant every size in products { size >= 1 }
    invariant every group in groups {
      every dealt in group { radices.has(dealt) }
    }

    smallest = products.find_min_by(size => size) else never
    proof product_bounds_items(products)
    proof product_only_grows(largest_first, at + 1)
    proof mul_monotonic(products[smallest], product(products), radix)
    groups[smallest].push(radix)
    multiply_item(edit products, smallest, radix)
  }

  proof product_skips_empty_groups(groups)
  groups.filter(group => not group.is_empty())
}

// The least length from `length` up that's a power of two times 1, 3, 5, 9 or 15. These are the
// quickest to transform, and the most accurate.
pub fn fast_length(length: Length) -> Length {
  claim never panics
  claim length <= result and 4 * result <= 5 * length
  claim has_small_factors(result)
  claim if length <= 1 << 32 { result <= 1 << 32 }

  var step = 1
  spec var bits = 0
  while 16 * step < length {
    invariant has_small_factors(step)
    invariant 0 <= bits <= 48 and step == pow2(bits) and (step == 1 or 8 * step < length)

    proof multiple_keeps_small_factors(step, 2)
    step *= 2
    spec bits += 1
  }

  prove step <= 1 << 28 or step >= 1 << 29 by { cases bits }
  count = match length.ceil_div(step) {
    7 => 8
    11 => 12
    13 | 14 => 15
    else => length.ceil_div(step)
  }

  proof multiple_keeps_small_factors(step, count)
  count * step
}
