// Chooses the radices of a network's passes.
import ./divisors { has_small_factors, max_radix }
import ./factors { factor }
import ./products { multiply_item, product, product_in_any_order, product_without }
import ./shape { Length }

// Whether the network has a butterfly of this size.
pub fn is_radix(radix: Int) -> Bool { 2 <= radix <= max_radix and (radix <= 16 or radix % 2 == 1) }

// Merges small radices, since each pass goes through the tile and has twiddle factors. The first
// pass has none, so the largest radix goes there.
pub fn radices_for(length: Length) -> List<Int> {
  claim never panics
  claim if has_small_factors(length) { product(result) == length }
  claim every radix in result { is_radix(radix) }

  (odd, all_twos) = split_twos(factor(length).radices)
  var radices = odd, twos = all_twos
  merge_three_and_five(edit radices)
  if twos % 3 == 1 and twos != 4 and radices.find_last_where(radix => radix <= 7) is some(at) {
    multiply_item(edit radices, at, 2)
    twos -= 1
  } else if twos == 2 and radices.find(3) is some(at) {
    multiply_item(edit radices, at, 4)
    twos = 0
  }

  add_twos(edit radices, twos)
  spec unsorted = radices
  radices.sort()
  radices.reverse()
  proof product_in_any_order(radices, unsorted)
  radices
}

// Returns the odd factors, and how many 2s the others are made of.
fn split_twos(factors: [Int]) -> (List<Int>, Size) {
  proved require every factor in factors { factor is 2 | 4 or factor % 2 == 1 and is_radix(factor) }
  claim product(result.0) * pow2(result.1) == product(factors)
  claim every radix in result.0 { is_radix(radix) }

  var odd = List<Int>(), twos = 0
  for at, factor in factors {
    invariant 0 <= twos <= 2 * at and product(odd) * pow2(twos) == product(factors[..at])

    if factor % 2 == 1 { odd.push(factor) } else { twos += factor / 2 }
  }

  (odd, twos)
}

fn merge_three_and_five(edit radices: List<Int>) {
  claim product(radices) == product(old radices)
  claim every radix in radices { radix == 15 or (old radices).has(radix) }

  three = radices.find(3) else return
  five = radices.find(5) else return
  multiply_item(edit radices, five, 3)
  proof product_without(radices, three)
  radices.remove(three)
}

// Spreads the 2s evenly over as few radices of up to 16 as there can be.
fn add_twos(edit radices: List<Int>, twos: Size) {
  claim product(radices) == product(old radices) * pow2(twos)
  claim every radix in radices { radix is 2 | 4 | 8 | 16 or (old radices).has(radix) }

  var left = twos
  for count in reverse 1..twos.ceil_div(4) + 1 {
    invariant count - 1 <= left <= 4 * (count - 1)
    invariant product(radices) * pow2(left) == product(old radices) * pow2(twos)

    share = left / count
    prove 1 <= share <= 4
    proof pow2_of_sum(share, left - share)
    radices.push(1 << share)
    left -= share
  }
}
