// The product of a list of lengths, and how it changes when the list is edited.

pub spec fn product(lengths: [Int]) -> Int {
  last = lengths.last() else return 1
  product(lengths[..lengths.size - 1]) * last
}

// Whether an array of one shape fits in a corner of the other.
pub spec fn is_within(small: [Int], large: [Int]) -> Bool {
  small.size == large.size and every axis in 0..small.size { 1 <= small[axis] <= large[axis] }
}

pub proof fn product_only_grows(lengths: [Int], count: Int) {
  require 0 <= count <= lengths.size, every length in lengths { length >= 1 }
  claim 1 <= product(lengths[..count]) <= product(lengths)

  if lengths.size > 0 {
    product_only_grows(lengths[..lengths.size - 1], min(count, lengths.size - 1))
  }
}

pub proof fn product_of_join(a: [Int], b: [Int]) {
  claim product(a + b) == product(a) * product(b)

  if b.size > 0 { product_of_join(a, b[..b.size - 1]) }
}

pub proof fn product_without(xs: [Int], at: Int) {
  require 0 <= at < xs.size
  claim product(xs) == product(xs.without(at)) * xs[at]
}

pub proof fn product_in_any_order(a: [Int], b: [Int]) {
  require is_permutation(a, b)
  claim product(a) == product(b)

  last = a.last() else return
  if b.find(last) is some(at) {
    product_without(b, at)
    product_in_any_order(a[..a.size - 1], b.without(at))
  }
}

pub proof fn product_with_item(xs: [Int], at: Int, item: Int) {
  require 0 <= at < xs.size
  claim product(xs.with_item_at(at, item)) == product(xs.without(at)) * item

  product_without(xs.with_item_at(at, item), at)
}

pub proof fn product_skips_ones(lengths: [Int]) {
  require every length in lengths { length >= 1 }
  claim product(lengths.filter(length => length > 1)) == product(lengths)

  if lengths.size > 0 { product_skips_ones(lengths[..lengths.size - 1]) }
}

pub fn multiply_item(edit radices: List<Int>, at: Size, factor: Int) {
  require at < radices.size
  claim radices == (old radices).with_item_at(at, (old radices)[at] * factor)
  claim product(radices) == product(old radices) * factor

  proof product_without(radices, at)
  proof product_with_item(radices, at, radices[at] * factor)
  radices[at] *= factor
}

pub proof fn product_skips_empty_groups(groups: [List<Int>]) {
  claim product(groups.filter(group => not group.is_empty()).map(group => product(group)))
    == product(groups.map(group => product(group)))

  if groups.size > 0 { product_skips_empty_groups(groups[..groups.size - 1]) }
}

pub proof fn product_of_larger(small: [Int], large: [Int]) {
  claim if is_within(small, large) { 1 <= product(small) <= product(large) }

  if is_within(small, large) and small.size > 0 {
    product_of_larger(small[..small.size - 1], large[..large.size - 1])
  }
}

pub proof fn product_bounds_items(lengths: [Int]) {
  require every length in lengths { length >= 1 }
  claim product(lengths) >= 1 and every length in lengths { length <= product(lengths) }

  if lengths.size > 0 { product_bounds_items(lengths[..lengths.size - 1]) }
}

// Whether these are some of the first `count` axes, in order.
pub spec fn are_axes(axes: [Int], count: Int) -> Bool {
  every k, axis in axes {
    0 <= axis < count and every earlier in 0..k { axes[earlier] < axis }
  }
}

pub spec fn picked(lengths: [Int], axes: [Int]) -> [Int] {
  axes.map(axis => lengths.get(axis) else 1)
}

pub proof fn product_of_some(lengths: [Int], axes: [Int], count: Int) {
  require 0 <= count <= lengths.size, are_axes(axes, count), every length in lengths { length >= 1 }
  claim 1 <= product(picked(lengths, axes)) <= product(lengths[..count])
  decreases count

  product_only_grows(lengths, count)
  last = axes.last() else return
  product_of_some(lengths, axes[..axes.size - 1], last)
  mul_monotonic(
    product(picked(lengths, axes[..axes.size - 1])),
    product(lengths[..last]),
    lengths[last],
  )
  product_only_grows(lengths[..count], last + 1)
}
