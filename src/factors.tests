test factor {
  1                => Factors { radices: [], rest: 1 }
  32               => Factors { radices: [4, 4, 2], rest: 1 }
  44_100           => Factors { radices: [4, 3, 3, 5, 5, 7, 7], rest: 1 }
  61 * 67          => Factors { radices: [61], rest: 67 }
  2 * 67 * 67 * 71 => Factors { radices: [2], rest: 67 * 67 * 71 }
}

test "the radices are ones that the network has, and no small factor is left" (length: Length) {
  Factors { radices, rest } = factor(length)
  expect radices.all(radix => radix is 2 | 4 or radix % 2 == 1)
  for small in 2..=max_radix { expect rest % small != 0 }
}

test "groups are balanced, and never empty" {
  expect balanced_groups([4, 4, 4, 2], 2) == [[4, 4].list(), [4, 2].list()]
  expect balanced_groups([4, 3, 61], 2) == [[61].list(), [4, 3].list()]
  expect balanced_groups([5], 3) == [[5].list()]
  expect balanced_groups([], 1).is_empty()
}

fn odd_part(length: Int) -> Int {
  if length % 2 == 0 { odd_part(length / 2) } else { length }
}

fn is_fast(length: Int) -> Bool { odd_part(length) is 1 | 3 | 5 | 9 | 15 }

test "a fast length is the next one that there is" {
  for length in 1..=1000 {
    var next = length
    while not is_fast(next) { next += 1 }
    expect fast_length(length) == next
  }
}

test "any length has a fast one" (length: Length) { expect is_fast(fast_length(length)) }

expect fast_length(max_size - 1) == max_size
