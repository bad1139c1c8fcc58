fn chosen(signal: [Int], kernel: [Int]) -> Patching {
  Patching.choose(signal, kernel, 8) else never
}

test "a small kernel gets small patches, and a large one gets patches that cores share" {
  small = chosen([2_880_000], [101])
  expect not small.is_shared and small.patch.rows * small.patch.columns <= 16_384
  expect chosen([2_880_000], [96_000]).is_shared
}

test "the larger input is the one that's cut" {
  expect chosen([5], [1000]).is_swapped and chosen([5], [1000]).signal.columns == 1000
  expect not chosen([1000], [5]).is_swapped
}

test "only a line or an image that can fill the lanes gets patches" {
  expect chosen([1, 500, 1], [1, 9, 1]).is_line and not chosen([500, 1], [1, 9]).is_line
  expect Patching.choose([3], [2], 8) is none and Patching.choose([1], [1], 8) is none
  expect Patching.choose([500, 2], [3, 2], 8) is none
  expect Patching.choose([9, 9, 9], [3, 3, 3], 8) is none
}

type AnyLength = Int where 64 < it <= 1 << 23

test "any line and any image that's large enough has a patch" (a: AnyLength, b: AnyLength) {
  expect Patching.choose([a * b], [b * 2], each(8, 16)) is not none
  expect Patching.choose([a, b], [b, 3], 16) is not none
}

test "a shared patch for one column is wide enough for four cores" {
  for signal in [[16_000, 4096], [30_000, 200]] {
    patching = chosen(signal, [6001, 1])
    expect patching.is_shared and patching.patch.columns >= 64
  }
}
