import ./division { Division }
import ./padding { Padding }

fn quickest(signal: [Int], kernel: [Int], n: Size = 8) -> Patching? {
  Candidates((try Inputs.of(signal, kernel)).cutting_the_larger(), n).quickest()
}

fn chosen(signal: [Int], kernel: [Int]) -> Patching { quickest(signal, kernel) else never }

test "a small kernel gets small patches, and a large one gets patches that cores share" {
  small = chosen([2_880_000], [101])
  expect not small.is_shared and small.patch.rows * small.patch.columns <= 16_384
  expect chosen([2_880_000], [96_000]).is_shared
}

test "the larger input is the one that's cut" {
  expect chosen([5], [1000]).inputs.is_swapped and chosen([5], [1000]).inputs.signal.columns == 1000
  expect not chosen([1000], [5]).inputs.is_swapped
}

test "only a line or an image that can fill the lanes gets patches" {
  line = Division.for_convolution<F64>(Padding.linear([1, 500, 1], [1, 9, 1])).patching else never
  expect line.inputs.is_line and not chosen([500, 1], [1, 9]).inputs.is_line
  expect quickest([3], [2]) is none and quickest([1], [1]) is none
  expect quickest([500, 2], [3, 2]) is none
  expect quickest([9, 9, 9], [3, 3, 3]) is none
}

type AnyLength = Int where 64 < it <= 1 << 23

test "any line and any image that's large enough has a patch" (a: AnyLength, b: AnyLength) {
  expect quickest([a * b], [b * 2], each(8, 16)) is not none
  expect quickest([a, b], [b, 3], 16) is not none
}

test "a shared patch for one column is wide enough for four cores" {
  for signal in [[16_000, 4096], [30_000, 200]] {
    patching = chosen(signal, [6001, 1])
    expect patching.is_shared and patching.patch.columns >= 64
  }
}
