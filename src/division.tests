fn count(signal: [Int], kernel: [Int]) -> Size? {
  Division.choose<F64>(Padding.linear(signal, kernel), false).channels?.count
}

test "a signal is split if it has channels, unless an image's patches are quicker" {
  expect count([2_880_000, 2], [101, 1]) == 2 and count([5, 64, 3, 64], [1, 3, 1, 3]) == 15
  expect count([8, 500_000], [1, 101]) == 8
  expect count([500_000, 8], [101, 1]) is none and count([20, 200_000], [5, 1]) is none
  expect count([1, 900, 1], [1, 3, 1]) is none and count([90, 2], [3, 2]) is none
  expect count([90, 2], [1, 1]) is none and count([9, 9, 9, 2], [3, 3, 3, 1]) is none
}

test "axes of length 1 are left out, so the last one can be halved" {
  division = Division.choose<F64>(Padding.linear([1, 513, 1, 1, 1], [1, 2, 1, 2, 1]), false)
  expect division.channels is none and division.padding.output.lengths == [514, 2]
}
