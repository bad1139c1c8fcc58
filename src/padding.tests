test "a linear convolution is padded to hold all of it" {
  padding = Padding.linear([100, 5], [12, 3])
  expect padding.output.lengths == [111, 7] and padding.padded.lengths == [120, 8]
  expect padding.max_terms() == 1
}

test "a circular convolution is only padded along axes with a large prime factor" {
  padding = Padding.circular([67, 1, 2 * 71])
  expect padding.output.lengths == [67, 1, 142] and padding.padded.lengths == [144, 1, 288]
  expect padding.max_terms() == 4
  expect Padding.circular([67, 14]).padded.lengths == [144, 14]
}

test "a circular convolution isn't padded at all if three axes are longer than 1" {
  padding = Padding.circular([67, 14, 2 * 71])
  expect padding.padded.lengths == [67, 14, 142] and padding.max_terms() == 1
}

test "an array goes into the corner, and comes back out of it" {
  padding = Padding.linear([2, 2], [1, 6])
  padded = padding.pad(padding.signal, [1, 2, 3, 4], 0)
  expect padded == [1, 2, 0, 0, 0, 0, 0, 0, 3, 4, 0, 0, 0, 0, 0, 0]
  expect padding.unpad(padded, 0, (a, b) => a + b) == [1, 2, 0, 0, 0, 0, 0, 3, 4, 0, 0, 0, 0, 0]
}

test "the ends wrap around along every padded axis" {
  padding = Padding.circular([67, 67])
  output = padding.unpad(List.filled(144 * 144, 1), 0, (a, b) => a + b)
  expect output[0] == 4 and output[66] == 2 and output[66 * 67] == 2 and output[67 * 67 - 1] == 1
}

test "padding doesn't count towards the limit on an axis, but does towards the one on items" {
  expect Padding.circular([2_147_483_647]).padded.lengths == [1 << 32]
  expect Padding.circular([2_147_483_647, 1 << 17]) fails :too_large
}

test "shapes that can't be convolved are refused" {
  expect Padding.linear([4, 4], [3]) fails :different_axes
  expect Padding.linear([4], [0]) fails :empty_axis(0)
  expect Padding.linear([1 << 48], [2]) fails :too_large
  expect Padding.linear([1 << 30, 1], [1, 1 << 30]) fails :too_large
  expect Padding.circular([(1 << 48) - 1]) fails :too_large
  expect Padding.circular([]) fails :no_axes
}
