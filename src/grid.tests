test "a grid is only chosen for a line or an image with no large factors" {
  circle = Circle<F64>.new()
  expect Grid.for_lengths([1, 64, 1], :complex, circle) is not none
  expect Grid.for_lengths([12, 1, 20], :complex, circle) is not none
  expect Grid.for_lengths([8], :complex, circle) is none
  expect Grid.for_lengths([64, 67], :complex, circle) is none
  expect Grid.for_lengths([100_000, 2], :complex, circle) is none
  expect Grid.for_lengths([8, 8, 8], :complex, circle) is none
}

test "only a large grid is shared among threads" {
  circle = Circle<F64>.new()
  expect not Grid.for_line(4096, :complex, circle).is_shared
  expect Grid.for_line(65_536, :complex, circle).is_shared
}
