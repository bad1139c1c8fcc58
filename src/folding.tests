test "a line is folded so that it fills the lanes" {
  expect fold(256, :complex, 16) == Sides { rows: 16, columns: 16 }
  expect fold(4410, :from_real, 16) == Sides { rows: 147, columns: 30 }
  expect fold(61, :complex, 8).rows * fold(61, :complex, 8).columns == 61
}
