test "a line is folded so that it fills the lanes" {
  expect fold(4096, :complex, 16) == Sides { rows: 64, columns: 64 }
  expect fold(4410, :from_real, 16) == Sides { rows: 30, columns: 147 }
  expect fold(61, :complex, 8).rows * fold(61, :complex, 8).columns == 61
}
