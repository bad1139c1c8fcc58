import /tests/samples { size_of }

test "the radices multiply back to the length" {
  for length in 1..=2000 {
    if factor(length).rest == 1 { expect size_of(radices_for(length)) == length }
  }
}

test radices_for {
  1       => []
  12      => [12]
  16      => [16]
  30      => [15, 2]
  14 * 61 => [61, 14]
  512     => [8, 8, 8]
  2048    => [16, 16, 8]
  44_100  => [15, 12, 7, 7, 5]
}
