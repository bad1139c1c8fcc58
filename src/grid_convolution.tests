import ./circle { Circle }

test "a tile's mirror image has the opposite outputs, in reverse order" {
  down = Network.for_length(each(64, 96, 128, 1024, 1440), Circle<F64>.new())
  if mirror_sum_of(down, 8) is some(sum) {
    for row in 8 * (sum / 2 + 1)..down.length {
      mirror = 8 * (sum - row / 8) + 7 - row % 8
      expect mirror / 8 <= sum / 2 and down.order[row] + down.order[mirror] == down.length
    }
  }
}

test "a spectrum is kept whole if its mirror images would straddle tiles" {
  circle = Circle<F64>.new()
  expect mirror_sum_of(Network.new([12, 8], circle), 8) is none
  expect mirror_sum_of(Network.new([16, 8], circle), 8) == 17
}
