// Shapes at the limits and beyond them, such as a damaged file's header could give.
import fourier { Convolution, Plan, RealConvolution, RealPlan }
import /src/patching { Patching }
import /src/sheet { Count }
import ./floats { Half }

// Half goes first, since it's refused for its range where an F64 could use up the memory.
test "an axis over 2^31 is refused" {
  lengths: List<Int> = each([140_737_488_355_333], [1_099_511_627_791], [2, 2_147_483_649])
  expect Plan<Half>.new(lengths) fails :too_large
  expect Plan<F64>.new(lengths) fails :too_large
  expect RealPlan<F64>.new(lengths) fails :too_large
  expect Convolution<F64>.circular(lengths) fails :too_large
  expect RealConvolution<F64>.circular(lengths) fails :too_large
}

test "so it is in a linear convolution" {
  (signal, kernel) = ([8_589_934_592, 8], [8_589_934_592, 1])
  expect RealConvolution<Half>.linear(signal, kernel) fails :too_large
  expect RealConvolution<F64>.linear(signal, kernel) fails :too_large
  expect Convolution<F64>.linear(signal, kernel) fails :too_large
}

test "so it is in that one's output" {
  expect RealConvolution<F64>.linear([2_147_483_548], [101]).output_lengths() == [2_147_483_648]
  expect RealConvolution<F64>.linear([2_147_483_549], [101]) fails :too_large
  expect Convolution<F64>.linear([2_147_483_549], [101]) fails :too_large
}

test "that reason comes before the float type's range" {
  expect Plan<Half>.new([2_147_483_649]) fails :too_large
  expect RealPlan<Half>.new([2_147_483_649]) fails :too_large
}

test "a shape may still have more items than that" {
  expect Plan<F64>.new([65_536, 65_536]) succeeds
}

// The plan would take over 64 GB, so this only asks about its patch.
test "a grid can count the tiles of a patch that's wider than any axis" {
  chosen = Patching.choose([1 << 16, 1 << 16], [2, (1 << 31) - (1 << 16)], 8) else never
  expect chosen.patch.columns == 1 << 32
  expect Count.of(chosen.patch.columns / 8) is not none
}
