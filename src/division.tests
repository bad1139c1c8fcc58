import ./filter_division { filter_division }

fn count(signal: [Int], kernel: [Int]) -> Size? {
  Division.for_convolution<F64>(Padding.linear(signal, kernel)).channels?.count
}

test "a signal is split if it has channels, unless an image's patches are quicker" {
  expect count([2_880_000, 2], [101, 1]) == 2 and count([5, 64, 3, 64], [1, 3, 1, 3]) == 15
  expect count([8, 500_000], [1, 101]) == 8
  expect count([500_000, 8], [101, 1]) is none and count([20, 200_000], [5, 1]) is none
  expect count([1, 900, 1], [1, 3, 1]) is none and count([90, 2], [3, 2]) is none
  expect count([90, 2], [1, 1]) is none and count([9, 9, 9, 2], [3, 3, 3, 1]) is none
}

test "axes of length 1 are left out, so the last one can be halved" {
  division = Division.for_convolution<F64>(Padding.linear([1, 513, 1, 1, 1], [1, 2, 1, 2, 1]))
  expect division.channels is none and division.padding.output.lengths == [514, 2]
}

fn image_of(signal: [Int], kernel: [Int]) -> List<Int> {
  whole = Padding.linear(signal, kernel)
  division = each(Division.for_convolution<F64>(whole), filter_division<F64>(whole))
  division.padding.signal.lengths.map(n => Int(n))
}

test "a tall kernel of one column has an image's patches, whose rows take in the later axes" {
  expect image_of([4096, 4096], [1001, 1]) == [4096, 4096]
}

test "a tall kernel of one column has patches in each image of a stack" {
  (signal, kernel) = ([3, 2048, 100, 3], [1, 701, 1, 1])
  expect image_of(signal, kernel) == [2048, 300] and count(signal, kernel) == 3
}

test "one column has patches if the image is two columns short of filling the lanes" {
  expect count([500_000, 6], [101, 1]) is none and count([500_000, 5], [101, 1]) == 5
}

test "one column has lines if they're quicker, a patch is too large, or a row is too long" {
  expect count([32_000, 500], [6001, 1]) == 500 and count([32_000, 512], [6001, 1]) is none
  expect count([100_000, 64], [50_000, 1]) == 64
  expect count([64, 1 << 20, 1 << 20], [3, 1, 1]) == 1 << 40
}

// Whether each core has its own patches, and no lines are copied. No other way is as quick on
// several cores, though a count of the arithmetic wouldn't show that.
fn Division.has_own_patches(self) -> Bool {
  @channels is none and @patching is some(chosen) and not chosen.is_shared
}

type Rows = Int where 3000 <= it <= 200_000
type Columns = Int where 1 <= it <= 130
type Taps = Int where 1 <= it <= 3000

test "a thin filter gives each core its own patches wherever its convolution does" (
  signal: (Rows, Columns),
  kernel: (Taps, Columns),
) {
  for taps in [kernel.0, kernel.0.isqrt()] {
    for width in [1, min(3, signal.1), min(kernel.1, signal.1)] {
      whole = Padding.linear([signal.0, signal.1], [taps, width])
      expect filter_division<F64>(whole).has_own_patches()
        or not Division.for_convolution<F64>(whole).has_own_patches()
      expect filter_division<F32>(whole).has_own_patches()
        or not Division.for_convolution<F32>(whole).has_own_patches()
    }
  }
}
