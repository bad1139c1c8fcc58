// Shapes at the limits and beyond them, such as a damaged file's header could give.
import fourier { BadShape, Convolution, Edge, Plan, RealConvolution, RealFilter, RealPlan }
import /src/division { Division }
import /src/padding { Padding }
import /src/sheet { Count }
import ./floats { Half }
import ./samples { size_of }
import ./signals { Tiny }

// Half goes first, since it's refused for its range where an F64 could use up the memory.
test "an axis over 2^31 is refused" {
  lengths: List<Int> = each([140_737_488_355_333], [1_099_511_627_791], [2, 2_147_483_649])
  expect Plan<Half>.new(lengths) fails :too_large
  expect Plan<F64>.new(lengths) fails :too_large
  expect RealPlan<F64>.new(lengths) fails :too_large
  expect Convolution<F64>.circular(lengths) fails :too_large
  expect RealConvolution<F64>.circular(lengths) fails :too_large
}

test "an axis over 2^31 is refused in a linear convolution" {
  (signal, kernel) = ([8_589_934_592, 8], [8_589_934_592, 1])
  expect RealConvolution<Half>.linear(signal, kernel) fails :too_large
  expect RealConvolution<F64>.linear(signal, kernel) fails :too_large
  expect Convolution<F64>.linear(signal, kernel) fails :too_large
}

test "an axis over 2^31 is refused in a linear convolution's output" {
  expect RealConvolution<F64>.linear([2_147_483_548], [101]).output_lengths() == [2_147_483_648]
  expect RealConvolution<F64>.linear([2_147_483_549], [101]) fails :too_large
  expect Convolution<F64>.linear([2_147_483_549], [101]) fails :too_large
}

test "an axis over 2^31 is reported before the float type's range" {
  expect Plan<Half>.new([2_147_483_649]) fails :too_large
  expect RealPlan<Half>.new([2_147_483_649]) fails :too_large
}

test "a shape may have more than 2^31 items" { expect Plan<F64>.new([65_536, 65_536]) succeeds }

// The plan would take over 64 GB, so this only asks about its patch.
test "a grid can count the tiles of a patch that's wider than any axis" {
  whole = Padding.linear([1 << 16, 1 << 16], [2, (1 << 31) - (1 << 16)])
  chosen = Division.for_convolution<F64>(whole).patching else never
  expect chosen.patch.columns == 1 << 32
  expect Count.of(chosen.patch.columns / 8) is not none
}

// A length that's at or near a power of two, up to the largest Int.
data Huge { bits: Bits, offset: Offset }

type Bits = Int where 0 <= it <= 62
type Offset = Int where -2 <= it <= 2

fn Huge.length(self) -> Int { max((1 << @bits) + @offset, 1) }

fn is_too_large(lengths: [Int]) -> Bool {
  var size = 1.0
  for length in lengths { size *= F64(length) }
  lengths.any(length => length > 1 << 31) or size > F64(1 << 48)
}

fn refusal<Made: Owned>(make: fn() -> Made fails BadShape) -> BadShape? {
  _ = make() catch reason { return reason }
  none
}

// Half's range stops each of these before it needs any memory. Padding can only take a shape over
// 2^48 items if it has over a sixteenth of that.
test "any shape is refused as too large just if it's over a limit" (a: Huge, b: Huge, c: Huge) {
  all = [a.length(), b.length(), c.length()]
  for axes in 1..=3 {
    lengths = all[..axes]
    is_refused = is_too_large(lengths)
    expect (refusal(() => Plan<Half>.new(lengths)) is some(:too_large)) == is_refused
    expect (refusal(() => RealPlan<Half>.new(lengths)) is some(:too_large)) == is_refused

    ones = List.filled(axes, 1)
    for reason in [
      refusal(() => Convolution<Half>.circular(lengths)),
      refusal(() => RealConvolution<Half>.circular(lengths)),
      refusal(() => Convolution<Half>.linear(lengths, ones)),
      refusal(() => RealConvolution<Half>.linear(ones, lengths)),
    ] {
      if is_refused { expect reason is some(:too_large) }
      if not is_too_large(lengths + [16]) { expect reason is not some(:too_large) }
    }
  }
}

// A huge kernel can't be given, so it's the signal that's huge. Half's range stops each of these
// before it needs more memory than a patch does.
test "a filter of any shape is made or refused, for its convolution's reasons" (
  sides: [Huge; 3],
  taps: [Tiny; 3],
  edge: Edge,
) {
  for axes in 1..=3 {
    (signal, kernel) = (sides[..axes].map(side => side.length()), taps[..axes].map(n => Int(n)))
    ones = List.filled(size_of(kernel), Half(1.0))
    reason = refusal(() => {
      RealFilter<Half>.new(signal, kernel, ones, List.filled(axes, edge)) catch e {
        BadShape(found) = e else panic("{e}")
        fail found
      }
    })

    // They may run different transforms, so the range can stop just one of them.
    expected = refusal(() => RealConvolution<Half>.linear(signal, kernel))
    expect (reason is some(:too_large)) == (expected is some(:too_large))
    expect reason is none | some(:too_large) | some(:beyond_range)
  }
}
