test "a shape's size is the product of its lengths" {
  expect Shape([7]).size == 7
  expect Shape([2, 1, 3, 4]).size == 24
  expect Shape([1 << 24, 1 << 24]).size == max_size
}

test "a shape that no list could have is refused" {
  expect Shape([]) fails :no_axes
  expect Shape([3, 0]) fails :empty_axis(1)
  expect Shape([-2, -2]) fails :empty_axis(0)
  expect Shape([max_size + 1]) fails :too_large
  expect Shape([1 << 32, 1 << 32]) fails :too_large
  expect Shape([1 << 24, (1 << 24) + 1]) fails :too_large
  expect Shape([1 << 31, 1 << 31, 1 << 31]) fails :too_large
}

test "only data of a shape's size fits it" {
  expect Shape([2, 3]).check(6) succeeds
  expect Shape([2, 3]).check(5) fails WrongSize { expected: 6, found: 5 }
  expect Shape([2, 3]).check(12) fails WrongSize { expected: 6, found: 12 }
}

test "a refusal says what's wrong" {
  expect "{WrongSize { expected: 6, found: 5 }}" == "the plan is for 6 items, but the data has 5"
  expect "{BadShape.no_axes}" == "a shape needs at least one axis"
  expect "{BadShape.empty_axis(1)}" == "the length of axis 1 is less than 1"
  expect "{BadShape.too_large}" == "the shape has an axis longer than 2^31, or more than 2^48 items"
  expect "{BadShape.different_axes}" == "the signal and the kernel have different numbers of axes"
  expect "{BadShape.beyond_range}"
    == "the float type's range is too narrow for a transform of this size"
}
