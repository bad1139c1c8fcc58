// The shapes of arrays, and the test that data fits one.
import ./divisors { has_small_factors }
import ./products {
  are_axes, picked, product, product_bounds_items, product_of_some, product_only_grows,
}
import ./scalar { Scalar }

// No list can hold more items than this.
pub const max_size = 1 << 48

// No axis that a caller gives or gets is longer than this. Padding can double it.
pub const max_axis = 1 << 31

pub type Length = Int where 1 <= it <= max_size

// The length of each axis of an array that's stored row by row, so the last index changes fastest.
pub type Shape { pub readonly lengths: List<Length>, pub readonly size: Length }
  where lengths.size > 0
  claim @size == product(@lengths)

pub type BadShape = no_axes | empty_axis(Int) | too_large | different_axes | beyond_range

BadShape is Shown {
  fn text(self) -> Text {
    match self {
      :no_axes => "a shape needs at least one axis"
      :empty_axis(axis) => "the length of axis {axis} is less than 1"
      :too_large => "the shape has an axis longer than 2^31, or more than 2^48 items"
      :different_axes => "the signal and the kernel have different numbers of axes"
      :beyond_range => "the float type's range is too narrow for a transform of this size"
    }
  }
}

// Data that doesn't fit its plan.
pub data WrongSize { expected: Int, found: Int }

WrongSize is Shown {
  fn text(self) -> Text {
    "the plan is for {@expected} items, but the data has {@found}"
  }
}

pub fn Shape.new(lengths: [Int]) -> Shape fails BadShape {
  claim never panics
  claim succeeds == is_shape(lengths)
  claim if succeeds { result.lengths == lengths }

  shape = Shape.padded(lengths)
  if lengths.any(length => length > max_axis) { fail :too_large }
  shape
}

// Padding doesn't count towards the limit on an axis, so this only limits the number of items.
pub fn Shape.padded(lengths: [Int]) -> Shape fails BadShape {
  claim never panics
  claim succeeds == is_array(lengths)
  claim if succeeds { result.lengths == lengths }

  if lengths.is_empty() { fail :no_axes }
  if lengths.find_where(length => length < 1) is some(axis) { fail :empty_axis(axis) }

  var size: Length = 1
  for axis, length in lengths {
    invariant size == product(lengths[..axis])

    proof product_only_grows(lengths, axis + 1)
    size = Length.of(size.checked_mul(length) else fail :too_large) else fail :too_large
  }

  proof product_bounds_items(lengths)
  Shape { lengths: lengths.map(length => Length(length)), size }
}

pub fn Shape.check(self, size: Size) fails WrongSize {
  claim succeeds == (size == @size)

  if size != @size { fail WrongSize { expected: @size, found: size } }
}

// A root of unity is worked out from 4 times its length, and Bluestein's algorithm pads a length by
// up to 2.5 times.
pub fn has_range_for<T: Scalar>(size: Size) -> Bool {
  10 * size <= T.largest_finite_number().to_int_clamped()
}

pub fn check_range<T: Scalar>(size: Size) fails BadShape {
  if not has_range_for<T>(size) { fail :beyond_range }
}

// The length of the last axis.
pub fn Shape.columns(self) -> Length { @lengths[@lengths.size - 1] }

// The product of the other lengths.
pub spec fn Shape.rows(self) -> Int { product(@lengths[..@lengths.size - 1]) }

// The axes that are longer than 1.
pub fn Shape.long_axes(self) -> List<Int> {
  claim never panics
  claim are_axes(result, @lengths.size)

  var axes = List<Int>()
  for axis, length in @lengths {
    if length > 1 { axes.push(axis) }
  }

  axes
}

// The same, or the first axis if there are none, since a shape needs one.
pub fn Shape.needed_axes(self) -> List<Int> {
  claim never panics
  claim result.size > 0 and are_axes(result, @lengths.size)

  axes = @long_axes()
  if axes.is_empty() { [0] } else { axes }
}

// The same shape, with only these axes.
pub fn Shape.along(self, axes: [Int]) -> Shape {
  proved require axes.size > 0 and are_axes(axes, @lengths.size)
  claim never panics
  claim result.lengths == picked(@lengths, axes) and result.size <= @size

  var size: Length = 1
  for at, axis in axes {
    invariant size == product(picked(@lengths, axes[..at]))

    proof product_of_some(@lengths, axes[..at + 1], @lengths.size)
    size *= @lengths[axis]
  }

  Shape { lengths: axes.map(axis => @lengths[axis]), size }
}

// The same shape, with a shorter last axis.
pub fn Shape.with_columns(self, columns: Length) -> Shape {
  require columns <= @columns()
  claim never panics
  claim result.size == @rows() * columns
  claim result.lengths == @lengths[..@lengths.size - 1] + [columns]

  var lengths = copy @lengths[..@lengths.size - 1]
  lengths.push(columns)
  Shape { lengths, size: @size / @columns() * columns }
}

// The limits are README.md's. They're written out, so that a slip in the code's can't change them.
pub spec fn is_shape(lengths: [Int]) -> Bool {
  is_array(lengths) and every length in lengths { length <= 1 << 31 }
}

spec fn is_array(lengths: [Int]) -> Bool {
  lengths.size > 0 and (every length in lengths { length >= 1 }) and product(lengths) <= 1 << 48
}

// Whether a plan can have an axis of this length. Only padding goes over the limit on an axis, and
// that leaves nothing for Bluestein's algorithm to pad again.
pub spec fn is_plannable(length: Int) -> Bool {
  length <= max_axis or length <= 2 * max_axis and has_small_factors(length)
}

pub spec fn Shape.has_plan(self) -> Bool {
  every length in @lengths { is_plannable(length) }
}

// Whether a float type holds the whole numbers that a transform of this many items needs.
pub spec fn is_in_range<T: Scalar>(size: Int) -> Bool {
  10 * size <= T.largest_finite_number().to_int_clamped()
}
