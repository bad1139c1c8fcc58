// A real signal's spectrum is its own mirror image, X[-k] = conj(X[k]). A real inverse may be given
// one that isn't. It then takes the nearest that is, by averaging each item with its image.
import ./complex { Complex }
import ./lanes { Lanes }
import ./products { product, product_only_grows }
import ./scalar { Scalar }
import ./shape { Shape, max_size }

// How much of each row of a spectrum is kept. A last axis of 1 can't be halved, so then the rows
// run along the last axis that's longer, and are kept whole.
pub type Kept = half | whole

pub fn Kept.for_shape(shape: Shape) -> Kept {
  if shape.columns() == 1 { :whole } else { :half }
}

// How many items are kept of a row that has this many.
pub inline fn Kept.width(self, columns: Size) -> Size {
  match self {
    :half => columns / 2 + 1
    :whole => columns
  }
}

// The caller has conjugated one of the two. `is_own` says that the item is its own image.
pub inline fn averaged<T: Scalar>(
  item: Complex<T>,
  image: Complex<T>,
  is_own: Bool,
  half: T,
) -> Complex<T> {
  if is_own { averaged_with_itself(item) } else { item.plus(image).scaled(half) }
}

// Adding an item to itself could overflow, so this just drops its imaginary part.
pub inline fn averaged_with_itself<T: Scalar>(item: Complex<T>) -> Complex<T> {
  Complex.from_real(item.re)
}

// `averaged` for each lane. This is a separate copy for speed, since it has to be vector code.
pub inline fn averaged_lanes<T: Scalar, n>(
  items: Lanes<T, n>,
  images: Lanes<T, n>,
  are_own: Bool,
  half: T,
) -> Lanes<T, n> {
  if are_own {
    Lanes { re: items.re, im: [T.from_int(0); n] }
  } else {
    items.plus(images).scaled(half)
  }
}

// For each row, the one whose indexes are its negatives. The rows run along the last axis that's
// longer than 1.
pub fn mirror_rows_of(shape: Shape) -> List<Size> {
  claim never panics

  last = shape.long_axes().last() else 0
  proof product_only_grows(shape.lengths, last)
  mirror_rows(shape.lengths[..last])
}

fn mirror_rows(lengths: [Int]) -> List<Size> {
  proved require product(lengths) <= max_size and every length in lengths { length >= 1 }
  claim never panics

  var mirrors: List<Size> = [0]
  for axis, length in lengths {
    invariant every row in mirrors { row < product(lengths[..axis]) }

    proof product_only_grows(lengths, axis + 1)
    if length == 1 { continue }  // It would change nothing, and there can be any number of these.
    mirrors = mirrors.flat_map(
      outer => List.filled_by(length, k => Size(outer * length + (length - k) % length))
    )
  }

  mirrors
}
