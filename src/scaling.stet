// A convolution has to divide by its transform's size. If it did that last, its sums would overflow
// long before its result did. If it did it all to one input's spectrum, a small input would vanish.
// So each spectrum takes about the square root, just before the two are multiplied.
import ./scalar { Scalar, ratio }

// Their product is 1 over the size.
pub data Scales<T: Scalar> { signal: T, kernel: T }

// The split is at a power of two, so it changes no digit in a binary type.
pub fn Scales.new(size: Size) -> Scales<T> {
  root = 1 << (size.bit_width() / 2)
  Scales { signal: ratio<T>(1, root), kernel: ratio<T>(root, size) }
}
