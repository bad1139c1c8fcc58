// A convolution has to divide by its transform's size. If it did that last, its sums would overflow
// long before its result did. If it did it all to one input's spectrum, a small input would vanish.
// So each spectrum takes about the square root, just before the two are multiplied.

// What the signal's spectrum is divided by. The kernel's takes the rest. It's a power of two, so it
// changes no digit in a binary type.
pub fn split_for(size: Size) -> Size { 1 << (size.bit_width() / 2) }
