// A convolution has to divide by its transform's size. If it did that last, its sums would overflow
// long before its result did. If it did it all to one input's spectrum, a small input would vanish.
// So each spectrum takes about the square root, just before the two are multiplied.
import ./complex { Complex }
import ./scalar { Scalar, ratio }

// What the signal's spectrum is divided by. The kernel's takes the rest. It's a power of two, so it
// changes no digit in a binary type.
pub fn split_for(size: Size) -> Size { 1 << (size.bit_width() / 2) }

// Also divides by the transform's size, so the product needs an unscaled inverse.
pub fn multiply_spectra<T: Scalar>(edit spectrum: [Complex<T>], gains: [Complex<T>], size: Size) {
  require gains.size == spectrum.size

  split = split_for(size)
  (signal_scale, kernel_scale) = (ratio<T>(1, split), ratio<T>(split, size))
  for k, gain in gains {
    spectrum[k] = spectrum[k].scaled(signal_scale).times(gain.scaled(kernel_scale))
  }
}
