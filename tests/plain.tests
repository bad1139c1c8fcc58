// The textbook's recursive transform, in twice an F64's precision. It shares no code with the
// package's, and reaches sizes that are too large for a direct sum.
import /src/complex { Complex }
import ./direct { direct_sum, errors }
import ./floats { Exact, Measured, Precise, exact, exact_root }
import ./samples { noise }

// `roots` is for a multiple of the line's length.
fn line_transform(line: [Exact], roots: [Exact]) -> List<Exact> {
  size = line.size
  if size == 1 { return copy line }

  var radix = 2
  while size % radix != 0 { radix += 1 }
  parts = List.filled_by(
    radix,
    first => line_transform(List.filled_by(size / radix, j => line[first + j * radix]), roots),
  )

  List.filled_by(size, k => {
    var sum = parts[0][k % (size / radix)]
    for j in 1..radix {
      sum = sum.plus(parts[j][k % (size / radix)].times(roots[j * k % size * (roots.size / size)]))
    }

    sum
  })
}

pub fn plain_transform<T: Measured>(lengths: [Int], signal: [Complex<T>]) -> List<Exact> {
  var items = signal.map(z => exact(z)), width = signal.size
  for length in lengths {
    width /= length
    roots = List.filled_by(length, k => exact_root(k, length))
    for block in 0..items.size by length * width {
      for start in block..block + width {
        line = List.filled_by(length, j => items[start + j * width])
        for k, z in line_transform(line, roots) { items[start + k * width] = z }
      }
    }
  }

  items
}

pub fn plain_inverse<T: Measured>(lengths: [Int], spectrum: [Complex<T>]) -> List<Exact> {
  scale = Precise.from_int(1).over(Precise.from_int(spectrum.size))
  plain_transform(lengths, spectrum.map(z => z.conjugate())).map(z => z.conjugate().scaled(scale))
}

test "the plain transform gives the direct sum" {
  lengths = [each(1, 4, 6), each(1, 7, 18)]
  signal = noise<F64>(lengths[0] * lengths[1], 1)
  expect errors(plain_transform(lengths, signal), direct_sum(lengths, signal)).overall < 1e-28
}
