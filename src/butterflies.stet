// Transforms of a few rows, which are unrolled and stay in registers. Each function is given the
// roots of unity for its own length r.
import ./complex { Complex }
import ./lanes { Lanes }
import ./scalar { Scalar }

// The length is at most 16.
pub inline fn butterfly<T: Scalar, n, r>(edit rows: [Lanes<T, n>; r], roots: [Complex<T>; r]) {
  if r == 8 or r == 16 {
    twiddled_pair<T, n, r, 4, r / 4>(edit rows, roots)
  } else if r == 12 or r == 15 {
    coprime_pair<T, n, r, 3, r / 3>(edit rows, roots)
  } else if r == 6 or r == 10 or r == 14 {
    coprime_pair<T, n, r, 2, r / 2>(edit rows, roots)
  } else {
    simple_butterfly(edit rows, roots)
  }
}

// The length is 2, 4 or odd.
inline fn simple_butterfly<T: Scalar, n, r>(edit rows: [Lanes<T, n>; r], roots: [Complex<T>; r]) {
  if r == 2 {
    (rows[0], rows[1]) = (rows[0].plus(rows[1]), rows[0].minus(rows[1]))
  } else if r == 4 {
    (even_sum, even_difference) = (rows[0].plus(rows[2]), rows[0].minus(rows[2]))
    (odd_sum, odd_difference) = (rows[1].plus(rows[3]), rows[1].minus(rows[3]))
    rows[0] = even_sum.plus(odd_sum)
    rows[1] = even_difference.minus_i(odd_difference)
    rows[2] = even_sum.minus(odd_sum)
    rows[3] = even_difference.plus_i(odd_difference)
  } else {
    odd_butterfly(edit rows, roots)
  }
}

// The direct sum, at a quarter of its cost: inputs j and r - j meet the same cosines and opposite
// sines, and so do outputs k and r - k.
inline fn odd_butterfly<T: Scalar, n, r>(edit rows: [Lanes<T, n>; r], roots: [Complex<T>; r]) {
  var pairs = [Lanes<T, n>.zero(); r]
  pairs[0] = rows[0]
  for j in 1..r / 2 + 1 {
    pairs[j] = rows[j].plus(rows[r - j])
    pairs[r - j] = rows[j].minus(rows[r - j])
    rows[0] = rows[0].plus(pairs[j])
  }

  for k in 1..r / 2 + 1 {
    var cosines = pairs[0].plus_scaled(pairs[1], roots[k].re)
    var sines = pairs[r - 1].scaled(roots[k].im)
    for j in 2..r / 2 + 1 {
      turn = j * k % r
      root = if 2 * turn < r { roots[turn] } else { roots[r - turn].conjugate() }
      cosines = cosines.plus_scaled(pairs[j], root.re)
      sines = sines.plus_scaled(pairs[r - j], root.im)
    }

    rows[k] = cosines.plus_i(sines)
    rows[r - k] = cosines.minus_i(sines)
  }
}

// Cooley and Tukey's algorithm, for r = ab.
inline fn twiddled_pair<T: Scalar, n, r, a, b>(
  edit rows: [Lanes<T, n>; r],
  roots: [Complex<T>; r],
) {
  var middle = [Lanes<T, n>.zero(); r]
  for j in 0..b {
    outputs = part<T, n, r, a>(i => rows[b * i + j], roots)
    for k in 0..a { middle[b * k + j] = rotated(outputs[k], j * k, roots) }
  }

  for k in 0..a {
    outputs = part<T, n, r, b>(j => middle[b * k + j], roots)
    for j in 0..b { rows[a * j + k] = outputs[j] }
  }
}

// Good and Thomas's algorithm, which needs no twiddle factors if a and b have no common factor.
inline fn coprime_pair<T: Scalar, n, r, a, b>(edit rows: [Lanes<T, n>; r], roots: [Complex<T>; r]) {
  var middle = [Lanes<T, n>.zero(); r]
  for j in 0..b {
    outputs = part<T, n, r, a>(i => rows[(b * i + a * j) % r], roots)
    for k in 0..a { middle[b * k + j] = outputs[k] }
  }

  for k in 0..a {
    outputs = part<T, n, r, b>(j => middle[b * k + j], roots)
    for j in 0..b { rows[a * j + k] = outputs[(a * j + k) % b] }
  }
}

// Transforms a rows, as part of a butterfly of r.
inline fn part<T: Scalar, n, r, a>(
  row: fn(Int) -> Lanes<T, n>,
  roots: [Complex<T>; r],
) -> [Lanes<T, n>; a] {
  var rows = [Lanes<T, n>.zero(); a], own_roots = [roots[0]; a]
  for i in 0..a {
    rows[i] = row(i)
    own_roots[i] = roots[i * (r / a)]
  }

  simple_butterfly(edit rows, own_roots)
  rows
}

// Multiplies by root k of 8 or 16. Their symmetries leave three numbers to keep in registers.
inline fn rotated<T: Scalar, n, r>(z: Lanes<T, n>, k: Int, roots: [Complex<T>; r]) -> Lanes<T, n> {
  (first, diagonal) = (roots[1], roots[r / 8].re)
  match k * 16 / r {
    0 => z
    1 => z.times(first)
    2 => z.minus_i(z).scaled(diagonal)
    3 => z.times(first.conjugate()).times_minus_i()
    4 => z.times_minus_i()
    6 => z.plus_i(z).scaled(diagonal.negated())
    else => z.times(first).times_minus_i().times_minus_i()
  }
}
