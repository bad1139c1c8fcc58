// The inner transform. It works on several short lines at once, one in each lane, by Stockham's
// algorithm, which moves between two buffers and so needs no reordering at the end.
import ./circle { Circle }
import ./complex { Complex }
import ./lanes { Lanes }
import ./scalar { Scalar }

pub type Kernel<T: Scalar> { pub readonly length: Size, pub readonly passes: List<Pass<T>> }

// Splits each of `width` interleaved transforms into `radix` shorter ones, of length `rest`.
pub type Pass<T: Scalar> {
  pub readonly radix: Size,
  rest: Size,
  width: Size,
  roots: List<Complex<T>>,     // The roots of unity for the radix.
  twiddles: List<Complex<T>>,  // For each of the `rest` positions, a factor for each output.
}

// The length is the product of the radices, each of which is 2, 4 or odd.
pub fn Kernel.new(radices: [Int], circle: Circle<T>) -> Kernel<T> {
  require radices.all(radix => radix == 2 or radix == 4 or radix % 2 == 1)

  var length = 1
  for radix in radices { length *= radix }

  var passes = List<Pass<T>>(), width = 1
  for radix in radices {
    span = length / width
    passes.push(Pass {
      radix,
      rest: span / radix,
      width,
      roots: List.filled_by(radix, k => circle.root(k, radix)),
      twiddles: List.filled_by(span, k => circle.root((k / radix) * (k % radix), span)),
    })

    width *= radix
  }

  Kernel { length, passes }
}

// Replaces each lane of the tile with its transform.
pub fn Kernel.run(self, edit tile: List<Lanes<T>>, edit spare: List<Lanes<T>>) {
  require tile.size == @length, spare.size == @length

  for pass in @passes {
    pass.run(edit tile, edit spare)
    swap(edit tile, edit spare)
  }
}

// Where one butterfly's inputs and outputs are, and which twiddle factors it takes.
data Wiring { from: Int, from_step: Int, to: Int, to_step: Int, position: Int }

inline fn Wiring.input(self, j: Int) -> Int { @from + j * @from_step }
inline fn Wiring.output(self, k: Int) -> Int { @to + k * @to_step }

// This may overwrite the source. Radices 3 and 5 have their own arms to get unrolled loops.
simd fn Pass.run(self, edit source: [Lanes<T>], edit target: [Lanes<T>]) {
  match @radix {
    2 => @each_wiring(wiring => @butterfly2(wiring, source, edit target))
    4 => @each_wiring(wiring => @butterfly4(wiring, source, edit target))
    3 => @each_wiring(wiring => @odd_butterfly(3, wiring, edit source, edit target))
    5 => @each_wiring(wiring => @odd_butterfly(5, wiring, edit source, edit target))
    else => @each_wiring(wiring => @odd_butterfly(@radix, wiring, edit source, edit target))
  }
}

inline fn Pass.each_wiring(self, visit: fn(Wiring)) {
  from_step = @rest * @width
  for position in 0..@rest {
    from = position * @width
    to = from * @radix
    for line in 0..@width {
      visit(Wiring { from: from + line, from_step, to: to + line, to_step: @width, position })
    }
  }
}

// Applies output k's twiddle factor. At position 0 they're all 1.
inline fn Pass.twiddled(self, wiring: Wiring, k: Int, z: Lanes<T>) -> Lanes<T> {
  if wiring.position == 0 { z } else { z.times(@twiddles[wiring.position * @radix + k]) }
}

inline fn Pass.butterfly2(self, wiring: Wiring, source: [Lanes<T>], edit target: [Lanes<T>]) {
  a = source[wiring.input(0)]
  b = source[wiring.input(1)]
  target[wiring.output(0)] = a.plus(b)
  target[wiring.output(1)] = @twiddled(wiring, 1, a.minus(b))
}

inline fn Pass.butterfly4(self, wiring: Wiring, source: [Lanes<T>], edit target: [Lanes<T>]) {
  a = source[wiring.input(0)]
  b = source[wiring.input(1)]
  c = source[wiring.input(2)]
  d = source[wiring.input(3)]
  even_sum = a.plus(c)
  even_difference = a.minus(c)
  odd_sum = b.plus(d)
  odd_difference = b.minus(d).times_i()

  target[wiring.output(0)] = even_sum.plus(odd_sum)
  target[wiring.output(1)] = @twiddled(wiring, 1, even_difference.minus(odd_difference))
  target[wiring.output(2)] = @twiddled(wiring, 2, even_sum.minus(odd_sum))
  target[wiring.output(3)] = @twiddled(wiring, 3, even_difference.plus(odd_difference))
}

// The direct sum, at a quarter of its cost: inputs j and radix - j meet the same cosines and
// opposite sines, and so do outputs k and radix - k.
inline fn Pass.odd_butterfly(
  self,
  radix: Int,
  wiring: Wiring,
  edit source: [Lanes<T>],
  edit target: [Lanes<T>],
) {
  var total = source[wiring.input(0)]
  for j in 1..=radix / 2 {
    a = source[wiring.input(j)]
    b = source[wiring.input(radix - j)]
    sum = a.plus(b)
    difference = a.minus(b)
    source[wiring.input(j)] = sum
    source[wiring.input(radix - j)] = difference
    total = total.plus(sum)
  }

  target[wiring.output(0)] = total
  for k in 1..=radix / 2 {
    var cosines = source[wiring.input(0)], sines = Lanes<T>.filled(Complex.zero()), turn = 0
    for j in 1..=radix / 2 {
      turn = if turn + k < radix { turn + k } else { turn + k - radix }  // j * k % radix
      cosines = cosines.plus(source[wiring.input(j)].scaled(@roots[turn].re))
      sines = sines.plus(source[wiring.input(radix - j)].scaled(@roots[turn].im))
    }

    target[wiring.output(k)] = @twiddled(wiring, k, cosines.plus(sines.times_i()))
    target[wiring.output(radix - k)] = @twiddled(wiring, radix - k, cosines.minus(sines.times_i()))
  }
}
