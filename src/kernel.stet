// The inner transform. It works on several short lines at once, one in each lane of a tile. It
// reads their rows in digit-reversed order, so its passes work in place and end in natural order.
import hint
import ./butterflies { butterfly }
import ./circle { Circle }
import ./complex { Complex }
import ./factors { factor, product_of }
import ./lanes { Lanes }
import ./scalar { Scalar }

// This many rows of 128 bytes leave room in a core's first cache for what they're read from.
const cached_rows = 256

pub type Kernel<T: Scalar> {
  pub readonly length: Size,
  pub readonly passes: List<Pass<T>>,
  order: List<u32>,    // The row that goes in each place of the tile.
  early_passes: Size,  // These are finished on one run of rows while it's in the cache.
  run_length: Size,
}

// Joins each `radix` neighboring transforms of length `step` into one.
pub type Pass<T: Scalar> {
  pub readonly radix: Radix,
  step: Step,
  roots: List<Complex<T>>,  // For the radix. If it's over 16, root jk for each k and j up to half.
  // For each position in a step, a factor for each input but the first.
  twiddles: List<Complex<T>>,
}

type Radix = Int where 2 <= it <= 61
type Step = Int where 1 <= it <= 1 << 32

// The length has no prime factor over 61.
pub fn Kernel.for_length(length: Size, circle: Circle<T>) -> Kernel<T> {
  Kernel.new(radices_for(length), circle)
}

// Merges small radices, since each pass goes through the tile and has twiddle factors. The first
// pass has none, so the largest radix goes there.
pub fn radices_for(length: Size) -> List<Int> {
  var radices = factor(length).radices.filter(radix => radix % 2 == 1)
  var twos = u64(length).trailing_zeros()
  if radices.has(3) and radices.has(5) {
    radices.remove(radices.find(3) else never)
    radices[radices.find(5) else never] = 15
  }

  if twos % 3 == 1 and twos != 4 and radices.find_last_where(radix => radix <= 7) is some(at) {
    radices[at] *= 2
    twos -= 1
  } else if twos == 2 and radices.find(3) is some(at) {
    radices[at] = 12
    twos = 0
  }

  count = twos.ceil_div(4)
  for k in 0..count { radices.push(1 << ((twos + k) / count)) }
  radices.sorted().reversed()
}

// The length is the product of the radices, each of which is at most 16 or else odd.
pub fn Kernel.new(radices: [Int], circle: Circle<T>) -> Kernel<T> {
  require radices.all(radix => radix <= 16 or radix % 2 == 1)

  var passes = List<Pass<T>>(), order: List<u32> = [0], early_passes = 0, run_length = 1
  for radix in radices {
    step = order.size
    passes.push(Pass.new(radix, step, circle))
    order = List.filled_by(radix * step, at => u32(radix * order[at % step] + at / step))
    if order.size <= cached_rows { (early_passes, run_length) = (passes.size, order.size) }
  }

  Kernel { length: product_of(radices), passes, order, early_passes, run_length }
}

fn Pass.new(radix: Radix, step: Step, circle: Circle<T>) -> Pass<T> {
  half = radix / 2
  Pass {
    radix,
    step,
    roots: if is_unrolled(radix) {
      List.filled_by(radix, k => circle.root(k, radix))
    } else {
      List.filled_by(
        half * half,
        at => circle.root((at / half + 1) * (at % half + 1) % radix, radix),
      )
    },
    twiddles: List.filled_by(
      if step == 1 { 0 } else { step * (radix - 1) },
      at => circle.root((at / (radix - 1)) * (at % (radix - 1) + 1), radix * step),
    ),
  }
}

// Roughly how many cycles a kernel takes for each row, for choosing between plans.
pub fn cycles_per_row(length: Size) -> F64 {
  radices_for(length).sum(radix => match radix {
    2 | 4 | 8 | 16 => 2.0 + 1.2 * F64(radix).log2()
    else => if is_unrolled(radix) { 3.0 + 0.35 * F64(radix) } else { 6.0 + 0.7 * F64(radix) }
  })
}

fn is_unrolled(radix: Int) -> Bool { radix <= 16 and radix is not 9 | 11 }

// Puts the transform of rows 0 to `length` at the start of the tile. Call it from a `simd fn`.
pub inline fn Kernel.run<T, n>(self, edit tile: [Lanes<T, n>], row: fn(Int) -> Lanes<T, n>) {
  for start in 0..@length by @run_length {
    edit run = tile[start..start + @run_length]
    for at, j in @order[start..start + @run_length] { run[at] = row(j) }
    for pass in @passes[..@early_passes] { pass.run(edit run) }
  }

  for pass in @passes[@early_passes..] { pass.run(edit tile[..@length]) }
}

fn Pass.run<T, n>(self, edit tile: [Lanes<T, n>]) {
  hint.no_inline()
  match @radix {
    2 => @run_unrolled<n, 2>(edit tile)
    3 => @run_unrolled<n, 3>(edit tile)
    4 => @run_unrolled<n, 4>(edit tile)
    5 => @run_unrolled<n, 5>(edit tile)
    6 => @run_unrolled<n, 6>(edit tile)
    7 => @run_unrolled<n, 7>(edit tile)
    8 => @run_unrolled<n, 8>(edit tile)
    10 => @run_unrolled<n, 10>(edit tile)
    12 => @run_unrolled<n, 12>(edit tile)
    13 => @run_unrolled<n, 13>(edit tile)
    14 => @run_unrolled<n, 14>(edit tile)
    15 => @run_unrolled<n, 15>(edit tile)
    16 => @run_unrolled<n, 16>(edit tile)
    else => @run_odd(edit tile)
  }
}

simd fn Pass.run_unrolled<T, n, r>(self, edit tile: [Lanes<T, n>]) {
  var roots = [Complex<T>.zero(); r], rows = [Lanes<T, n>.zero(); r]
  for k in 0..r { roots[k] = @roots[k] }
  if @step == 1 {
    for number in 0..tile.size / r {
      edit group = tile.chunk(number, r)
      for j in 0..r { rows[j] = group[j] }
      butterfly(edit rows, roots)
      for k in 0..r { group[k] = rows[k] }
    }

    return
  }

  step = @step
  for start in 0..tile.size by r * step {
    edit group = tile[start..start + r * step]
    for position in 0..step {
      twiddles = @twiddles.chunk(position, r - 1)
      rows[0] = group[position]
      for j in 1..r { rows[j] = group[position + j * step].times(twiddles[j - 1]) }
      butterfly(edit rows, roots)
      for k in 0..r { group[position + k * step] = rows[k] }
    }
  }
}

// The same sum as in `odd_butterfly`, for a radix that's only known at run time.
simd fn Pass.run_odd<T, n>(self, edit tile: [Lanes<T, n>]) {
  (r, step) = (@radix, @step)
  var pairs = List.filled(r, Lanes<T, n>.zero())
  for start in 0..tile.size by r * step {
    edit group = tile[start..start + r * step]
    for position in 0..step {
      for j in 0..r { pairs[j] = group[position + j * step] }
      if position > 0 {
        for j, twiddle in @twiddles.chunk(position, r - 1) {
          pairs[j + 1] = pairs[j + 1].times(twiddle)
        }
      }

      var total = pairs[0]
      for j in 1..=r / 2 {
        (pairs[j], pairs[r - j]) = (pairs[j].plus(pairs[r - j]), pairs[j].minus(pairs[r - j]))
        total = total.plus(pairs[j])
      }

      group[position] = total
      for k in 1..=r / 2 {
        var cosines = pairs[0], sines = Lanes<T, n>.zero()
        for j, root in @roots.chunk(k - 1, r / 2) {
          cosines = cosines.plus_scaled(pairs[j + 1], root.re)
          sines = sines.plus_scaled(pairs[r - 1 - j], root.im)
        }

        group[position + k * step] = cosines.plus_i(sines)
        group[position + (r - k) * step] = cosines.minus_i(sines)
      }
    }
  }
}
