// A network of butterflies, which is the short transform that all others are built from. It works
// on several lines at once, one in each lane of a tile. Its passes work in place, so either its
// inputs or its outputs are in digit-reversed order.
import ./butterflies { butterfly }
import ./circle { Circle }
import ./complex { Complex }
import ./divisors { divides, group_fits, has_small_factors }
import ./lanes { Lanes }
import ./products { product, product_only_grows }
import ./radices { is_radix, radices_for }
import ./scalar { Scalar }

// This many rows of 128 bytes leave room in a core's first cache for what they're read from.
const cached_rows = 256

pub type Network<T: Scalar> {
  pub readonly length: Size,
  pub readonly passes: List<Pass<T>>,
  // Where each row goes in digit-reversed order. Rows that only fill out a block stay put.
  pub readonly places: List<u32>,
  pub readonly order: List<u32>,  // The row that goes in each place.
  early_passes: Size,             // These are finished on one run of rows while it's in the cache.
  run_length: Size,
}
  claim 1 <= @length <= max_length
    and @places.size == @length.round_up(16)
    and @order.size == @length
  claim every j, at in @places {
    if j < @length { at < @length } else { at == j }
  }
  claim every j in @order { j < @length }
  // Reordering keeps each row once, and `order` undoes it.
  claim are_inverses(@places[..@length], @order)
  claim @early_passes <= @passes.size and @run_length >= 1
  claim are_whole(@passes, @length, @early_passes, @run_length)

spec fn are_inverses(places: [u32], order: [u32]) -> Bool {
  opaque

  places.size == order.size
    and (every j, at in places { at < order.size and order[at] == j })
    and every at, j in order { j < places.size and places[j] == at }
}

// The passes make up the length, and each has whole groups of rows to work on.
spec fn are_whole<T: Scalar>(
  passes: [Pass<T>],
  length: Int,
  early_passes: Int,
  run_length: Int,
) -> Bool {
  opaque

  length == product(passes.map(pass => pass.radix))
    and divides(run_length, length)
    and every k, pass in passes {
      pass.fits(if k < early_passes { run_length } else { length })
    }
}

// Joins each `radix` neighboring transforms of length `step` into one.
pub type Pass<T: Scalar> {
  pub readonly radix: Radix,
  step: Step,
  // For the radix. If that isn't unrolled, root jk for each k and j up to half.
  roots: List<Complex<T>>,
  // For each position in a step, a factor for each input but the first.
  twiddles: List<Complex<T>>,
}
  claim is_radix(@radix)
  claim @roots.size == if is_unrolled(@radix) { @radix } else { (@radix / 2) * (@radix / 2) }
  claim @twiddles.size == if @step == 1 { 0 } else { @step * (@radix - 1) }

spec fn Pass.fits(self, rows: Int) -> Bool { rows % (@radix * @step) == 0 }

// Places are kept in 32 bits.
pub const max_length = 1 << 32

type Radix = Int where 2 <= it <= 61
type Step = Int where 1 <= it <= max_length

pub fn Network.for_length(length: Size, circle: Circle<T>) -> Network<T> {
  require length <= max_length
  proved require has_small_factors(length)
  claim never panics
  claim result.length == length

  Network.new(radices_for(length), circle)
}

pub fn Network.new(radices: [Int], circle: Circle<T>) -> Network<T> {
  require radices.all(radix => is_radix(radix))
  proved require product(radices) <= max_length
  claim never panics
  claim result.length == product(radices)
  claim result.passes.map(pass => pass.radix) == radices

  var passes = List<Pass<T>>(), reversal = Reversal { places: [0], order: [0] }
  var early_passes = 0, run_length = 1
  for at, radix in radices {
    invariant reversal.places.size == product(radices[..at])
    invariant 0 <= early_passes <= at and run_length >= 1 and reversal.places.size % run_length == 0
    invariant every pass in passes { pass.fits(reversal.places.size) }
    invariant every k in 0..early_passes { passes[k].fits(run_length) }

    step = reversal.places.size
    proof product_only_grows(radices, at + 1)

    passes.push(Pass.new(radix, step, circle))
    reversal = reversal.with_digit(radix)
    if step * radix <= cached_rows { (early_passes, run_length) = (passes.size, step * radix) }
  }

  Reversal { places: reversed, order } = take reversal
  length = order.size
  var places = reversed
  for spare in length..length.round_up(16) { places.push(u32(spare)) }
  Network { length, passes, places, order, early_passes, run_length }
}

// Digit-reversed order, and its inverse.
type Reversal { places: List<u32>, order: List<u32> }
  claim @order.size >= 1 and are_inverses(@places, @order)

// Each row's number gets a new last digit, which is the first digit of its place.
fn Reversal.with_digit(self, radix: Radix) -> Reversal {
  require @places.size * radix <= max_length
  claim never panics
  claim result.places.size == @places.size * radix

  step = @places.size
  places = List.filled_by(radix * step, j => u32(j % radix * step + @places[j / radix]))
  order = List.filled_by(radix * step, at => u32(@order[at % step] * radix + at / step))

  Reversal { places, order }
}

fn Pass.new(radix: Radix, step: Step, circle: Circle<T>) -> Pass<T> {
  proved require is_radix(radix)
  claim result.radix == radix and result.step == step

  (half, roots) = (radix / 2, List.filled_by(radix, k => circle.root(k, radix)))
  Pass {
    radix,
    step,
    roots: if is_unrolled(radix) {
      roots
    } else {
      List.filled_by(half * half, at => roots[(at / half + 1) * (at % half + 1) % radix])
    },
    twiddles: List.filled_by(
      if step == 1 { 0 } else { step * (radix - 1) },
      at => circle.root((at / (radix - 1)) * (at % (radix - 1) + 1), radix * step),
    ),
  }
}

// Roughly how many cycles a network takes for each row, for choosing between plans.
pub fn cycles_per_row(length: Size) -> F64 {
  radices_for(length).sum(radix => match radix {
    2 | 4 | 8 | 16 => 2.0 + 1.2 * F64(radix).log2()
    else => if is_unrolled(radix) { 3.0 + 0.35 * F64(radix) } else { 6.0 + 0.7 * F64(radix) }
  })
}

fn is_unrolled(radix: Int) -> Bool { radix <= 16 and radix is not 9 | 11 }

// Transforms a tile whose rows are in their `places`, and leaves the outputs in order.
pub fn Network.run<T, n>(self, edit tile: [Lanes<T, n>]) {
  require tile.size >= @length
  claim never panics

  @run_with(edit tile, (_, edit _run) => {})
}

// The same, but `fill` is first given each run of rows, with where it starts, and so brings it into
// the cache.
pub inline fn Network.run_with<T, n>(
  self,
  edit tile: [Lanes<T, n>],
  fill: fn(Size, edit [Lanes<T, n>]),
) {
  for start in 0..@length by @run_length {
    proof group_fits(start, @run_length, @length)
    edit run = tile[start..start + @run_length]
    fill(start, edit run)
    for pass in @passes[..@early_passes] { pass.run(edit run, :twiddles_first) }
  }

  for pass in @passes[@early_passes..] { pass.run(edit tile[..@length], :twiddles_first) }
}

// Transforms a tile whose rows are in order, and leaves the outputs in their `places`. A
// transform's matrix is symmetric, so it can be made of the same steps in reverse.
pub fn Network.run_reversed<T, n>(self, edit tile: [Lanes<T, n>]) {
  require tile.size >= @length
  claim never panics

  @run_reversed_with(edit tile, (_, _) => {})
}

// The same, but `drain` is given each run of outputs while that's in the cache.
pub inline fn Network.run_reversed_with<T, n>(
  self,
  edit tile: [Lanes<T, n>],
  drain: fn(Size, [Lanes<T, n>]),
) {
  prove divides(@run_length, @length)
  @run_late_reversed(edit tile)
  for start in 0..@length by @run_length {
    proof group_fits(start, @run_length, @length)
    edit run = tile[start..start + @run_length]
    @run_early_reversed(edit run)
    drain(start, run)
  }
}

// Does `run_reversed`, `change` and `run`. `change` is given each run of rows while that's in the
// cache, with where it starts.
pub inline fn Network.run_twice<T, n>(
  self,
  edit tile: [Lanes<T, n>],
  change: fn(Size, edit [Lanes<T, n>]),
) {
  @run_late_reversed(edit tile)
  @run_with(edit tile, (start, edit run) => {
    @run_early_reversed(edit run)
    change(start, edit run)
  })
}

fn Network.run_late_reversed<T, n>(self, edit tile: [Lanes<T, n>]) {
  require tile.size >= @length
  claim never panics

  for pass in reverse @passes[@early_passes..] { pass.run(edit tile[..@length], :twiddles_last) }
}

fn Network.run_early_reversed<T, n>(self, edit run: [Lanes<T, n>]) {
  require run.size == @run_length
  claim never panics

  for pass in reverse @passes[..@early_passes] { pass.run(edit run, :twiddles_last) }
}

type Order = twiddles_first | twiddles_last

fn Pass.run<T, n>(self, edit tile: [Lanes<T, n>], order: Order) {
  proved require @fits(tile.size)
  claim never panics

  match @radix {
    2 => @run_unrolled<n, 2>(edit tile, order)
    3 => @run_unrolled<n, 3>(edit tile, order)
    4 => @run_unrolled<n, 4>(edit tile, order)
    5 => @run_unrolled<n, 5>(edit tile, order)
    6 => @run_unrolled<n, 6>(edit tile, order)
    7 => @run_unrolled<n, 7>(edit tile, order)
    8 => @run_unrolled<n, 8>(edit tile, order)
    10 => @run_unrolled<n, 10>(edit tile, order)
    12 => @run_unrolled<n, 12>(edit tile, order)
    13 => @run_unrolled<n, 13>(edit tile, order)
    14 => @run_unrolled<n, 14>(edit tile, order)
    15 => @run_unrolled<n, 15>(edit tile, order)
    16 => @run_unrolled<n, 16>(edit tile, order)
    else => @run_odd(edit tile, order)
  }
}

simd fn Pass.run_unrolled<T, n, r>(self, edit tile: [Lanes<T, n>], order: Order) {
  proved require @fits(tile.size) and @radix == r and is_unrolled(r)
  claim never panics

  var roots = [Complex<T>.zero(); r], rows = [Lanes<T, n>.zero(); r]
  for k in 0..r { roots[k] = @roots[k] }
  if @step == 1 {
    for number in 0..tile.size / r {
      edit group = tile.chunk(number, r)
      for j in 0..r { rows[j] = group[j] }
      butterfly(edit rows, roots)
      for k in 0..r { group[k] = rows[k] }
    }

    return
  }

  step = @step
  for start in 0..tile.size by r * step {
    proof group_fits(start, r * step, tile.size)
    edit group = tile[start..start + r * step]
    if order is :twiddles_first {
      for position in 0..step {
        twiddles = @twiddles.chunk(position, r - 1)
        rows[0] = group[position]
        for j in 1..r { rows[j] = group[position + j * step].times(twiddles[j - 1]) }
        butterfly(edit rows, roots)
        for k in 0..r { group[position + k * step] = rows[k] }
      }
    } else {
      for position in 0..step {
        twiddles = @twiddles.chunk(position, r - 1)
        for j in 0..r { rows[j] = group[position + j * step] }
        butterfly(edit rows, roots)
        group[position] = rows[0]
        for k in 1..r { group[position + k * step] = rows[k].times(twiddles[k - 1]) }
      }
    }
  }
}

// The same sum as in `odd_butterfly`, for a radix that's only known at run time.
simd fn Pass.run_odd<T, n>(self, edit tile: [Lanes<T, n>], order: Order) {
  proved require @fits(tile.size) and not is_unrolled(@radix)
  claim never panics

  (r, step) = (@radix, @step)
  var pairs = List.filled(r, Lanes<T, n>.zero())
  for start in 0..tile.size by r * step {
    proof group_fits(start, r * step, tile.size)
    edit group = tile[start..start + r * step]
    for position in 0..step {
      if position > 0 and order is :twiddles_first { @twiddle(edit group, position) }
      for j in 0..r { pairs[j] = group[position + j * step] }
      var total = pairs[0]
      for j in 1..=r / 2 {
        (pairs[j], pairs[r - j]) = (pairs[j].plus(pairs[r - j]), pairs[j].minus(pairs[r - j]))
        total = total.plus(pairs[j])
      }

      group[position] = total
      for k in 1..=r / 2 {
        var cosines = pairs[0], sines = Lanes<T, n>.zero()
        for j, root in @roots.chunk(k - 1, r / 2) {
          cosines = cosines.plus_scaled(pairs[j + 1], root.re)
          sines = sines.plus_scaled(pairs[r - 1 - j], root.im)
        }

        group[position + k * step] = cosines.plus_i(sines)
        group[position + (r - k) * step] = cosines.minus_i(sines)
      }

      if position > 0 and order is :twiddles_last { @twiddle(edit group, position) }
    }
  }
}

inline fn Pass.twiddle<T, n>(self, edit group: [Lanes<T, n>], position: Size) {
  for j, twiddle in @twiddles.chunk(position, @radix - 1) {
    edit row = group[position + (j + 1) * @step]
    row = row.times(twiddle)
  }
}
