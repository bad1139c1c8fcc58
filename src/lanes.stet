// Several complex numbers side by side, laid out so that arithmetic on them is vector code.
import ./complex { Complex }
import ./scalar { Scalar }

// A type that's no more precise than an F32 is taken to be as small as one, and gets 16 lanes where
// others get 8. Either fills a 64-byte vector. Grids and patches are chosen to fill the lanes, so
// this also affects a plan's roundings, its bound and whether it's beyond the type's range.
pub inline fn is_low_precision<T: Scalar>() -> Bool { T.unit_roundoff() > 1e-8 }

pub fn lane_count<T: Scalar>() -> Size {
  if is_low_precision<T>() { 16 } else { 8 }
}

// How many loads ahead to prefetch. The processor doesn't follow long steps by itself.
pub const loads_ahead = 4

pub data Lanes<T: Scalar, n> { re: [T; n], im: [T; n] }

pub inline fn Lanes.zero() -> Lanes<T, n> {
  Lanes { re: [T.from_int(0); n], im: [T.from_int(0); n] }
}

pub inline fn Lanes.filled_by(f: fn(Int) -> Complex<T>) -> Lanes<T, n> {
  var lanes = Lanes<T, n>.zero()
  for lane in 0..n {
    z = f(lane)
    lanes.re[lane] = z.re
    lanes.im[lane] = z.im
  }

  lanes
}

pub inline fn Lanes.at(self, lane: Int) -> Complex<T> { Complex { re: @re[lane], im: @im[lane] } }

// This stays in registers, where setting one lane wouldn't.
pub inline fn Lanes.with_lane(self, which: Int, z: Complex<T>) -> Lanes<T, n> {
  Lanes<T, n>.filled_by(lane => Complex {
    re: if i32(lane) == i32(which) { z.re } else { @re[lane] },
    im: if i32(lane) == i32(which) { z.im } else { @im[lane] },
  })
}

// Takes these two lanes from the other. A number that isn't a lane's is ignored.
pub inline fn Lanes.with_lanes(self, which: (i32, i32), other: Lanes<T, n>) -> Lanes<T, n> {
  Lanes<T, n>.filled_by(lane => {
    is_taken = (i32(lane) == which.0) | (i32(lane) == which.1)
    Complex {
      re: if is_taken { other.re[lane] } else { @re[lane] },
      im: if is_taken { other.im[lane] } else { @im[lane] },
    }
  })
}

pub inline fn Lanes.plus(self, other: Lanes<T, n>) -> Lanes<T, n> {
  Lanes<T, n>.filled_by(lane => @at(lane).plus(other.at(lane)))
}

pub inline fn Lanes.minus(self, other: Lanes<T, n>) -> Lanes<T, n> {
  Lanes<T, n>.filled_by(lane => @at(lane).minus(other.at(lane)))
}

// Adds i times the other, with no step to negate it.
pub inline fn Lanes.plus_i(self, other: Lanes<T, n>) -> Lanes<T, n> {
  Lanes<T, n>.filled_by(lane => Complex {
    re: @re[lane].minus(other.im[lane]),
    im: @im[lane].plus(other.re[lane]),
  })
}

pub inline fn Lanes.minus_i(self, other: Lanes<T, n>) -> Lanes<T, n> {
  Lanes<T, n>.filled_by(lane => Complex {
    re: @re[lane].plus(other.im[lane]),
    im: @im[lane].minus(other.re[lane]),
  })
}

pub inline fn Lanes.times(self, factor: Complex<T>) -> Lanes<T, n> {
  Lanes<T, n>.filled_by(lane => fused_product(@at(lane), factor))
}

pub inline fn Lanes.times_each(self, factors: Lanes<T, n>) -> Lanes<T, n> {
  Lanes<T, n>.filled_by(lane => fused_product(@at(lane), factors.at(lane)))
}

inline fn fused_product<T: Scalar>(a: Complex<T>, b: Complex<T>) -> Complex<T> {
  Complex {
    re: a.re.fused_times_plus(b.re, a.im.times(b.im).negated()),
    im: a.re.fused_times_plus(b.im, a.im.times(b.re)),
  }
}

pub inline fn Lanes.scaled(self, factor: T) -> Lanes<T, n> {
  Lanes<T, n>.filled_by(lane => @at(lane).scaled(factor))
}

pub inline fn Lanes.plus_scaled(self, other: Lanes<T, n>, factor: T) -> Lanes<T, n> {
  Lanes<T, n>.filled_by(lane => Complex {
    re: other.re[lane].fused_times_plus(factor, @re[lane]),
    im: other.im[lane].fused_times_plus(factor, @im[lane]),
  })
}

pub inline fn Lanes.times_minus_i(self) -> Lanes<T, n> {
  Lanes<T, n>.filled_by(lane => Complex { re: @im[lane], im: @re[lane].negated() })
}

pub inline fn Lanes.conjugate(self) -> Lanes<T, n> {
  Lanes<T, n>.filled_by(lane => @at(lane).conjugate())
}

pub inline fn Lanes.reversed(self) -> Lanes<T, n> {
  Lanes<T, n>.filled_by(lane => @at(n - 1 - lane))
}

// If two real lines were transformed as the parts of one, these give twice an item of either's
// spectrum, from that item of the joint one and its mirror image.
pub inline fn Lanes.first_real(self, mirror: Lanes<T, n>) -> Lanes<T, n> {
  Lanes<T, n>.filled_by(lane => Complex {
    re: @re[lane].plus(mirror.re[lane]),
    im: @im[lane].minus(mirror.im[lane]),
  })
}

pub inline fn Lanes.second_real(self, mirror: Lanes<T, n>) -> Lanes<T, n> {
  Lanes<T, n>.filled_by(lane => Complex {
    re: @im[lane].plus(mirror.im[lane]),
    im: mirror.re[lane].minus(@re[lane]),
  })
}

// Loads the items from `at` on. Lanes that are past the end of the list get zeros. The next load is
// likely to be `step` further on.
pub inline fn Lanes.load(items: [Complex<T>], at: Size, step: Int) -> Lanes<T, n> {
  items.prefetch(at + loads_ahead * step)
  items.prefetch(at + loads_ahead * step + n / 2)
  if at + n <= items.size { return Lanes<T, n>.of(items[at..at + n]) }
  Lanes<T, n>.of(padded<T, n>(items[at..]))
}

inline fn Lanes.of(row: [Complex<T>]) -> Lanes<T, n> { Lanes<T, n>.filled_by(lane => row[lane]) }

fn padded<T: Scalar, n>(items: [Complex<T>]) -> [Complex<T>; n] {
  var row = [Complex<T>.zero(); n]
  for lane, z in items { row[lane] = z }
  row
}

pub inline fn Lanes.store(self, edit items: [Complex<T>], at: Int) {
  edit row = items[at..at + n]
  for lane in 0..n { row[lane] = @at(lane) }
}

// Stores the lanes from `at` on, but none at `end` or after it.
pub inline fn Lanes.store_before(self, edit items: [Complex<T>], at: Int, end: Int) {
  if at + n <= end { return @store(edit items, at) }
  for lane in 0..end - at { items[at + lane] = @at(lane) }
}

// Turns n rows into n columns, which it passes to `put`.
pub inline fn transpose<T: Scalar, n>(row: fn(Int) -> Lanes<T, n>, put: fn(Int, Lanes<T, n>)) {
  var re = [[T.from_int(0); n]; n], im = [[T.from_int(0); n]; n]
  for i in 0..n {
    lanes = row(i)
    re[i] = lanes.re
    im[i] = lanes.im
  }

  (re_columns, im_columns) = (transposed(re), transposed(im))
  for i in 0..n { put(i, Lanes { re: re_columns[i], im: im_columns[i] }) }
}

// The compiler only turns this into shuffles if it's written on plain arrays.
inline fn transposed<T: Scalar, n>(rows: [[T; n]; n]) -> [[T; n]; n] {
  var columns = [[T.from_int(0); n]; n]
  for i in 0..n {
    for lane in 0..n { columns[i][lane] = rows[lane][i] }
  }

  columns
}

// The lanes from `first` up to `end` each go to a run of `size` items. Lane 0's would be at
// `start`, and each is `step` further on.
pub data Runs { start: Int, step: Int, size: Size, first: Size, end: Size }

// Stores rows 0 to `runs.size`, so that each lane's items are side by side.
pub inline fn store_runs<T: Scalar, n>(
  edit items: [Complex<T>],
  runs: Runs,
  row: fn(Size) -> Lanes<T, n>,
) {
  for t in 0..runs.size / n {
    for lane in runs.first..runs.end {
      items.prefetch(runs.start + lane * runs.step + (t + 1) * n + n / 2)
      items.prefetch(runs.start + lane * runs.step + (t + 2) * n)
    }

    transpose(
      i => row(t * n + i),
      (lane, z) => {
        if runs.first <= lane < runs.end {
          z.store(edit items, runs.start + lane * runs.step + t * n)
        }
      },
    )
  }

  for k in runs.size / n * n..runs.size {
    z = row(k)
    for lane in runs.first..runs.end { items[runs.start + lane * runs.step + k] = z.at(lane) }
  }
}
