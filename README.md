# fourier
This package finds the frequencies in a sound or an image, and filters them. A tuner can use it to find a pitch, and a microscope to blur away noise.

It computes fast Fourier transforms, convolutions and filters of any length and any number of axes, in F32, F64 or a float type of your own. Every length takes n log n time, primes included, and every result comes with a bound on its error.

## Getting started
In your project's folder, add the package with `stet add PATH/TO/THIS/FOLDER local/fourier`. Then save either program below as src/main.stet, and run it with `stet run src/main.stet`.

### Find a pitch
You make a *plan* once for the shape of your data, and then use it on any data of that shape.

```stet
import local/fourier { RealPlan }
import math { tau }

fn main() {
  // This is a tenth of a second of a 440 Hz tone, at 44,100 samples a second.
  samples = List.filled_by(4410, at => (tau * 440.0 * F64(at) / 44_100.0).sin())
  plan = RealPlan<F64>.new([4410])
  spectrum = plan.forward(samples)

  // Item k of the spectrum is for k cycles in the recording, so its items are 10 Hz apart.
  loudest = spectrum.find_max_by(z => z.magnitude_squared()) else panic("no spectrum")
  Console.print("{10 * loudest} Hz")  // 440 Hz
}
```

### Blur an image
A *filter* replaces each pixel with a weighted sum of those around it. The weights are its *kernel*.

```stet
import local/fourier { RealFilter }

fn main() {
  // An image is one flat list, row by row. This one has 3 rows of 5, and one bright pixel.
  var image = List.filled(3 * 5, 10.0)
  image[7] = 100.0

  // The kernel is a 3×3 average. Beyond its edges, the image is mirrored along both axes.
  blur = RealFilter<F64>.new([3, 5], [3, 3], List.filled(9, 1.0 / 9.0), [:mirror, :mirror])
  for row in blur.apply(image).chunks(5) {
    Console.print("{row.map(x => x.round())}")  // [10, 20, 20, 20, 10]
  }
}
```

demo/main.stet has a fuller tuner and a noisy image. To try it, run `stet run demo/main.stet` in this folder.

### What you can rely on
It's proved that a call that doesn't panic refuses data exactly when that has the wrong number of items, and otherwise returns the right number. The values in a result, their error bounds and the costs are only tested. [The last section](#whats-proved-and-whats-tested) has the details.

## Plans
A plan is a plain value that's never changed by use, so you can store it, copy it and share it between tasks.

| Make one with | Then call |
|-|-|
| `Plan<T>.new(lengths)` | `forward(signal)` and `inverse(spectrum)`, on lists of `Complex<T>`. They reuse the list if you've finished with it |
| `RealPlan<T>.new(lengths)` | `forward(samples)` and `inverse(spectrum)`. `spectrum_lengths()` is the compact spectrum's shape |
| `Convolution<T>.linear(signal_lengths, kernel_lengths)` | `apply(signal, kernel)`. `output_lengths()` has the inputs' sum, less 1, along each axis |
| `Convolution<T>.circular(lengths)` | `apply(signal, kernel)`, which have the same shape as the output |
| `RealConvolution<T>`, in the same two ways | The same, on lists of `T`. A linear one of 1, 2, 3 by 1, 0.5 gives 1, 2.5, 4, 1.5 |
| `RealFilter<T>.new(signal_lengths, kernel_lengths, kernel, edges)` | `apply(signal)`, whose result has the signal's own shape. See [Filters](#filters) |

- **Layout.** An array is one flat list, row by row, so the last index changes fastest. Write `[rows, columns]` for an image. Frequency 0 comes first, and along an axis of length n, frequency -k is at n - k.
- **Scaling.** `forward` gives X[k] = Σ x[j] exp(-2πi jk/n), unscaled, and `inverse` divides by the number of items, as in NumPy.
- **Real data.** A `RealPlan` keeps only columns 0 to n/2 of the last axis, since the rest are their conjugates. If that axis is 1, as in a gray image's `[rows, columns, 1]`, it keeps the whole spectrum.
- **Channels.** If the kernel of a real linear convolution or a filter is longer than 1 along just one or two axes, its signal is a set of lines or images, which are its *channels*. Examples are `[samples, 2]` by `[taps, 1]`, and `[rows, columns, 3]` by `[31, 31, 1]`. One call does them all, on whichever axes they lie. The other convolutions don't split their channels.
- **One channel can spoil another.** Channels may share a transform, and the error bound is relative to the whole signal. So a NaN or a loud channel can spoil its neighbors. To keep them apart, make a call for each.
- **Refusals.** A list with the wrong number of items fails with `WrongSize`. Only that number is checked, so a 3×2 array fits a plan for 2×3. A shape fails with `BadShape` if it has no axes, has a length under 1, or is too large. So does a kernel with a different number of axes from its signal, and a transform that's beyond your own float type's range.
- **Limits.** A shape is too large if it has an axis longer than 2^31, or more than 2^48 items in all. That goes for a linear convolution's output too. A convolution's padding counts towards the items, but not towards an axis. Within the limits, making a plan can still run out of memory, so give a shape from outside a limit that suits your machine.

## Filters
A filter is a plan that holds its kernel, which is transformed just once. Its results have the signal's own lengths and layout, and no dark frame unless you ask for zeros beyond the edges.

A filter gives output[i] = Σ kernel[j] × signal[i + anchor - j], over every index j of the kernel. The anchor is an index into the kernel. Unless you give it, it's half the kernel's length along each axis, rounded down. Each axis has an `Edge`, which says what lies beyond both of its ends:

| Rule | The items a b c d, extended |
|-|-|
| `:zero` | 0 0 **a b c d** 0 0 |
| `:nearest` | a a **a b c d** d d |
| `:mirror` | b a **a b c d** d c |
| `:wrap` | c d **a b c d** a b |
| `:fill` | v v **a b c d** v v |

```stet
import local/fourier { RealFilter }

fn main() {
  // With an anchor of 0, no output comes before its cause.
  echo = RealFilter<F64>.new([4], [2], [1.0, 10.0], [:zero], anchor: [0])
  Console.print("{echo.apply([1.0, 2.0, 3.0, 4.0]).map(x => x.round())}")  // [1, 12, 23, 34]

  // This camera reads 100 where there's no light, so that's what lies beyond the edges.
  smooth = RealFilter<F64>.new([4], [3], List.filled(3, 1.0 / 3.0), [:fill], level: 100.0)
  field = smooth.apply([103.0, 100.0, 100.0, 100.0])
  Console.print("{field.map(x => x.round())}")  // [101, 101, 100, 100]
}
```

- **The level.** v is the filter's `level`, which is 0 unless you give it. It can be any number of the float type, and serves every axis and every channel. It has no effect if no axis has `:fill`. It counts as your data, both in the [error bound](#error-bounds) and in what can overflow.
- **A level is no mark for missing data.** One that's huge or NaN can spoil items whose sums never reach it.
- **Long kernels and corners.** The kernel may be longer than the signal. Each pattern then goes on, so mirror repeats every 2n items, and wrap every n. Beyond a corner, each index follows its own axis's rule. Zero wins there, and fill wins over the other three.
- **Refusals.** Shapes have a linear convolution's limits and reasons, with the extended signal, n + k - 1 long, counting as its output. Edge rules or an anchor for the wrong number of axes fail with `BadFilter`, and so does an anchor outside the kernel. A kernel or a signal with the wrong number of items fails with `WrongSize`. The float type's range is the last reason.

## Error bounds
A signal's *norm* is the square root of the sum of its squared magnitudes, and u is the float type's unit roundoff: 1.1e-16 for F64, and 6e-8 for F32. The bounds assume accurate trigonometry, and data that's [neither too large nor too small](#how-large-and-how-small). ERRORS.md derives them.

**Transforms.** `plan.error_bound()` holds for `forward` and for `inverse`, and a round trip restores the input within twice it. It has two fractions of the exact result's norm. No item is off by more than `per_item`, and the norm of all the errors is at most `overall`. For N items, to first order in u:

| The lengths | `per_item` is at most | `overall` |
|-|-|-|
| Powers of two | (12 log₂ N + 4) u | The same |
| No prime factor over 61 | (55 log₂ N + 4) u | The same |
| Any | (330 log₂ N + 4) u | Larger, by a term in √r log r for each axis, where r is the product of its large factors |

For a `RealPlan`, add 22u and double it.

**Convolutions.** No item is off by more than `error_bound()`, times the signal's norm, times the kernel's. That's about three times the bound of a transform of the padded shape, or of one [patch](#costs), and in a line or an image it doubles for each circular axis that has a prime factor over 61. With three or more axes longer than 1, a circular convolution's bound is three to five times its transform's `overall`, so it has the same terms in √r log r.

**Filters.** No item is off by more than `error_bound()`, times the norm of the signal that you pass, times the kernel's. That's at most about twice the matching linear convolution's bound, times the square root of the most times that one of the signal's items appears in the extended signal.

**A level counts in the signal's norm,** once for each place that it fills. So with a level of v in F places, use √(norm² + F v²). Under fill on every axis, F is the extended signal's number of items less the signal's, such as 2078² - 2048² for [2048, 2048] by [31, 31]. It's never more than that under mixed rules. `error_bound()` itself is the same as under zero.

These are worst cases. On noise in F64, the overall error that we measure is 1e-15 or less, primes included. These are the bounds for some complex transforms in F64:

| Length | `per_item` | `overall` |
|-|-|-|
| 1,009 (prime) | 1.8e-13 | 7.3e-13 |
| 1,024 | 8.9e-15 | 8.9e-15 |
| 44,100 | 2.5e-14 | 2.5e-14 |
| 1,000,003 (prime) | 3.8e-13 | 5.1e-11 |
| 1,048,576 | 1.7e-14 | 1.7e-14 |

## How large and how small
Inside these limits, every transform, convolution and filter is within its bound. They have a margin, so data outside them often comes out right too, but it may give infinities or zeros. It's never refused.

| | Half precision | F32 | F64 |
|-|-|-|-|
| H, a tenth of the largest finite number | 6,550 | 3.4e37 | 1.7e307 |
| s, the smallest normal number | 2^-14 | 2^-126 | 2^-1022 |

N is the number of items in a transform's shape, in a convolution's output or in a filter's extended signal, or H if that's less.

| What you pass | High limit | Low limit |
|-|-|-|
| Each signal and each kernel | Its magnitudes add up to at most H | Its norm is at least 100 s √N |
| A signal and its kernel together | The product of their norms is at most H | That product is at least 100 s N |
| A spectrum, to `inverse` | Its magnitudes add up to at most H | Its norm is at least 100 s N |

A filter's signal counts as its edge rules extend it, with the level in each place that it fills. If an input is all zeros, only the high limits apply. To bring an input inside, multiply it by a power of two, and divide the result by the same.

In half precision, a [64, 64] image of ones is inside, and one of tens isn't, since it adds up to 40,960. A [256, 256] image with one pixel of 1000 is inside by a kernel whose norm is 1, but not by one of 0.0001, since 100 s √N is 0.49.

## Your own float type
To use a float type of your own, make it a `Scalar`, as the example below does. It may own memory. src/scalar.stet says how accurate each function has to be, and tests/floats.tests has a double-double. If your type has a fused multiply-add, you can give it as `fused_times_plus`.

**If your type overflows below 1e17, state its range,** as in `fn largest_finite_number() -> F64 { 65_504.0 }` for IEEE half precision. A plan needs whole numbers of up to 10 times its transform's number of items, however small your data is. It's refused with `BadShape.beyond_range` exactly when that's more than the stated number, and no other reason applies. So half precision can do 6,550 items. A convolution or a filter counts the transform that it runs: its padded shape, or one patch. If it takes channels one by one, that's one channel's. Patches are chosen for speed, so half precision can be refused even a small kernel, such as [3, 3] on [1024, 1024]. A type that states nothing is never refused for its range, and if such a number overflows, its results are wrong with no warning.

The [limits on your data](#how-large-and-how-small) hold for your type too, if it states its range or overflows above 1e17. Its s is the size below which it loses precision: a smaller result may be off by u × s, but no more. So if it flushes such results to zero, s is its smallest normal number over u. The limits need s to be at most 1/100 and at most 1/N, as it always is in IEEE's types.

```stet
import local/fourier { RealPlan, Scalar }

data Mine { x: F64 }

Mine is Scalar {
  fn unit_roundoff() -> F64 { F64.epsilon() / 2.0 }
  fn from_int(n: Int) -> Mine { Mine { x: F64(n) } }
  fn plus(self, other: Mine) -> Mine { Mine { x: @x + other.x } }
  fn minus(self, other: Mine) -> Mine { Mine { x: @x - other.x } }
  fn times(self, other: Mine) -> Mine { Mine { x: @x * other.x } }
  fn over(self, other: Mine) -> Mine { Mine { x: @x / other.x } }
  fn negated(self) -> Mine { Mine { x: -@x } }
  fn sin(self) -> Mine { Mine { x: @x.sin() } }
  fn cos(self) -> Mine { Mine { x: @x.cos() } }
}

fn main() {
  spectrum = RealPlan<Mine>.new([2]).forward([Mine { x: 3.0 }, Mine { x: 1.0 }])
  Console.print("{spectrum.map(z => z.re.x)}")  // [4, 2]
}
```

## Costs
These times are for a complex transform in F64, on a 2 GHz Xeon with AVX-512. They come from bench/main.stet, which times any shape. bench/day.stet times a day's work for a tuner and a microscope. To run one, use `stet build bench/main.stet -o tmp/bench && tmp/bench`.

| Length | On one core | On four |
|-|-|-|
| 1,009 (prime) | 13 µs | The same |
| 1,024 | 3.5 µs | The same |
| 44,100 | 0.4 ms | 0.3 ms |
| 1,000,003 (prime) | 40 ms | 17 ms |
| 1,048,576 | 15 ms | 7 ms |

- **Factors.** The radices are the primes up to 61, with small ones merged into radices of up to 16. Bluestein's algorithm does what's left of a length, and takes three or four times as long.
- **Threads.** A large line or image is shared among the machine's cores, and the environment variable `STET_CORES` limits how many. Answers don't depend on that number. A shape that's very thin, has three or more axes, or has a prime factor over 61 may get only one core.
- **Real data** takes about half the time of a complex transform. An odd last axis saves nothing if the shape is tiny or very thin, has three or more axes, or has a prime factor over 61.
- **A last axis of 1** makes a real transform take at most about 1.25 times a complex one's time in each direction, and less than one for most lines and images. There are two exceptions. The inverse of a stack, such as [64, 512, 512, 1], takes up to about 1.4 times. The inverse of a tiny image, which takes under a microsecond, can be nearer twice. A real convolution or a filter takes about the same time with that axis as without it.
- **Small kernels.** A real linear convolution of a line or an image is made in overlapping *patches*, so the smaller one input is, the less time and memory it takes. That leaves out an image whose output has a side under 8, or 16 in F32.
- **A tall kernel of one column,** as in one pass of a separable blur, takes at most about 1.5 times as long as it would with a column of zeros on each side, and usually less time than that does. That goes for a real linear convolution and a filter, and for a stack of images too.
- **Channels** in a real linear convolution take at most about twice the time and memory of splitting, convolving and joining them yourself, and usually less time than that does.
- **Circular convolutions.** In a line or an image, each axis that has a prime factor over 61 is padded to between 2 and 2.5 times its length, which multiplies the time and memory, but keeps the bound tight. With three or more axes longer than 1, nothing is padded. That takes at most about 2.5 times the time and memory of multiplying two spectra yourself and inverting.
- **Filters.** If the kernel is nowhere longer than the signal, `apply` takes at most about twice the time and memory of the matching linear convolution, under any rules, with or without channels. It's usually about the same, and less for a large kernel: a quarter of the time for [1024, 1024] by [1023, 1023], and three quarters for [64, 512, 512] by [9, 15, 15]. Every filter takes n log n time in the extended signal's size.
- **Memory.** Nothing limits it. A complex transform and its plan need about as much again as the data, or up to about 5 times as much if a length has a large prime factor. A convolution of two large, thin images can need nearly 20 times its output's size. A filter keeps its kernel's spectrum, for one patch or one channel if it has those. Otherwise that's about as large as the extended signal.

## What's proved, and what's tested
The proofs cover sizes, refusals and some panics. **No number in a result is proved.** That every item gets written, in the right place and with the right value, is only tested.

**These are proved,** for calls that don't panic or run out of memory:
- A transform, a convolution or a filter refuses its data exactly when that has the wrong number of items. Otherwise its result has the right number.
- `Plan.new` and `RealPlan.new` refuse a shape exactly when it's empty, over a [limit](#plans) or beyond the float type's range.
- A convolution or a filter is never made for a shape that's empty or over a limit. That goes for a linear convolution's output and a filter's extended signal too. Nor is one made whose transform would be beyond the range.
- A filter is only made if its edge rules, its anchor and its kernel's number of items suit its shapes. It has the lengths that you gave for the signal.
- A convolution or a filter with none of those faults is accepted, if the most padding that it could get is within 2^48 items and within the range. For a real linear convolution or a filter, the range has to cover 100 times that size. In a narrow type such as half precision, that leaves all but tiny ones only tested, and a filter may be refused where its linear convolution isn't.
- The range is never blamed for a shape that's empty or over a limit, or for a filter's other arguments. Which of the other reasons a refusal gives is only tested.

**These are proved of single steps.** That a whole call puts these steps together rightly is only tested.
- Each edge rule picks the item, the zero or the level that the [table](#filters) shows, as far as the kernel reaches along one axis. That `apply` follows your rule and anchor on each axis, and uses your level, is only tested, at corners too.
- When a complex plan splits a transform into shorter ones, their lengths multiply back to its size. Reordering their items loses none and repeats none.
- Padding a convolution's input puts each item at its own indexes, among zeros, with room for the ends not to meet. That doesn't cover patches, which most real linear convolutions of a line or an image use.
- Padding a length to a fast one adds at most a quarter.

**Making a transform's or a convolution's plan is proved not to panic,** for any shape, if there's enough memory and the float type's own functions don't panic. For a filter, that's proved of checking its arguments and planning its transform. Transforming its kernel is only checked at run time. Using a plan isn't proved not to panic, apart from these parts:
- The short transforms that all others are built from, if they're given enough working space.
- The passes of a complex transform over its data, except for Bluestein's algorithm and for a line that's shared among threads.
- Adding a convolution's padding, and removing it.

The rest have indexes and sizes that are only **checked at run time:** real transforms, long complex lines, Bluestein's algorithm, patches, channels and a filter's extending and cropping. test/shapes.stet runs some 3,000 shapes through them, in F64 and F32.

**These are only tested:**
- **The values.** Transforms, convolutions and filters are compared with direct sums in double-double precision, for F64, F32, a double-double and a float whose errors all lean one way. Longer transforms are compared with a plain recursive one. Arrays of up to 3 million items are checked at sample points and by round trips, and large linear convolutions are compared with circular ones. Large filters are compared with extending, convolving and cropping by hand. Under fill, a signal that's flat at the level is checked to stay flat. Users' types, including one that owns memory, are also run at sizes that use several threads.
- **The error bounds** were derived by hand. Each term is pinned to a figure from ERRORS.md. On small shapes, roots, butterflies, `per_item` and the convolutions' and filters' bounds are compared with the worst that any float type could do on the same input. Bluestein's `overall` and a chirp's spectrum that's only half kept are only pinned and measured.
- **The limits on how large and how small data may be** were derived by hand too. Each kind of plan is run at both ends of them, in half precision, F32 and an F32 that flushes to zero.
- **The n log n time** is tested by counting the work that complex plans, real plans, filters and convolutions have chosen (linear ones with kernels of up to two axes), and by timing a large prime and shapes with thousands of axes of length 1.
- **The costs of channels, and of circular convolutions of three or more axes,** are measured beside doing the same by hand.
- **A filter's cost and bound** are measured beside its linear convolution's. So are the costs of a kernel of one column and of a last axis of 1. The scripts in test/ compare time on one core, and slow/stated.sh does so on four too, for shapes that it draws.
- **The range that a plan needs** is tested to be at most 10 times its transform's number of items, for transforms, convolutions and filters.
- **Answers are the same on any number of cores.** That's tested bit for bit, on 1 to 4 of them.
