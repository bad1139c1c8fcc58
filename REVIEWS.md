# Reviews

## 2027-01-07, at cae69ef
One bug, in a filter's speed. I found no panic, and no value outside its bound unless something overflowed or underflowed.

### Bug: some filters take 3 to 4 times as long as their linear convolution
**Input.** A long, narrow signal with a kernel of some hundreds or thousands of rows, on four cores. Zero, mirror and fill all show it.

**Right answer.** README.md, under "Cost": if the kernel is nowhere longer than the signal, `apply` takes at most about twice the time of the matching linear convolution, "under any rules, with or without channels".

**What it did.** These are typical best times under `:zero`. They repeat from run to run, and the values are right.

| Signal | Kernel | Type | Filter | Convolution | Ratio |
|-|-|-|-|-|-|
| [400000, 16] | [401, 3] | F32 | 45 ms | 11 ms | 3.9 |
| [2000000, 8] | [301, 3] | F64 | 182 ms | 48 ms | 3.8 |
| [48000, 16], a second of 16-channel sound | [2049, 1] | F64 | 5.9 ms | 2.1 ms | 2.9 |
| [62500, 128] | [2389, 1] | F32 | 34 ms | 13 ms | 2.6 |

To see it, build bench/by_hand.stet, and compare the first number of `call zero 2000000x8 301x3` with that of `hand zero 2000000x8 301x3`. With `STET_CORES=1`, the first three are within 1.4 times. Of about 1,300 random narrow shapes with long kernels, 10 were over 2.5 times.

### For the owner to decide
The documents allow each of these, but each could hurt a user.
1. **A small kernel can give all zeros in a narrow float.** In IEEE half precision, take a [256, 256] image with one pixel of 1000, and a [3, 3] kernel whose only nonzero item is 0.0001, in the middle. That pixel should become 0.1. A filter and a linear convolution give 0 everywhere, though the filter's bound allows only 0.044. With the two numbers swapped, both give 0.1001. SPEC.md assumes no underflow, but NOTES.md's rule 8 only excuses "my data", and these inputs, their spectra and the answer are all normal numbers.
2. **Ordinary data can overflow there too.** In half precision, a [64, 64] image that's flat at 100, under a 3×3 average with fill at 100, comes back all NaN. [24, 24] is fine. The user can't see the patch whose sum has to fit.
3. **A type that states no range is wrong with no warning.** Such a half precision takes a [256, 256] impulse of 0.5 through `forward` and `inverse` to 0, beside a bound of 0.17.
4. **A huge level ruins items that it never reaches,** so it can't serve as a mark for "no data". A 3×3 average of a [512, 512] image of 100s reaches the level in 2,044 items. A level of 1e10 in F32 leaves 174,122 items off by 0.5 or more. In F64, 1e20 does that to 106,976, and NaN spoils 107,264. On [64, 64], 1e20 gives -5390 in the very middle.
5. **Whether channels stay apart depends on how many there are.** With a [5, 1] average of [48000, c], one NaN stays in its channel for c = 2 or 3, but spoils 3,528 items of the other channels for c = 8. In F32 with c = 16, a channel of 0.001 beside one that swings to 1e6 is off by 15%.
6. **A bound can be infinite for a good answer.** `RealPlan<F32>.new([100000007])` has an infinite `per_item`, though no item of an impulse's spectrum was off by over 3e-6.
7. **Half precision refuses a 3×3 filter or linear convolution of [1024, 1024],** though it does [512, 512] in patches. It also refuses a filter of [100] by [10000], whose linear convolution it accepts.

### What I tried
All of it was from a separate project that imports the package.
- Random shapes of one to five axes, in F64 and F32: about 2.5 million tiny ones, 24,000 of up to 100,000 items and 200 of up to 3 million. Each went through a filter with mixed rules, any anchor and a level, a real linear convolution, one other convolution, and both transforms and their round trips. I compared every item with a direct sum, within the stated bound, or 8 items where that was too slow. Some had a NaN in the signal or as the level, or a kernel longer than the signal.
- Every item of a [46400, 46400] F32 image under fill, which has over 2^31, and of real transforms of 2^28, 7 × 61^4 and 100,000,007 items.
- The times of some 12,000 filters beside their linear convolutions, and of channels beside splitting them by hand. Memory, and circular convolutions' cost, on a few dozen shapes in all.
- One filter in eight tasks, refusals at the ends of Int, and README.md's examples.

I didn't try a plan that runs out of memory.

## 2027-01-07, a second review, at 88284c4
Two new bugs, both in speed, and neither costs more than a fraction of a second at these sizes. I found no panic, and no value outside its bound unless something overflowed or underflowed. Times are typical best ones, on four cores unless they say otherwise.

### Bug: a real transform whose last axis is 1 takes 5 to 7 times as long as a complex one
**Input.** A gray image that keeps its axis of channels, `RealPlan.new([2048, 2048, 1])`, or mono sound, `[1048576, 1]`.

**Right answer.** README.md, under "Real data": it takes about half the time of a complex transform, and at worst an odd n "saves nothing". So it should take no longer than the complex one, or not much.

**What it did.** The values are right.

| Call | Shape | Type | Real | Complex | Real, without the last axis |
|-|-|-|-|-|-|
| `forward` | [2048, 2048, 1] | F64 | 64 ms | 13 ms | 8 ms |
| `forward` | [2048, 2048, 1] | F32 | 34 ms | 4.6 ms | 2.7 ms |
| `forward` | [1048576, 1] | F64 | 15 ms | 2.9 ms | 2.3 ms |
| A circular convolution, with making its plan | [2048, 2048, 1] | F64 | 245 ms | 111 ms | 39 ms |

On one core, the first two take 2.5 and 2.9 times the complex time. For the last row, build bench/by_hand.stet, and compare `call real 2048x2048x1` with `call complex 2048x2048x1`. bench/main.stet shows the others, but as only 2 to 3 times, since its complex time includes copying the signal. Other odd lengths took up to about twice the complex time, and one took 2.9 times in a single run.

### Bug: a tall kernel of one column takes twice as long as one of three
**Input.** A real linear convolution or a filter of a large image, down its columns, by some hundreds of rows or more. One pass of a separable blur is such a call.

**Right answer.** README.md, under "Small kernels": "the smaller one input is, the less time and memory it takes". The only exception there is an output with a side under 8 or 16.

**What it did.** In F64, the smaller kernel is the slower one. Adding two columns of zeros to it gives the same values in about half the time.

| Signal | Kernel | Convolution | Filter |
|-|-|-|-|
| [4096, 4096] | [1001, 1] | 313 ms | 266 ms |
| [4096, 4096] | [1001, 3] | 116 ms | 137 ms |
| [2048, 2048] | [701, 1] | 75 ms | 57 ms |
| [2048, 2048] | [701, 31] | 32 ms | 36 ms |

To see it, compare `hand zero 4096x4096 1001x1` with `hand zero 4096x4096 1001x3` in bench/by_hand.stet, or use `call` for the filter. On one core, that convolution takes 620 ms against 345.

### The first review's bug is still there
It also shows with shorter kernels, and under nearest. In F64, [91055, 6] by [173, 6] takes 11.3 ms against its convolution's 2.9.

### For the owner to decide
1. **A real transform can overflow at half of the type's range.** README.md only warns that a transform adds up all of its items. In half precision, a [64, 64] image that's flat at 10 adds up to 40,960, which is under 65,504, and `Plan.forward` gives that. `RealPlan.forward` gives infinity, and so does `inverse` of the right spectrum. [16] at 2,500 and [8, 8, 8] at 100 overflow too, but [4096] at 10 doesn't. SPEC.md assumes no overflow, so I didn't count it as a bug.
2. **One large prime factor can cost far more than README.md's "three or four times".** A complex transform of 67 × 2^14 takes 42 ms in F64, against 3.1 ms for 2^20, and in F32 it's 27 against 1.6. README.md allows it only one core, but even on one it takes 5 or 6 times as long. A prime of that size is over twice as quick, by README.md's own table.
3. **A spectrum of the wrong length can fit a real plan.** Lengths 4 and 5 both keep 3 items, so a plan for [4] turns the spectrum of 1, 2, 3, 4, 5 into 1.87, 2.65, 4.38, 6.10 with no refusal. NOTES.md says that only the number of items is compared.
4. **Two thin images need a lot of memory,** as NOTES.md says. [179849, 10] by [179849, 9] in F64 peaks at 850 MB, for an output of 52 MB.

### What I tried
Apart from the two benchmarks, all of it was from a separate project that adds the package.
- **Other builds.** 2,100 random shapes of up to 500,000 items, in F64 and F32, went through both transforms, their round trips, a filter, and real linear and circular convolutions. Sample items were compared with direct sums. The signals were noise, flat, alternating, impulses, tones, chirps and ramps. Hashes of the answers were the same with `--dev`, `--min` and `--no-avx512`, and for the 2,000 smaller shapes, in JavaScript.
- **Other float types,** on 1,500 such shapes each: bfloat16, a seven-digit decimal, one that always rounds up, and one of 512 bytes.
- **Real inverses** of spectra that no real signal has, which gave the nearest real signal.
- **README.md's formulas for bounds,** against `error_bound()`, on every length under 20,000, on about 20,000 shapes of up to five axes and on 60,000 filters. They all held.
- **Time and peak memory,** on about 4,600 random large shapes: real beside complex, a kernel beside a smaller one, filters beside convolutions, and channels and circular convolutions beside doing them by hand. Filters' memory, channels and circular convolutions of three or more axes kept to their stated costs.
- **Other callers.** README.md's examples in a `stet release`, a plan as a `const`, and plans made and used inside a caller's parallel loop.
- **Running out of memory,** under a limit from `tasks.isolated`, in making a plan and in using one. The call was stopped, and the plan gave the same answers afterward.

I didn't try another processor, Wasm, or using up the whole machine's memory.
