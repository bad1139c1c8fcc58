# Reviews

## 2027-01-07, at cae69ef
One bug, in a filter's speed. I found no panic, and no value outside its bound unless something overflowed or underflowed.

### Bug: some filters take 3 to 4 times as long as their linear convolution
**Input.** A long, narrow signal with a kernel of some hundreds or thousands of rows, on four cores. Zero, mirror and fill all show it.

**Right answer.** README.md, under "Cost": if the kernel is nowhere longer than the signal, `apply` takes at most about twice the time of the matching linear convolution, "under any rules, with or without channels".

**What it did.** These are typical best times under `:zero`. They repeat from run to run, and the values are right.

| Signal | Kernel | Type | Filter | Convolution | Ratio |
|-|-|-|-|-|-|
| [400000, 16] | [401, 3] | F32 | 45 ms | 11 ms | 3.9 |
| [2000000, 8] | [301, 3] | F64 | 182 ms | 48 ms | 3.8 |
| [48000, 16], a second of 16-channel sound | [2049, 1] | F64 | 5.9 ms | 2.1 ms | 2.9 |
| [62500, 128] | [2389, 1] | F32 | 34 ms | 13 ms | 2.6 |

To see it, build bench/by_hand.stet, and compare the first number of `call zero 2000000x8 301x3` with that of `hand zero 2000000x8 301x3`. With `STET_CORES=1`, the first three are within 1.4 times. Of about 1,300 random narrow shapes with long kernels, 10 were over 2.5 times.

### For the owner to decide
The documents allow each of these, but each could hurt a user.
1. **A small kernel can give all zeros in a narrow float.** In IEEE half precision, take a [256, 256] image with one pixel of 1000, and a [3, 3] kernel whose only nonzero item is 0.0001, in the middle. That pixel should become 0.1. A filter and a linear convolution give 0 everywhere, though the filter's bound allows only 0.044. With the two numbers swapped, both give 0.1001. SPEC.md assumes no underflow, but NOTES.md's rule 8 only excuses "my data", and these inputs, their spectra and the answer are all normal numbers.
2. **Ordinary data can overflow there too.** In half precision, a [64, 64] image that's flat at 100, under a 3×3 average with fill at 100, comes back all NaN. [24, 24] is fine. The user can't see the patch whose sum has to fit.
3. **A type that states no range is wrong with no warning.** Such a half precision takes a [256, 256] impulse of 0.5 through `forward` and `inverse` to 0, beside a bound of 0.17.
4. **A huge level ruins items that it never reaches,** so it can't serve as a mark for "no data". A 3×3 average of a [512, 512] image of 100s reaches the level in 2,044 items. A level of 1e10 in F32 leaves 174,122 items off by 0.5 or more. In F64, 1e20 does that to 106,976, and NaN spoils 107,264. On [64, 64], 1e20 gives -5390 in the very middle.
5. **Whether channels stay apart depends on how many there are.** With a [5, 1] average of [48000, c], one NaN stays in its channel for c = 2 or 3, but spoils 3,528 items of the other channels for c = 8. In F32 with c = 16, a channel of 0.001 beside one that swings to 1e6 is off by 15%.
6. **A bound can be infinite for a good answer.** `RealPlan<F32>.new([100000007])` has an infinite `per_item`, though no item of an impulse's spectrum was off by over 3e-6.
7. **Half precision refuses a 3×3 filter or linear convolution of [1024, 1024],** though it does [512, 512] in patches. It also refuses a filter of [100] by [10000], whose linear convolution it accepts.

### What I tried
All of it was from a separate project that imports the package.
- Random shapes of one to five axes, in F64 and F32: about 2.5 million tiny ones, 24,000 of up to 100,000 items and 200 of up to 3 million. Each went through a filter with mixed rules, any anchor and a level, a real linear convolution, one other convolution, and both transforms and their round trips. I compared every item with a direct sum, within the stated bound, or 8 items where that was too slow. Some had a NaN in the signal or as the level, or a kernel longer than the signal.
- Every item of a [46400, 46400] F32 image under fill, which has over 2^31, and of real transforms of 2^28, 7 × 61^4 and 100,000,007 items.
- The times of some 12,000 filters beside their linear convolutions, and of channels beside splitting them by hand. Memory, and circular convolutions' cost, on a few dozen shapes in all.
- One filter in eight tasks, refusals at the ends of Int, and README.md's examples.

I didn't try a plan that runs out of memory.
