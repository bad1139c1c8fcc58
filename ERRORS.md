# Where the error bounds come from
This is the argument behind src/bounds.stet. It was made by hand, and isn't proved. A second reader has checked all but the parts on channels, on three or more axes, on filters and on overflow and underflow. src/bounds.tests pins each of its terms. That file and tests/worst_case.tests also compare it, on small shapes, with the worst that any float type could do.

u is the float type's unit roundoff, ‖x‖ is the square root of the sum of x's squared magnitudes, and ‖x‖₁ is the sum of its magnitudes. We assume what `Scalar` asks of the type, and until the last two sections, that nothing overflows or underflows. Errors are counted to first order, in units of u, until "Errors of errors".

## Roots of unity: 8
π is within 1.7u, relatively, and the angle takes four more roundings. It's at most π/4, so it's off by at most 4.5u. The sine and cosine add 2u each, which is 2.9u as a distance.

A complex product is within 2√2 u, which we count as 3. So multiplying by a root costs 11. Where a product and a sum are fused, we still count two roundings, since a type needn't fuse them.

## Passes
A pass is a multiple of a unitary map. So it keeps the errors that came before it at the same size relative to the whole signal, and the passes' errors add up, over all the axes. Each pass costs 11 for its twiddle factors, and this for its butterflies:

| Radix | Cost | Why |
|-|-|-|
| 2 | 1 | One addition |
| 4 | 2 | Two in a row |
| An odd p = 2h + 1 | √p (h + 10) + 1 | Each term has a root's 8, a sum of two inputs, a product and h additions. By Cauchy-Schwarz, the terms' magnitudes add up to √p‖x‖ at most, which is the norm of all p outputs. One last addition joins the cosines and the sines |
| 6, 10, 12, 14 or 15 | The sum for its two factors | They're coprime, so Good and Thomas's algorithm has no twiddle factors between them |
| 8 or 16 | 14 or 15 | A radix of 4, a twiddle factor, and a radix of 2 or 4 |

A network's first pass has no twiddle factors, which leaves 11 to spare. In a sweep, that pays for the factors that follow the network. A line on a grid goes through two networks, and their 22 pays for the factor between them, which is applied as two roots. If one side is 1, there's only one network's 11, but then both roots are at an angle of 0. Each is off by 2.9 at most, and its product by 2.

Call the total ε. Then the errors' norm is at most εu times the result's. Each input reaches each output by one path, so it's also true that no output is off by more than εu‖x‖₁. The inverse's scaling adds 4, which is counted in every plan.

## Bluestein's algorithm
Let r be its length, which is at least 67, and ε the cost of one padded transform.

A sum of up to r terms of the chirp, at any frequency, is at most 3.5√r. The phase steps are 1/r of a turn apart, so at most 2δr + 1 of them are within δ of a whole turn. The others form two runs, each of which adds up to 2/πδ at most, by the Kusmin-Landau inequality. The best δ gives 3.2√r + 2. The chirp's spectrum is made of two such sums, so it's nowhere more than 7 times the transform's own gain of √r.

**Running it** takes two transforms and a product with that spectrum, once it's scaled. Their errors can each be magnified by that 7. It also takes two products with the chirp, which is applied as three roots each time. That's 7(2ε + 7) + 66.

**The chirp's spectrum** has an error d of its own, since it's a transform of 2r rounded roots. If m is the padded length, ‖d‖ ≤ (ε + 8)u √(2rm), and no item of d is over (ε + 8)u 2r.
- By the second of those, d adds 2√r (ε + 8) to `overall`. This is the one term that doesn't grow as a logarithm. It needs nearly all the roundings to line up at one frequency, and the signal's energy to be there too.
- By the first and Cauchy-Schwarz, d adds only √2 (ε + 8) to any one item. An item of a round trip is the error's product with a row of the inverse, which is a chirp by the time that it meets d, so there it's 3.5 times that. `per_item` counts the larger figure.

A large one is only half kept, and the rest is read from its mirror image. All of d might be in the half that's kept, so both of those terms are then multiplied by √2.

## Real forms
Packing or unpacking a spectrum is a multiple of a unitary map too. It costs 1 for a sum, 11 for a twiddle factor, 1 for another sum and 4 for halving, and the inverse's averaging of columns 0 and n/2 costs 5 more. That's 22.

A grid transforms two real lines as one complex one, in place of that. Separating or joining them is also such a map, and costs 1 for a sum. With 4 for halving and 5 for averaging, that's within the same 22. If the last axis is 1, the inverse averages every item with its mirror image, which is that same 5. The two directions may fold a line differently, so ε is the larger of theirs.

The total is then doubled. The compact spectrum's norm can be √2 times smaller than the full one's, and on the way back, an error in it counts again for its mirror image.

## Convolution
A padded shape never needs Bluestein's algorithm. Let it have N items, and let ε be its plan's total, real or complex. For inputs a and b, the product C of their spectra has ‖C‖₁ ≤ N‖a‖‖b‖, and by Cauchy-Schwarz the magnitudes of its errors add up to (2ε + 3)u times that. The inverse divides both by N, and adds εu‖C‖₁/N to each item. So no item is off by more than (3ε + 3)u ‖a‖‖b‖. A real inverse joins items in pairs before it transforms them, which can double ‖C‖₁/N, but its ε has been doubled already.

The code divides by N in two parts, just before the product: the signal's spectrum by a power of two, p, that's within √2 times of √N, and the kernel's by N/p. Any rounding of p cancels, so that costs 6. An inverse that then divides by 1 costs 2 more. The three ε's have 12 for scaling, which leaves 4 to spare.

A real linear convolution may be cut into patches. Each item is then one item of a complex convolution, between the whole kernel and a pair of patches. Two patches overlap, so the pair's norm can be √2‖a‖. We allow for that by doubling ε, which is the total for one patch.

Channels that are convolved one by one have the bound of one, since no channel's norm is more than the whole signal's. Lines that are taken as the columns of an image have that image's.

A circular convolution of a line or an image wraps each padded axis, which adds up t of those items, where t doubles for each such axis. That costs t(3ε + 3 + t).

## Circular convolution of three or more axes
This isn't padded, so its transforms may use Bluestein's algorithm. The argument for the two spectra only needs the norms of their errors, so it holds with the plan's `overall`, w, in place of ε. The inverse needs a number λ such that no item of an unscaled transform of x is off by more than λu‖x‖₁. The code calls that `per_input`. For passes, λ = ε.

For Bluestein's algorithm on one line x, take r, m, ε and d as above. The chirp's spectrum G is the transform of under 2r roots, so ‖G‖ ≤ √(2rm), and by Cauchy-Schwarz ‖G‖₁/m ≤ √(2r). In the same way, ‖d‖₁/m ≤ (ε + 8)u √(2r). The second transform passes each of its inputs' errors to an output with a factor of size 1. So in units of u‖x‖₁, an item is off by at most the sum of these:

| Source | Cost | Why |
|-|-|-|
| The first transform | √(2r) ε | Each of its outputs is off by εu‖x‖₁ at most, and is multiplied by an item of G/m |
| Scaling G, and the product | √(2r) 7 | No output of the first transform is over ‖x‖₁, so the products' magnitudes add up to √(2r)‖x‖₁ at most |
| G's own error | √(2r) (ε + 8) | The same, with d for G. It's √2 times that if G is half kept |
| The second transform | √(2r) ε | Its inputs are those products |
| The two products with the chirp | 66 | Each input reaches each output with a factor of size 1 |

That's λ = √(2r) (3ε + 15) + 66 if G is kept whole. The steps' λs add up, since one output of the whole transform takes one item from each of some lines of a step, and no input feeds two of those lines. The scaling's 4 is added, and a real plan adds 22 and doubles the total, as it does for w.

So no item of the convolution is off by more than (2w + λ + 3)u ‖a‖‖b‖. We report it with t = 1, which adds 1. With no large factors, w = λ = ε, and it's the bound above. Otherwise each axis that has them adds a term in √r log r.

## Filters
A filter's edge rules extend its signal a to e, which is n + k - 1 long where the signal is n and the kernel k. Each item of e is a zero, the level or an exact copy of one of a's. Without the level, if none is copied more than M times, ‖e‖ ≤ √M ‖a‖. Each index follows its own axis's rule, so M is the product of each axis's own M. With margins of p = k - 1 - anchor before the signal and q = anchor after it, those are:

| Rule | M |
|-|-|
| zero or fill | 1 |
| nearest | 1 + max(p, q), or 1 + p + q if n is 1 |
| wrap | 1 + (p + q)/n, rounded up |
| mirror | 1, plus 1 for each whole reflection in either margin, plus 1 if a margin has part of one, and 1 more if the two parts share an item |

Each output is one item of a circular convolution of e and the kernel b, with nothing but zeros around them. The kernel's spectrum has the same errors whenever it's made. So by "Convolution", no item is off by more than √M (3ε + 3)u ‖a‖‖b‖. We report it with t = 1, which adds 1. If it's padded, its shape is the matching linear convolution's, so that's √M times that one's bound.

In patches, ε is one patch's total, and isn't doubled. Each patch of a pair is a part of e, with zeros where it reaches beyond the margins, so the pair has up to 2M copies of an item, and √(2M) stands for √M. If the upper patch gives every row of the output, the lower one is left empty, and it's √M again. That's usual where the kernel is much longer than the signal. It matters there, since a filter's patch has to hold the kernel, while the linear convolution's only holds the smaller input, and so has a smaller ε.

Channels that are filtered one by one have the bound of one, as in a convolution. Their axes have no margins.

If a level v fills F places of e, then ‖e‖² ≤ M‖a‖² + Fv² ≤ M(‖a‖² + Fv²). So all of the above holds with √(‖a‖² + Fv²) in place of ‖a‖. A pair of patches has each of those places twice at most, and no channel has more of them than the whole signal. The level can't be left out of that norm, since its sums are rounded even if a is all zeros. Counting it in M, as one more item with F copies, would loosen the bound by √F even for a level of 0.

## Errors of errors
Let s be either first-order bound, times u, and w the overall one. An error that passes through a further inexact step is magnified by at most 1 plus that step's overall bound, so all orders together stay under s / (1 - w). We report s / (1 - 2w), so that a round trip, whose s and w are doubled, is within twice what's reported. If 2w reaches 1, the bound is infinite.

## Overflow
README.md's high limits are H, a tenth of the largest number. Each value in a pass is a sum of some of the inputs, times factors of size 1 at most, so it's within ‖x‖₁. These can multiply that:

| Cause | Factor |
|-|-|
| A compact spectrum stands for a full one | 2 |
| Two real lines, or two overlapping patches, are transformed as one | 2 |
| A radix of 8 or 16 adds an item's two parts before it scales them | √2 |
| Rounding, wherever the bound is finite | √e |

That's 9.4 in all. Bluestein's second transform has outputs within ‖x‖₁, and values within √5 times that, since its odd radices are 3 and 5. Its errors can double that, and it pairs no lines.

In a convolution, the scaled product of the spectra has ‖C‖₁/N ≤ ‖a‖‖b‖, and that's the input of its inverse. So it's the product of the norms that has to be within H.

## Underflow
With README.md's s, each rounding may be off by a further us. A transform has L items, where L ≤ H, and L ≤ 16N for README.md's N. src/work.tests checks the second of those. A plan's own constants are normal numbers, or else are parts of roots and of the chirp's spectrum, beside which us is negligible.

**Transforms.** An input has ‖x‖ ≥ 25s√L, and no pass shrinks it. So one rounding of every item adds errors of norm √(2L) us, which is under 0.06 in our units. A twiddle factor has 3 roundings, and a butterfly has 4 in a row, apart from its own roots. A root and its product only use 10.3 of their 11, which pays for both. An odd radix p has 2p roundings in each output, when the norm has grown by √p, and its roots have 0.6√p to spare. Real forms and Bluestein's algorithm have more to spare than the passes do. An inverse's result has a norm of ‖X‖/√N, which is why its low limit is √N times higher.

**Convolutions and filters.** Each spectrum still has a norm of at least its input's over √2 once it's scaled, so those two roundings add 0.2. After that, each rounding can add √2 us to an output. The product has 3 for each of its L items. Each pass of the inverse at least halves the number of items that feed an output, and with them the total is under 20L us. Since ‖a‖‖b‖ ≥ 100sL/16, that's 3.2, and both are within the 4 that scaling left to spare.

None of this depends on how much of the signal is in a patch or a channel, since the bound is relative to all of it. A filter's bound is relative to √M times its signal's norm, which is at least the extended signal's.
