# Notes

## Open questions
- Should slow/stated.sh allow a stack's real inverse README.md's 1.4 times a complex one, when its last axis is 1? It still allows only 1.25, since no test was to check less, so it fails on a few such stacks. They take about 1.4 to 1.55 times.

## Rules that must always hold
1. A transform gives me what the direct sum would, within the stated error, for any shape and any float type.
2. The inverse gives me my input back, within the stated error.
3. The real forms, the convolutions and the filters give me what their direct sums would, within their stated errors. A filter does so at the edges too, and its result has my signal's shape.
4. Every shape takes n log n time, however many of its axes are prime.
5. Data that doesn't fit my plan or my filter is refused, and never padded or cut short. Data that fits is never refused.
6. Using a plan doesn't change it, so the same data always gets the same answer.
7. A transform's `per_item` bound grows as log n at every length. Its `overall` may have a term in √n.
8. If my float type states its range, any plan that I'm given is right within its stated bound, for all data inside README.md's limits, high and low.
9. Asking for a plan or a filter gives me one or a refusal, memory permitting.
10. Under fill on every axis, a signal that's flat at the level gives me a flat result, out to its corners.

## Other rules
- A real inverse accepts a spectrum that no real signal has, such as one with an imaginary part at frequency 0. It returns the real signal whose spectrum is nearest, since filtering leaves such parts through rounding alone.
- A NaN or an infinity isn't refused, in data or as a level. It spoils every item that it would in the direct sum, and may spoil more, though patches may leave some of the rest. One in a filter's kernel spoils them all, even where it only meets the zeros beyond an edge. If it's only in a part of a spectrum that no real signal has, a real inverse may leave it out, depending on the shape.
- A level has no effect at all if no item's sum reaches it, as when fill is only on axes where the kernel's length is 1.
- If a filter could be refused for several reasons, it gives the first of these: its shapes, its number of edge rules, its anchor's number of axes, an anchor outside the kernel, the kernel's number of items, and the float type's range. An empty anchor has the wrong number of axes, and doesn't stand for the default.
- A bound is infinite if the float type is too coarse for the shape to promise anything.
- If the quickest patch is beyond the float type's range, the one that does the least arithmetic is tried, and so are separate lines if the kernel is longer than 1 along just one axis. If those are beyond it too, the convolution or the filter is refused, even if a smaller patch would fit. A filter's patch has to hold its kernel, however long that is.
- A convolution's or a filter's padded shape counts towards the limit of 2^48 items even if it's made in patches or by channels.
