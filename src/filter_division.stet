// Chooses how a filter divides its signal. It has the same ways as a linear convolution, in
// division.stet, but it can't cut its kernel, and its output is only as large as its signal.
//
// README.md holds a filter to about twice its convolution's time, and the smaller output can
// mislead the estimates. So a filter follows its convolution in three things:
//
//   1. A private patch is costed for the convolution's output.
//   2. Its patch is shared just if the convolution's is.
//   3. It takes its lines together as images wherever the convolution does.
//
// The last two are left out if the kernel is the larger input, since the convolution cuts that.
import ./candidates { Candidate, Candidates }
import ./division { Division }
import ./lanes { lane_count }
import ./one_column
import ./padding { Padding }
import ./patching { Patching }
import ./scalar { Scalar }

pub fn filter_division<T: Scalar>(whole: Padding) -> Division {
  proved require whole.is_linear()
  claim never panics
  claim result.is_usable<T>(whole.output.lengths.size) and result.is_modest<T>(whole)

  plain = with_filter_patches<T>(Division.plain(whole))
  bare = Division.of_images(whole) else return plain
  images = with_filter_patches<T>(bare)
  plain.or_images<T>(images, images.beats_lines<T>() or convolution_beats_lines<T>(bare))
}

// It gets the quickest patches, or if those are beyond the float type's range, the ones that do the
// least arithmetic.
fn with_filter_patches<T: Scalar>(take division: Division) -> Division {
  proved require division.padding.is_linear() and division.patching is none
  claim never panics
  claim result.is_patched<T>(old division)

  division.channels = division.channels.map(channels => channels.keeping_size())
  inputs = division.inputs() else return division
  candidates = Candidates(inputs, lane_count<T>())
  division.patching = quickest(candidates)
  if not division.fits<T>() {
    division.patching = candidates.least(candidate => cycles(candidates, candidate, 1.0))
  }

  division.patching = division.patching.map(patching => patching.keeping_size())
  division
}

// Rule 1. For its own output, a filter might do four times the convolution's work just to keep four
// cores busy, and the user may have only one.
fn cycles(candidates: Candidates, candidate: Candidate, slowdown: F64) -> F64 {
  proved require candidates.inputs.can_use(candidate.patch, candidates.n)
  claim never panics

  output = if candidate.is_shared { candidates.inputs.signal } else { candidates.inputs.full() }
  candidates.cycles(candidate, output, slowdown)
}

// Rule 2. The smaller output flatters a shared patch. It also gets by with a thinner one, so a
// filter is charged for idle cores whatever its kernel is.
fn quickest(candidates: Candidates) -> Patching? {
  claim never panics
  claim if result is some(chosen) { candidates.allow(chosen) }

  own = try candidates.least(candidate => {
    slowdown = max(one_column.slowdown(candidates, candidate), candidates.idle_slowdown(candidate))
    cycles(candidates, candidate, slowdown)
  })

  if candidates.inputs.is_kernel_larger() { return own }
  convolution = try candidates.quickest()
  if own.is_shared == convolution.is_shared { own } else { convolution }
}

// Rule 3. The images have no patches yet.
fn convolution_beats_lines<T: Scalar>(take images: Division) -> Bool {
  proved require images.padding.is_linear() and images.patching is none
  claim never panics

  images.padding.kernel.size <= images.padding.signal.size
    and images.with_convolution_patches<T>().beats_lines<T>()
}
