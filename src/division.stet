// How a real linear convolution or a filter divides its signal into channels, and those into
// patches.
import ./channels { Channels }
import ./lanes { lane_count }
import ./padding { Padding, full_lengths }
import ./patching { Patching }
import ./products { are_axes, product_of_larger }
import ./scalar { Scalar }
import ./shape { has_range_for }

// A shorter line takes longer to set up than to filter.
const short_line = 512

// The padding and the patching are for one channel, or for the whole if there are no channels.
pub data Division {
  channels: Channels?,
  axes: List<Int>,  // Which of the whole's axes the padding has.
  padding: Padding,
  patching: Patching?,
}

pub fn Division.choose<T: Scalar>(whole: Padding, is_filter: Bool) -> Division {
  proved require whole.is_linear()
  claim never panics

  (long, filtered) = (whole.output.long_axes(), whole.kernel.long_axes())
  all: List<Int> = if long.is_empty() { [0] } else { long }
  undivided = Division.along<T>(whole, all, is_filter)
  if not (1 <= filtered.size <= 2) { return undivided }

  // An image's patches do many lines at once, with no copying. But shared ones are slow.
  if undivided.patching is some(image)
      and (not image.is_shared or whole.output.along(filtered).size < short_line) {
    return undivided
  }

  Division.along<T>(whole, filtered, is_filter)
}

// Each transform runs along these axes, and the others hold channels.
fn Division.along<T: Scalar>(whole: Padding, axes: [Int], is_filter: Bool) -> Division {
  proved require whole.is_linear() and axes.size > 0 and are_axes(axes, whole.output.lengths.size)
  claim never panics

  padding = whole.along(axes)
  Division {
    channels: Channels.along(whole, axes),
    axes,
    patching: patching_for<T>(padding, is_filter),
    padding,
  }
}

fn patching_for<T: Scalar>(padding: Padding, is_filter: Bool) -> Patching? {
  proved require padding.is_linear()
  claim never panics
  claim if result is some(chosen) {
    chosen.is_usable(lane_count<T>())
      and chosen.patch.rows * chosen.patch.columns <= 100 * padding.padded.size
  }

  prove full_lengths(padding.signal.lengths, padding.kernel.lengths) == padding.output.lengths
  proof product_of_larger(padding.output.lengths, padding.padded.lengths)
  (signal, kernel, n) = (padding.signal.lengths[..], padding.kernel.lengths[..], lane_count<T>())
  quickest = try Patching.choose(signal, kernel, n, is_filter)
  if has_range_for<T>(quickest.patch.rows * quickest.patch.columns) { return quickest }

  // The patch that does the least arithmetic may be thinner, and fit.
  Patching.choose(signal, kernel, n, is_filter, weighs_width: false)
}
