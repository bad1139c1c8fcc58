// How a real linear convolution or a filter divides its signal into channels, and those into
// patches.
import ./channels { Channels }
import ./factors { product_of }
import ./folding { Sides }
import ./lanes { lane_count }
import ./padding { Padding, full_lengths }
import ./patching { Patching }
import ./products { are_axes, product_of_join, product_of_larger, product_only_grows }
import ./scalar { Scalar }
import ./shape { has_range_for, is_in_range }

// A shorter line takes longer to set up than to convolve.
const short_line = 512

// A private patch isn't worth having unless this share of it gives new outputs.
const min_useful_share = 0.2

// An image that's no more tiles wide than this has no work for more than two cores.
const two_cores_tiles = 4

// A shared patch needs about six times its own size in memory. With this many vectors, that's no
// more than four cores' private patches need. It may add one more for every few of the output's.
const small_patch_vectors = 4000
const outputs_per_patch_item = 4

// One with more than this many is far beyond the cores' caches.
const large_patch_vectors = 65_536

// How many tiles wide a kilobyte of an image's row is.
const kilobyte_tiles = 16

// The padding and the patching are for one channel, or for the whole if there are no channels.
pub data Division {
  channels: Channels?,
  axes: List<Int>,  // The whole's axis that each of the padding's starts with.
  padding: Padding,
  patching: Patching?,
}

// How many items its transform has.
pub spec fn Division.transform_size(self) -> Int {
  if @patching is some(chosen) {
    chosen.patch.rows * chosen.patch.columns
  } else {
    @padding.padded.size
  }
}

// Its axes are among this many, and its patches can be made.
pub spec fn Division.is_usable<T: Scalar>(self, axes: Int) -> Bool {
  @padding.is_linear()
    and @axes.size == @padding.signal.lengths.size
    and (every axis in @axes { 0 <= axis < axes })
    and @has_usable_patches<T>()
}

pub spec fn Division.has_usable_patches<T: Scalar>(self) -> Bool {
  if @patching is some(chosen) { chosen.is_usable(lane_count<T>()) }
}

// One padded transform of the whole. It leaves out the axes of length 1, since a last one couldn't
// be halved.
pub fn Division.undivided(whole: Padding) -> Division {
  claim never panics
  claim result.patching is none and result.padding.padded.size <= whole.padded.size

  axes = whole.output.needed_axes()
  Division { channels: none, padding: whole.along(axes), axes, patching: none }
}

pub fn Division.choose<T: Scalar>(whole: Padding, is_filter: Bool) -> Division {
  proved require whole.is_linear()
  claim never panics
  claim result.is_usable<T>(whole.output.lengths.size)

  // Images are never the reason for a refusal.
  claim is_in_range<T>(result.transform_size())
    or result.transform_size() <= 100 * whole.padded.size

  convolved = whole.kernel.long_axes()
  if not (1 <= convolved.size <= 2) {
    return Division.along<T>(whole, whole.output.needed_axes(), is_filter)
  }

  plain = Division.along<T>(whole, convolved, is_filter)
  [axis] = convolved[..] else return plain
  images = Division.of_images<T>(whole, axis, is_filter) else return plain
  if images.fits<T>() and (images.beats_lines<T>(is_filter) or not plain.fits<T>()) {
    images
  } else {
    plain
  }
}

// Takes the lines along an axis as the columns of images, whose patches do many of them at once
// with no copying. All of the later axes make up a row. If there are none, the lines can be one
// image's rows.
fn Division.of_images<T: Scalar>(whole: Padding, axis: Size, is_filter: Bool) -> Division? {
  proved require axis < whole.signal.lengths.size
  claim never panics
  claim if result is some(images) { images.is_usable<T>(whole.output.lengths.size) }

  (long, lengths) = (whole.output.long_axes(), whole.signal.lengths[..])
  proof product_of_join(lengths[..=axis], lengths[axis + 1..])
  (count, width) = (product_of(lengths[..axis]), product_of(lengths[axis + 1..]))
  if width == 1 and long.size != 2 { return none }
  stack = Padding.linear([count, lengths[axis], width], [1, whole.kernel.size, 1]) catch _ {
    return none  // Merging has made an axis too long.
  }

  images = Division.along<T>(stack, if width == 1 { [0, 1] } else { [1, 2] }, is_filter)
  if images.patching is none { return none }
  Division { ..images, axes: if width == 1 { long } else { [axis, axis + 1] } }
}

// Whether the float type has the range for its transform.
fn Division.fits<T: Scalar>(self) -> Bool {
  proved require @has_usable_patches<T>()
  claim never panics
  claim result == is_in_range<T>(@transform_size())

  has_range_for<T>(@patching?.size() else @padding.padded.size)
}

// A filter has to keep up with its convolution, so it has images wherever that does, unless that
// cuts the kernel.
fn Division.beats_lines<T: Scalar>(self, is_filter: Bool) -> Bool {
  proved require @padding.is_linear()
  proved require @has_usable_patches<T>()
  claim never panics

  if @patching is some(own) and @is_quick_in<T>(own) { return true }
  is_filter
    and patching_for<T>(@padding, false) is some(other)
    and not other.is_swapped
    and @is_quick_in<T>(other)
}

// Whether these patches are quicker than lines, and need no great amount of memory.
fn Division.is_quick_in<T: Scalar>(self, patching: Patching) -> Bool {
  proved require patching.is_usable(lane_count<T>())
  claim never panics

  (output, is_tall) = (patching.output(), @padding.kernel.columns() == 1)
  length = if is_tall { output.rows } else { output.columns }
  if length < short_line { return true }

  // A patch that has to fit in one core's cache may be nearly all overlap and idle lanes.
  Sides { rows: height, columns: width } = patching.patch
  if not patching.is_shared {
    new_rows = F64(height - patching.kernel.rows + 1) / F64(height)
    return not is_tall
      or new_rows * F64(output.columns) / F64(output.columns.round_up(width)) >= min_useful_share
  }

  // A shared one is slower than lines that can be used where they are. A large one only beats
  // copying them out if the rows are a whole number of kilobytes long, since a column's items then
  // compete for a few places in the cache.
  n = lane_count<T>()
  vectors = patching.size() / n
  is_tall
    and output.columns > two_cores_tiles * n
    and vectors <= small_patch_vectors + @padding.output.size / n / outputs_per_patch_item
    and (vectors <= large_patch_vectors or output.columns % (kilobyte_tiles * n) == 0)
}

// Each transform runs along these axes, and the others hold channels.
fn Division.along<T: Scalar>(whole: Padding, axes: [Int], is_filter: Bool) -> Division {
  proved require whole.is_linear() and axes.size > 0 and are_axes(axes, whole.output.lengths.size)
  claim never panics
  claim result.axes == axes and result.is_usable<T>(whole.output.lengths.size)
  claim result.transform_size() <= 100 * whole.padded.size

  padding = whole.along(axes)
  Division {
    channels: Channels.along(whole, axes),
    axes,
    patching: patching_for<T>(padding, is_filter),
    padding,
  }
}

fn patching_for<T: Scalar>(padding: Padding, is_filter: Bool) -> Patching? {
  proved require padding.is_linear()
  claim never panics
  claim if result is some(chosen) {
    chosen.is_usable(lane_count<T>())
      and chosen.patch.rows * chosen.patch.columns <= 100 * padding.padded.size
  }

  prove full_lengths(padding.signal.lengths, padding.kernel.lengths) == padding.output.lengths
  proof product_of_larger(padding.output.lengths, padding.padded.lengths)
  (signal, kernel, n) = (padding.signal.lengths[..], padding.kernel.lengths[..], lane_count<T>())
  var quickest = try Patching.choose(signal, kernel, n, is_filter)

  // A filter's smaller output flatters a shared patch, so it has one just if its convolution does.
  if is_filter
      and Patching.choose(signal, kernel, n) is some(other)
      and not other.is_swapped
      and other.is_shared != quickest.is_shared {
    quickest = Patching { ..other, is_filter }
  }

  if has_range_for<T>(quickest.size()) { return quickest }

  // The patch that does the least arithmetic may be thinner, and fit.
  Patching.choose(signal, kernel, n, is_filter, weighs_width: false)
}
