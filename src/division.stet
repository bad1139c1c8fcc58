// Chooses how a real linear convolution divides its signal. That depends on how many of the
// kernel's axes are longer than 1:
//
//   None, or three or more   There are no channels.
//   Two                      Each image along those axes is a channel.
//   One                      Each line along that axis is a channel, unless it's better to take the
//                            lines together, as images. See `or_images`.
//
// Each channel, or the whole, is then cut into patches if it's a line or an image that can fill the
// lanes, and is otherwise padded for one transform. See `with_convolution_patches`.
// filter_division.stet has all that a filter does differently, and one_column.stet all that a
// kernel of one column changes.
import ./candidates { Candidates }
import ./channels { Channels }
import ./factors { product_of }
import ./folding { Sides }
import ./lanes { lane_count }
import ./one_column
import ./padding { Padding }
import ./patching { Inputs, Patching }
import ./products { are_axes, product, product_of_join, product_of_larger, product_only_grows }
import ./scalar { Scalar }
import ./shape { has_range_for, is_in_range }

// A shorter line takes longer to set up than to convolve.
const short_line = 512

// The padding and the patching are for one channel, or for the whole if there are no channels.
pub data Division {
  channels: Channels?,
  axes: List<Int>,  // The whole's axis that each of the padding's starts with.
  padding: Padding,
  patching: Patching? = none,
}

// How many items its transform has.
pub spec fn Division.transform_size(self) -> Int {
  if @patching is some(chosen) {
    chosen.patch.rows * chosen.patch.columns
  } else {
    @padding.padded.size
  }
}

// Its axes are among this many, and its patches can be made.
pub spec fn Division.is_usable<T: Scalar>(self, axes: Int) -> Bool {
  @has_axes(axes) and @has_usable_patches<T>()
}

// The same for one that has no patches yet.
pub spec fn Division.is_laid_out(self, axes: Int) -> Bool { @has_axes(axes) and @patching is none }

spec fn Division.has_axes(self, axes: Int) -> Bool {
  @padding.is_linear()
    and @axes.size == @padding.signal.lengths.size
    and every axis in @axes { 0 <= axis < axes }
}

pub spec fn Division.has_usable_patches<T: Scalar>(self) -> Bool {
  if @patching is some(chosen) { chosen.is_usable(lane_count<T>()) }
}

// Whether its transform is within the float type's range, or else no larger than a patch of the
// whole could be. So images, which can have more padding, are never the reason for a refusal.
pub spec fn Division.is_modest<T: Scalar>(self, whole: Padding) -> Bool {
  is_in_range<T>(@transform_size()) or @transform_size() <= 100 * whole.padded.size
}

pub fn Division.for_convolution<T: Scalar>(whole: Padding) -> Division {
  proved require whole.is_linear()
  claim never panics
  claim result.is_usable<T>(whole.output.lengths.size) and result.is_modest<T>(whole)

  plain = Division.plain(whole).with_convolution_patches<T>()
  images = (Division.of_images(whole) else return plain).with_convolution_patches<T>()
  plain.or_images<T>(images, images.beats_lines<T>())
}

// Each transform runs along the kernel's long axes, and the others hold channels. It has no patches
// yet.
pub fn Division.plain(whole: Padding) -> Division {
  proved require whole.is_linear()
  claim never panics
  claim result.is_laid_out(whole.output.lengths.size)
  claim result.padding.padded.size <= whole.padded.size

  axes = whole.kernel.long_axes()
  if 1 <= axes.size <= 2 { Division.along(whole, axes) } else { Division.undivided(whole) }
}

// It leaves out the axes of length 1, since a last one couldn't be halved.
pub fn Division.undivided(whole: Padding) -> Division {
  claim never panics
  claim result.patching is none and result.padding.padded.size <= whole.padded.size
  claim if whole.is_linear() { result.is_laid_out(whole.output.lengths.size) }

  axes = whole.output.needed_axes()
  Division { channels: none, padding: whole.along(axes), axes }
}

fn Division.along(whole: Padding, axes: [Int]) -> Division {
  proved require whole.is_linear() and axes.size > 0 and are_axes(axes, whole.output.lengths.size)
  claim never panics
  claim result.axes == axes and result.is_laid_out(whole.output.lengths.size)
  claim result.padding.padded.size <= whole.padded.size

  Division { channels: Channels.along(whole, axes), axes, padding: whole.along(axes) }
}

// If the kernel has one long axis, this takes the lines along it as the columns of images, whose
// patches do many of them at once with no copying. All of the later axes make up a row. If there
// are none, the lines can be one image's rows. It has no patches yet.
pub fn Division.of_images(whole: Padding) -> Division? {
  proved require whole.is_linear()
  claim never panics
  claim if result is some(images) { images.is_laid_out(whole.output.lengths.size) }

  [axis] = whole.kernel.long_axes()[..] else return none
  (long, lengths) = (whole.output.long_axes(), whole.signal.lengths[..])
  proof product_of_join(lengths[..=axis], lengths[axis + 1..])
  (count, width) = (product_of(lengths[..axis]), product_of(lengths[axis + 1..]))
  if width == 1 and long.size != 2 { return none }
  stack = Padding.linear([count, lengths[axis], width], [1, whole.kernel.size, 1]) catch _ {
    return none  // Merging has made an axis too long.
  }

  if width == 1 {
    Division { ..Division.along(stack, [0, 1]), axes: long }
  } else {
    Division { ..Division.along(stack, [1, 2]), axes: [axis, axis + 1] }
  }
}

// One channel's signal and kernel, if it's a line or an image.
pub fn Division.inputs(self) -> Inputs? {
  proved require @padding.is_linear()
  claim never panics
  claim if result is some(inputs) {
    inputs.are_valid() and inputs.full().rows * inputs.full().columns <= @padding.padded.size
  }

  proof product_of_larger(@padding.output.lengths, @padding.padded.lengths)
  inputs = try Inputs.of(@padding.signal.lengths, @padding.kernel.lengths)
  spec lengths = @padding.output.lengths
  prove inputs.full().rows * inputs.full().columns == product(lengths) by {
    unfold product(lengths) 3
  }

  inputs
}

// Whether it has the layout of one that has no patches, and any that it adds can be made.
pub spec fn Division.is_patched<T: Scalar>(self, bare: Division) -> Bool {
  identical(@padding, bare.padding)
    and @axes == bare.axes
    and @has_usable_patches<T>()
    and @transform_size() <= 100 * @padding.padded.size
}

// It gets the quickest patches, or if those are beyond the float type's range, the ones that do the
// least arithmetic.
pub fn Division.with_convolution_patches<T: Scalar>(take self) -> Division {
  proved require @padding.is_linear() and @patching is none
  claim never panics
  claim result.is_patched<T>(old self)

  inputs = @inputs() else return self
  candidates = Candidates(inputs.cutting_the_larger(), lane_count<T>())
  @patching = candidates.quickest()
  if not @fits<T>() { @patching = candidates.least_arithmetic() }
  self
}

// Whether the float type has the range for its transform.
pub fn Division.fits<T: Scalar>(self) -> Bool {
  proved require @has_usable_patches<T>()
  claim never panics
  claim result == is_in_range<T>(@transform_size())

  has_range_for<T>(@patching?.size() else @padding.padded.size)
}

// Images have to have patches that are within the float type's range. They're then taken if they're
// quicker than the lines, or if the lines are beyond that range.
pub fn Division.or_images<T: Scalar>(
  take self,
  take images: Division,
  are_quicker: Bool,
) -> Division {
  proved require @has_usable_patches<T>() and images.has_usable_patches<T>()
  claim never panics
  claim identical(result, old self)
    or identical(result, old images) and is_in_range<T>(result.transform_size())

  if images.patching is none or not images.fits<T>() { return self }
  if are_quicker or not @fits<T>() { images } else { self }
}

// Whether these images' patches are quicker than lines, and need no great amount of memory.
pub fn Division.beats_lines<T: Scalar>(self) -> Bool {
  proved require @has_usable_patches<T>()
  claim never panics

  patching = @patching else return false
  Sides { rows, columns } = patching.inputs.full()

  // Rows can be convolved where they are, which is quicker than a shared patch.
  lines_are_rows = @padding.kernel.columns() > 1
  if lines_are_rows { return columns < short_line or not patching.is_shared }
  rows < short_line or one_column.beats_lines(patching, @padding.output.size, lane_count<T>())
}
