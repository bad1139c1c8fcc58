// Filters, which convolve real signals with one kernel, and keep their size.
import ./bounds { filter_error, loaded_patch_error }
import ./complex { Complex }
import ./convolver { Convolver }
import ./edges { Border, Edge, Extension }
import ./filter_division { filter_division }
import ./grid_convolution { Gains }
import ./padding { Padding, are_convolvable, has_patch_room }
import ./products { product }
import ./scalar { Scalar }
import ./scaling { multiply_spectra }
import ./shape { BadShape, Shape, WrongSize, is_in_range, max_axis }

// Edge rules or an anchor that don't suit a filter's shapes.
pub type BadFilter = wrong_edge_count | wrong_anchor_size | anchor_outside(Int)

BadFilter is Shown {
  fn text(self) -> Text {
    match self {
      :wrong_edge_count => "the edge rules are for a different number of axes from the signal"
      :wrong_anchor_size => "the anchor has a different number of axes from the kernel"
      :anchor_outside(axis) => "the anchor is outside the kernel along axis {axis}"
    }
  }
}

// Gives output[i] = Σ kernel[j] signal[i + anchor - j], where edge rules extend the signal. Using a
// filter never changes it.
pub type RealFilter<T: Scalar> {
  shape: Shape,
  internal readonly convolver: Convolver<T>,  // Its padding's output is an extended channel.
  border: Border<T>,                          // For one channel.
  gains: KernelGains<T>,
}

// The kernel's spectrum, in the layout that the convolver's method needs.
type KernelGains<T: Scalar> = tiled(Gains<T>) | compact(List<Complex<T>>)

// Whether there's an edge rule for each axis, and any anchor is an index into the kernel.
spec fn are_suited(kernel: [Int], edges: [Edge], anchor: [Int]?) -> Bool {
  edges.size == kernel.size
    and if anchor is some(given) {
      given.size == kernel.size and every axis, index in given { 0 <= index < kernel[axis] }
    }
}

// No filter can be made unless this holds.
spec fn is_valid(signal: [Int], kernel: [Int], items: Int, edges: [Edge], anchor: [Int]?) -> Bool {
  are_convolvable(signal, kernel) and are_suited(kernel, edges, anchor) and items == product(kernel)
}

// Takes an edge rule for each axis. The anchor is an index into the kernel, and unless it's given,
// it's half of each length, rounded down. The level is what lies beyond the ends of each axis whose
// rule is `:fill`.
pub fn RealFilter.new(
  signal_lengths: [Int],
  kernel_lengths: [Int],
  kernel: [T],
  edges: [Edge],
  anchor: [Int]? = none,
  take level: T = T.from_int(0),
) -> RealFilter<T> fails BadShape | BadFilter | WrongSize {
  spec is_sound = is_valid(signal_lengths, kernel_lengths, kernel.size, edges, anchor)
  claim if succeeds or fails BadShape.beyond_range { is_sound }
  claim if succeeds { is_in_range<T>(result.transform_size()) }
  claim if is_sound and has_patch_room<T>(signal_lengths, kernel_lengths) { succeeds }
  claim if succeeds {
    result.lengths() == signal_lengths and result.size() == product(signal_lengths)
  }

  (shape, convolver, extensions) =
    check_and_plan<T>(signal_lengths, kernel_lengths, kernel.size, edges, anchor)
  RealFilter {
    gains: transform_kernel(convolver, kernel),
    border: Border(extensions, level),
    shape,
    convolver,
  }
}

// Gives the signal's shape, the convolver and one channel's extensions. It's apart from
// transforming the kernel because, unlike that, it's proved not to panic.
fn check_and_plan<T: Scalar>(
  signal: [Int],
  kernel: [Int],
  items: Size,
  edges: [Edge],
  anchor: [Int]?,
) -> (Shape, Convolver<T>, List<Extension>) fails BadShape | BadFilter | WrongSize {
  spec is_sound = is_valid(signal, kernel, items, edges, anchor)
  claim never panics
  claim if succeeds or fails BadShape.beyond_range { is_sound }
  claim if succeeds { is_in_range<T>(result.1.transform_size()) }
  claim if is_sound and has_patch_room<T>(signal, kernel) { succeeds }
  claim if succeeds { result.0.lengths == signal and result.2.size > 0 }

  whole = Padding.linear(signal, kernel)
  extensions = extensions_for(whole, edges, anchor)
  whole.kernel.check(items)

  division = filter_division<T>(whole)
  for_channel = extensions_along(extensions, division.axes, division.padding.signal)
  (whole.signal, Convolver<T>.new(division), for_channel)
}

fn transform_kernel<T: Scalar>(convolver: Convolver<T>, kernel: [T]) -> KernelGains<T> {
  padding = convolver.division.padding
  zero = T.from_int(0)
  match convolver.method {
    :patches(patches) => :tiled(patches.gains(kernel))
    :padded(plan) => {
      gains = padding.with_padded(padding.kernel, kernel, zero, x => plan.forward(x)) catch _ {
        panic("a kernel that fits doesn't fit its own plan")
      }

      :compact(gains)
    }
  }
}

fn extensions_for(padding: Padding, edges: [Edge], anchor: [Int]?) -> List<Extension>
    fails BadFilter {
  claim never panics
  claim succeeds == are_suited(padding.kernel.lengths, edges, anchor)

  // Along each axis, the margins are just what signal[i + anchor - j] reaches.
  claim if succeeds {
    result.size == edges.size and every axis, extension in result {
      taps = padding.kernel.lengths[axis]
      index = if anchor is some(given) { given[axis] } else { taps / 2 }
      extension.edge == edges[axis]
        and extension.length == padding.signal.lengths[axis]
        and -extension.before == index - (taps - 1)
        and extension.after == index
    }
  }

  (signal, kernel) = (padding.signal.lengths[..], padding.kernel.lengths[..])
  if edges.size != signal.size { fail :wrong_edge_count }
  if anchor is some(given) and given.size != kernel.size { fail :wrong_anchor_size }
  List.filled_by(signal.size, axis => {
    index = if anchor is some(given) { given[axis] } else { kernel[axis] / 2 }
    if not (0 <= index < kernel[axis]) { fail BadFilter.anchor_outside(axis) }
    Extension(edges[axis], signal[axis], kernel[axis], index)
  })
}

// The extensions for one channel. Where it merges axes, they have no margins, so only the length
// changes.
fn extensions_along(all: [Extension], axes: [Int], channel: Shape) -> List<Extension> {
  proved require axes.size == channel.lengths.size and every axis in axes { 0 <= axis < all.size }
  proved require every length in channel.lengths { length <= max_axis }
  claim never panics

  List.filled_by(axes.size, k => Extension { ..all[axes[k]], length: channel.lengths[k] })
}

// The signal's lengths, which are the result's too.
pub fn RealFilter.lengths(self) -> [Int] { @shape.lengths }
pub fn RealFilter.size(self) -> Size { @shape.size }

internal fn RealFilter.transform_size(self) -> Size { @convolver.transform_size() }

pub fn RealFilter.apply(self, signal: [T]) -> List<T> fails WrongSize {
  claim succeeds == (signal.size == @size())
  claim if succeeds { result.size == product(@lengths()) }

  @shape.check(signal.size)
  @convolver.by_channel(signal, signal.size, (channel, edit output) => {
    @filter_channel(channel, edit output)
  })
}

fn RealFilter.filter_channel(self, signal: [T], edit output: [T]) {
  padding = @convolver.division.padding
  match (@convolver.method, @gains) {
    (:patches(patches), :tiled(gains)) => patches.filter(gains, signal, @border, edit output)
    (:padded(plan), :compact(gains)) => {
      var spectrum = plan.forward(padding.extend(signal, @border, T.from_int(0))) catch _ {
        panic("a signal that fits doesn't fit its own plan")
      }

      multiply_spectra(edit spectrum, gains, plan.size())
      padding.crop(plan.unscaled_inverse(spectrum), edit output)
    }
    else => panic("the kernel was transformed for another method")
  }
}

// No item of the output is off by more than this, times the signal's norm, times the kernel's. That
// norm is of the signal that `apply` is given, before it's extended, but it counts the level
// as one more item for each place that the level fills.
pub fn RealFilter.error_bound(self) -> F64 {
  match @convolver.method {
    :patches(patches) => {
      layers = if patches.is_paired(@convolver.division.padding.signal.size) { 2 } else { 1 }
      filter_error<T>(loaded_patch_error(patches.grid), layers * @border.most_copies())
    }
    :padded(plan) => filter_error<T>(plan.roundings(), @border.most_copies())
  }
}
