// What a real convolution and a filter have in common: a division of the signal, and a method for
// convolving each of its channels.
import ./circle { Circle }
import ./division { Division }
import ./patches { Patches }
import ./real_plan { RealPlan }
import ./scalar { Scalar }
import ./shape { BadShape, check_range, is_in_range }

pub type Convolver<T: Scalar> { pub readonly division: Division, pub readonly method: Method<T> }
  claim if @method is :padded(plan) { plan.size() == @division.padding.padded.size }

pub type Method<T: Scalar> = patches(Patches<T>) | padded(RealPlan<T>)

pub fn Convolver.new(take division: Division) -> Convolver<T> fails BadShape {
  spec size = (old division).transform_size()
  proved require division.has_usable_patches<T>()
  claim never panics
  claim succeeds == is_in_range<T>(size)
  claim if succeeds { result.transform_size() == size }

  if division.patching is some(chosen) {
    check_range<T>(chosen.patch.rows * chosen.patch.columns)
    return Convolver { method: :patches(Patches.new(chosen, Circle<T>.new())), division }
  }

  check_range<T>(division.padding.padded.size)
  Convolver { method: :padded(RealPlan<T>.for_shape(division.padding.padded)), division }
}

pub fn Convolver.transform_size(self) -> Size {
  match @method {
    :patches(patches) => patches.grid.size()
    :padded(plan) => plan.size()
  }
}

// Makes an output of this size. `convolve` takes one channel of the signal, or all of it if it has
// no channels, and fills that part of the output.
pub fn Convolver.by_channel(
  self,
  signal: [T],
  size: Size,
  convolve: pure fn([T], edit [T]),
) -> List<T> {
  claim result.size == size

  zero = T.from_int(0)
  var output = List.filled(size, zero)
  if @division.channels is some(channels) {
    channels.convolve_each(signal, edit output, zero, convolve)
  } else {
    convolve(signal, edit output)
  }

  output
}
