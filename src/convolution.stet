// Plans for convolutions, which multiply two spectra.
import ./bounds { convolution_error, patch_error }
import ./complex { Complex }
import ./convolver { Convolver }
import ./division { Division }
import ./padding {
  Padding, are_convolvable, circular_room, has_patch_room, has_room, is_full_size, linear_room,
}
import ./plan { Plan }
import ./real_plan { RealPlan }
import ./scalar { Scalar }
import ./scaling { multiply_spectra }
import ./products { product }
import ./shape { BadShape, WrongSize, check_range, is_in_range, is_shape }

// Convolves complex data: output[k] = Σ signal[j] kernel[k - j].
pub type Convolution<T: Scalar> { padding: Padding, internal readonly plan: Plan<T> }
  claim @plan.size() == @padding.padded.size

// The output has every overlap, so along each axis its length is the inputs' sum, less 1.
pub fn Convolution.linear(signal_lengths: [Int], kernel_lengths: [Int]) -> Convolution<T>
    fails BadShape {
  claim never panics
  claim if succeeds or fails :beyond_range { are_convolvable(signal_lengths, kernel_lengths) }
  claim if succeeds { is_in_range<T>(result.transform_size()) }
  claim if are_convolvable(signal_lengths, kernel_lengths)
      and has_room<T>(linear_room(signal_lengths, kernel_lengths)) {
    succeeds
  }

  claim if succeeds {
    result.takes(product(signal_lengths), product(kernel_lengths))
  }

  claim if succeeds {
    is_full_size(result.output_lengths(), signal_lengths, kernel_lengths)
  }

  Convolution.for_padding(Padding.linear(signal_lengths, kernel_lengths))
}

// The inputs and the output all have one shape, and k - j wraps around.
pub fn Convolution.circular(lengths: [Int]) -> Convolution<T> fails BadShape {
  claim never panics
  claim if succeeds or fails :beyond_range { is_shape(lengths) }
  claim if succeeds { is_in_range<T>(result.transform_size()) }
  claim if is_shape(lengths) and has_room<T>(circular_room(lengths)) { succeeds }
  claim if succeeds { result.takes(product(lengths), product(lengths)) }
  claim if succeeds { result.output_lengths() == lengths }

  Convolution.for_padding(Padding.circular(lengths))
}

fn Convolution.for_padding(take padding: Padding) -> Convolution<T> fails BadShape {
  check_range<T>(padding.padded.size)
  Convolution { plan: Plan<T>.for_shape(padding.padded), padding }
}

pub spec fn Convolution.takes(self, signal_size: Int, kernel_size: Int) -> Bool {
  signal_size == @padding.signal.size and kernel_size == @padding.kernel.size
}

pub fn Convolution.output_lengths(self) -> [Int] { @padding.output.lengths }

internal fn Convolution.transform_size(self) -> Size { @plan.size() }

pub fn Convolution.apply(self, signal: [Complex<T>], kernel: [Complex<T>]) -> List<Complex<T>>
    fails WrongSize {
  claim succeeds == @takes(signal.size, kernel.size)
  claim if succeeds { result.size == product(@output_lengths()) }

  zero = Complex<T>.zero()
  var spectrum = @padding.with_padded(@padding.signal, signal, zero, x => @plan.forward(x))
  multiply_spectra(
    edit spectrum,
    @padding.with_padded(@padding.kernel, kernel, zero, x => @plan.forward(x)),
    @plan.size(),
  )

  @padding.unpad(@plan.unscaled_inverse(spectrum), zero, (a, b) => a.plus(b))
}

// No item of the output is off by more than this, times the signal's norm, times the kernel's.
pub fn Convolution.error_bound(self) -> F64 {
  convolution_error<T>(@plan.roundings(), @padding.max_terms())
}

// The same for real data, in about half the time and memory.
pub type RealConvolution<T: Scalar> { whole: Padding, internal readonly convolver: Convolver<T> }

pub fn RealConvolution.linear(signal_lengths: [Int], kernel_lengths: [Int]) -> RealConvolution<T>
    fails BadShape {
  claim never panics
  claim if succeeds or fails :beyond_range { are_convolvable(signal_lengths, kernel_lengths) }
  claim if succeeds { is_in_range<T>(result.transform_size()) }
  claim if are_convolvable(signal_lengths, kernel_lengths)
      and has_patch_room<T>(signal_lengths, kernel_lengths) {
    succeeds
  }

  claim if succeeds {
    result.takes(product(signal_lengths), product(kernel_lengths))
  }

  claim if succeeds {
    is_full_size(result.output_lengths(), signal_lengths, kernel_lengths)
  }

  whole = Padding.linear(signal_lengths, kernel_lengths)
  RealConvolution { convolver: Convolver<T>.new(Division.for_convolution<T>(whole)), whole }
}

pub fn RealConvolution.circular(lengths: [Int]) -> RealConvolution<T> fails BadShape {
  claim never panics
  claim if succeeds or fails :beyond_range { is_shape(lengths) }
  claim if succeeds { is_in_range<T>(result.transform_size()) }
  claim if is_shape(lengths) and has_room<T>(circular_room(lengths)) { succeeds }
  claim if succeeds { result.takes(product(lengths), product(lengths)) }
  claim if succeeds { result.output_lengths() == lengths }

  whole = Padding.circular(lengths)
  RealConvolution { convolver: Convolver<T>.new(Division.undivided(whole)), whole }
}

pub spec fn RealConvolution.takes(self, signal_size: Int, kernel_size: Int) -> Bool {
  signal_size == @whole.signal.size and kernel_size == @whole.kernel.size
}

pub fn RealConvolution.output_lengths(self) -> [Int] { @whole.output.lengths }

internal fn RealConvolution.transform_size(self) -> Size { @convolver.transform_size() }

pub fn RealConvolution.apply(self, signal: [T], kernel: [T]) -> List<T> fails WrongSize {
  claim succeeds == @takes(signal.size, kernel.size)
  claim if succeeds { result.size == product(@output_lengths()) }

  @whole.signal.check(signal.size)
  @whole.kernel.check(kernel.size)

  // A lone padded transform makes a list of its own, which needn't be copied.
  padding = @convolver.division.padding
  if @convolver.method is :padded(plan) and padding.output.size == @whole.output.size {
    return convolve_padded(plan, padding, signal, kernel)
  }

  @convolver.by_channel(signal, @whole.output.size, (channel, edit output) => {
    match @convolver.method {
      :patches(patches) => patches.convolve(channel, kernel, edit output)
      :padded(plan) => {
        for at, x in convolve_padded(plan, padding, channel, kernel) { output[at] = x }
      }
    }
  })
}

fn convolve_padded<T: Scalar>(
  plan: RealPlan<T>,
  padding: Padding,
  signal: [T],
  kernel: [T],
) -> List<T> {
  claim result.size == padding.output.size

  zero = T.from_int(0)
  {
    var spectrum = padding.with_padded(padding.signal, signal, zero, x => plan.forward(x))
    multiply_spectra(
      edit spectrum,
      padding.with_padded(padding.kernel, kernel, zero, x => plan.forward(x)),
      plan.size(),
    )
    padding.unpad(plan.unscaled_inverse(spectrum), zero, (a, b) => a.plus(b))
  } catch _ {
    panic("data that fits doesn't fit its own plan")
  }
}

// No item of the output is off by more than this, times the signal's norm, times the kernel's.
pub fn RealConvolution.error_bound(self) -> F64 {
  roundings = match @convolver.method {
    :patches(patches) => patch_error(patches.grid)
    :padded(plan) => plan.roundings()
  }

  convolution_error<T>(roundings, @convolver.division.padding.max_terms())
}
