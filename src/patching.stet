// Where the patches of a line or an image lie. candidates.stet chooses their size.
import ./divisors { has_small_factors }
import ./folding { Sides }
import ./shape { max_axis }

// What's to be convolved. The signal is the one that's cut into patches. A line has one row.
pub data Inputs {
  signal: Sides,
  kernel: Sides,
  is_line: Bool,
  is_swapped: Bool = false,  // Whether the caller's kernel stands as the signal.
}

pub data Patching {
  inputs: Inputs,
  output: Sides,  // What the patches have to fill.
  patch: Sides,
  is_shared: Bool = false,  // Whether all cores work on each patch, or each has private ones.
}

// Returns none unless the lengths are those of a line or an image.
pub fn Inputs.of(signal: [Int], kernel: [Int]) -> Inputs? {
  proved require signal.size == kernel.size and are_lengths(signal) and are_lengths(kernel)
  claim never panics
  claim if result is some(inputs) { inputs.are_valid() }

  if not (1 <= signal.size <= 2) { return none }
  Inputs { signal: sides_of(signal), kernel: sides_of(kernel), is_line: signal.size == 1 }
}

fn sides_of(lengths: [Int]) -> Sides {
  if lengths.size == 1 { return Sides { rows: 1, columns: lengths[0] } }
  Sides { rows: lengths[0], columns: lengths[1] }
}

pub spec fn are_lengths(lengths: [Int]) -> Bool {
  every length in lengths { 1 <= length <= max_axis }
}

pub spec fn Inputs.are_valid(self) -> Bool {
  are_lengths([@signal.rows, @signal.columns, @kernel.rows, @kernel.columns])
    and if @is_line { @signal.rows == 1 and @kernel.rows == 1 }
}

pub fn Inputs.is_kernel_larger(self) -> Bool {
  @signal.rows * @signal.columns < @kernel.rows * @kernel.columns
}

// A convolution is the same either way round, and its patches have to hold the input that isn't
// cut.
pub fn Inputs.cutting_the_larger(self) -> Inputs {
  if not @is_kernel_larger() { return self }
  Inputs { signal: @kernel, kernel: @signal, is_line: @is_line, is_swapped: true }
}

// The sides of their linear convolution.
pub fn Inputs.full(self) -> Sides {
  Sides { rows: @signal.rows + @kernel.rows - 1, columns: @signal.columns + @kernel.columns - 1 }
}

// How much of a patch's result is spoiled by wrapping around, rounded up to whole tiles of n lanes.
pub fn Inputs.overlap(self, patch: Sides, n: Size) -> Sides {
  if @is_line {
    return Sides { rows: (@kernel.columns - 1).ceil_div(patch.columns), columns: 0 }
  }

  Sides { rows: @kernel.rows - 1, columns: (@kernel.columns - 1).round_up(n) }
}

// A grid can have a patch's sides, its rows fill the lanes, and some of its result isn't spoiled.
pub spec fn Inputs.can_use(self, patch: Sides, n: Size) -> Bool {
  @are_valid()
    and patch.are_within_limits()
    and is_side(patch.rows, n)
    and is_side(patch.columns, n)
    and @overlap(patch, n).rows < patch.rows
    and @overlap(patch, n).columns < patch.columns
}

pub spec fn is_side(length: Int, n: Size) -> Bool {
  n > 0 and length % n == 0 and has_small_factors(length)
}

pub spec fn Patching.is_usable(self, n: Size) -> Bool { @inputs.can_use(@patch, n) }

// How many items a patch has.
pub fn Patching.size(self) -> Size { @patch.rows * @patch.columns }

// The same patches for a filter, whose output has its signal's shape.
pub fn Patching.keeping_size(self) -> Patching { Patching { ..self, output: @inputs.signal } }
