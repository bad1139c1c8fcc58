// Chooses the patches that a linear convolution is cut into.
import ./divisors { has_small_factors, multiple_keeps_small_factors, radices_have_small_factors }
import ./factors { fast_length }
import ./folding { Sides, tile_cycles }
import ./padding { full_lengths }
import ./products { picked, product, product_of_some }
import ./shape { max_axis }
import ./sheet { typical_cores }

// A smaller output is quicker to make with one plain transform.
const min_output_size = 128

// A patch's size is counted in *vectors*, each of which is one row of one tile: n complex items, or
// 128 bytes. A private patch, which one core does by itself, has to fit in that core's cache with
// the kernel's spectrum.
const max_private_vectors = 5000

// A patch that all cores share has to be worth the sharing.
const min_shared_vectors = 4096

// Each pass over a shared patch waits for memory about as long as it computes, or less if the
// cores' caches hold it.
const max_cached_vectors = 32_768
const cached_slowdown = 1.6
const uncached_slowdown = 2.0

// What a transform costs besides its networks: for moving each vector, and for getting started.
const cycles_per_vector = 10.0
const setup_cycles = 1000.0

// A board deals out its tiles in pairs, so it takes this many to keep every core busy.
const busy_tiles = 2 * typical_cores

// What a short, shared patch for one column is charged, so that its width doesn't favor sharing.
const short_shared_slowdown = 1.25

// Memory is slow to read in short pieces, so a patch that's one tile wide takes this much longer.
const one_tile_penalty = 0.5

// A private patch isn't charged that if its kernel leaves no room for this many tiles.
const roomy_tiles = 8

// A line's signal and kernel have one row.
pub data Patching {
  signal: Sides,
  kernel: Sides,
  is_line: Bool,
  is_swapped: Bool = false,
  is_filter: Bool = false,  // Whether the result has the signal's size, and not the whole output's.
  weighs_width: Bool = true,  // Whether its cost counts what's lost by being thin.
  patch: Sides,
  is_shared: Bool = false,
}

// Returns none unless the output is a line or an image that can fill n lanes.
pub fn Patching.choose(
  signal: [Int],
  kernel: [Int],
  n: Size,
  is_filter: Bool = false,
  weighs_width: Bool = true,
) -> Patching? {
  require n is 8 | 16
  proved require signal.size == kernel.size and are_lengths(signal) and are_lengths(kernel)
  claim never panics
  claim if result is some(chosen) { chosen.is_usable(n) }
  claim if result is some(chosen) {
    chosen.patch.rows * chosen.patch.columns <= 100 * product(full_lengths(signal, kernel))
  }

  axes = List.filled_by(signal.size, axis => axis).filter(axis => signal[axis] + kernel[axis] > 2)
  if not (1 <= axes.size <= 2) { return none }
  (a, b) = (sides_of(signal, axes), sides_of(kernel, axes))
  is_swapped = not is_filter and a.rows * a.columns < b.rows * b.columns
  problem = Patching {
    signal: if is_swapped { b } else { a },
    kernel: if is_swapped { a } else { b },
    is_line: axes.size == 1,
    is_swapped,
    is_filter,
    weighs_width,
    patch: Sides { rows: n, columns: n },
  }

  output = problem.output()
  if i128(output.rows) * output.columns < min_output_size { return none }

  // A kernel of one column gets patches wherever it would with a column of zeros on each side.
  least_columns = if b.rows > 1 and b.columns == 1 { n - 2 } else { n }
  if not problem.is_line and (output.rows < n or output.columns < least_columns) { return none }
  proof product_of_some(full_lengths(signal, kernel), axes, signal.size)
  spec sides = picked(full_lengths(signal, kernel), axes)
  prove sides == if problem.is_line { [output.columns] } else { [output.rows, output.columns] }
  prove output.rows * output.columns == product(sides) by { unfold product(sides) 3 }
  problem.with_best_patch(n)
}

spec fn are_lengths(lengths: [Int]) -> Bool {
  every length in lengths { 1 <= length <= max_axis }
}

spec fn Patching.has_inputs(self) -> Bool {
  are_lengths([@signal.rows, @signal.columns, @kernel.rows, @kernel.columns])
}

fn sides_of(lengths: [Int], axes: [Int]) -> Sides {
  if axes.size == 1 { return Sides { rows: 1, columns: lengths[axes[0]] } }
  Sides { rows: lengths[axes[0]], columns: lengths[axes[1]] }
}

pub fn Patching.output(self) -> Sides {
  Sides { rows: @signal.rows + @kernel.rows - 1, columns: @signal.columns + @kernel.columns - 1 }
}

// How many items a patch has.
pub fn Patching.size(self) -> Size { @patch.rows * @patch.columns }

// The sides of what the patches have to fill.
pub fn Patching.filled(self) -> Sides {
  if @is_filter { @signal } else { @output() }
}

// How much of a patch's result is spoiled by wrapping around, rounded up to whole rows of lanes.
pub fn Patching.overlap(self, n: Size) -> Sides {
  if @is_line {
    return Sides { rows: (@kernel.columns - 1).ceil_div(@patch.columns), columns: 0 }
  }

  Sides { rows: @kernel.rows - 1, columns: (@kernel.columns - 1).round_up(n) }
}

// A grid can have a patch's sides, its rows fill the lanes, and some of its result isn't spoiled.
pub spec fn Patching.is_usable(self, n: Size) -> Bool {
  @has_inputs()
    and @patch.are_within_limits()
    and is_side(@patch.rows, n)
    and is_side(@patch.columns, n)
    and @overlap(n).rows < @patch.rows
    and @overlap(n).columns < @patch.columns
}

spec fn is_side(length: Int, n: Size) -> Bool {
  n > 0 and length % n == 0 and has_small_factors(length)
}

fn Patching.with_best_patch(self, n: Size) -> Patching? {
  require n is 8 | 16
  proved require @has_inputs()
  proved require if @is_line {
    @output().columns >= min_output_size
  } else {
    @output().rows >= n and @output().columns >= n - 2
  }

  claim never panics
  claim if result is some(chosen) { chosen.is_usable(n) }
  claim if result is some(chosen) {
    chosen.patch.rows * chosen.patch.columns <= 100 * @output().rows * @output().columns
  }

  output = @output()
  longest = 4 * (output.columns + @kernel.columns).isqrt()
  heights = side_choices(if @is_line { longest } else { output.rows + @kernel.rows }, n)
  widths = side_choices(if @is_line { longest } else { output.columns + @kernel.columns + n }, n)
  var best: Patching? = none, least = F64.infinity()
  spec root = (output.columns + @kernel.columns).isqrt()
  spec (tallest, widest) = if @is_line {
    (7 * root, 7 * root)
  } else {
    (4 * output.rows, 5 * output.columns)
  }

  prove if @is_line { root >= 11 }
  prove tallest * widest <= 100 * output.rows * output.columns
  prove every choice in heights { choice.0 <= tallest }
  prove every choice in widths { choice.0 <= widest }
  for (rows, down) in heights {
    invariant if best is some(found) { found.patch.rows * found.patch.columns <= tallest * widest }

    for (columns, across) in widths {
      moving = cycles_per_vector * F64(rows) * F64(columns)
      transform = (F64(columns) * down + F64(rows) * across + moving) / F64(n)
      for is_shared in [false, true] {
        choice = Patching { ..self, patch: Sides { rows, columns }, is_shared }
        cycles = (transform + setup_cycles) * (choice.transform_count(n) else continue)
        if cycles < least { (best, least) = (choice, cycles) }
      }
    }
  }

  best
}

// The fast lengths that are multiples of n, up to the first that reaches `longest`, with their
// costs.
fn side_choices(longest: Size, n: Size) -> List<(Size, F64)> {
  require n is 8 | 16
  proved require longest <= 8 * max_axis
  claim never panics
  claim every choice in result { is_side(choice.0, n) and 4 * choice.0 <= 5 * (longest + n) }

  proof radices_have_small_factors([n])
  var choices = [(n, tile_cycles(n))].list(), tiles = 1
  while tiles * n < longest {
    decreases longest - tiles

    tiles = fast_length(tiles + 1)
    proof multiple_keeps_small_factors(tiles, n)
    choices.push((tiles * n, tile_cycles(tiles * n)))
  }

  choices
}

// How many of a patch's transforms the work takes as long as, or none if the patch can't be used.
fn Patching.transform_count(self, n: Size) -> F64? {
  proved require @has_inputs() and n is 8 | 16
  claim never panics

  if not @patch.are_within_limits() { return none }
  overlap = @overlap(n)
  if overlap.rows >= @patch.rows or overlap.columns >= @patch.columns { return none }

  // Unless its patch is shared, a filter chooses as its convolution does. For a smaller output, it
  // might do four times that one's work just to keep four cores busy, and the user may have one.
  output = if @is_shared { @filled() } else { @output() }
  rows = if @is_line { output.columns.ceil_div(@patch.columns) } else { output.rows }
  bands = rows.ceil_div(2 * (@patch.rows - overlap.rows))
  across = if @is_line { 1 } else { output.columns.ceil_div(@patch.columns - overlap.columns) }
  vectors = F64(@patch.rows) * F64(@patch.columns / n)
  if @is_shared {
    if vectors < F64(min_shared_vectors) { return none }

    slowness = if vectors <= F64(max_cached_vectors) { cached_slowdown } else { uncached_slowdown }
    return @thinness(n, across) * slowness * (2.0 * F64(bands) * F64(across) + 1.0)
      / F64(typical_cores)
  }

  if vectors > F64(max_private_vectors) { return none }
  @thinness(n, across) * 2.0 * F64(bands.ceil_div(typical_cores)) * F64(across) + 1.0
}

// How many times slower an image's patch is for having few tiles of columns. That matters for a
// kernel of one column, which has no overlap to keep its patches wide, and for a filter, which can
// get by with thinner ones than its convolution.
fn Patching.thinness(self, n: Size, across: Int) -> F64 {
  proved require n is 8 | 16
  claim never panics

  (tiles, is_one_column) = (F64(@patch.columns / n), @kernel.rows > 1 and @kernel.columns == 1)
  if @is_line or not @weighs_width or not (is_one_column or @is_filter) { return 1.0 }

  // A board deals out its tiles in pairs, so a thin one leaves cores idle. With no overlap, a tall
  // one gains nothing from more than a pair for each core, and takes more memory.
  if @is_shared {
    share = tiles / F64(busy_tiles)
    if share < 1.0 { return min(1.0 / share, F64(typical_cores)) }
    if not is_one_column { return 1.0 }

    // A short one reads memory in longer pieces, but that shouldn't tip the choice towards sharing.
    return if busy_tiles * @patch.rows >= min_shared_vectors {
      share
    } else {
      short_shared_slowdown
    }
  }

  // Memory is slow to read in short pieces, but a very tall kernel leaves no room for more tiles.
  has_room = roomy_tiles * @kernel.rows <= max_private_vectors
  if is_one_column and has_room and across > 1 { 1.0 + one_tile_penalty / tiles } else { 1.0 }
}
