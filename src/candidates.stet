// The patches that a line or an image could have, and roughly how long each would take.
import ./divisors { multiple_keeps_small_factors, radices_have_small_factors }
import ./factors { fast_length }
import ./folding { Sides, tile_cycles }
import ./one_column
import ./patching { Inputs, Patching, is_side }
import ./shape { max_axis }
import ./sheet { typical_cores }

// A smaller output is quicker to make with one plain transform.
const min_output_size = 128

// A patch's size is counted in *vectors*, each of which is one row of one tile: n complex items, or
// 128 bytes. A private patch, which one core does by itself, has to fit in that core's cache with
// the kernel's spectrum.
pub const max_private_vectors = 5000

// A patch that all cores share has to be worth the sharing.
pub const min_shared_vectors = 4096

// Each pass over a shared patch waits for memory about as long as it computes, or less if the
// cores' caches hold it.
const max_cached_vectors = 32_768
const cached_slowdown = 1.6
const uncached_slowdown = 2.0

// What a transform costs besides its networks: for moving each vector, and for getting started.
const cycles_per_vector = 10.0
const setup_cycles = 1000.0

// A board deals out its tiles in pairs, so it takes this many to keep every core busy.
pub const busy_tiles = 2 * typical_cores

pub data Candidate { patch: Sides, is_shared: Bool, transform_cycles: F64 }

// Every patch that these inputs could have, with n lanes.
pub type Candidates { pub readonly inputs: Inputs, pub readonly n: Size, all: List<Candidate> }
  claim @inputs.are_valid() and @n is 8 | 16
  claim every candidate in @all { is_allowed(@inputs, candidate.patch, @n) }

spec fn is_allowed(inputs: Inputs, patch: Sides, n: Size) -> Bool {
  inputs.can_use(patch, n)
    and patch.rows * patch.columns <= 100 * inputs.full().rows * inputs.full().columns
}

// There are none unless the output can fill the lanes.
pub fn Candidates.new(inputs: Inputs, n: Size) -> Candidates {
  require n is 8 | 16
  proved require inputs.are_valid()
  claim never panics
  claim result.inputs == inputs and result.n == n

  Candidates { inputs, n, all: if fills_lanes(inputs, n) { all_candidates(inputs, n) } else { [] } }
}

fn fills_lanes(inputs: Inputs, n: Size) -> Bool {
  full = inputs.full()
  if i128(full.rows) * full.columns < min_output_size { return false }
  inputs.is_line or full.rows >= n and full.columns + one_column.spare_columns(inputs) >= n
}

fn all_candidates(inputs: Inputs, n: Size) -> List<Candidate> {
  proved require n is 8 | 16 and inputs.are_valid() and fills_lanes(inputs, n)
  claim never panics
  claim every candidate in result { is_allowed(inputs, candidate.patch, n) }

  // A line is folded into its patch, whose sides needn't be far over those of a square.
  Inputs { kernel, is_line, .. } = inputs
  full = inputs.full()
  root = (full.columns + kernel.columns).isqrt()
  heights = side_choices(if is_line { 4 * root } else { full.rows + kernel.rows }, n)
  widths = side_choices(if is_line { 4 * root } else { full.columns + kernel.columns + n }, n)
  spec (tallest, widest) = if is_line {
    (7 * root, 7 * root)
  } else {
    (4 * full.rows, 5 * full.columns)
  }

  prove if is_line { root >= 11 }
  prove tallest * widest <= 100 * full.rows * full.columns
  prove every choice in heights { choice.0 <= tallest }
  prove every choice in widths { choice.0 <= widest }
  var all = List<Candidate>()
  for (rows, down) in heights {
    invariant every candidate in all { is_allowed(inputs, candidate.patch, n) }

    for (columns, across) in widths {
      invariant every candidate in all { is_allowed(inputs, candidate.patch, n) }

      patch = Sides { rows, columns }
      if not patch.are_within_limits() { continue }
      overlap = inputs.overlap(patch, n)
      if overlap.rows >= rows or overlap.columns >= columns { continue }

      moving = cycles_per_vector * F64(rows) * F64(columns)
      transform_cycles = (F64(columns) * down + F64(rows) * across + moving) / F64(n) + setup_cycles
      private = Candidate { patch, is_shared: false, transform_cycles }
      if rows * columns <= max_private_vectors * n { all.push(private) }
      if rows * columns >= min_shared_vectors * n {
        all.push(Candidate { ..private, is_shared: true })
      }
    }
  }

  all
}

// The fast lengths that are multiples of n, up to the first that reaches `longest`, with their
// costs.
fn side_choices(longest: Size, n: Size) -> List<(Size, F64)> {
  require n is 8 | 16
  proved require longest <= 8 * max_axis
  claim never panics
  claim every choice in result { is_side(choice.0, n) and 4 * choice.0 <= 5 * (longest + n) }

  proof radices_have_small_factors([n])
  var choices = [(n, tile_cycles(n))].list(), tiles = 1
  while tiles * n < longest {
    decreases longest - tiles

    tiles = fast_length(tiles + 1)
    proof multiple_keeps_small_factors(tiles, n)
    choices.push((tiles * n, tile_cycles(tiles * n)))
  }

  choices
}

// The first of those that cost the least, as a linear convolution's patches.
pub fn Candidates.least(self, cost: pure fn(Candidate) -> F64) -> Patching? {
  Candidate { patch, is_shared, .. } = try @all.min_by(cost)
  Patching { inputs: @inputs, output: @inputs.full(), patch, is_shared }
}

pub spec fn Candidates.allow(self, patching: Patching) -> Bool {
  patching.is_usable(@n) and is_allowed(@inputs, patching.patch, @n)
}

// The patches that give a linear convolution soonest.
pub fn Candidates.quickest(self) -> Patching? {
  claim never panics
  claim if result is some(chosen) { @allow(chosen) }

  full = @inputs.full()
  @least(candidate => @cycles(candidate, full, one_column.slowdown(self, candidate)))
}

// Those that would, if a thin patch weren't slow. They may be smaller.
pub fn Candidates.least_arithmetic(self) -> Patching? {
  claim never panics
  claim if result is some(chosen) { @allow(chosen) }

  full = @inputs.full()
  @least(candidate => @cycles(candidate, full, 1.0))
}

// How long a candidate takes to fill an output, if it's slowed down by so many times. The kernel is
// transformed once, and each pair of patches twice.
pub fn Candidates.cycles(self, candidate: Candidate, output: Sides, slowdown: F64) -> F64 {
  proved require @inputs.can_use(candidate.patch, @n)
  claim never panics

  (patch, is_line) = (candidate.patch, @inputs.is_line)
  overlap = @inputs.overlap(patch, @n)
  rows = if is_line { output.columns.ceil_div(patch.columns) } else { output.rows }
  bands = rows.ceil_div(2 * (patch.rows - overlap.rows))
  across = if is_line { 1 } else { output.columns.ceil_div(patch.columns - overlap.columns) }
  transforms = if candidate.is_shared {
    is_cached = patch.rows * patch.columns <= max_cached_vectors * @n
    waiting = if is_cached { cached_slowdown } else { uncached_slowdown }
    slowdown * waiting * (2.0 * F64(bands) * F64(across) + 1.0) / F64(typical_cores)
  } else {
    slowdown * 2.0 * F64(bands.ceil_div(typical_cores)) * F64(across) + 1.0
  }

  candidate.transform_cycles * transforms
}

// How many times slower a shared patch of an image is, if it's too thin to keep every core busy.
pub fn Candidates.idle_slowdown(self, candidate: Candidate) -> F64 {
  tiles = candidate.patch.columns / @n
  if @inputs.is_line or not candidate.is_shared or tiles >= busy_tiles { return 1.0 }
  min(1.0 / (F64(tiles) / F64(busy_tiles)), F64(typical_cores))
}
