// What changes in the choice of a plan if the kernel is one column, as in one pass of a separable
// blur. README.md holds it to about 1.5 times the time that it would take with a column of zeros on
// each side. So:
//
//   1. It can have patches wherever that wider kernel could.
//   2. Its patches are charged for their width, since it has no overlap to keep them wide.
//   3. Its signal's columns could be convolved as separate lines, so patches have to beat those.
import ./candidates { Candidate, Candidates, busy_tiles, max_private_vectors, min_shared_vectors }
import ./folding { Sides }
import ./patching { Inputs, Patching }

// What a short, shared patch is charged, so that its width doesn't favor sharing.
const short_shared_slowdown = 1.25

// Memory is slow to read in short pieces, so a patch that's one tile wide takes this much longer.
const one_tile_penalty = 0.5

// A private patch isn't charged that if its kernel leaves no room for this many tiles.
const roomy_tiles = 8

// A private patch isn't worth having unless this share of it gives new outputs.
const min_useful_share = 0.2

// An image that's no more tiles wide than this has no work for more than two cores.
const two_cores_tiles = 4

// A shared patch needs about six times its own size in memory. With this many vectors, that's no
// more than four cores' private patches need. It may add one more for every few of the output's.
const small_patch_vectors = 4000
const outputs_per_patch_item = 4

// One with more than this many is far beyond the cores' caches.
const large_patch_vectors = 65_536

// How many tiles wide a kilobyte of an image's row is.
const kilobyte_tiles = 16

fn is_one_column(kernel: Sides) -> Bool { kernel.rows > 1 and kernel.columns == 1 }

// Rule 1. How many columns short of filling the lanes the output may be.
pub fn spare_columns(inputs: Inputs) -> Size {
  callers_kernel = if inputs.is_swapped { inputs.signal } else { inputs.kernel }
  if is_one_column(callers_kernel) { 2 } else { 0 }
}

// Rule 2. How many times slower a patch is for its width. It's 1 for any other kernel.
pub fn slowdown(candidates: Candidates, candidate: Candidate) -> F64 {
  claim never panics

  Inputs { signal, kernel, .. } = candidates.inputs
  if not is_one_column(kernel) { return 1.0 }

  (patch, tiles) = (candidate.patch, candidate.patch.columns / candidates.n)
  if not candidate.is_shared {
    has_room = roomy_tiles * kernel.rows <= max_private_vectors
    is_in_pieces = patch.columns < signal.columns
    return if has_room and is_in_pieces { 1.0 + one_tile_penalty / F64(tiles) } else { 1.0 }
  }

  if tiles < busy_tiles { return candidates.idle_slowdown(candidate) }

  // A tall one gains nothing from more tiles than keep the cores busy, and takes more memory.
  is_tall = busy_tiles * patch.rows >= min_shared_vectors
  if is_tall { F64(tiles) / F64(busy_tiles) } else { short_shared_slowdown }
}

// Rule 3. Whether an image's patches are quicker than long lines, and need no great amount of
// memory. Its output has this many items.
pub fn beats_lines(patching: Patching, output_size: Size, n: Size) -> Bool {
  proved require patching.is_usable(n) and n is 8 | 16
  claim never panics

  // A patch that has to fit in one core's cache may be nearly all overlap and idle lanes.
  (patch, columns) = (patching.patch, patching.inputs.full().columns)
  if not patching.is_shared {
    new_rows = F64(patch.rows - patching.inputs.kernel.rows + 1) / F64(patch.rows)
    return new_rows * F64(columns) / F64(columns.round_up(patch.columns)) >= min_useful_share
  }

  // A large one only beats copying the lines out if the rows are a whole number of kilobytes long,
  // since a column's items then compete for a few places in the cache.
  vectors = patching.size() / n
  columns > two_cores_tiles * n
    and vectors <= small_patch_vectors + output_size / n / outputs_per_patch_item
    and (vectors <= large_patch_vectors or columns % (kilobyte_tiles * n) == 0)
}
