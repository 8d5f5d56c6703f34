// Works out how often a ring reports a hash that it doesn't hold.
//
// Both bounds here are on the chance of a false match at the ring's fullest: just before a turn,
// with no item repeated. They take the hash to be as good as random, and differ only in which items
// the consumer adds.
//
// Careful: these figures choose a new filter's ring, so even reordering the arithmetic can change
// the save that some settings give.

import ./ring { Shape }

// There are 2^64 hashes.
const hash_count = 18_446_744_073_709_551_616.0

// Every round of `for_any_consumer` gives a true bound. More would lower it by very little.
const rounds = 4

// A figure for each of the `run` slices that an add writes to, with the newest first.
type ByDepth = [F64; ring.max_run]
type Depth = Int where 0 <= it < ring.max_run

// The mean number of separate runs that a new hash finds. That's no less than the chance that it
// finds any, and hardly more when the chance is small.
data Runs {
  // This counts those that begin at each depth or above.
  down_to: ByDepth,
  in_all: F64,
}

// The bound whether the items that seem to be repeats are added or left out.
pub fn for_any_consumer(shape: Shape) -> F64 {
  // Sizing never chooses such a ring, but an earlier release's save can have one.
  if can_fill(shape) { return 1.0 }

  // The more that's left out, the fuller the slices, and so the more that's left out. This starts
  // from the worst, in which every add sets a new bit, so it also covers a ring that's been
  // unlucky.
  var runs = Runs { down_to: [1.0; ring.max_run], in_all: 1.0 }
  for _ in 0..rounds {
    fills = slice_fills(shape, chance_left_out: depth => runs.down_to[depth])
    runs = count_runs(shape, fills)
  }

  min(runs.in_all + chance_of_same_hash(shape), 1.0)
}

// The bound if no item is ever left out. It's lower, and quicker to work out.
pub fn if_all_are_added(shape: Shape) -> F64 {
  fills = slice_fills(shape, chance_left_out: _ => 0.0)
  count_runs(shape, fills).in_all + chance_of_same_hash(shape)
}

// Whether a slice takes enough adds to set all of its bits. A run of full slices matches every
// item, and if those are left out, the ring never turns again.
pub fn can_fill(shape: Shape) -> Bool { shape.run * shape.step >= 64 * shape.slice_words }

// An item that has the same hash as one in the ring matches, however large the slices are.
fn chance_of_same_hash(shape: Shape) -> F64 { F64(shape.slices() * shape.step) / hash_count }

// Returns each slice's fill, which is the fraction of its bits that are set. The slice at depth d
// has taken d + 1 steps of adds. `chance_left_out` bounds the chance that a new item isn't added,
// because it finds a run through the slice at that depth.
fn slice_fills(shape: Shape, chance_left_out: fn(Depth) -> F64) -> ByDepth {
  bits = F64(64 * shape.slice_words)
  fill_after_one_step = -(F64(shape.step) * (-1.0 / bits).log1p()).expm1()

  // A gain is what a step adds to a slice's fill. It's largest if every add sets a new bit.
  max_gain = F64(shape.step) / bits

  var fills = [0.0; ring.max_run], fill = 0.0
  for depth in 0..shape.run {
    // An item that's left out would have set no new bit in this slice, so the fewer that are added,
    // the more new bits a step of them sets.
    gain_if_all_added = (1.0 - fill) * fill_after_one_step
    chance_added = 1.0 - chance_left_out(depth)
    is_under_max = gain_if_all_added < max_gain * chance_added
    fill += if is_under_max { gain_if_all_added / chance_added } else { max_gain }
    fills[depth] = fill
  }

  fills
}

// A slice agrees with a new hash with a chance that's its fill. A run begins either at the newest
// slice, or just after one that disagrees.
fn count_runs(shape: Shape, fills: ByDepth) -> Runs {
  // The spare slices take no more adds, so each is as full as the last that does.
  spare_fill = fills[shape.run - 1]

  // This is the chance that all the slices of a run agree, starting with the newest run.
  var all_agree = 1.0
  for fill in fills[..shape.run] { all_agree *= fill }

  // Moving the run's start past a slice swaps that slice for a spare one.
  var down_to = [0.0; ring.max_run], found = all_agree
  for depth, fill in fills[..shape.run] {
    down_to[depth] = found
    if depth < shape.spare {
      all_agree *= spare_fill / fill
      found += (1.0 - fill) * all_agree
    }
  }

  // Any later runs are all of spare slices, and so are all alike.
  later_starts = max(shape.spare - shape.run, 0)
  Runs { down_to, in_all: found + F64(later_starts) * (1.0 - spare_fill) * all_agree }
}
