// Works out how often a ring reports a hash that it doesn't hold.

import ./ring { Shape }

// There are 2^64 hashes.
const hash_count = 18_446_744_073_709_551_616.0

// Every round of `at_fullest` gives a true bound. More would lower it by very little.
const rounds = 4

// For each of the slices that an add writes to, the chance that a new hash finds a run which begins
// at that depth or above.
type Matches = [F64; ring.max_run]

// Returns an upper bound on the chance of a false match, at the ring's fullest: just before a turn,
// with no item repeated. It holds whether the items that seem to be repeats are added or left out,
// and takes the hash to be as good as random.
pub fn at_fullest(shape: Shape) -> F64 {
  if can_fill(shape) { return 1.0 }

  // The more that's left out, the fuller the slices, and so the more that's left out. This starts
  // from the worst, in which every add sets a new bit, so it also covers a ring that's been
  // unlucky.
  var matches: Matches = [1.0; ring.max_run], runs = 1.0
  for _ in 0..rounds { runs = expected_runs(shape, edit matches) }
  min(runs + same_hash(shape), 1.0)
}

// The same, if no item is ever left out. It's lower, and quicker to work out.
pub fn adding_all(shape: Shape) -> F64 {
  var matches: Matches = [0.0; ring.max_run]
  expected_runs(shape, edit matches) + same_hash(shape)
}

// Whether a slice takes enough adds to set all of its bits. A run of full slices matches every
// item, and if those are left out, the ring never turns again.
pub fn can_fill(shape: Shape) -> Bool { shape.run * shape.step >= 64 * shape.slice_words }

// An item that has the same hash as one in the ring matches, however large the slices are.
fn same_hash(shape: Shape) -> F64 { F64(shape.slices() * shape.step) / hash_count }

// Returns the mean number of separate runs that a new hash finds. That's no less than the chance
// that it finds any, and hardly more when the chance is small. It takes bounds on `matches`, and
// leaves the ones that follow from them.
fn expected_runs(shape: Shape, edit matches: Matches) -> F64 {
  bits = F64(64 * shape.slice_words)
  first_fill = -(F64(shape.step) * (-1.0 / bits).log1p()).expm1()
  most_fill = F64(shape.step) / bits

  // A slice at depth d has taken d + 1 steps of adds, up to `run` of them. An item that's
  // left out for a run through this slice would have set no new bit in it, so those that are added
  // set more than their share. But none sets more than one.
  var fills = [0.0; ring.max_run], full = 0.0, all_agree = 1.0
  for depth in 0..shape.run {
    share = (1.0 - full) * first_fill
    added = 1.0 - matches[depth]
    full += if share < most_fill * added { share / added } else { most_fill }
    fills[depth] = full
    all_agree *= full
  }

  // A run begins either at the newest slice, or just after one that disagrees. Moving the start
  // past a slice swaps that slice for a full one, so the starts after the first `run` are all
  // alike.
  var runs = all_agree
  for depth, fill in fills[..shape.run] {
    matches[depth] = runs
    if depth < shape.spare {
      all_agree *= full / fill
      runs += (1.0 - fill) * all_agree
    }
  }

  runs + F64(max(shape.spare - shape.run, 0)) * (1.0 - full) * all_agree
}
