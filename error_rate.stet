// Works out how often a ring reports a hash that it doesn't hold.

import ./ring { Shape }

// There are 2^64 hashes.
const hash_count = 18_446_744_073_709_551_616.0

// Returns an upper bound on the chance of a false match, at the ring's fullest: just before a turn,
// with no item repeated. It takes the hash to be as good as random.
pub fn at_fullest(shape: Shape) -> F64 {
  // An item that has the same hash as one in the ring matches, however large the slices are.
  same_hash = F64(shape.slices() * shape.generation) / hash_count
  expected_runs(shape) + same_hash
}

// Whether a slice has under 3 bits for each add in a generation, which takes an error rate over
// 0.7. In any other ring, so few new hashes match the newest run that leaving them out of the count
// adds less than a part in 100 to the rate.
pub fn is_crowded(shape: Shape) -> Bool { 64 * shape.slice_words < 3 * shape.generation }

// Returns the mean number of separate runs that a new hash finds. That's no less than the chance
// that it finds any, and hardly more when the chance is small.
fn expected_runs(shape: Shape) -> F64 {
  // A slice at depth d has taken d + 1 generations of adds, up to `run` of them.
  first_fill = -(F64(shape.generation) * (-1.0 / F64(64 * shape.slice_words)).log1p()).expm1()
  var fills = [0.0; ring.max_run], full = 0.0, all_agree = 1.0
  for depth in 0..shape.run {
    full += (1.0 - full) * first_fill
    fills[depth] = full
    all_agree *= full
  }

  // A run begins either at the newest slice, or just after one that disagrees. Moving the start
  // past a slice swaps that slice for a full one, so the starts after the first `run` are all
  // alike.
  var runs = all_agree
  for fill in fills[..min(shape.run, shape.spare)] {
    all_agree *= full / fill
    runs += (1.0 - fill) * all_agree
  }

  runs + F64(max(shape.spare - shape.run, 0)) * (1.0 - full) * all_agree
}
