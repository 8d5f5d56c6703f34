// The one exception to the rule that a repeat of age 0 is free. No new filter has it.
//
// At a target over 0.7, earlier releases could choose a crowded ring, whose slices have under 3
// bits for each add in a step. A restored filter keeps its ring and its answers, so it may be one.
//
// A new item that's mistaken for a repeat of age 0 is free too. As the newest slice of a crowded
// ring fills, so many are that the ring would miss its error rate, or never turn again. So there a
// repeat is only free while the newest slice holds a single add, when hardly any new item matches
// it. A storm counts until it turns the ring, which takes at most a step, and is free from then on.

part of recently_seen

fn Filter.must_count_repeats(self) -> Bool {
  claim result == (@repeats_left_to_count() > 0)

  // The ring turns as part of an add, so a turn leaves this count at 1, and not at 0.
  has_just_turned = @ring.adds_since_turn == 1
  not sizing.has_room_for_free_repeats(@ring.shape) and not has_just_turned
}

// These define the exception for the proofs.

pub spec fn Filter.is_crowded(self) -> Bool { 64 * @ring.shape.slice_words < 3 * @age_step() }

// How many repeats of age 0 would count before one was free. They're the rest of this step, and the
// add that begins the next.
pub spec fn Filter.repeats_left_to_count(self) -> Int {
  if not @is_crowded() or @ring.adds_since_turn == 1 { return 0 }
  @age_step() - @ring.adds_since_turn + 1
}
