// The package's promises about several calls. This module is only here for its proofs, and a
// promise about one call is a claim on that call. README.md says which of them covers each rule in
// NOTES.md.

part proved/streams, proved/storms, proved/sizing, proved/restarts, proved/damage

import sha256
import ./recently_seen { Filter }
import ./save_format { front_of }
import ./save_version { latest_version, seal_size }

// The two ways to add an item.
pub type Call = add | check_and_add

fn make_call(edit filter: Filter, call: Call, item: [u8]) {
  match call {
    :add => filter.add(item)
    :check_and_add => _ = filter.check_and_add(item)
  }
}
