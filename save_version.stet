// All that differs between the versions of a save. Each begins with the same header, bookmark, ring
// and checksum. Version 2 then ends with a seal, which is the SHA-256 of the save's front: its
// header and bookmark. Version 1 has none.
//
// The seal ties a save's end to its front. The checksum can't, since bookmarks are the user's, and
// many differ in ways that a CRC doesn't show. All that end in their own CRC do.
//
// To add a version, raise `latest_version`, give it a case in `has_seal` and in `seal_of`, and add
// a sample save to tests/. If it changes more than the seal, add a table here for that difference.

import sha256

// Every save is written in this version, and the earlier ones are only read.
pub const latest_version = 2

pub type Version = Int where 1 <= it <= latest_version

pub table has_seal(version: Version) -> Bool {
  1 => false
  2 => true
}

const sha256_size = 32

pub fn seal_size(version: Version) -> Int {
  if has_seal(version) { sha256_size } else { 0 }
}

// This defines the seal for the proofs. It doesn't use the table, so a slip there would show.
pub spec fn seal_of(version: Version, front: [u8]) -> [u8] {
  match version {
    1 => []
    2 => sha256.sha256_of(front)
  }
}
