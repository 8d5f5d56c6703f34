// What the scripts in test/ share.

data Broken { promise: Text }

// A script can't use `expect`, so this ends it with the promise that was broken.
pub fn check(promise: Str, holds: Bool) {
  if not holds { fail Broken { promise } }
}

// An item that needs no allocation, for the scripts that make tens of millions.
pub fn id(n: Int) -> [u8; 8] { u64(n).le_bytes() }
