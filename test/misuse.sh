#!/bin/sh
# Checks that the compiler refuses a program that adds between the pieces of a save, or that would
# copy a restorer's ring.
set -eu
mkdir -p tmp
trap 'rm -f tmp/misuse.stet' EXIT

check() {
  cat > tmp/misuse.stet <<PROGRAM
import recently_seen { Filter, Restorer }

fn main() {
  var seen = Filter.new(1000, 1e-6, 8000), restorer = Restorer.new(8000)
  var saver = seen.saver()
  while saver.next(100) is some(piece) {
    restorer.add(piece)
    $1
  }

  seen.add(restorer.finish().1)
}
PROGRAM
  stet check tmp/misuse.stet 2>&1
}

check 'if seen.has("a") { return }'
check 'seen.add("a")' | grep 'error: borrow-conflict'
check '_ = restorer.finish()' | grep 'error: use-after-move'
