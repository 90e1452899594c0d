#!/bin/sh
# Updates a store, with the built program $PROGRAM, from a loop that reads a long listing of it.
set -eu

parity() { timeout 20 "$PROGRAM" -f a -f p "$@"; }

# These names take more room than a pipe has.
parity init 2> err
: > empty
for number in 1 2 3 4; do parity put "$(printf '%0100000d' $number)" empty > out; done

# No command has to wait for a listing's reader, and the listing is still of one moment.
parity list > before
for command in "put x empty" "write x 0 empty" "remove x" repair; do
  parity list | { dd bs=1 count=1 status=none; parity $command > out; cat; } > seen
  cmp seen before
  parity list > before
done

parity list | while read -r _ name; do parity remove "$name"; done
[ -z "$(parity list)" ]
