#!/bin/sh
# Updates a store, with the built program $PROGRAM, from a loop that reads a long listing of it.
set -eu

parity() { timeout 60 "$PROGRAM" -f a -f p "$@"; }

# These names take more room than a pipe has.
parity init 2> err
: > empty
for number in 1 2 3 4; do parity put "$(printf '%0100000d' $number)" empty > out; done

parity list | while read -r _ name; do parity remove "$name"; done
[ -z "$(parity list)" ]
