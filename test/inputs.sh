#!/bin/sh
# Gives the built program, $PROGRAM, regular files whose size isn't their length. Each has to be
# stored whole, or refused with nothing changed.
set -eu

parity() { "$PROGRAM" -f a -f p "$@"; }

parity init 2> err
: > empty
for input in /proc/version /proc/filesystems /proc/sys/kernel/ostype /sys/kernel/uevent_seqnum; do
  [ -r "$input" ] || continue
  for command in "put x" "write x 0"; do
    printf '?' > expected
    parity put x expected > out

    code=0
    parity $command "$input" > out 2> err || code=$?
    case $code in
      0) cat "$input" > expected ;;
      2) ;;
      *) echo "$command $input: exit code $code"; exit 1 ;;
    esac

    parity get x | cmp - expected
  done
done

parity put x empty > out
[ "$(parity list)" = "0 x" ]
