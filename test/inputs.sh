#!/bin/sh
# Gives the built program, $PROGRAM, regular files whose size isn't their length.
set -eu

parity() { "$PROGRAM" -f a -f p "$@"; }

parity init 2> err
if parity put version /proc/version 2> err; then
  parity get version | cmp - /proc/version
fi
