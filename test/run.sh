#!/bin/sh
# Runs each command of the built program, $PROGRAM, in an empty folder.
set -eu

parity() { "$PROGRAM" -f a -f b -f c -f p "$@"; }

parity init
[ -z "$(parity list)" ]
