#!/bin/sh
# Runs each command of the built program, $PROGRAM, with a file of many batches.
set -eu

parity() { "$PROGRAM" -f a -f b -f c -f p "$@"; }

expect_exit() {
  expected=$1
  shift
  code=0
  "$@" > out 2> err || code=$?
  [ "$code" = "$expected" ] || { echo "$*: exit code $code, not $expected: $(cat err)"; exit 1; }
}

head -c 300000001 /dev/urandom > big
expect_exit 0 parity init
expect_exit 0 parity put big big
printf 'a patch' > patch
expect_exit 0 parity write big 65533 patch
dd if=patch of=big bs=1 seek=65533 conv=notrunc status=none
[ "$(parity list)" = "300000001 big" ]

rm -r b
expect_exit 0 parity get big
cmp out big
expect_exit 1 parity check
expect_exit 2 parity remove big
mkdir b
expect_exit 0 parity repair
expect_exit 0 parity check

rm -r a
expect_exit 0 parity get big copy
cmp copy big

rm -r c
expect_exit 3 parity get big partial
grep -q '^lost bytes 196608-262143 of big (a: missing, c: missing)$' err
[ ! -e partial ]

mkdir a c
expect_exit 3 parity repair
expect_exit 0 parity remove big
expect_exit 0 parity check
[ ! -s p/parity ]
