#!/bin/sh
# Gives a store a long history with the built program, $PROGRAM, and brings back old backups.
set -eu

parity() { "$PROGRAM" -f a -f p "$@"; }
update() { for _ in $(seq "$1"); do parity put x in > out; done; }

printf abcd > in
parity init 2> err
update 1
cp -r p beyond
update 1
cp -r p within
update 1022

# A tree of several batches counts as one update, and so does its removal. Putting it again
# counts as none.
mkdir tree
for name in 1 2 3; do head -c 20000000 /dev/zero > tree/$name; done
parity put-tree ds tree > out
parity put-tree ds tree > out
parity remove-tree ds

# The labels have stopped growing.
[ "$(wc -c < a/label)" -lt 20000 ]

cksum a/* beyond/* > before
code=0
"$PROGRAM" -f a -f beyond repair > out 2> err || code=$?
[ "$code" = 2 ]
grep -q '^parity: beyond is over 1,024 updates behind.*remove its label.*run repair$' err
cksum a/* beyond/* | cmp - before

"$PROGRAM" -f a -f within repair > out
rm beyond/label
"$PROGRAM" -f a -f beyond repair > out 2> err
for folder in within beyond; do "$PROGRAM" -f nowhere -f $folder get x 2> err | cmp - in; done
