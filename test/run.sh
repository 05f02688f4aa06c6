#!/bin/sh
# Practices with the built program, $PROGRAM, through pipes. It runs in an empty folder.
set -eu

mkdir kid
printf 'time limit: 60\n7 x 8, 8 x 7\n' > kid/facts.txt
printf '54\n56\n56\n' | "$PROGRAM" --dir kid > out
grep -qx '2 right and fast, 0 right but slow, 1 missed. All done!' out

printf '56\n56\n' | "$PROGRAM" --dir kid > out
[ "$(grep -cx 'Right! Up to box 3.' out)" = 2 ]
