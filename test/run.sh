#!/bin/sh
# Runs the built program, $PROGRAM, through pipes. It runs in an empty folder.
set -eu

mkdir kid
printf 'time limit: 60\n7 x 8, 8 x 7\n' > kid/facts.txt
printf '54\n56\n56\n' | "$PROGRAM" --dir kid > out
grep -qx '2 right and fast, 0 right but slow, 1 missed. All done!' out

printf '56\n56\n' | "$PROGRAM" --dir kid > out
[ "$(grep -cx 'Right! Up to box 3.' out)" = 2 ]

# A real clock: the first answer is late, and the second is already waiting.
printf 'time limit: 0.5\n2 + 3, 3 + 2\n' > kid/facts.txt
rm out
{
  for _ in $(seq 100); do grep -qs "= ?" out && break; sleep 0.1; done
  sleep 1
  printf '5\n5\n'
} | "$PROGRAM" --dir kid > out
grep -qx '1 right and fast, 1 right but slow, 0 missed. All done!' out

# A real editor process.
printf '#!/bin/sh\necho "9 x 9" >> "$1"\n' > editor
VISUAL='sh editor' "$PROGRAM" --dir kid edit > out
grep -qx 'Saved 3 facts, with a time limit of 500ms.' out

# A refused edit is kept even if its messages are held up, as by Ctrl-S or a pager. Here they fill
# a pipe, whose reader only looks for the draft.
printf '#!/bin/sh\nseq 20000 >> "$1"\n' > editor
{ VISUAL='sh editor' "$PROGRAM" --dir kid edit < /dev/null 2>&1 || true; } | {
  for _ in $(seq 100); do [ -e kid/draft-1.txt ] && break; sleep 0.1; done
  grep -qx 20000 kid/draft-1.txt
}

# A list that's linked from another child's folder. The runtime, which enforces the program's
# limits, must have nothing to add to the message.
mkdir ann
ln -s ../kid/facts.txt ann/facts.txt
echo 'drill: ann/facts.txt is a link that leads out of its folder. Put a copy of the file there instead.' > expected
for command in practice status edit; do
  code=0
  VISUAL=true "$PROGRAM" --dir ann "$command" < /dev/null > out 2>&1 || code=$?
  [ "$code" = 1 ]
  diff expected out
done

# A list far longer than any child's. Every answer is 0.
{
  echo 'time limit: 60'
  seq 50000 | sed 's/.*/0 x &, & x 0/'
} > kid/facts.txt
yes 0 | head -n 100 | "$PROGRAM" --dir kid > out
grep -qx '100 right and fast, 0 right but slow, 0 missed. 99,900 facts left for next time.' out

# Ten of the largest tables, with the largest session size.
mkdir sam
{
  echo 'time limit: 60'
  echo 'session size: 1000'
  seq 10 | sed 's/.*/0 x &0000..&9999/'
} > sam/facts.txt
yes 0 | head -n 100 | "$PROGRAM" --dir sam > out
grep -qx '100 right and fast, 0 right but slow, 0 missed. 900 facts left for next time.' out
"$PROGRAM" --dir sam status > out
grep -qx 'Due next session: 1000 of 100000. Held over: 0. Time limit: 60s. Session size: 1000.' out

# The same with their turnarounds at the far end of the list: 500 families start, and the 100
# answers start no other fact.
mkdir pat
{
  cat sam/facts.txt
  seq 10 | sed 's/.*/&0000..&9999 x 0/'
} > pat/facts.txt
"$PROGRAM" --dir pat status > out
{ seq 10000 10499 | sed 's/.*/0 × &/'; seq 10000 10499 | sed 's/$/ × 0/'; } > expected
sed -n 's/^Next session: //p' out | tr ',' '\n' | sed 's/^ //' | diff expected -
yes 0 | head -n 100 | "$PROGRAM" --dir pat > out
grep -qx '100 right and fast, 0 right but slow, 0 missed. 900 facts left for next time.' out
"$PROGRAM" --dir pat status > out
[ "$(grep '^Waiting to start: ' out | tr ',' '\n' | wc -l)" -eq 199900 ]
