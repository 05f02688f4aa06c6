#!/bin/sh
# Runs the first session that README.md shows, so change the two together.
set -eu

cat > list <<'END'
time limit: 10 seconds
session size: 3
7 x 8, 8 x 7    # a family, so these are asked apart
3 + 4
2 x 5..6        # a table: 2 × 5 and 2 × 6
END

VISUAL='cp list' "$PROGRAM" --dir sam edit > out
printf '56\n8\n56\n7\n' | "$PROGRAM" --dir sam >> out
"$PROGRAM" --dir sam status >> out

# Through a pipe, a question ends in "?" and not in the typed answer.
cat > expected <<'END'
Saved 5 facts, with a time limit of 10s and a session size of 3.
3 facts to practice. Try to answer each within 10s. Type q to stop.
7 × 8 = ?
Right! Up to box 2.
3 + 4 = ?
Not quite: 3 + 4 = 7. It stays in box 1.
8 × 7 = ?
Right! Up to box 2.
3 + 4 = ?
Right! Up to box 2.
3 right and fast, 0 right but slow, 1 missed. All done!
Box 1 (every session): empty
Box 2 (every session): 7 × 8, 8 × 7, 3 + 4
Box 3 (every 3 sessions): empty
Box 4 (every 6 sessions): empty
Box 5 (every 12 sessions): empty
Waiting to start: 2 × 5, 2 × 6
Next session: 7 × 8, 8 × 7, 3 + 4
Due next session: 3 of 5. Held over: 0. Time limit: 10s. Session size: 3.
END

# Either fact of the family may be asked first.
sed '3s/7 × 8/8 × 7/; 7s/8 × 7/7 × 8/' expected > other_order
cmp -s other_order out || diff expected out
