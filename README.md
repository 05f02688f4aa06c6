# drill

Arithmetic practice at the terminal, for a child who is learning addition and multiplication facts. Each fact sits in one of five Leitner boxes. A right answer within the time limit moves it up a box, a right but slow one leaves it where it is, and a wrong one sends it to box 1.

| Box | 1 | 2 | 3 | 4 | 5 |
|-|-|-|-|-|-|
| Comes up | every session | every session | every 3rd | every 6th | every 12th |

## Running it

Build it with `stet build -o tmp/drill`, and put that file on your PATH.

    drill edit         # the parent changes the facts and the time limit, in $VISUAL or $EDITOR
    drill              # the child practices, and can stop with q, Ctrl-C or Ctrl-D
    drill status       # shows which box each fact is in
    drill --dir sam    # any command can use another folder, such as one for each child

The list looks like this. Until you save one, a starter list of 14 facts is used.

    time limit: 6 seconds
    7 x 8, 8 x 7    # a family, so these are asked apart
    3 + 4
    9 + 9

The list is facts.txt, which you can also edit directly, and the boxes are in progress.json. Both are in ~/.local/share/drill, or in $XDG_DATA_HOME/drill if that variable is set.

## What's proved

These hold for the code that runs a session, whatever the list, the saved boxes and the answers:
- An answer moves its own fact as described above, and no other fact. A box is always from 1 to 5.
- A fact that was just missed is never the next question.
- Two facts of a family only come back to back when no third fact is due.
- Every listed fact in box 1 or 2 is due in every session, and stays due until it's answered right. The questions only run out when nothing is due but the fact that was just missed.
- A resting fact gets one session closer to being due with each session, and rests for at most 11.

The function that saves an edited list is also proved to save only text that the list's reader accepts.

## What's only tested

- Reading the list and the typed answers, timing them, and what's printed.
- Carrying the boxes and the last answer from one run to the next, including through crashes, power cuts, a full disk and two commands at once.
- The exact intervals in the table, and that a session with no misses doesn't leave a family for the end.
- Running the editor, and keeping a refused edit as a draft.
