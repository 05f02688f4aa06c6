# drill

Arithmetic practice at the terminal, for a child who is learning addition and multiplication facts. Each fact sits in one of five Leitner boxes. A right answer within the time limit moves it up a box, a right but slow one leaves it where it is, and a wrong one sends it to box 1.

| Box | 1 | 2 | 3 | 4 | 5 |
|-|-|-|-|-|-|
| Comes up | every session | every session | every 3rd | every 6th | every 12th |

## Running it

Build it with `stet build -o tmp/drill`, and put that file on your PATH.

    drill edit         # the parent changes the facts and the time limit, in $VISUAL or $EDITOR
    drill              # the child practices, and can stop with q, Ctrl-C or Ctrl-D
    drill status       # shows which box each fact is in
    drill --dir sam    # any command can use another folder, such as one for each child

To start a new child, run `drill --dir sam edit`, which makes the folder. Practice and status refuse a `--dir` that doesn't exist.

The editor has to wait until you close the file, so use `code --wait` and not plain `code`, which gets "Nothing was changed." It should save as UTF-8.

The list looks like this. Until you save one, a starter list of 14 facts is used.

    time limit: 6 seconds
    7 x 8, 8 x 7    # a family, so these are asked apart
    3 + 4
    9 + 9
    2..3 x 5..6     # a table: 2 × 5, 2 × 6, 3 × 5 and 3 × 6

Either number may be a range, which includes its ends. One entry can give up to 10,000 facts.

The list is facts.txt, which you can also edit directly, and the boxes are in progress.json. Both are in ~/.local/share/drill, unless $XDG_DATA_HOME or else $LOCALAPPDATA is set, in which case they're in the folder drill there.

The folder may be a symbolic link, and either file may be a link to another file inside it. A link that leads out of the folder is refused, so to give two children the same list, copy it.

## What's proved

These hold for the code that runs a session, whatever the list, the saved boxes and the answers:
- An answer moves its own fact as described above, and no other fact. A box is always from 1 to 5.
- A fact that was just missed is never the next question.
- Two facts of a family only come back to back when no third fact is due.
- Every listed fact in box 1 or 2 is due in every session, and stays due until it's answered right. The questions only run out when nothing is due but the fact that was just missed.
- A fact in box 3, 4 or 5 rests after an answer. It gets one session closer to being due with each session, and rests for at most 11. It can be asked early, but only if all that's due is the fact that was just missed.

These hold for the command that practices:
- A session gets every fact of the list that was read, that list's time limit, and the boxes that were read. A list is only accepted with two facts or more, and the boxes only start afresh if their file is missing.
- The question that's handed to the line editor is the session's next one, and the answer is judged against that same fact.
- The number that's judged is the one on the typed line, with its sign. Its time is measured from before the question was first asked until after that line was read, by both the monotonic clock and the date, and the longer time counts.
- The child is only told how an answer went once a durable save of its boxes has succeeded. No save in a session puts back older boxes, and a session with nothing due is saved too.
- Short of an error, it only ends when the questions run out or the child gives no answer. Which keys stop it is only tested.

These hold for the command that edits:
- The list is only replaced by the text that came back from the editor, and only if the list's reader accepts it.
- The parent is only told "Saved" if the text that came back differs from what they were first given, and has been saved as the list. That they're told "Nothing was changed." otherwise is only tested.
- By the time the command ends by itself, each text that came back from the editor has been saved as the list or as a draft, or else is in the error's message. Printing that message is only tested.
- The text is saved before the parent is told how the edit went, or asked to edit it again, unless no save works. `kill -9` or a power cut just after the editor exits can still lose the edit.
- Going back to the editor starts from the parent's last text. A draft is only removed once the list has been saved, and only if it still holds the text that this edit put there.

Only practice saves the boxes, and only an edit saves the list or makes a folder that `--dir` names. That doesn't cover what the parent's editor itself does.

## What's only tested

- Which facts, time limit and mistakes are read from the list's text.
- Showing the question and reading the line, at a terminal or through a pipe, and the wording of all that's printed.
- That saved boxes read back the same, and last through kills, power cuts, a full disk and two commands at once. A simulated child plays run after run against a model of the spec, knowing only what's printed.
- The exact intervals in the table, that each session has a new order, and that time counts while the computer sleeps.
- That a session with no misses doesn't leave a family for the end, unless only two or three facts are due (see NOTES.md).
- Running the editor, saying where a draft is, keeping an edit in a file through Ctrl-C or a closed window, and refusing an edit if the list changed meanwhile.
- The status command, the choice of folder, and refusing one that's missing.
- Telling which links lead out of the folder.
