# drill

Arithmetic practice at the terminal, for a child who is learning addition and multiplication facts. Each fact sits in one of five Leitner boxes. A right answer within the time limit moves it up a box, a right but slow one leaves it where it is, and a wrong one sends it to box 1.

| Box | 1 | 2 | 3 | 4 | 5 |
|-|-|-|-|-|-|
| Comes up | every session | every session | every 3rd | every 6th | every 12th |

## Running it

Build it with `stet build -o tmp/drill`, and put that file on your PATH.

    drill edit         # the parent changes the facts, the time limit and the session size, in $VISUAL or $EDITOR
    drill              # the child practices, and can stop with q, Ctrl-C or Ctrl-D
    drill status       # shows which box each fact is in, and what's due next
    drill --dir sam    # any command can use another folder, such as one for each child

To start a new child, run `drill --dir sam edit`, which makes the folder. Practice and status refuse a `--dir` that doesn't exist, and give that command, quoted for a POSIX shell. A list can't be edited in a folder whose name isn't UTF-8, or in one such as missing/../sam, so that's refused and never advised. Drill doesn't look above the folder that would hold a new one, so if that's missing too, an advised edit can still find that it can't be made.

The editor has to wait until you close the file, so use `code --wait` and not plain `code`, which gets "Nothing was changed." It should save as UTF-8.

The list looks like this. Until you save one, a starter list of 14 facts is used, with a session size of 20.

    time limit: 6 seconds
    session size: 20
    7 x 8, 8 x 7    # a family, so these are asked apart
    3 + 4
    9 + 9
    2..3 x 5..6     # a table: 2 × 5, 2 × 6, 3 × 5 and 3 × 6

Either number may be a range, which includes its ends. One entry can give up to 10,000 facts.

The list is facts.txt, which you can also edit directly, and the boxes are in progress.json. Both are in ~/.local/share/drill, unless $XDG_DATA_HOME or else $LOCALAPPDATA is set, in which case they're in the folder drill there.

The folder may be a symbolic link, and either file may be a link to another file inside it. A link that leads out of the folder is refused, so to give two children the same list, copy it.

If you restore, remove or damage progress.json during a session, or switch or rename its folder, the session leaves the file alone. It stops at the next answer, says that the answer wasn't saved, and exits with 1. There are two limits to this. A file with the very same bytes in the same folder counts as unchanged. And the check comes an instant before the file is replaced, so a change by another program in that instant can still be lost.

## Pacing

Without a session size, each session asks every fact that's new or due. With one, from 2 to 1000, you can list the year's work at once. A fact that has never been answered is then *waiting*, and each session picks:

1. Every fact in box 1 or 2, even beyond the size.
2. If there's none, or if the last two sessions had no fact's first answer, the first waiting fact in line. It only takes a place that the size leaves after step 1, and after one review if there's any. With no such place, it waits.
3. *Reviews*, which are facts in boxes 3 to 5 whose rest is over: as many as fit, but always one if there's any. The longest overdue goes first, then the lower box, then list order. The others are *held over*, and keep their boxes.
4. The next waiting facts in line, for any room that's left.

A fact's *turnaround* is the other fact of its family, as 7 × 3 is for 3 × 7. A double such as 6 × 6 has none. In steps 2 and 4:

- Waiting facts whose turnaround has ever been answered, even if it has left the list, are *catching up*, and are first in line. The others follow, and both groups are in list order.
- A waiting fact brings its turnaround along, if that's listed and waiting. The turnaround takes a place like any other pick. If there's only one place, the fact starts alone, and once it's answered its turnaround is catching up. At a size of 2, that's also so when a review needs the other place.

For step 2, a run counts as a session if it had an answer or nothing was due, whatever the list and the size were then. Sessions from before drill had this rule don't count.

Only the picked facts are due in that session. A missed one is asked again, so there can be more questions than facts. `drill status` lists what's waiting and what the next session will pick, both in list order, and counts what's held over.

## What's proved

Here a fact is *due* if the session has taken it on, and it hasn't yet been answered right. So facts that are held over or left waiting aren't due. The rules about order go by the questions that were answered, and not one that the child stopped at. From one run to the next, all the rules rely on the saved boxes reading back the same, which is only tested.

These hold for the code that runs a session, whatever the list, the saved boxes and the answers:
- An answer moves its own fact as described above, and no other fact. A box is always from 1 to 5.
- A fact that was just missed is never the next question.
- Two facts of a family only come back to back when no third fact is due.
- Every listed fact in box 1 or 2 is due in every session, unless there's a session size and it's still waiting.
- Within a session, a due fact stays due until it's answered right, and the questions only run out when nothing is due but the fact that was just missed. The next session picks afresh, so with a session size it may leave out a review or a waiting fact that wasn't answered.
- A fact in box 3, 4 or 5 rests after an answer. It gets one session closer to the end of its rest with each session, and rests for at most 11. It can be asked early, but only if all that's due is the fact that was just missed.
- Once its rest is over, each session makes a fact one more overdue, listed or not, until it's answered. A fact stops waiting when it's answered, in no other way, and for good.
- Without a session size, every listed fact that isn't resting is picked.
- A session never picks more facts than the size, unless they're just those in boxes 1 and 2 and at most one review. It only picks fewer if all the others are resting.
- If there's any review, at least one is picked. None is picked while one that's longer overdue, or as long and in a lower box, is held over.
- Only listed facts are picked, and that goes for turnarounds too.
- A waiting fact that's picked comes with its turnaround, if that's listed and waiting. The only exception is one fact at most, in a session that's exactly at its size.
- Facts that are catching up are picked before any other waiting fact. They may still wait for room behind the reviews.
- If boxes 1 and 2 are empty, the first waiting fact in line is picked. With a size of 3 or more, so is its turnaround, if that's listed and waiting.
- Each session adds one to the count of sessions without new work, and only a fact's first answer clears it. Once it's 2 or more, the first waiting fact in line is picked just if the size leaves a place after boxes 1 and 2, and one review if there's any. With two such places, so is its turnaround, if that's listed and waiting.

These hold for the command that practices:
- A session gets every fact of the list that was read, that list's time limit, the boxes that were read, and the facts that are picked from that list and those boxes. A list is only accepted with two facts or more, and the boxes only start afresh if their file is missing.
- The question that's sent to be shown is the session's next one, and the answer is judged against that same fact.
- The number that's judged is the one on the typed line, with its sign. Its time is measured from before the question was first asked until after that line was read, by both the monotonic clock and the date, and the longer time counts.
- The child is only told how an answer went once a durable save of its boxes has succeeded. No save in a session puts back older boxes, and a session with nothing due is saved too.
- The progress is read once, and each save is made on the condition that the file still has the bytes that this session last read or saved. The library's check of that condition, and noticing that the folder was switched, are only tested.
- Short of an error, it only ends when the questions run out or the child gives no answer. Which keys stop it is only tested.

These hold for the command that edits:
- The list is only replaced by the text that came back from the editor, and only if the list's reader accepts it.
- The parent is only told "Saved" if the text that came back differs from what they were first given, and has been saved as the list. That they're told "Nothing was changed." otherwise is only tested.
- By the time the command ends by itself, each text that came back from the editor has been saved as the list or as a draft, or else is in the error's message. Printing that message is only tested.
- The text is saved before the parent is told how the edit went, or asked to edit it again, unless no save works. `kill -9` or a power cut just after the editor exits can still lose the edit.
- Going back to the editor starts from the parent's last text. A draft is only removed once the list has been saved, and only if it still holds the text that this edit put there.

Only practice saves the boxes, and only an edit saves the list or makes a folder that `--dir` names. That doesn't cover what the parent's editor itself does.

## What's only tested

- Which facts, time limit, session size and mistakes are read from the list's text, including the facts that a range gives.
- That reviews fill the room before waiting facts do, that list order settles ties between reviews and which further waiting facts start, and which fact starts alone when a family doesn't fit.
- Showing the question and reading the line, at a terminal or through a pipe, and all that's printed, including the verdict and the box that the child is told.
- That saved boxes read back the same, and last through kills, power cuts, a full disk and two commands at once. A simulated child plays run after run against a model of the spec, knowing only what's printed.
- The exact intervals in the table, that each session has a new order, and that time counts while the computer sleeps.
- That a session with no misses doesn't leave a family for the end, unless only two or three facts are due (see NOTES.md).
- Running the editor, that it opens on the current list, saying where a draft is and whether an edit whose save failed is in use, keeping an edit in a file through Ctrl-C or a closed window, and refusing an edit if the list changed meanwhile.
- The status command, the choice of folder, refusing one that's missing or can't be edited in, and that the advice for a new child runs in a shell.
- Telling which links lead out of the folder.
