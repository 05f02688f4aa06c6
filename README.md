# drill

Drill is arithmetic practice at the terminal, for a child who is learning addition and multiplication facts. A parent writes the list of facts, and the child types the answers. Facts that the child finds hard come up often, and those that they know come up rarely.

Each fact sits in one of five Leitner boxes. A right answer within the time limit moves it up a box, a right but slow one leaves it where it is, and a wrong one sends it to box 1. In the higher boxes, a fact *rests* for some sessions after each answer. Drill counts sessions, and not days.

| Box | 1 | 2 | 3 | 4 | 5 |
|-|-|-|-|-|-|
| Comes up | every session | every session | every 3rd | every 6th | every 12th |

A missed fact is asked again, but never as the very next question. The same two numbers with the same sign, such as 7 × 8 and 8 × 7, are a *family*, and drill asks other facts between them when it can.

## A first session

Build the program from the top of this project, and put it on your PATH:

    stet build -o tmp/drill
    export PATH="$PWD/tmp:$PATH"

**Start a child.** This makes a folder named sam in the one that you're in, and opens a starter list in your editor. If neither VISUAL nor EDITOR names your editor, first run a line such as `export EDITOR=nano`.

    drill --dir sam edit

Replace the starter list with this one, then save it and close the editor:

    time limit: 10 seconds
    session size: 3
    7 x 8, 8 x 7    # a family, so these are asked apart
    3 + 4
    2 x 5..6        # a table: 2 × 5 and 2 × 6

Drill replies:

    Saved 5 facts, with a time limit of 10s and a session size of 3.

**Practice.** Sam types each answer and presses Enter. Here he types 56, 8, 56 and 7.

    $ drill --dir sam
    3 facts to practice. Try to answer each within 10s. Type q to stop.
    7 × 8 = 56
    Right! Up to box 2.
    3 + 4 = 8
    Not quite: 3 + 4 = 7. It stays in box 1.
    8 × 7 = 56
    Right! Up to box 2.
    3 + 4 = 7
    Right! Up to box 2.
    3 right and fast, 0 right but slow, 1 missed. All done!

Questions come in a random order, so you may get 8 × 7 first and 7 × 8 third. The rest will be as shown, if each answer comes within 10 seconds. Every answer is saved at once, so a child can stop at any question with q, Ctrl-C or Ctrl-D.

**See how it's going.** Status shows which box each fact is in, and what the next session holds.

    $ drill --dir sam status
    Box 1 (every session): empty
    Box 2 (every session): 7 × 8, 8 × 7, 3 + 4
    Box 3 (every 3 sessions): empty
    Box 4 (every 6 sessions): empty
    Box 5 (every 12 sessions): empty
    Waiting to start: 2 × 5, 2 × 6
    Next session: 7 × 8, 8 × 7, 3 + 4
    Due next session: 3 of 5. Held over: 0. Time limit: 10s. Session size: 3.

## Everyday use

**The list** needs a time limit and at least two facts, and may have a session size from 2 to 1000. Facts go on their own lines or between commas, and `#` begins a comment. Either number may be a range, which includes its ends, so `1..10 x 1..10` is ten tables. One entry can give up to 10,000 facts. Until you save a list, a starter list of 14 facts is used, with a session size of 20.

**Your editor** has to wait until you close the file, so use `code --wait` and not plain `code`, which gets "Nothing was changed." It should save as UTF-8. If your edit has mistakes, drill names them, leaves the old list in use, and keeps your text in a draft.

**Each child** has a folder of their own. The list is facts.txt, which you can also edit directly, and the boxes are in progress.json. Practice and status refuse a `--dir` that doesn't exist, and give you the command that would start a child there.

With just one child, you can leave out `--dir`. The folder is then ~/.local/share/drill, unless $XDG_DATA_HOME or else $LOCALAPPDATA is set, in which case it's the folder drill there.

## Which facts a session asks

A session picks its facts as it begins. A fact is *due* from when the session takes it on until it's answered right. A missed fact is asked again, so there can be more questions than picks. The next session picks afresh. A run counts as a session if it had an answer, or if nothing was due.

Without a session size, a session picks every fact that isn't resting, and new facts start in box 1. With a size, you can list the year's work at once. A fact that has never been answered is then *waiting*, and each session picks in four steps:

1. It picks every fact in box 1 or 2, even beyond the size.
2. If there's none, or if new work has *stalled*, it picks the first waiting fact in line. New work has stalled if the last two sessions had no fact's first answer. This pick only takes a place that the size leaves after step 1, and after one review if there's any. With no such place, the fact waits.
3. It picks *reviews*, which are facts in boxes 3 to 5 whose rest is over. It takes as many as fit, but always one if there's any. A review is *overdue* by the sessions since its rest ended. The longest overdue goes first, then the lower box, then list order. The others are *held over*: they keep their boxes, and come up later than the table says.
4. It fills any room that's left with the next waiting facts in line.

A fact's *turnaround* is the other fact of its family, as 7 × 3 is for 3 × 7. A double such as 6 × 6 has none. Turnarounds matter in steps 2 and 4:

- Waiting facts whose turnaround has ever been answered, even if it has left the list, are *catching up*, and are first in line. The others follow, and both groups are in list order.
- A waiting fact brings its turnaround along, if that's listed and waiting. The turnaround takes a place like any other pick. If there's only one place, the fact starts alone, and once it's answered its turnaround is catching up. At a size of 2, that's also so when a review needs the other place.

Status lists what's waiting and what the next session will pick, both in list order, and counts what's held over.

## Rare limits

- **A size of 2.** One stubborn fact and one review fill such a session, so new work waits for a session with no review.
- **Links.** A child's folder may be a symbolic link, and either file may be a link to another file inside it. A link that leads out of the folder is refused, so to give two children the same list, copy it.
- **Changing the progress during a session.** If you restore, remove or damage progress.json, or switch or rename its folder, the session leaves the file alone. It stops at the next answer, says that the answer wasn't saved, and exits with 1. A file with the very same bytes in the same folder counts as unchanged. The check comes an instant before the file is replaced, so a change by another program in that instant can still be lost.
- **Switching the folder's link during an edit.** If you do that while the editor is open, the edit fails with "no such file or folder", and neither list changes. Your text is left in tmp-…-draft.txt in the first folder, though the message names that file by the link.
- **A crash during an edit.** In the moment between the editor's exit and the save, an edit can be lost to `kill -9`, a power cut, or a failing disk with nowhere to print.
- **Odd folder names.** A list can't be edited in a folder whose name isn't UTF-8. Nor can a new folder's name go back by `..` if the folder that should hold it is missing too, as in missing/../sam or sam/../new/ann. Drill refuses such an edit, and never advises it.
- **Advice that can fail.** Drill doesn't look above the folder that would hold a new one. If that's missing too, it advises an edit that can still fail, as for kids/sam when kids is a link to nothing, or is in a folder that you may not write.

NOTES.md has the smaller rules.

## What's proved

Stet's prover checks the rules below for every list, all saved boxes and any answers. To run the proofs and then the tests:

    stet prove --thorough
    stet test --thorough --scripts

From one run to the next, all these rules rely on the saved boxes reading back the same, which is only tested.

**Boxes and rests**
- An answer moves its own fact as described at the top, and no other fact. A box is always from 1 to 5.
- A fact in box 3, 4 or 5 rests after an answer, for at most 11 sessions, and each session takes one off its rest. A resting fact is only asked if all that was picked is the fact that was just missed.
- Once its rest is over, each session makes a fact one more overdue, listed or not, until it's answered.
- A fact stops waiting when it's answered, in no other way, and for good.

**The order of questions.** These rules go by the questions that were answered, and not one that the child stopped at.
- A fact that was just missed is never the next question.
- Two facts of a family only come back to back when no third fact is due.
- Within a session, a fact stays due until it's answered right. The questions only run out when nothing is due but the fact that was just missed.

**What a session picks**
- It only picks listed facts, and that goes for turnarounds too.
- Without a session size, it picks every listed fact that isn't resting.
- With a size, it picks every listed fact in box 1 or 2 that has ever been answered.
- It never picks more facts than the size, unless they're just those in boxes 1 and 2 and at most one review. It only picks fewer if all the others are resting.
- If there's any review, it picks at least one. It picks none while one that's longer overdue, or as long and in a lower box, is held over.

**New work, with a session size**
- A waiting fact that's picked comes with its turnaround, if that's listed and waiting. At most one fact starts alone, and only in a session that's exactly at its size.
- Facts that are catching up are picked before any other waiting fact. They may still wait for room behind the reviews.
- If boxes 1 and 2 are empty, the first waiting fact in line is picked. With a size of 3 or more, so is its turnaround, if that's listed and waiting.
- Every session counts towards a stall, and only a fact's first answer clears the count.
- Once new work has stalled, the first waiting fact in line is picked exactly when the size leaves a place after boxes 1 and 2, and one review if there's any. With two such places, so is its turnaround, if that's listed and waiting.

**Practice**
- A session runs on the list and the boxes that were read: the list's facts, its time limit, and the picks that follow from those. The boxes only start afresh if their file is missing.
- A list is only accepted with two facts or more, and is never refused without a reason.
- The question that's sent to be shown is the session's next one, and the answer is judged against that same fact.
- The number that's judged is the one on the typed line, with its sign.
- An answer is timed from before the question was first asked until after its line was read. Both a steady clock and the date are used, and the longer time counts.
- The child is only told how an answer went once it has been safely saved. No save in a session puts back older boxes, and a session with nothing due is saved too.
- The progress is read once. Each save is made on the condition that the file still has the bytes that this session last read or saved.
- Short of an error, practice only ends when the questions run out or the child gives no answer.

**Editing**
- The list is only replaced by the text that came back from the editor, and only if drill can read that as a list.
- The parent is only told "Saved" if that text differs from what they were first given, and has been saved as the list.
- If the command ends by itself, each text that came back from the editor has been saved as the list or as a draft, or else is in the error's message.
- The text is saved before the parent is told how the edit went, or asked to edit it again, unless no save works.
- Going back to the editor starts from the parent's last text.
- A draft is only removed once the list has been saved, and only on the condition that it still holds the text that this edit put there.

**Files.** Only practice saves the boxes, and only an edit saves the list or makes a folder that `--dir` names. That doesn't cover what the parent's editor itself does.

## What's only tested

These are checked by tests, which try many cases but not all. In some, a simulated child plays run after run against a separate model of the rules, knowing only what's printed.

- **Reading the list.** The right facts, time limit, session size and mistakes are read from its text, including the facts that a range gives.
- **The finer points of picking.** Reviews fill the room before waiting facts do. List order settles ties between reviews, which further waiting facts start, and which fact starts alone when a family doesn't fit.
- **Timing and order.** The rests are exactly those in the table, time counts while the computer sleeps, and each session has a new order. A session with no misses doesn't leave a family for the end, unless only two or three facts are due (see NOTES.md).
- **The terminal.** Questions are shown and lines are read properly, at a terminal or through a pipe, and the right keys stop a session. All that's printed is right, including each verdict and box, status, "Nothing was changed." and the error messages.
- **Saving.** Saved boxes read back the same, and last through kills, power cuts, a full disk and two commands at once. A save notices that its file has changed, or that the folder was switched.
- **The editor.** It runs, and opens on the current list. An edit is refused if the list changed meanwhile, and is kept in a file through Ctrl-C or a closed window. The parent is told where a draft is, and whether an edit whose save failed is in use.
- **Folders and links.** The right folder is chosen. One that's missing or can't be edited in is refused, and so is a link that leads out of it. The advice for a new child runs in a shell.

A module's tests are beside it in src/, and those that run the whole program share the helpers in src/scenes.tests. The scripts in test/ run the built program. The spec functions and src/model.tests say the rules a second way on purpose, so keep them separate from the code that they check.
