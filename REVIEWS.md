# Reviews

## 2027-01-07, at cb4a88a

One small bug. Nothing was found wrong in the boxes, the order of questions, the picks or the saving.

### What was tried
- 9,000 sessions of the built program against a separate model, with misses, early stops, and lists and sizes that changed. Every question, move and status agreed. Also a year on both tables, at sizes from 2 to 20.
- At a terminal: typing ahead, pastes, editing keys, Ctrl-C, Ctrl-D, a paused program, a tiny or closed window, and pipes. Edits in vim and ed that were mended, abandoned or interrupted.
- Odd lists, answers and folder names; progress that was cut short, edited by hand or replaced in a session; links; one folder inside another; two commands at once; and status piped into practice.
- A million facts (status took 0.3 s), and a session of 10,000 answers (15 s).
- Not tried: a full disk, a power cut, or a sleeping computer.

### Bug
**The advice for starting a new child doesn't work if the folder's name has a space.**
- Input: `drill --dir "Mary Ann"`, when there's no such folder.
- Right answer: a command that starts the child there, such as `drill --dir 'Mary Ann' edit`. NOTES.md says that practice and status "say how to start a new child there".
- What it did: it printed `To start a new child there, run: drill --dir Mary Ann edit`. That command gives `drill: unknown command Ann (see --help)` and exit code 2. A name such as O'Neil is printed unquoted too. Nothing is lost.

### For the owner to decide
Each of these follows the tickets or NOTES.md, but could hurt a learner. The worst is first.

1. **One stubborn fact can stop new work for good.** A place is only kept for a waiting fact when boxes 1 and 2 are empty. Take `1..10 + 1..10` and `1..10 x 1..10`, with a child who misses one fact once in each session and gets all else right. At a size of 10, the child had met 109 of the 200 facts by session 94, and no more by session 500. At a size of 5, it stopped at 49. Status said "Held over: 0", and gave no warning. Should new work always get a place?
2. **A family is parted when only one place is left,** which is the open question in NOTES.md. With a size of 3 and `3 x 7, 7 x 3, 7 x 8, 8 x 7`, 7 × 8 starts alone. On both tables at a size of 2, with no misses, none of 84 families started together, though none was more than 2 sessions apart. At a size of 20, with 15% missed, 71 of 87 did, and the worst gap was 38 sessions.
3. **A fact that's "left for next time" may not be picked next time.** Take a size of 2 and `5 x 5, 7 x 8, 8 x 7`, with progress `{"cards":{"5 × 5":{"box":3,"sat_out":1}}}`. The child answers 8 × 7, stops at 7 × 8, and is told "1 fact left for next time". The next session picks 5 × 5 and 8 × 7, so the family is parted. The rules for picking ask for that, but NOTES.md also says "A due fact that isn't answered stays due", which only holds without a size. Should that line change, or should such a fact keep its place?
4. **At a size of 3, a family that starts together then comes in a block.** With `7 x 8, 8 x 7, 5 x 5, 6 x 6` and no misses, session 1 asked 7 × 8, 5 × 5, 8 × 7, and session 2 asked 5 × 5, 7 × 8, 8 × 7. NOTES.md names this case, but starting together makes it the usual one: 86 of 365 sessions on both tables had a block, against none at a size of 20.
5. **The fact that's asked ahead of a lone miss climbs without resting.** With `7 x 8, 3 + 4` and 7 × 8 always missed, 3 + 4 went from box 3 to box 5 in two sessions running. Should that extra question move a fact up?
6. **An edit can damage a comment that isn't UTF-8.** With `# Zoë` saved as Latin-1, an edit that said "Nothing was changed." replaced the ë with U+FFFD in facts.txt.

## 2027-01-07, second review, at 5ba5ea7

Three bugs, all in rare situations, though the first wipes a child's progress. This review looked where the one above didn't. The code is the same, so that one's bug and six cases still stand.

### What was tried
- About 600 runs of practice and edit, each with a full disk, an I/O error, `kill -9`, SIGINT or SIGHUP injected by strace at one file call. No answer that the child was told of was lost, and neither file was damaged. Only `kill -9` lost an edit.
- A folder that was renamed, swapped or linked elsewhere during a session, and progress that was removed or restored in one.
- The usual folder, with HOME and XDG_DATA_HOME unset, empty, relative or linked. About 30 forms of `--dir`, and about 20 ways to write the time limit.
- Editors that crash, or that empty, move or remove their file, or save it as UTF-16. Ctrl-Z in vim, an edit in the background, a dumb terminal, and output sent to `tee`, a file or a full device.
- A year of sessions at sizes 10 and 20, for a perfect child, one who's always slow on one fact, and one who stops halfway.
- Not tried: a real power cut, a sleeping computer, a change of date, or files that the user may not write.

### Bugs
**1. If the folder's link is switched during a session, one child's progress overwrites another's.**
- Input: `sam/facts.txt` has `2 + 5, 1 + 6`, and `ann/facts.txt` has `7 x 8, 4 x 14`, each with `time limit: 60`. Ann does two sessions, so both her facts are in box 3. Run `ln -s sam today` and `drill --dir today`. While its first question waits, run `ln -sfn ann today`, as a parent might for Ann's turn. Then answer 7 twice.
- Right answer: Sam's answers are saved in Sam's folder, or the session stops with an error. Either way Ann's boxes stay. README.md says that the folder may be a link, and rule 6 in NOTES.md says that an answer is kept once it's told.
- What it did: it said "Right! Up to box 2." twice and exited with 0, with no warning. `ann/progress.json` then held only Sam's cards, so all of Ann's progress was gone, and her status showed both facts in box 1. Sam's folder had no progress at all. The same happens with no link, if `mv sam sam-old; mv ann sam` is run during `drill --dir sam`.

**2. After a late disk error, the parent is told that an edit isn't in use when it is.**
- Input: a list of `time limit: 60` and `7 x 8, 3 + 4`, and an edit that adds `5 x 5`, with the last sync of the save failing. To get that, run the edit under `strace -f -e inject=fsync:error=EIO:when=4`. It was only seen with an injected fault.
- Right answer: a message that's true of the list, such as that the edit is in place but may not last a power cut.
- What it did: it printed "your edit isn't in use, and is kept in k/draft-1.txt" and exited with 1. But facts.txt had been replaced, and status listed 5 × 5. A parent who gives up on the change would believe that the old list still holds.

**3. A list can't be edited in a folder whose name isn't UTF-8.**
- Input: `drill --dir $'Zo\xeb' edit`, which is Zoë in Latin-1, with a working editor.
- Right answer: the editor opens, since practice and status work in that folder. Or else the name is refused in the parent's words.
- What it did: it made the folder, printed "Exec: a child can't be started: a value in env isn't valid UTF-8…" and "the editor failed, so nothing was changed", and never ran the editor. Nothing is lost.

### For the owner to decide
Each of these follows NOTES.md, but could hurt a user. The worst is first.

1. **One slow fact stops new work too, with no miss at all.** This widens case 1 above. On both tables at a size of 10, a child who was always right, but always slow on 1 + 1, had met 109 of the 200 facts by session 100, and no more by session 365. At a size of 20, the child met them all.
2. **A miss in box 1 or 2 costs nothing if the retry is right.** With `7 x 8, 3 + 4` and 7 × 8 in box 2, a miss printed "7 × 8 = 56". One question later, with that still on the screen, 56 put it back in box 2, and the next session took it to box 3. Should a retry move a fact up?
3. **Stopping beats the time limit.** With a limit of 1 second, a child looked at 7 × 8 for 3 seconds, typed q, ran drill again and typed 56. It went up to box 3. Should a question that was stopped at count as slow?
4. **Rests can be used up in one sitting.** Eleven runs straight after each other took all 14 starter facts to box 5. Seven of them only said "Nothing is due", and still counted. Should at most one session a day count towards a rest?
5. **Restoring progress while a session is open is silently undone.** A progress.json that was copied in while a question waited was overwritten by the next answer. One that was removed, to start afresh, came back. Should the session stop if that file has changed?
6. **`kill -9` just after the editor exits does lose the edit,** as NOTES.md warns. At 23 of the points tried, the parent's text was in no file of the folder, and at 9 more it was only in a hidden one. The moment is very short.
