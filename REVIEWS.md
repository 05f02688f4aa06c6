# Reviews

## 2027-01-07, at cb4a88a

One small bug. Nothing was found wrong in the boxes, the order of questions, the picks or the saving.

### What was tried
- 9,000 sessions of the built program against a separate model, with misses, early stops, and lists and sizes that changed. Every question, move and status agreed. Also a year on both tables, at sizes from 2 to 20.
- At a terminal: typing ahead, pastes, editing keys, Ctrl-C, Ctrl-D, a paused program, a tiny or closed window, and pipes. Edits in vim and ed that were mended, abandoned or interrupted.
- Odd lists, answers and folder names; progress that was cut short, edited by hand or replaced in a session; links; one folder inside another; two commands at once; and status piped into practice.
- A million facts (status took 0.3 s), and a session of 10,000 answers (15 s).
- Not tried: a full disk, a power cut, or a sleeping computer.

### Bug
**The advice for starting a new child doesn't work if the folder's name has a space.**
- Input: `drill --dir "Mary Ann"`, when there's no such folder.
- Right answer: a command that starts the child there, such as `drill --dir 'Mary Ann' edit`. NOTES.md says that practice and status "say how to start a new child there".
- What it did: it printed `To start a new child there, run: drill --dir Mary Ann edit`. That command gives `drill: unknown command Ann (see --help)` and exit code 2. A name such as O'Neil is printed unquoted too. Nothing is lost.

### For the owner to decide
Each of these follows the tickets or NOTES.md, but could hurt a learner. The worst is first.

1. **One stubborn fact can stop new work for good.** A place is only kept for a waiting fact when boxes 1 and 2 are empty. Take `1..10 + 1..10` and `1..10 x 1..10`, with a child who misses one fact once in each session and gets all else right. At a size of 10, the child had met 109 of the 200 facts by session 94, and no more by session 500. At a size of 5, it stopped at 49. Status said "Held over: 0", and gave no warning. Should new work always get a place?
2. **A family is parted when only one place is left,** which is the open question in NOTES.md. With a size of 3 and `3 x 7, 7 x 3, 7 x 8, 8 x 7`, 7 × 8 starts alone. On both tables at a size of 2, with no misses, none of 84 families started together, though none was more than 2 sessions apart. At a size of 20, with 15% missed, 71 of 87 did, and the worst gap was 38 sessions.
3. **A fact that's "left for next time" may not be picked next time.** Take a size of 2 and `5 x 5, 7 x 8, 8 x 7`, with progress `{"cards":{"5 × 5":{"box":3,"sat_out":1}}}`. The child answers 8 × 7, stops at 7 × 8, and is told "1 fact left for next time". The next session picks 5 × 5 and 8 × 7, so the family is parted. The rules for picking ask for that, but NOTES.md also says "A due fact that isn't answered stays due", which only holds without a size. Should that line change, or should such a fact keep its place?
4. **At a size of 3, a family that starts together then comes in a block.** With `7 x 8, 8 x 7, 5 x 5, 6 x 6` and no misses, session 1 asked 7 × 8, 5 × 5, 8 × 7, and session 2 asked 5 × 5, 7 × 8, 8 × 7. NOTES.md names this case, but starting together makes it the usual one: 86 of 365 sessions on both tables had a block, against none at a size of 20.
5. **The fact that's asked ahead of a lone miss climbs without resting.** With `7 x 8, 3 + 4` and 7 × 8 always missed, 3 + 4 went from box 3 to box 5 in two sessions running. Should that extra question move a fact up?
6. **An edit can damage a comment that isn't UTF-8.** With `# Zoë` saved as Latin-1, an edit that said "Nothing was changed." replaced the ë with U+FFFD in facts.txt.
