# Notes

## Open questions about the spec
None.

## Rules that must always hold
1. A fact moves up, by one box, only when I answer it right and in time. A right but slow answer leaves it where it is, and a wrong one sends it to box 1. Every box is from 1 to 5.
2. The fact that I just got wrong is never my next question.
3. I never get two facts of one family in a row while any other fact is still due.
4. Nothing that my child has started is dropped while it's listed. Facts in boxes 1 and 2 come up every session, and those in the high boxes rest, but always come back. No review is picked while one that's longer overdue is held over.
5. A session never picks more facts than my size, unless they're just those in boxes 1 and 2 and at most one review.
6. A turnaround that isn't on my list is never picked. Each fact of a family waits until it has been answered itself, and an answer to one never moves the other.
7. After two sessions without new work, a waiting fact is picked if there's a place.
8. Once I've been told how an answer went, it's kept, whether I quit, the power fails or the list is edited.
9. A session never overwrites progress that it didn't read or save itself.
10. A mistake in my edit never replaces the working list, and never costs me what I typed. Even if I close the window just after my editor exits, my text is in the list or in a draft, so long as the disk works.
11. What I'm told about whether my edit is in use is true. I'm only told "Saved" when the text that came back from my editor differs from what I was first given, and is now the list.
12. Practice and status never make a folder that I named.

## Other rules that a user would notice

### Picking
- A fact grows overdue even while it's off the list or no size is set. In progress that was saved before there were session sizes, none is overdue yet.
- A session counts towards a stall whatever the list and the size were then. Sessions from before drill had that rule don't count.
- A waiting fact's first answer moves it as from box 1.
- A fact that's taken off the list has its old box if it's put back, and doesn't wait again.
- With a session size, a review or a waiting fact that was "left for next time" may not be among the next session's picks.

### The order of questions
- Both rules about order reach into the next session. So a list needs at least two facts, or one miss would leave nothing that may be asked.
- A session doesn't open with the family that the last one ended on, even to keep that family apart later. So if just 7 × 8, 8 × 7 and 3 + 4 are due, and the last question was from that family, 3 + 4 comes first and the family follows in a block, for as long as those three are all that's due.
- A missed fact goes to the back, and comes round until it's right. That retry moves it like any other answer.
- If only the fact that was just missed is left, the session ends, and the fact waits for the next one.
- If that fact is all that the next session picks, one resting fact is asked first, and counts as usual, so it can move up. It isn't one of the session's picks, so status doesn't show it, but the opening count and "left for next time" include it. It's the one with the least rest left, from another family if there is one. With a short list and one stubborn fact, a fact in a high box can so come up every session.
- A question that the child stops at gets a fresh clock in the next run, which may also open with its family.

### Answers
- The clock runs from when the question is shown until Enter, even while the computer sleeps. An answer exactly at the limit is in time. Setting the date back buys no time, and setting it forward during a question counts as time gone by.
- Input that isn't a whole number in plain digits, such as "1,000", is no answer. The question stays, and its clock keeps running. A number with a minus sign is an answer, so -56 is a miss for 7 × 8.
- Without a terminal, each question is printed as a line, and answers are read as lines.

### The list
- Facts use + or × (also typed x, X or *), with whole numbers of up to nine digits. A fact that's listed twice counts once, and keeps its first place.
- A range may have spaces around its dots, and the right number runs fastest. One that runs downward is a mistake. The limit on an entry counts facts that are listed already, and the whole list has no limit.
- The session size is written `session size: 20` or `session size: 20 facts`, anywhere and in any case. A second one is a mistake, as is a number that isn't in plain digits.
- A session uses the list as it was when the session began.

### Edits
- An edit is refused if it has mistakes, or if the list changed meanwhile. It's then kept as draft-N.txt beside the list, or printed in full if that can't be saved. At a terminal, the parent can go straight back to mend mistakes. Once the list is saved, that edit's drafts are removed, unless they've been changed since.
- If an edit's save fails but the list holds its text, the parent is told that it's in use, but may not last a power cut. If the disk fails and the list can't be read back either, they're told that it may or may not be in use. Either way it's also kept as a draft, or else printed, and the exit code is 1.
- An accepted edit that's exactly the text first put in the editor, even after going back to mend it, gets "Nothing was changed." and advice on editors that don't wait, with exit code 0. It's saved like any other, so the starter list becomes facts.txt if there was none.
- If the editor fails, or drill is told to stop while it's open, the list stays, and the parent is told which file holds what they saved. That draft is the editor's own file, tmp-…-draft.txt beside the list, and a request that comes at the very moment that the editor exits can leave it too. After the editor exits, Ctrl-C or another request to stop waits for the save, for up to 5 seconds or until a second Ctrl-C.
- An edit turns each byte that isn't UTF-8 into U+FFFD. That's a mistake in a fact, but in a comment it's saved without a word, even if the edit says that nothing was changed.

### Folders and failures
- For a missing `--dir`, practice and status give their advice on standard error, and exit with 1. Without `--dir`, any command makes the usual folder.
- That advice is quoted for a POSIX shell, unless the name is plain, as kids/sam and Zoë are. A name that begins with a dash is given as `--dir=-x`, and a character that's unsafe to print is spelled with printf.
- An edit is refused in one line, with exit code 1 and nothing made, for the odd names in README.md, or if the folder is missing and is a link to nothing, is below a file, or may not be made there. If such a folder is missing, practice and status give the reason in place of the advice. They do work in an existing folder whose name isn't UTF-8.
- A link that leads out of the folder is refused when a command is about to read or save that file, with exit code 1. An edit doesn't need progress.json, and is kept as a draft if the list became such a link meanwhile.
- Links outside the folder can't be looked at. So a link is tried if it ends like a file that's in the folder, and has a full path or the folder's name in it. If that one does lead out, it gets a line about the program's limits before the refusal. A link that only comes back through another name for the folder is refused until its file exists.
- A second session in the same folder is refused.
- A session stops if its folder is switched, even for one with the same progress. One with nothing due gives the same message, though it has no answer.
- A bad list, damaged progress or a failed save stops the command with exit code 1, and a bad command line with 2. Damaged progress is never overwritten.
