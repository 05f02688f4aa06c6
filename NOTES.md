# Notes

## Open questions about the spec
None.

## Rules that must always hold
1. A fact moves up, by one box, only when I answer it right and in time. A right but slow answer leaves it where it is, and a wrong one sends it to box 1.
2. Every fact is in a box from 1 to 5.
3. The fact that I just got wrong is never my next question.
4. I never get two facts of one family in a row while any other fact is still due. With a session size, only the facts that the session picked are due.
5. Facts in the low boxes come up every session, and those in the high boxes rest, but always come back. With a session size, a fact that I've never answered is waiting, and the rules about boxes don't cover it yet.
6. Once I've been told how an answer went, it's kept, whether I quit, the power fails or the list is edited.
7. A mistake in my edit never replaces the working list, and never costs me what I typed.
8. I'm only told "Saved" when the text that came back from my editor differs from what I was first given, and is now the list.
9. Practice and status never make a folder that I named.
10. If I close the window just after my editor exits, and the disk works, what I typed is in the list or in a draft.
11. A session never picks more facts than my size, unless they're just those in boxes 1 and 2 and at most one review.
12. Pacing drops nothing that my child has started: boxes 1 and 2 come up every session, and no review is picked while one that's longer overdue is held over.
13. A turnaround that isn't on my list is never picked.
14. Each fact of a family waits until it has been answered itself, and an answer to one never moves the other.
15. A session never overwrites progress that it didn't read or save itself.
16. After two sessions without new work, a waiting fact is picked if there's a place.
17. What I'm told about whether my edit is in use is true.

## Other rules that a user would notice
- Boxes 1 and 2 come up every session, box 3 every 3rd, box 4 every 6th and box 5 every 12th. Sessions are counted, and days aren't. With a session size, a review can come later than that.
- With a session size, a session picks once, as it begins: all of boxes 1 and 2; if those are empty, or the last two counted sessions had no fact's first answer, the first waiting fact in line, with its turnaround, in the places that boxes 1 and 2 and one review leave; as many reviews as fit, but at least one if there's any; and the next waiting facts in line, for the room that's left. Only the picks are due, and retries take no room.
- Waiting facts whose turnaround has ever been answered, listed or not, are catching up, and are first in line. The others follow, and both groups are in list order. Status shows what's waiting and what's picked in list order all the same.
- A waiting fact that's picked brings its turnaround, if that's listed and waiting and there's a place for it. A double such as 6 × 6 has none.
- A review is a fact in box 3, 4 or 5 whose rest is over. The longest overdue is picked first, then the lower box, then list order. One that isn't picked is held over, and keeps its box.
- A fact is overdue by the sessions counted since its rest ended, even while it was off the list or no size was set. In progress that was saved before there were session sizes, none is overdue yet.
- A waiting fact's first answer moves it as from box 1, and it never waits again, even if it leaves the list and returns. One that's shown but not answered is still waiting.
- A family is the same two numbers with the same sign, in either order. The parent doesn't mark them.
- Both rules about order reach into the next session. So a list needs at least two facts, or one miss would leave nothing that may be asked.
- A session doesn't open with the family that the last one ended on, even to keep that family apart later. So if just 7 × 8, 8 × 7 and 3 + 4 are due, and the last question was from that family, 3 + 4 comes first and the family follows in a block, for as long as those three are all that's due.
- A session asks all the due facts, in a new random order. A missed fact goes to the back, and comes round until it's right. That retry moves it like any other answer.
- If only the fact that was just missed is left, the session ends, and the fact waits for the next one.
- If that fact is all that's due in the next session, one resting fact is asked first, and counts as usual, so it can move up. It isn't one of the session's picks, so status doesn't show it, but the opening count and "left for next time" include it. It's the one that's due soonest, from another family if there is one. With a short list and one stubborn fact, a fact in a high box can so come up every session.
- A run counts as a session once it has an answer, or if nothing is due. Without a session size, a due fact that isn't answered stays due. With one, the next session picks afresh, so a review or a waiting fact that wasn't answered may be left out.
- The rules about order go by the questions that were answered. One that the child stops at doesn't count, and gets a fresh clock in the next run, which may also open with its family.
- The clock runs from when the question is shown until Enter, even while the computer sleeps. An answer exactly at the limit is in time. Setting the date back buys no time, and setting it forward during a question counts as time gone by.
- Input that isn't a whole number in plain digits, such as "1,000", is no answer. The question stays, and its clock keeps running. A number with a minus sign is an answer, so -56 is a miss for 7 × 8.
- Without a terminal, each question is printed as a line, and answers are read as lines.
- Facts use + or × (also typed x, X or *), with whole numbers of up to nine digits. A fact that's listed twice counts once, and keeps its first place. Listing 7 × 8 doesn't add 8 × 7.
- Either number may be a range that includes its ends, with or without spaces around the dots. The right number runs fastest. A range that runs downward is a mistake, as is an entry that gives more than 10,000 facts, even if some are listed already. The whole list has no limit.
- The list may have one line `session size: 20` or `session size: 20 facts`, anywhere and in any case. A second one is a mistake, as is anything but plain digits for a number from 2 to 1000.
- Without a session size, a new fact starts in box 1. One that's taken off the list has its old box if it's put back.
- An edit is refused if it has mistakes, or if the list changed meanwhile. It's then kept as draft-N.txt beside the list, or printed in full if that can't be saved. At a terminal, the parent can go straight back to mend mistakes. Once the list is saved, that edit's drafts are removed, unless they've been changed since.
- If an edit's save fails but the list holds its text, the parent is told that it's in use, but may not last a power cut. If the disk fails and the list can't be read back either, they're told that it may or may not be in use. Either way it's also kept as a draft, or else printed, and the exit code is 1.
- An accepted edit that's exactly the text first put in the editor, even after going back to mend it, gets "Nothing was changed." and advice on editors that don't wait, with exit code 0. It's saved like any other, so the starter list becomes facts.txt if there was none.
- If the editor fails, or drill is told to stop while it's open, the list stays, and the parent is told which file holds what they saved. That draft is the editor's own file, tmp-…-draft.txt beside the list, and a request that comes at the very moment that the editor exits can leave it too. After the editor exits, Ctrl-C or another request to stop waits for the save, for up to 5 seconds or until a second Ctrl-C.
- If the folder's link is switched while the editor is open, the edit fails with "no such file or folder", and neither list changes. Its text is left in tmp-…-draft.txt in the first folder, though the message names that file by the link.
- An edit can be lost to `kill -9`, a power cut, or a failing disk with nowhere to print, in the moment between the editor's exit and the save.
- An edit turns each byte that isn't UTF-8 into U+FFFD. That's a mistake in a fact, but in a comment it's saved without a word, even if the edit says that nothing was changed.
- If the folder that `--dir` names is missing, practice and status say how to start a new child there, on standard error, and exit with 1. A folder with no list gets the starter list, whose session size is 20. Without `--dir`, any command makes the usual folder.
- That advice is quoted for a POSIX shell, unless the name is plain, as kids/sam and Zoë are. A name that begins with a dash is given as `--dir=-x`, and a character that's unsafe to print is spelled with printf.
- An edit is refused in one line, with exit code 1 and nothing made, if the folder's name isn't UTF-8, though practice and status work in such a folder. It's also refused if the folder is missing and is a link to nothing, is below a file, or may not be made there, or if its name goes back by `..` and the folder that should hold it is missing too, as in missing/../sam or sam/../new/ann. For these, practice and status give the reason in place of the advice.
- If the folder that should hold a new one is missing too, drill can't look further up. It then advises the edit, which can still fail, as below a link to nothing or a folder that may not be written.
- A link that leads out of the folder is refused, with exit code 1, whenever a command is about to read or save that file. An edit doesn't need progress.json, and is kept as a draft if the list became such a link meanwhile.
- Links outside the folder can't be looked at. So a link is tried if it ends like a file that's in the folder, and has a full path or the folder's name in it. If that one does lead out, it gets a line about the program's limits before the refusal. A link that only comes back through another name for the folder is refused until its file exists.
- A session uses the list as it was when the session began. A second session in the same folder is refused.
- A session also stops, as for changed progress, if its folder's name comes to mean another folder or none, even one with the same progress. A session with nothing due gives the same message, though it has no answer.
- A bad list, damaged progress or a failed save stops the command with exit code 1, and a bad command line with 2. Damaged progress is never overwritten.
