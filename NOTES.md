# Notes

## Open questions about the spec
- **Does "the very next question" reach into the next session?** Taken as yes, for both rules about order. So a list needs at least two facts, or one miss would leave nothing that may be asked.
- **Which boxes are low, and how rare is "rarely"?** Boxes 1 and 2 come up every session, box 3 every 3rd, box 4 every 6th and box 5 every 12th. Sessions are counted, and days aren't.
- **What is a family?** The same two numbers with the same sign, in either order. The parent doesn't have to mark them.

## Rules that must always hold
1. A fact moves up, by one box, only when I answer it right and in time. A right but slow answer leaves it where it is, and a wrong one sends it to box 1.
2. Every fact is in a box from 1 to 5.
3. The fact that I just got wrong is never my next question.
4. I never get two facts of one family in a row while any other fact is still due.
5. Facts in the low boxes come up every session, and those in the high boxes rest, but always come back.
6. Once I've been told how an answer went, it's kept, whether I quit, the power fails or the list is edited.
7. A mistake in my edit never replaces the working list, and never costs me what I typed.

## Other rules that a user would notice
- A session asks all the due facts, in a new random order. A missed fact goes to the back, and comes round until it's right. That retry moves it like any other answer.
- If only the fact that was just missed is left, the session ends, and the fact waits for the next one.
- If that fact is all that's due in the next session, one resting fact is asked first, and counts as usual. It's the one that's due soonest, from another family if there is one.
- A run counts as a session once it has an answer, or if nothing is due. A due fact that isn't answered stays due.
- The rules about order go by the questions that were answered. One that the child stops at doesn't count.
- The clock runs from when the question is shown until Enter, even while the computer sleeps. An answer exactly at the limit is in time. Setting the date back buys no time, and setting it forward during a question counts as time gone by.
- Input that isn't a whole number is no answer. The question stays, and its clock keeps running. A number with a minus sign is an answer, so -56 is a miss for 7 × 8.
- Without a terminal, each question is printed as a line, and answers are read as lines.
- Facts use + or × (also typed x, X or *), with whole numbers of up to nine digits. A fact that's listed twice counts once. Listing 7 × 8 doesn't add 8 × 7.
- A new fact starts in box 1. One that's taken off the list has its old box if it's put back.
- An edit is refused if it has mistakes, or if the list changed meanwhile. It's then kept as draft-N.txt beside the list, or printed in full if that can't be saved. At a terminal, the parent can go straight back to mend mistakes.
- A session uses the list as it was when the session began. A second session in the same folder is refused.
- A bad list, damaged progress or a failed save stops the command with exit code 1, and a bad command line with 2. Damaged progress is never overwritten.
