# Notes

## Open questions about the spec
- **Does "the very next question" reach into the next session?** Taken as yes, for both rules about order. So a list needs at least two facts, or one miss would leave nothing that may be asked.
- **Which boxes are low, and how rare is "rarely"?** Boxes 1 and 2 come up every session, box 3 every 3rd, box 4 every 6th and box 5 every 12th. Sessions are counted, and days aren't.
- **What is a family?** The same two numbers with the same sign, in either order. The parent doesn't have to mark them.

## Rules that must always hold
1. A fact moves up, by one box, only when I answer it right and in time. A right but slow answer leaves it where it is, and a wrong one sends it to box 1.
2. Every fact is in a box from 1 to 5.
3. The fact that I just got wrong is never my next question.
4. I never get two facts of one family in a row while any other fact is still due.
5. Facts in the low boxes come up every session, and those in the high boxes rest, but always come back.
6. Once I've been told how an answer went, it's kept, whether I quit, the power fails or the list is edited.
7. A mistake in my edit never replaces the working list, and never costs me what I typed.
