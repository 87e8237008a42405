# Reviews

## 2027-01-09, at 59c15fb
**No bug found.** I read all of the code, and worked the built program in a real terminal:

- `A` twice, undone and redone, from the list of people, while carrying a thread, after a merge, at
  the limit, and with 300 people and 3,000 hands, where it took about 10 ms.
- Warnings with 28 long names and with 118 short ones, and screens from 1 by 1 to 200 by 60.
- Pasting inside and outside a box, markup, emoji, full-width digits and a note of 5,000 characters.
- Rosters in Big5 and UTF-16, from a pipe, and with 5,000 names, which opened in under 3 seconds.
- A kill, three other signals, a closed terminal, Ctrl-Z, a second copy through a link, a folder
  that's renamed or removed while it's open, and a meeting.json that's cut short or another
  program's.

I didn't try a disk that's really slow or full, or render the record with a CommonMark library.

### For the owner to decide
Each of these follows NOTES.md or README.md, or a fair reading of them, but could hurt someone. The
cases start with Ann, Bo, Cy and Di, the topics Buses and Parks, and the limit of 3.

1. **Answering costs the person asked their place in line.** Ann is first in line with another
   point, ahead of Cy and Di. Bo asks her to clarify, and she answers for one second with `A`. She's
   now behind both, and her count and the wait that the score uses are back to 0. Should an answer
   that someone else asked for leave her place alone?
2. **One waiting hand is enough to stop `A` at the second question.** Ann speaks, and Cy raises a
   point. Bo asks and Ann answers, and Bo asks again. That's three passes for Cy, so `A` now warns,
   and Ann's seconds are Bo's until `y`. This is the open question in NOTES.md, and it doesn't take
   a long line or a low limit.
3. **After a merge, `A` can call someone who wasn't asked.** Cy and Ann each make a point, and Bo
   asks Ann to clarify. Merge Ann's thread into Cy's, and press `A`. Cy gets the floor, and the
   record has Bo's question under Cy's point. Should a clarification stay under what it asked about?
4. **Undo and then quitting loses a turn for good.** Bo asks for 2 seconds, and Ann answers for 3.
   Press `u` and `q`, and open the meeting again. Bo has all 5 seconds, and `U` has nothing to redo.
5. **First-timers can be left behind with no warning.** Cy has a hand up on Buses, which is active.
   Press `o` on Buses and then on Parks, or `k` on Buses and then `n`. Parks becomes active, and
   nothing names Cy.
6. **A reply to something that was never said can be proposed first.** Bo has waited 1:30 with a
   reply to Ann's waiting point, and Cy has just raised a point. Lower Ann's hand, and Bo is
   proposed. README.md takes 10:00 off if "what it answers hasn't been said yet", which would put Cy
   first, but the program does that only while Ann's hand is up. Which is meant?
7. **Edits in the meeting's folder are replaced without a word.** Minutes added to record.md are
   gone a second after the meeting is opened again. So is a backup of meeting.json that's copied in
   while it's open.
8. **While the program is held up, the wrong speaker is timed.** I stopped the process for 4 seconds
   in place of a hung disk, and pressed `A` meanwhile. Those seconds went to Bo, who had asked.
9. **A long warning hides its last names, and the line that says to press `y`.** At 80 by 24 that
   happened with 28 names such as "Huang Ya-ting (Student Union)". Page Down and the wheel scroll
   it, but the arrows don't, and only a scroll bar hints that there's more.
