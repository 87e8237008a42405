# Reviews

## 2027-01-09, at 65254f8
**One bug found.** I read the code again, and tried in the built program what the review below
didn't:

- A disk that's full, failing, slow or hung, by making its system calls fail or wait with strace.
- The record through rustdoc's CommonMark reader. All 8,000 items, with random marks in their names,
  titles and notes, came out as typed and rightly nested.
- 180,000 random keys, clicks, pastes and resizes, over 72 runs. None panicked, every save could be
  read, and every record's times added up.
- The mouse in both lists and in a box, Alt keys, rare Chinese characters, deep threads at 80 by 24,
  and a terminal that stops taking output.
- Linked files, a link to the folder that's changed while it's open, one meeting inside another, odd
  folder names, and a record given as the roster and the agenda.

I didn't pull out a real drive, or put the computer to sleep.

### Bug: a drive that drops out during a save can come back and never be saved to again
**Input.** Start a new meeting in a folder that doesn't exist yet, with Ann, Bo, Cy and Di in
people.txt, and Buses and Parks in agenda.txt:

    strace -f -o /dev/null -e trace=fsync -e inject=fsync:error=EIO:when=10 \
      tmp/main forum --people people.txt --agenda agenda.txt

That fails one call, which is the sync of the folder just after the third second's meeting.json has
been put in place. (strace counts each thread's calls, so another machine may need another number.)

1. Add points for Ann and Bo, and press Space.
2. As soon as the screen says "Not saved", run `mv forum away`. That's the drive going.
3. After 2 seconds run `cp -a away back && mv back forum`. That's the drive coming back as it was.
4. Press Space, let Bo speak for 20 seconds, press `q`, and open the meeting again.

**Right answer.** Saving starts again, and Bo has 0:20. The folder holds just what this run last
wrote there, and NOTES.md says that saves fail only until its name leads to a folder "with the
meeting as it was last saved". Saving does start again with `when=11`, `12` or `13`, which fail the
other three syncs of a save.

**What it did.** It said "Not saved: a different meeting is in that folder now" until the end,
though the disk was well and there was no other meeting. At `q` it printed the record and exited
with 1. Opened again, the meeting was back at 0:03, and had Bo as still unheard, with his hand up.
So all that happened after the drive came back was lost, but for the printed record. The moment is
short on a fast disk, but this was one of the four syncs that a slow one waits for.

### For the owner to decide
None of these breaks a written rule, but each could hurt someone.

1. **A turn that's given to the wrong name can't be put right.** Chih-ming is on the roster. Type
   "Chihming" for his hand, press Enter, and call it. The record has a new person who spoke, and
   "Chih-ming: didn't ask to speak" under "Still unheard". Renaming one to the other is refused, and
   no key removes a person or changes whose turn it was. Undo takes his seconds away too. Typing a
   newcomer's "Ann" and Enter likewise gives her hand to Joanne, if Joanne is on the roster.
2. **Alt-Backspace in a box turns the rest of the typing into commands.** While Ann speaks, type a
   note, press Alt-Backspace to delete a word, and type "is". The box closes, the hand isn't added,
   and `s` ends Ann's turn. Alt-B and Alt-D close the box too.
3. **A moment on the floor can count as being heard.** Four people have hands up. Press Space four
   times and then `s`, each under half a second apart. Two of them got 0:01 and left "Still
   unheard", and all four lost their hands. So someone who has stepped out counts as heard, unless
   the facilitator undoes the call. Should being heard take more than one second?
4. **A meeting that's opened without its roster can't be given one.** Run `tmp/main forum`, see that
   it's empty, quit, and run it with `--people`. It "keeps its own people", who are nobody, and
   doesn't say to choose another folder.
5. **Deep in a thread, the outline has little room for names.** At 80 by 24 and nine levels down,
   Chen Chih-wei and Chen Chih-ming both read "Chen…" while their topic isn't active, and a hand
   marked [parked] shows no name at all.
6. **A record.md that's a link out of the folder is never saved.** The screen says "access is
   denied" throughout. A meeting.json that's such a link is refused, with advice on editing
   package.stet. README.md mentions neither. A link to the whole folder works.

## 2027-01-09, at 59c15fb
**No bug found.** I read all of the code, and worked the built program in a real terminal:

- `A` twice, undone and redone, from the list of people, while carrying a thread, after a merge, at
  the limit, and with 300 people and 3,000 hands, where it took about 10 ms.
- Warnings with 28 long names and with 118 short ones, and screens from 1 by 1 to 200 by 60.
- Pasting inside and outside a box, markup, emoji, full-width digits and a note of 5,000 characters.
- Rosters in Big5 and UTF-16, from a pipe, and with 5,000 names, which opened in under 3 seconds.
- A kill, three other signals, a closed terminal, Ctrl-Z, a second copy through a link, a folder
  that's renamed or removed while it's open, and a meeting.json that's cut short or another
  program's.

I didn't try a disk that's really slow or full, or render the record with a CommonMark library.

### For the owner to decide
Each of these follows NOTES.md or README.md, or a fair reading of them, but could hurt someone. The
cases start with Ann, Bo, Cy and Di, the topics Buses and Parks, and the limit of 3.

1. **Answering costs the person asked their place in line.** Ann is first in line with another
   point, ahead of Cy and Di. Bo asks her to clarify, and she answers for one second with `A`. She's
   now behind both, and her count and the wait that the score uses are back to 0. Should an answer
   that someone else asked for leave her place alone?
2. **One waiting hand is enough to stop `A` at the second question.** Ann speaks, and Cy raises a
   point. Bo asks and Ann answers, and Bo asks again. That's three passes for Cy, so `A` now warns,
   and Ann's seconds are Bo's until `y`. This is the open question in NOTES.md, and it doesn't take
   a long line or a low limit.
3. **After a merge, `A` can call someone who wasn't asked.** Cy and Ann each make a point, and Bo
   asks Ann to clarify. Merge Ann's thread into Cy's, and press `A`. Cy gets the floor, and the
   record has Bo's question under Cy's point. Should a clarification stay under what it asked about?
4. **Undo and then quitting loses a turn for good.** Bo asks for 2 seconds, and Ann answers for 3.
   Press `u` and `q`, and open the meeting again. Bo has all 5 seconds, and `U` has nothing to redo.
5. **First-timers can be left behind with no warning.** Cy has a hand up on Buses, which is active.
   Press `o` on Buses and then on Parks, or `k` on Buses and then `n`. Parks becomes active, and
   nothing names Cy.
6. **A reply to something that was never said can be proposed first.** Bo has waited 1:30 with a
   reply to Ann's waiting point, and Cy has just raised a point. Lower Ann's hand, and Bo is
   proposed. README.md takes 10:00 off if "what it answers hasn't been said yet", which would put Cy
   first, but the program does that only while Ann's hand is up. Which is meant?
7. **Edits in the meeting's folder are replaced without a word.** Minutes added to record.md are
   gone a second after the meeting is opened again. So is a backup of meeting.json that's copied in
   while it's open.
8. **While the program is held up, the wrong speaker is timed.** I stopped the process for 4 seconds
   in place of a hung disk, and pressed `A` meanwhile. Those seconds went to Bo, who had asked.
9. **A long warning hides its last names, and the line that says to press `y`.** At 80 by 24 that
   happened with 28 names such as "Huang Ya-ting (Student Union)". Page Down and the wheel scroll
   it, but the arrows don't, and only a scroll bar hints that there's more.
