# Notes

## Rules that must always hold
1. Parking, bringing back, moving or merging a thread, or changing the active topic, never loses my
   hand, my waiting time, my place in line, my count of passes or anyone's speaking time.
2. The program never proposes passing me over more than the agreed number of times, even in a last
   round.
3. Every timed second belongs to exactly one speaker and one topic. For an answer, those are the
   person who gives it and the topic that the question is under.
4. While the active topic has an unparked hand up, the program proposes one of those hands. With no
   active topic, that goes for the unparked hands on every topic.
5. The facilitator is warned before passing me over beyond the limit, even if I'm already past it.
   The warning names everyone who would be wronged, and only `y` gives the floor.
6. The facilitator is warned before `n` or `o` leaves me behind for another topic, if I have an
   unparked hand on the active one and no timed second on it. The warning names all such
   first-timers in line order, and only `y` goes on.
7. Only a key for the floor, or undo or redo, starts or stops the timing of my turn, or ends it.
   Changing the active topic doesn't, and nor does running out of time, which never changes the
   active topic either.
8. `A` takes down no hand but the one that it calls, and never leaves a hand up that wasn't up
   before.
9. Merging never changes who is asked by a clarification, other than one that I picked up.
10. Undo takes back the whole of one action, such as all that `A` did, and nothing else.
11. Neither passing time, a change of speaker, undo nor redo moves my highlight from one person or
    topic to another while the first is still there. For a person, that lasts from when I enter
    their list until I return to the outline. The outline's highlight goes to a hand that's called.
12. What I type for a box never runs as a command because I pressed Alt.
13. The record names as unheard everyone who hasn't been heard, and nobody who has.
14. The record shows every name, title and note as it was typed, when it's rendered as CommonMark.
15. If the program stops, the meeting carries on from where it was saved.
16. No meeting is ever replaced by another that was opened under the same folder name. Once my own
    folder is back and the disk is well, my meeting is saved again.

## Other rules that a user would notice
These are the ones that neither SPEC.md nor README.md gives.

### The line and the timer
- Someone with several hands up has one place in line. After each of their turns, the wait that the
  score uses starts again. Each hand's own wait, in the outline, carries on.
- While the timer is on hold or nobody has the floor, no second is timed, but everyone's wait grows.
- No time passes while the program is closed, or while Ctrl-Z has suspended it. Ctrl-Z doesn't put
  the timer on hold.
- After an undo, the seconds since the action go to whoever would have had the floor, or aren't
  timed if nobody would.

### Answers
- The person asked is whoever's request the clarification is under now, even if that request is
  still waiting or was lowered.
- Any hand of theirs directly under the clarification can be the answer, whatever its kind, and even
  if it's parked. The earliest is the one that was raised first.
- If they have no hand up, they count as joining the back of the line. Their reply isn't added until
  any warning has been accepted.

### Moving, merging and parking
- Speaking time goes with its thread when that's moved or merged to another topic.
- A merge may leave one person with two hands under the same request. A clarification that stays
  where it was keeps all that's under it, whether it's waiting, finished or lowered.
- Merged topics keep both titles, and their allowances may add up to more than 999:59.
- A thread that's parked itself stays parked when it's moved. Otherwise, what's moved or merged is
  parked if its new place is. Threads that were parked inside it stay parked.
- The facilitator can give the floor to a parked hand.
- Parking and being active don't change each other. So a parked topic can be active, and then nobody
  is proposed.
- A hand is called parked, on the screen and in the record, only if its thread or topic is.

### The agenda
- While a hand or a turn is selected, `o` and `b` work on its topic, and leave the highlight on it.
- `n` doesn't come round to the top again. From the list of people, it moves the outline's highlight
  and leaves the facilitator in that list, as Space does.
- The speaker is a first-timer until their first timed second, if they have another hand on the
  active topic. So their name may drop out of an open warning, which stays open.
- A length's seconds are two digits. It may have spaces around it, leading zeros, and full-width
  digits or a full-width colon. In a box, spaces alone count as nothing.
- A new turn length applies at once to the turn that's under way.
- An agenda may repeat a title, as `t` may. Only `|` is a bar there, and a full-width `｜` is part of
  the title. An agenda with no topics leaves none active.
- In a roster or an agenda, CR, LF and CRLF each end one line, even when they're mixed. Blank lines
  are skipped, but count in a refusal's line number.

### Names and keys
- Two people can't have the same name. Case, invisible characters and forms such as full-width
  letters make no difference. A roster that repeats a name is refused.
- In the box that asks whose hand it is, digits alone always mean a person's number.
- That box lists the person with the typed name, then those whose names contain it, then those who
  are found from the start of a word once spaces and hyphens (`-`) are left out, and then someone
  new, unless the name is taken. Each group is in number order. Spaces and hyphens alone find nobody
  extra, and names that differ by one are still two people's.
- A terminal begins the codes of keys such as the arrows with what it sends for Alt-[ and
  Alt-Shift-O. So if another key is right behind one of those, the two are read as such a code.
  Esc with another Esc right behind it still cancels.

### The highlight
- If undo removes what's highlighted, in either list, the highlight goes to whoever has the floor or
  had it last. If nobody has had it, it goes to the top.
- Redoing a merge takes the highlight from either topic to the merged one, so redo never removes
  what's highlighted.
- While the facilitator works in the outline, the list of people follows nobody. Its highlight stays
  at the position where it was left. But if it has followed someone, and the front of the line is
  out of sight, returning to the outline takes it back to the top.
- While a person is highlighted in the list of people, Enter, `x`, `k` and `o` only say to press
  Tab.

### The folder and the record
- A meeting that was saved before there were agendas has no active topic and no lengths.
- If the last save fails, the record is printed and the exit code is 1.
- A kill or a power cut loses what happened since the last save, which is about a second. Each save
  is followed by a rest as long as it took, up to 5 seconds, so a slow disk is saved to less often,
  and a kill then loses more.
- Only one copy of the program can have a folder open. A folder that has a record.md but no
  meeting.json is refused, so that the record isn't replaced.
- If the folder is renamed, removed or replaced while it's open, saves fail until its name leads to
  an empty folder, or to one that holds its last good save or anything that this run has written
  there since. That goes for a drive that comes back after an empty folder was saved to in its
  place. An older copy of the meeting counts as a different one.
- Within the open folder, each save replaces both files, even if someone has edited them.
- The record counts a topic as covered once it has had a timed second.
- In the raw record, a dash, a plus, a period or a bracket such as the one in `2)` gains a backslash
  only where it would start a list or a rule. So "Mei-ling" and "St. John" have none.
