# Notes

## Open questions
- **What is "passing over"?** Taken as: someone who joined the line later gets the floor first. If
  every turn by somebody else counted, no order could keep a limit of 3 with thirty hands up.
- **Is someone passed over while all their hands are parked?** Taken as no, or the limit would force
  the program to propose a thread that the facilitator has set aside. They keep their place and
  their count, and their waiting time goes on growing.
- **May the facilitator go past the limit?** Taken as yes, after a warning, since the spec limits
  only what the program proposes.

## Rules that must always hold
1. Parking my thread and bringing it back never erases my waiting time, or my place in line.
2. The program never proposes passing me over more than the agreed number of times.
3. Every timed second belongs to exactly one speaker and one topic.
4. Moving or merging threads never loses my hand, my waiting time or anyone's speaking time.
5. While any hand is up outside a parked thread, the program proposes one of those hands.
6. The record names everyone who hasn't been heard, and nobody who has.
7. If the program stops, the meeting carries on from where it was saved.
