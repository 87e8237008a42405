// Undo and redo. The clock never goes back: undoing an action gives the meeting that there would be
// now without it, so the seconds since then go to whoever would have had the floor.
import ./meeting { Meeting }

// Each step keeps a whole meeting, so this bounds the memory that a long one takes.
const max_steps = 100

// The meeting just after an action. Only time passes between one version and the next action.
type Version { meeting: Frozen<Meeting>, action: Text }

pub type History { versions: List<Version>, current: Size = 0 }
  claim @current < @versions.size

pub fn History.new(start: Meeting) -> History {
  History { versions: [Version { meeting: Frozen.of(start), action: "" }] }
}

pub fn History.add(edit self, meeting: Meeting, action: Str) {
  @versions.truncate(@current + 1)
  @versions.push(Version { meeting: Frozen.of(meeting), action })
  if @versions.size > max_steps + 1 { _ = @versions.remove(0) }
  @current = @versions.size - 1
}

// Returns the action that was undone, or none if there isn't one.
pub fn History.undo(edit self, edit meeting: Meeting) -> Text? {
  claim meeting.clock == old meeting.clock

  if @current == 0 { return none }
  @current -= 1
  @restore(edit meeting)
  @versions[@current + 1].action
}

pub fn History.redo(edit self, edit meeting: Meeting) -> Text? {
  claim meeting.clock == old meeting.clock

  if @current + 1 == @versions.size { return none }
  @current += 1
  @restore(edit meeting)
  @versions[@current].action
}

fn History.restore(self, edit meeting: Meeting) {
  now = meeting.clock
  meeting = @versions[@current].meeting.value
  meeting.advance(now - meeting.clock)
}
