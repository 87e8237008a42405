// Undo and redo. The clock never goes back: undoing an action gives the meeting that there would be
// now without it, so the seconds since then go to whoever would have had the floor.
import ./meeting { Meeting }
import ./outline { Renumbering }

// Each step keeps a whole meeting, so this bounds the memory that a long one takes.
const max_steps = 100

// The meeting just after an action. Only time passes between one version and the next action.
type Version { meeting: Frozen<Meeting>, action: Text, renumbering: Renumbering? = none }

pub type History { versions: List<Version>, current: Size = 0 }
  claim @current < @versions.size

// Nothing but time has changed the meeting since the current version.
pub spec fn History.is_up_to_date(self, meeting: Meeting) -> Bool {
  meeting.is_later_than(@versions[@current].meeting.value)
}

// This is the earlier history with one more step, which led to this meeting. Only a full one
// forgets its oldest step.
pub spec fn History.is_a_step_after(self, earlier: History, meeting: Meeting) -> Bool {
  forgotten = earlier.current + 1 - @current
  (forgotten == 0 or (forgotten == 1 and @current >= max_steps))
    and @current == @versions.size - 1
    and identical(@versions[@current].meeting.value, meeting)
    and every step in 0..@current {
      identical(@versions[step], earlier.versions[step + forgotten])
    }
}

pub fn History.new(start: Meeting) -> History {
  claim result.is_up_to_date(start)

  History { versions: [Version { meeting: Frozen.of(start), action: "" }] }
}

pub fn History.add(edit self, meeting: Meeting, action: Str, renumbering: Renumbering? = none) {
  claim @is_a_step_after(old self, meeting)

  @versions.truncate(@current + 1)
  @versions.push(Version { meeting: Frozen.of(meeting), action, renumbering })
  if @versions.size > max_steps + 1 { _ = @versions.remove(0) }
  @current = @versions.size - 1
}

// What the latest action that's in effect did to the topics' ids.
pub fn History.renumbering(self) -> Renumbering? { @versions[@current].renumbering }

// Returns the action that was undone, or none if there isn't one.
pub fn History.undo(edit self, edit meeting: Meeting) -> Text? {
  claim meeting.clock == old meeting.clock
  claim @versions == old @versions and @current == max(old @current - 1, 0)
  claim (result is none) == (@current == old @current)
  claim if result is none { identical(meeting, old meeting) } else { @is_up_to_date(meeting) }

  if @current == 0 { return none }
  @current -= 1
  @restore(edit meeting)
  @versions[@current + 1].action
}

pub fn History.redo(edit self, edit meeting: Meeting) -> Text? {
  claim meeting.clock == old meeting.clock
  claim @versions == old @versions and @current == min(old @current + 1, @versions.size - 1)
  claim (result is none) == (@current == old @current)
  claim if result is none { identical(meeting, old meeting) } else { @is_up_to_date(meeting) }

  if @current + 1 == @versions.size { return none }
  @current += 1
  @restore(edit meeting)
  @versions[@current].action
}

fn History.restore(self, edit meeting: Meeting) {
  now = meeting.clock
  meeting = @versions[@current].meeting.value
  meeting.advance(now - meeting.clock)
}
