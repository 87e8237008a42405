// The highlight in the list of people. That list is reordered as people speak and wait, so while
// the facilitator is in it, the highlight follows a person and not a row.
import ./meeting { Meeting, PersonId }

pub type PeopleHighlight {
  pub readonly row: Size = 0,
  // Whom the row follows. This is none while the facilitator works in the outline.
  person: PersonId? = none,
  // Whether the row has had to move with them, since the facilitator left the outline.
  has_followed: Bool = false,
}

pub fn PeopleHighlight.new() -> PeopleHighlight { PeopleHighlight {} }

// `people` is the list as it's shown now, from the top down.
pub fn PeopleHighlight.follow(edit self, people: [PersonId]) {
  row = people.find_where(person => person == @person) else return
  if row != @row { (@row, @has_followed) = (row, true) }
}

pub fn PeopleHighlight.move_to(edit self, row: Size) { @row = row }

// From now on, it follows whoever is on its row.
pub fn PeopleHighlight.attach(edit self, people: [PersonId]) { @person = people.get(@row) }

// Following someone mustn't leave the front of the line out of sight afterward.
pub fn PeopleHighlight.detach(edit self, is_front_in_sight: Bool) {
  if @has_followed and not is_front_in_sight { @row = 0 }
  (@person, @has_followed) = (none, false)
}

// If undo has removed its person, it goes to the latest speaker, or else to the top.
pub fn PeopleHighlight.recover(edit self, meeting: Meeting) {
  if @person is some(person) and person >= meeting.people.size {
    @person = meeting.latest.map(id => meeting.requests[id].person)
    @row = 0
  }
}
