// Who is still waiting for a first word on the active topic, and when the time left is theirs.
// The spec functions are written out afresh, so that a slip in the code can't change the rules too.
import ./meeting { Meeting, PersonId }

// They have an unparked hand on the active topic, and no timed second on it.
pub spec fn awaits_a_first_word(meeting: Meeting, person: Int) -> Bool {
  outline = meeting.outline
  topic = outline.active else return false
  has_a_hand = any id, request in meeting.requests {
    request.person == person
      and request.state is :raised
      and outline.places[id].topic == topic
      and not outline.is_under_parking(id)
  }

  has_a_hand and every id, request in meeting.requests {
    if request.person == person and outline.places[id].topic == topic { request.spoken == 0 }
  }
}

fn is_first_timer(meeting: Meeting, person: PersonId) -> Bool {
  claim result == awaits_a_first_word(meeting, person)

  topic = meeting.outline.active else return false
  for id, request in meeting.requests {
    is_theirs = request.person == person and meeting.outline.places[id].topic == topic
    if is_theirs and request.spoken > 0 { return false }
  }

  meeting.has_open_hand(person)
}

// Lists them all, from the front of the line.
pub fn first_timers(meeting: Meeting) -> List<PersonId> {
  claim every person in result { person < meeting.people.size }
  claim every person in 0..meeting.people.size {
    result.has(person) == awaits_a_first_word(meeting, person)
  }

  claim result.size == meeting.everyone().count(person => awaits_a_first_word(meeting, person))
  claim every later in 0..result.size {
    every earlier in 0..later {
      meeting.place_in_line(result[earlier]) <= meeting.place_in_line(result[later])
    }
  }

  meeting.everyone()
    .filter(person => is_first_timer(meeting, person))
    .sorted_by(person => meeting.place_in_line(person))
}

// There are first-timers, and the time left is at most one turn length for each of them.
pub spec fn time_is_short(meeting: Meeting) -> Bool {
  topic = meeting.outline.active else return false
  allowance = meeting.outline.topics[topic].allowance else return false
  waiting = meeting.everyone().count(person => awaits_a_first_word(meeting, person))
  waiting > 0 and allowance <= meeting.time_on(topic) + waiting * (meeting.turn_length else 0)
}

pub fn is_last_round(meeting: Meeting) -> Bool {
  claim result == time_is_short(meeting)

  topic = meeting.outline.active else return false
  left = meeting.time_left(topic) else return false
  waiting = first_timers(meeting).size
  needed = if meeting.turn_length is some(length) { waiting * length } else { 0 }
  waiting > 0 and left <= needed
}
