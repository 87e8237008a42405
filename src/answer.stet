// Who was asked to clarify something, and which hand gives their answer.
import ./meeting { Meeting, PersonId, Request }
import ./outline { RequestId, adding_keeps_the_parking }
import ./proposal { wronged_by }

// A clarification, and the person whose request it's directly under.
pub data Question { id: RequestId, asked: PersonId }

pub table NobodyAsked | reason: Str {
  no_turn_yet         | "nobody has had the floor yet"
  not_a_clarification | "the latest turn isn't a clarification"
  under_a_topic       | "the clarification is directly under its topic"
  under_their_own     | "the clarification is under its speaker's own request"
}

// The latest turn is this clarification, and it's directly under a request by someone else, who is
// the one asked.
pub spec fn is_the_question(meeting: Meeting, question: Question) -> Bool {
  meeting.latest == question.id
    and meeting.requests[question.id].kind is :clarification
    and meeting.requests[question.id].person != question.asked
    and meeting.outline.places[question.id].parent is some(parent)
    and meeting.requests[parent].person == question.asked
}

// The latest turn may be running, on hold or ended.
pub fn latest_question(meeting: Meeting) -> Question {
  claim if succeeds { is_the_question(meeting, result) }
  claim every question: Question {
    if is_the_question(meeting, question) { succeeds and result == question }
  }

  id = meeting.latest else fail NobodyAsked.no_turn_yet
  if meeting.requests[id].kind is not :clarification { fail NobodyAsked.not_a_clarification }
  parent = meeting.outline.places[id].parent else fail NobodyAsked.under_a_topic
  asked = meeting.requests[parent].person
  if asked == meeting.requests[id].person { fail NobodyAsked.under_their_own }
  Question { id, asked }
}

spec fn is_ready_to_answer(meeting: Meeting, question: Question, id: Int) -> Bool {
  require 0 <= id < meeting.requests.size

  meeting.requests[id].person == question.asked
    and meeting.requests[id].state is :raised
    and meeting.outline.places[id].parent == question.id
}

// The person asked is being timed, directly under the question. That's with their earliest hand
// there, or if they had none, with a new reply that has no note.
pub spec fn is_answering(after: Meeting, before: Meeting, question: Question) -> Bool {
  id = after.latest else return false
  count = before.requests.size
  after.timer is :running
    and after.requests[id].person == question.asked
    and after.outline.places[id].parent == question.id
    and every earlier in 0..min(id, count) { not is_ready_to_answer(before, question, earlier) }
    and if id < count {
      is_ready_to_answer(before, question, id) and after.requests.size == count
    } else {
      after.requests[id].kind is :reply
        and after.requests[id].note.is_empty()
        and after.requests.size == count + 1
    }
}

// They have an open hand, and are ahead of the person asked. If that person has no hand up,
// everyone in line is ahead, though a speaker isn't in line.
pub spec fn is_ahead_of_the_answer(meeting: Meeting, question: Question, person: PersonId) -> Bool {
  require person < meeting.people.size, question.asked < meeting.people.size

  meeting.has_open_hand(person)
    and if meeting.has_hand_up(question.asked) {
      meeting.place_in_line(person) < meeting.place_in_line(question.asked)
    } else {
      not meeting.is_speaking(person)
    }
}

pub spec fn is_owed_a_warning(meeting: Meeting, question: Question, person: PersonId) -> Bool {
  require person < meeting.people.size, question.asked < meeting.people.size

  meeting.people[person].passes >= meeting.pass_limit
    and is_ahead_of_the_answer(meeting, question, person)
}

// Returns the earliest hand that the person asked has up directly under the question. If there's
// none, it raises a reply for them there.
pub fn find_or_raise_answer(edit meeting: Meeting, question: Question) -> RequestId {
  require question.asked < meeting.people.size
  claim result < meeting.requests.size and is_ready_to_answer(meeting, question, result)
  claim every earlier in 0..result { not is_ready_to_answer(meeting, question, earlier) }

  // It changes nothing, or else adds just that reply.
  claim if result < old meeting.requests.size {
    identical(meeting, old meeting)
  } else {
    reply = Request { person: question.asked, kind: :reply, note: "", raised_at: meeting.clock }
    meeting.requests == old meeting.requests + [reply]
      and (old meeting.outline.places).is_prefix_of(meeting.outline.places)
  }

  claim meeting.people.size == old meeting.people.size
  claim every person, before in old meeting.people {
    meeting.passes_over(result, person) == is_ahead_of_the_answer(old meeting, question, person)
      and (person == question.asked or meeting.people[person] == before)
  }

  for id, request in meeting.requests {
    is_theirs = request.person == question.asked and request.state is :raised
    if is_theirs and meeting.outline.places[id].parent == question.id { return id }
  }

  spec before = meeting
  reply = meeting.raise_hand(question.asked, :reply, :request(question.id))

  // Raising that hand doesn't change whether anyone else could be proposed.
  prove every id in 0..before.requests.size { meeting.is_open(id) == before.is_open(id) } by {
    adding_keeps_the_parking(before.outline, meeting.outline, id)
  }

  prove every person in 0..before.people.size {
    if person != question.asked {
      meeting.has_open_hand(person) == before.has_open_hand(person)
    }
  }

  reply
}

// Lists those whom the answer would pass over more often than agreed. It's tried on a copy, so that
// a warning that's declined leaves no hand up.
pub fn wronged_by_answer(meeting: Meeting, question: Question) -> List<PersonId> {
  require question.asked < meeting.people.size
  claim every person in result { person < meeting.people.size }
  claim every person in 0..meeting.people.size {
    result.has(person) == is_owed_a_warning(meeting, question, person)
  }

  var trial = copy meeting
  answer = find_or_raise_answer(edit trial, question)
  wronged_by(trial, answer)
}
