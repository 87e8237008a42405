// Who was asked to clarify something, and which hand gives their answer.
import ./meeting { Meeting, PersonId }
import ./outline { RequestId }
import ./proposal { wronged_by }

// A clarification, and the person whose request it's directly under.
pub data Question { id: RequestId, asked: PersonId }

pub table NobodyAsked | reason: Str {
  no_turn_yet         | "nobody has had the floor yet"
  not_a_clarification | "the latest turn isn't a clarification"
  under_a_topic       | "the clarification is directly under its topic"
  under_their_own     | "the clarification is under its speaker's own request"
}

// The latest turn may be running, on hold or ended.
pub fn latest_question(meeting: Meeting) -> Question {
  id = meeting.latest else fail NobodyAsked.no_turn_yet
  if meeting.requests[id].kind is not :clarification { fail NobodyAsked.not_a_clarification }
  parent = meeting.outline.places[id].parent else fail NobodyAsked.under_a_topic
  asked = meeting.requests[parent].person
  if asked == meeting.requests[id].person { fail NobodyAsked.under_their_own }
  Question { id, asked }
}

// Returns the earliest hand that the person asked has up directly under the question. If there's
// none, it raises a reply for them there.
pub fn find_or_raise_answer(edit meeting: Meeting, question: Question) -> RequestId {
  for id, request in meeting.requests {
    is_theirs = request.person == question.asked and request.state is :raised
    if is_theirs and meeting.outline.places[id].parent == question.id { return id }
  }

  meeting.raise_hand(question.asked, :reply, :request(question.id))
}

// Lists those whom the answer would pass over more often than agreed. It's tried on a copy, so that
// a warning that's declined leaves no hand up.
pub fn wronged_by_answer(meeting: Meeting, question: Question) -> List<PersonId> {
  var trial = copy meeting
  answer = find_or_raise_answer(edit trial, question)
  wronged_by(trial, answer)
}
