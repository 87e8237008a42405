import ./testing/samples { ann, bo, buses, cy, forum }

// Bo has the floor, with a clarification under Ann's point. Her hand is still up.
fn meeting_with_a_question() -> Meeting {
  var meeting = forum()
  point = meeting.raise_hand(ann, :point, buses)
  meeting.give_floor(meeting.raise_hand(bo, :clarification, :request(point)))
  meeting
}

test "the person asked needn't have spoken, or still have their hand up" {
  var meeting = meeting_with_a_question()
  expect latest_question(meeting) == Question { id: 1, asked: ann }
  meeting.lower_hand(0)
  expect latest_question(meeting) == Question { id: 1, asked: ann }
}

test "moving the clarification changes who is asked" {
  var meeting = meeting_with_a_question()
  _ = meeting.rearrange(:move, :request(1), :request(meeting.raise_hand(cy, :point, buses)))
  expect latest_question(meeting).asked == cy
  _ = meeting.rearrange(:move, :request(1), :request(meeting.raise_hand(bo, :point, buses)))
  expect latest_question(meeting) fails :under_their_own
  _ = meeting.rearrange(:move, :request(1), buses)
  expect latest_question(meeting) fails :under_a_topic
}

test "the answer is their earliest hand under the question, of any kind, and even if it's parked" {
  var meeting = meeting_with_a_question()
  first = meeting.raise_hand(ann, each(:reply, :clarification, :point), :request(1))
  _ = meeting.raise_hand(ann, :reply, :request(1))
  meeting.set_parked(:request(first), each(false, true))
  before = copy meeting
  expect find_or_raise_answer(edit meeting, latest_question(before)) == first and meeting == before
}

test "a hand that's lowered, deeper or someone else's isn't the answer" {
  var meeting = meeting_with_a_question()
  meeting.lower_hand(meeting.raise_hand(ann, :reply, :request(1)))
  _ = meeting.raise_hand(ann, :reply, :request(meeting.raise_hand(cy, :reply, :request(1))))

  var expected = copy meeting
  reply = expected.raise_hand(ann, :reply, :request(1))
  expect find_or_raise_answer(edit meeting, latest_question(meeting)) == reply
  expect meeting == expected
}
