// Where someone stands in line, and who is passed over.
import ./testing/samples { ann, bo, buses, cy, forum, parks }

fn Meeting.passes(self) -> List<Size> { @people.map(person => person.passes) }

test "only those who asked earlier are passed over" {
  var meeting = forum()
  hands = [ann, bo, cy].map(person => meeting.raise_hand(person, :point, buses))
  meeting.give_floor(hands[1])
  expect meeting.passes() == [1, 0, 0, 0]
  meeting.give_floor(hands[2])
  expect meeting.passes() == [2, 0, 0, 0]
  meeting.give_floor(hands[0])
  expect meeting.passes() == [0, 0, 0, 0]
}

test "a speaker goes to the back of the line, behind hands that went up during their turn" {
  var meeting = forum()
  first = meeting.raise_hand(ann, :point, buses)
  again = meeting.raise_hand(ann, :point, parks)
  meeting.give_floor(first)
  meeting.advance(40)
  reply = meeting.raise_hand(bo, :reply, :request(first))
  expect meeting.passes_over(again, bo) and not meeting.passes_over(reply, ann)

  meeting.end_turn()
  meeting.advance(5)
  expect meeting.passes_over(again, bo) and not meeting.passes_over(reply, ann)
  expect meeting.wait_of(ann) == 5 and meeting.hand_wait(again) == 45
}

test "someone keeps their place until their last hand is lowered" {
  var meeting = forum()
  first = meeting.raise_hand(ann, :point, buses)
  other = meeting.raise_hand(bo, :point, buses)
  second = meeting.raise_hand(ann, :point, parks)
  meeting.lower_hand(first)
  expect meeting.passes_over(other, ann)

  meeting.lower_hand(second)
  expect not meeting.passes_over(other, ann)
  expect meeting.passes_over(meeting.raise_hand(ann, :point, buses), bo)
}
