import ./testing/samples { ann, bo, buses, cy, di, forum, parks }

// Has the person make a point on the buses, and returns it.
fn Meeting.hear(edit self, person: PersonId, seconds: Size) -> RequestId {
  id = @raise_hand(person, :point, buses)
  @give_floor(id)
  @advance(seconds)
  id
}

test "nobody is proposed when no hand is up" { expect propose(forum()) is none }

test "a tie goes to whoever asked first" {
  var meeting = forum()
  first = meeting.raise_hand(cy, :point, parks)
  _ = meeting.raise_hand(ann, :point, buses)
  expect propose(meeting) == first
}

test "a tie goes by place in line, and only then by the earlier hand" {
  var meeting = forum()
  first = meeting.raise_hand(ann, :point, buses)
  _ = meeting.raise_hand(bo, :point, buses)
  second = meeting.raise_hand(ann, :point, buses)
  expect propose(meeting) == first

  // Ann keeps her place, though Bo's hand is now the earliest.
  meeting.lower_hand(first)
  expect propose(meeting) == second
}

test "a quiet person comes forward, until the other's wait outweighs the time they've used" {
  var meeting = forum()
  _ = meeting.hear(ann, 60)
  meeting.end_turn()
  again = meeting.raise_hand(ann, :point, buses)
  wait = each(239, 241)
  meeting.advance(wait)
  quiet = meeting.raise_hand(bo, :point, buses)
  expect propose(meeting) == if wait < 240 { quiet } else { again }
}

test "the discussion stays on its topic" {
  var meeting = forum()
  _ = meeting.hear(ann, 30)
  _ = meeting.raise_hand(bo, :point, parks)
  meeting.advance(100)
  on_topic = meeting.raise_hand(cy, :point, buses)
  expect propose(meeting) == on_topic
}

test "a clarification comes before a reply, and a reply before a new point" {
  var meeting = forum()
  point = meeting.hear(ann, 30)
  _ = meeting.raise_hand(bo, :point, buses)
  meeting.advance(10)
  reply = meeting.raise_hand(cy, :reply, :request(point))
  expect propose(meeting) == reply

  meeting.advance(10)
  question = meeting.raise_hand(di, :clarification, :request(point))
  expect propose(meeting) == question
}

test "a digression gives way to the main line as it deepens" {
  var meeting = forum()
  meeting.set_pass_limit(99)
  var latest = meeting.hear(ann, 1)
  main_line = meeting.raise_hand(bo, :point, buses)
  meeting.advance(1)

  latest = meeting.raise_hand(cy, :reply, :request(latest))
  expect propose(meeting) == latest
  meeting.give_floor(latest)

  _ = meeting.raise_hand(di, :reply, :request(latest))
  expect propose(meeting) == main_line
}

test "a deep digression counts against the rest of its thread, and not against other threads" {
  var meeting = forum()
  other = meeting.hear(bo, 1)
  point = meeting.hear(ann, 1)
  meeting.give_floor(meeting.raise_hand(bo, :reply, :request(point)))
  _ = meeting.raise_hand(cy, :reply, :request(point))
  meeting.advance(30)
  elsewhere = meeting.raise_hand(di, :reply, :request(other))
  expect propose(meeting) == elsewhere
}

test "a reply waits for what it answers" {
  var meeting = forum()
  _ = meeting.hear(ann, 120)
  point = meeting.raise_hand(ann, :point, buses)
  _ = meeting.raise_hand(bo, :reply, :request(point))
  expect propose(meeting) == point
}

test "however long someone has talked, they're passed over only as often as agreed" {
  var meeting = forum()
  meeting.set_pass_limit(each(0..4))
  _ = meeting.hear(ann, 3600)
  meeting.end_turn()
  talker = meeting.raise_hand(ann, :point, buses)
  for _ in 0..meeting.pass_limit {
    other = meeting.raise_hand(bo, :point, buses)
    expect propose(meeting) == other and wronged_by(meeting, other).is_empty()
    meeting.give_floor(other)
  }

  late = meeting.raise_hand(cy, :point, buses)
  expect propose(meeting) == talker and wronged_by(meeting, late) == [ann]
}

test "someone who is past the limit is still protected, however they got there" {
  var meeting = forum()
  meeting.set_pass_limit(1)
  _ = meeting.hear(ann, 3600)
  meeting.end_turn()
  talker = meeting.raise_hand(ann, :point, buses)
  _ = meeting.hear(bo, 1)
  if each(false, true) { _ = meeting.hear(cy, 1) } else { meeting.set_pass_limit(0) }
  expect meeting.people[ann].passes == meeting.pass_limit + 1

  late = meeting.raise_hand(di, :point, buses)
  expect propose(meeting) == talker and wronged_by(meeting, late) == [ann]
}

test "when several people reach the limit together, they're called in order" {
  var meeting = forum()
  meeting.set_pass_limit(1)
  _ = meeting.hear(ann, 900)
  _ = meeting.hear(bo, 300)
  meeting.end_turn()
  hands = [ann, bo, cy, di].map(person => meeting.raise_hand(person, :point, buses))
  for expected in [hands[2], hands[0], hands[1], hands[3]] {
    expect propose(meeting) == expected
    meeting.give_floor(expected)
  }
}

test "a parked hand isn't proposed or passed over, and comes back with all of its wait" {
  var meeting = forum()
  meeting.set_pass_limit(1)
  waiting = meeting.raise_hand(ann, :point, parks)
  _ = meeting.hear(bo, 10)
  meeting.set_parked(parks, true)
  expect propose(meeting) is none

  _ = meeting.hear(cy, 600)
  later = meeting.raise_hand(di, :point, buses)
  expect propose(meeting) == later

  meeting.set_parked(parks, false)
  expect propose(meeting) == waiting and meeting.people[ann].passes == 1
  expect meeting.wait_of(ann) == 610 and meeting.hand_wait(waiting) == 610
}
