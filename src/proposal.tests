import ./testing/desk { Desk, screen_after }
import ./testing/keys { down }
import ./testing/samples { ann, bo, buses, cy, di, forum, hear, parks }

test "nobody is proposed when no hand is up" { expect propose(forum()) is none }

test "a tie goes to whoever asked first" {
  var meeting = forum()
  first = meeting.raise_hand(cy, :point, parks)
  _ = meeting.raise_hand(ann, :point, buses)
  expect propose(meeting) == first
}

test "a tie goes by place in line, and only then by the earlier hand" {
  var meeting = forum()
  first = meeting.raise_hand(ann, :point, buses)
  _ = meeting.raise_hand(bo, :point, buses)
  second = meeting.raise_hand(ann, :point, buses)
  expect propose(meeting) == first

  // Ann keeps her place, though Bo's hand is now the earliest.
  meeting.lower_hand(first)
  expect propose(meeting) == second
}

test "a quiet person comes forward, until the other's wait outweighs the time they've used" {
  var meeting = forum()
  _ = hear(edit meeting, ann, 60)
  meeting.end_turn()
  again = meeting.raise_hand(ann, :point, buses)
  wait = each(239, 241)
  meeting.advance(wait)
  quiet = meeting.raise_hand(bo, :point, buses)
  expect propose(meeting) == if wait < 240 { quiet } else { again }
}

test "the discussion stays on its topic" {
  var meeting = forum()
  _ = hear(edit meeting, ann, 30)
  _ = meeting.raise_hand(bo, :point, parks)
  meeting.advance(100)
  on_topic = meeting.raise_hand(cy, :point, buses)
  expect propose(meeting) == on_topic
}

test "a clarification comes before a reply, and a reply before a new point" {
  var meeting = forum()
  point = hear(edit meeting, ann, 30)
  _ = meeting.raise_hand(bo, :point, buses)
  meeting.advance(10)
  reply = meeting.raise_hand(cy, :reply, :request(point))
  expect propose(meeting) == reply

  meeting.advance(10)
  question = meeting.raise_hand(di, :clarification, :request(point))
  expect propose(meeting) == question
}

test "a digression gives way to the main line as it deepens" {
  var meeting = forum()
  meeting.set_pass_limit(99)
  var latest = hear(edit meeting, ann, 1)
  main_line = meeting.raise_hand(bo, :point, buses)
  meeting.advance(1)

  latest = meeting.raise_hand(cy, :reply, :request(latest))
  expect propose(meeting) == latest
  meeting.give_floor(latest)

  _ = meeting.raise_hand(di, :reply, :request(latest))
  expect propose(meeting) == main_line
}

test "a deep digression counts against the rest of its thread, and not against other threads" {
  var meeting = forum()
  other = hear(edit meeting, bo, 1)
  point = hear(edit meeting, ann, 1)
  meeting.give_floor(meeting.raise_hand(bo, :reply, :request(point)))
  _ = meeting.raise_hand(cy, :reply, :request(point))
  meeting.advance(30)
  elsewhere = meeting.raise_hand(di, :reply, :request(other))
  expect propose(meeting) == elsewhere
}

test "a reply waits for what it answers" {
  var meeting = forum()
  _ = hear(edit meeting, ann, 120)
  point = meeting.raise_hand(ann, :point, buses)
  _ = meeting.raise_hand(bo, :reply, :request(point))
  expect propose(meeting) == point
}

test "Space calls whoever is proposed, and a reply then goes under them" {
  var desk = Desk.new()
  _ = desk.press("p1\rp2\r ")
  _ = desk.wait(30s)
  screen = desk.press("r3\tToo dear\r")
  expect screen.contains("reply to Ann: Too dear")
  expect screen.contains("unheard · waited 0:00 · 1 deep") and screen.contains("3 of 4 unheard")

  expect desk.press(" ").contains("Gave Cy the floor.")
  expect desk.wait(1s).contains("1/3")
}

test "Space with no hands up leaves the speaker alone" {
  screen = screen_after("p1\r  ")
  expect screen.contains("nobody to propose") and screen.contains("speaking 0:00")
}

test "Space calls the proposal even while another hand is selected" {
  expect screen_after("l0\rp1\rp2\r{down}{down} ").contains("Gave Ann the floor.")
}
