// Parking a thread and bringing it back.
import ./proposal { propose }
import ./testing/desk { Desk, screen_after }
import ./testing/keys { down, up }
import ./testing/samples { ann, bo, buses, cy, di, forum, hear, parks }
import ./testing/sketch { nested_forum, set_aside }

test "parking covers a whole thread, and an inner one stays parked when the outer comes back" {
  var outline = nested_forum().outline
  outline.set_parked(:request(2), true)
  expect set_aside(outline) == [2, 4]
  outline.set_parked(:topic(0), true)
  expect set_aside(outline) == [0, 2, 3, 4, 5]
  outline.set_parked(:topic(0), false)
  expect set_aside(outline) == [2, 4]
}

test "a parked hand isn't proposed or passed over, and comes back with all of its wait" {
  var meeting = forum()
  meeting.set_pass_limit(1)
  waiting = meeting.raise_hand(ann, :point, parks)
  _ = hear(edit meeting, bo, 10)
  meeting.set_parked(parks, true)
  expect propose(meeting) is none

  _ = hear(edit meeting, cy, 600)
  later = meeting.raise_hand(di, :point, buses)
  expect propose(meeting) == later

  meeting.set_parked(parks, false)
  expect propose(meeting) == waiting and meeting.people[ann].passes == 1
  expect meeting.wait_of(ann) == 610 and meeting.hand_wait(waiting) == 610
}

test "k parks a thread and brings it back, and its wait goes on" {
  var desk = Desk.new()
  _ = desk.press("p1\r{down}r2\r")
  _ = desk.wait(20s)
  expect desk.press("k").contains("[parked] Ann")
  screen = desk.wait(60s)
  expect screen.contains("parked 1:20") and screen.contains("Every raised hand is parked.")
  expect desk.press("{down}k").contains("inside a parked thread")
  expect desk.press("{up}k").contains("next 1:20")
}

test "adding a hand to a parked topic says that it's parked" {
  expect screen_after("kp1\r").contains("Added Ann's point. It's parked")
}
