// Raising and lowering hands.
import ./meeting { Meeting }
import ./testing/desk { Desk, screen_after }
import ./testing/keys { down, escape, up }
import ./testing/samples { ann, bo, forum, parks }

test "a hand needs a topic" {
  var desk = Desk.new(Meeting.new())
  expect desk.press("p").contains("Press t to add a topic first.")
}

test "points, replies and clarifications are nested" {
  screen = screen_after("p1\tFares\r{down}rbo\r{down}c陳怡君\rp3\r")
  expect screen.contains("│ • Ann  Fares") and screen.contains("│   ↳ Bo")
  expect screen.contains("│     ? 陳怡君") and screen.contains("│ • Cy")
}

test "Esc adds nobody, and nor does a number that nobody has" {
  var desk = Desk.new()
  _ = desk.press("pEve{escape}")
  expect desk.press("p9\r").contains("New point on Buses")
  expect desk.app.meeting.people.size == 4 and desk.app.meeting.requests.is_empty()
}

test "a lowered hand goes once the selection leaves it" {
  expect screen_after("p1\r{down}x").contains("• Ann")
  expect not screen_after("p1\r{down}x{up}").contains("• Ann")
  expect screen_after("x").contains("Select a raised hand")
}

test "a reply is under the topic of what it answers, even once that hand is lowered" {
  var meeting = forum()
  point = meeting.raise_hand(ann, :point, parks)
  reply = meeting.raise_hand(bo, :reply, :request(point))
  meeting.lower_hand(point)
  expect not meeting.is_raised(point) and meeting.is_raised(reply)
  expect meeting.outline.topic_of(:request(reply)) == 1 and meeting.name_on(reply) == "Bo"
}
