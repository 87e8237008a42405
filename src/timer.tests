// Starting, holding and ending a turn, and whose each timed second is.
import ./testing/desk { Desk, screen_after }
import ./testing/keys { down, up }
import ./testing/samples { ann, bo, buses, forum, parks }

test "each second goes to whoever has the floor, and to their topic" {
  var meeting = forum()
  first = meeting.raise_hand(ann, :point, buses)
  second = meeting.raise_hand(bo, :point, parks)
  meeting.advance(5)
  meeting.give_floor(first)
  meeting.advance(60)
  expect meeting.hand_wait(second) == 65

  meeting.give_floor(second)
  meeting.advance(20)
  meeting.end_turn()
  meeting.advance(7)
  expect meeting.time_used(ann) == 60 and meeting.time_used(bo) == 20
  expect meeting.time_on(0) == 60 and meeting.time_on(1) == 20
  expect meeting.timed == 80 and meeting.clock == 92
}

test "a pause stops the speaker's time, but nobody's wait" {
  var meeting = forum()
  meeting.give_floor(meeting.raise_hand(ann, :point, buses))
  waiting = meeting.raise_hand(bo, :point, buses)
  meeting.pause()
  meeting.advance(30)
  meeting.resume()
  meeting.advance(4)
  expect meeting.time_used(ann) == 4 and meeting.hand_wait(waiting) == 34
}

test "there's nothing to resume once a turn has ended" {
  var meeting = forum()
  meeting.give_floor(meeting.raise_hand(ann, :point, buses))
  meeting.end_turn()
  meeting.pause()
  meeting.resume()
  expect meeting.speaking() is none
}

test "Enter starts a turn, h holds the timer and s ends the turn" {
  var desk = Desk.new()
  _ = desk.press("p1\rp2\r{down}\r")
  screen = desk.wait(65s)
  expect screen.contains("speaking 1:05") and screen.contains("next 1:05")

  expect desk.press("h").contains("on hold")
  screen_on_hold = desk.wait(10s)
  expect screen_on_hold.contains("speaking 1:05") and screen_on_hold.contains("next 1:15")

  _ = desk.press("h")
  _ = desk.wait(5s)
  expect desk.press("s").contains("spoke 1:10")
}

test "the timer runs on while a dialog is open, and keeps fractions of a second" {
  var desk = Desk.new()
  _ = desk.press("p1\r{down}\rr")
  for _ in 0..10 { _ = desk.wait(700ms) }
  expect desk.app.meeting.timed == 7
}

test "only a raised hand can be given the floor" {
  expect screen_after("\r").contains("Select a raised hand")
  expect screen_after("p1\r{down}\rs\r").contains("Select a raised hand")
  expect screen_after("s").contains("Nobody has the floor.")
}

test "a speaker is still timed after anything but a key for the floor" {
  var desk = Desk.new()
  _ = desk.press("p1\r r2\r")
  _ = desk.press(
    each(
      "\te!\r",
      "eFares\r",
      "{up}e!\r",
      "k",
      "m{down}{down}\r",
      "{up}g{down}{down}{down}\r",
      "{down}x",
      "tTrees\r",
      "aEve\r",
      "p1\r",
      "l1\r",
      "L0:01\r",
      "b0:01\r",
      "o",
      "ny",
      "f",
    )
  )
  _ = desk.wait(10s)
  expect desk.app.meeting.time_used(0) == 10
}

test "seconds that pass while the program is held up go to whoever had the floor" {
  var desk = Desk.new()
  _ = desk.press("p1\rp2\r ")
  desk.session.advance(60s)
  _ = desk.press(" ")
  _ = desk.wait(1s)
  expect desk.app.meeting.time_used(0) == 60 and desk.app.meeting.time_used(1) == 1
}
