// Running a meeting to a timed agenda, from the keyboard.
import ./desk { Desk, escape }

test "a turn counts down to 0:00, and then runs over in red without being stopped" {
  var desk = Desk.new()
  expect desk.press("L0:20\r").contains("Turn length 0:20")
  expect desk.press("p1\r ").contains("Turn 0:20 left")
  expect desk.wait(20s).contains("Turn 0:00 left") and not desk.shows_in_red("0:00 left")
  expect desk.wait(1s).contains("Turn 0:01 over") and desk.shows_in_red("0:01 over")
  expect desk.wait(60s).contains("speaking 1:21") and desk.app.meeting.timer is :running
  expect desk.press("L2\r").contains("Turn 0:39 left")
}

test "a bad turn length is refused, and entering nothing removes it" {
  var desk = Desk.new()
  screen = desk.press("L1\rL{each("0", "1:5", "1000", "soon")}\r")
  expect screen.contains("from 0:01 to 999:59.") and screen.contains("Now 1:00.")
  expect desk.press(escape).contains("Turn length 1:00")
  expect desk.press("L{each("", "  ")}\r").contains("Removed the turn length.")
  expect desk.app.meeting.turn_length is none
}
