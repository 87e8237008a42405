// The turn length and the topics' allowances: typing one, and running over it.
import ./meeting { Meeting }
import ./testing/desk { Desk, desk_with }
import ./testing/keys { backspace, down, escape, home }
import ./words { Length, minutes, parse_length }

test "every length reads back as it's shown" {
  for seconds in 1..60_000 { expect parse_length(minutes(seconds)) == Length.of(seconds) }
  for whole in 1..1000 { expect parse_length("{whole}") == Length.of(whole * 60) }
  expect parse_length("0:01") == 1 and parse_length("999:59") == 59_999
}

test "a length may have spaces around it, leading zeros or full-width digits" {
  expect parse_length(each(" 1:30 ", "001:30", "１：３０")) == 90
}

test "anything else isn't a length" {
  wrong: List<Text> = [
    "",
    "0",
    "0:00",
    "1000",
    "1000:00",
    "1:60",
    "1:5",
    "1:005",
    "1:",
    ":30",
    "1:00:00",
    "1 :30",
    "1: 3",
    "1:+3",
    "+1",
    "-1",
    "1.5",
    "1_0",
    "2 0",
    "20m",
    "soon",
    "9".repeat(18),
    "9".repeat(30),
  ]

  for text in wrong { expect parse_length(text) is none }
}

test "a turn counts down to 0:00, and then runs over in red without being stopped" {
  var desk = Desk.new()
  expect desk.press("L0:20\r").contains("Turn length 0:20")
  expect desk.press("p1\r ").contains("Turn 0:20 left")
  expect desk.wait(20s).contains("Turn 0:00 left") and not desk.shows_in(:red, "0:00 left")
  expect desk.wait(1s).contains("Turn 0:01 over") and desk.shows_in(:red, "0:01 over")
  expect desk.wait(60s).contains("speaking 1:21") and desk.app.meeting.timer is :running
  expect desk.press("L2\r").contains("Turn 0:39 left")
}

test "a bad turn length is refused, and entering nothing removes it" {
  var desk = Desk.new()
  screen = desk.press("L1\rL{each("0", "1:5", "1000", "soon")}\r")
  expect screen.contains("from 0:01 to 999:59.") and screen.contains("Now 1:00.")
  expect desk.press(escape).contains("Turn length 1:00")
  expect desk.press("L{each("", "  ")}\r").contains("Removed the turn length.")
  expect desk.app.meeting.turn_length is none
}

test "b sets the allowance of the selected row's topic, and the outline shows it" {
  var desk = Desk.new()
  expect desk.press("{down}p1\r b").contains("Allowance for Parks")
  expect desk.press("1:60\r").contains("from 0:01 to 999:59.")
  _ = desk.press(escape)
  expect desk.press("b0:05\r").contains("0:00 of 0:05")
  expect desk.app.meeting.outline.topics.map(topic => topic.allowance) == [none, 5]
  expect desk.wait(5s).contains("0:05 of 0:05") and not desk.shows_in(:red, "of 0:05")
  expect desk.wait(1s).contains("0:06 of 0:05") and desk.shows_in(:red, "of 0:05")
  expect not desk.press("b\r").contains("of 0:05")
}

test "the box gives the allowance as it is now, and each change to it is reported" {
  var desk = desk_with()
  expect desk.press("b").contains("Now none. Leave it empty for none.")
  expect desk.press("1:30\r").contains("Set the allowance for Buses to 1:30.")

  refused = desk.press("b1:5\r")
  expect refused.contains("Now 1:30.")
  expect refused.contains("A length must be like 20 or 1:30, from 0:01 to 999:59.")
  expect desk.press("{backspace.repeat(3)}\r").contains("Removed the allowance for Buses.")

  undone = desk.press("u")
  expect undone.contains("Undone: Removed the allowance for Buses.")
  expect undone.contains("Topic 1:30 left")
}

test "merged allowances add up, even past the longest that can be typed" {
  var desk = Desk.new()
  expect desk.press("b999:59\r{down}b999:59\rg{home}\r").contains("0:00 of 1999:58")
}

test "an allowance needs a topic" {
  var desk = Desk.new(Meeting.new())
  expect desk.press("b").contains("Press t to add a topic first.")
}

test "running out of time stops nothing, and shows in red" {
  var desk = desk_with("Buses | 0:05\nParks | 10\nBudget")
  _ = desk.press("L0:03\rp1\r ")
  expect desk.wait(5s).contains("Topic 0:00 left") and not desk.shows_in(:red, "0:00 left")
  _ = desk.wait(3s)
  expect desk.agenda_line() == "Active: Buses Topic 0:03 over Turn 0:05 over"
  expect desk.shows_in(:red, "0:03 over") and desk.shows_in(:red, "0:05 over")
  expect desk.app.meeting.timer is :running
}
