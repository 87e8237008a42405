// Making a topic active, what that does to the other topics' hands, and the warning before
// first-timers are left behind.
import ./record
import ./testing/desk { Desk, desk_with }
import ./testing/keys { down, end, escape, home, page_down, up }
import ./testing/reading { single_spaced }

test "o makes the selected row's topic active, and again leaves none active" {
  var desk = Desk.new()
  expect desk.press("p1\r{down}{down}p2\r{down}o").contains("Active: Parks")
  expect desk.highlighted() == "• Bo next 0:00" and desk.press("").contains("│[active] Parks")
  expect not desk.press("o").contains("Active") and desk.highlighted() == "• Bo waiting 0:00"
}

test "a hand in another topic is told from a parked one" {
  var desk = Desk.new()
  expect desk.press("o{down}p1\r").contains("Added Ann's point. It waits, since another topic")
  screen = desk.press("p2\r{down}{down}k")
  expect screen.contains("other topic 0:00") and screen.contains("parked 0:00")
  expect screen.contains("Hands are up in other topics.") and not screen.contains("Those in")
  expect desk.press("{home}p3\rk").contains("Those in the active topic are parked.")
  expect desk.press("").contains("│[active] [parked] Buses")
}

test "so is its person, in the list of people" {
  var desk = Desk.new()
  _ = desk.press("o{down}p1\r")
  expect desk.shows_in(:blue, "0/3") and not desk.shows_in(:magenta, "0/3")
  _ = desk.press("k")
  expect desk.shows_in(:magenta, "0/3") and not desk.shows_in(:blue, "0/3")
}

test "calling a hand in another topic passes over only the active topic's hands" {
  var desk = Desk.new()
  _ = desk.press("b10\ro{down}p4\r{up}p2\r{down}{down}p1\r{down}{down}\r")
  screen = desk.wait(10s)
  meeting = desk.app.meeting
  expect meeting.time_on(1) == 10 and screen.contains("Active: Buses")
  expect screen.contains("Topic 10:00 left")
  expect meeting.people.map(person => person.passes) == [0, 1, 0, 0]
  expect record.write(meeting).contains("- Di (point) on Parks, waited 0:10\n")
}

test "a hand in another topic waits uncounted until n brings it on, and the speaker carries on" {
  var desk = desk_with()
  expect desk.press("l1\r{down}p1\r{up}p2\rp3\r ").contains("Gave Bo the floor.")
  _ = desk.wait(10s)
  expect desk.press(" ").contains("Gave Cy the floor.")
  screen = desk.wait(10s)
  expect desk.proposed() is none and screen.contains("Hands are up in other topics.")
  expect single_spaced(screen).contains("1 Ann - 0:20 0/1")

  _ = desk.press("n")
  expect desk.highlighted() == "[active] Parks 0:00" and desk.proposed() == "Ann"
  _ = desk.wait(5s)
  before = copy desk.app.meeting
  expect before.time_on(0) == 25 and before.time_on(1) == 0

  expect desk.press("n").contains("There's no unparked topic") and desk.app.meeting == before
  expect desk.press("u").contains("Undone: Made the topic Parks active.")
}

test "with none active, n starts at the first unparked topic, wherever the highlight is" {
  var desk = desk_with("Buses\nParks\nBudget")
  _ = desk.press("ok{end}{each("", "\t")}n")
  expect desk.agenda_line() == "Active: Parks" and desk.app.selected == :topic(1)

  var empty = desk_with("")
  expect empty.press("n").contains("There's no unparked topic")
  expect empty.press("o").contains("Press t to add a topic first.")
}

test "the active topic and the allowances follow merges, undo, parking and moves" {
  var desk = desk_with("Buses | 10\nParks | 5\nBudget")
  _ = desk.press("g{down}\r")
  expect desk.agenda_line() == "Active: Parks + Buses Topic 15:00 left"
  _ = desk.press("{down}g{up}\r")
  expect desk.agenda_line() == "Active: Parks + Buses + Budget Topic 15:00 left"
  _ = desk.press("uu")
  expect desk.agenda_line() == "Active: Buses Topic 10:00 left"
  expect desk.highlighted() == "Parks 0:00 of 5:00"

  _ = desk.press("kn")
  expect desk.agenda_line() == "Active: Budget"
  _ = desk.press("m{home}\r")
  expect desk.agenda_line() == "Active: Budget" and desk.app.meeting.outline.active == 0
  _ = desk.press("o")
  expect desk.app.meeting.outline.active is none
}

// Ann has spoken on Buses and has another hand up, behind Cy's and Bo's. Di's is parked.
fn desk_with_first_timers() -> Desk {
  var desk = desk_with()
  _ = desk.press("p1\rp3\rp2\rp4\r{down.repeat(4)}k{home}{down}\r")
  _ = desk.wait(5s)
  _ = desk.press("p1\rs")
  desk
}

test "leaving first-timers behind takes a warning, and they lose nothing by it" {
  var desk = desk_with_first_timers()
  expect desk.press(each("n", "{end}o")).contains("Go on to Parks anyway?")
  for key in [" ", "\r", "n"] {
    expect desk.press(key).contains("│ Cy, Bo. ") and desk.agenda_line() == "Active: Buses"
  }

  _ = desk.press("y")
  expect desk.agenda_line() == "Active: Parks" and desk.highlighted() == "[active] Parks 0:00"
  _ = desk.wait(30s)
  screen = single_spaced(desk.press("{home}o"))
  expect desk.proposed() == "Cy" and screen.contains("[parked] Di parked 0:35")
  expect screen.contains("3 Cy - 0:35 0/3") and screen.contains("2 Bo - 0:35 0/3")
}

test "nothing but y says yes to that warning" {
  var warned = desk_with_first_timers()
  _ = warned.press("n")
  warned.expect_only_y_to_say_yes()

  _ = warned.press(escape)
  expect warned.agenda_line() == "Active: Buses" and warned.highlighted() == "• Ann spoke 0:05"
}

test "leaving no topic active takes no warning" {
  var desk = desk_with_first_timers()
  expect desk.press("o").contains("Left no topic active.")
}

test "the warning stays open when its only name, the speaker's, drops out" {
  var desk = desk_with()
  expect desk.press("p1\rp1\r n").contains("│ Ann. ")
  expect desk.wait(1s).contains("Nobody is waiting for a first word now.")
  expect desk.press("y").contains("Active: Parks")
}

test "the warning has room to name thirty first-timers" {
  var desk = desk_with()
  names = List.filled_by(30, number => "Participant{number + 10}")
  for name in names { _ = desk.press("p{name}\r") }
  screen = desk.press("n")
  expect names.all(name => screen.contains("{name},") or screen.contains("{name}."))
  expect screen.contains("y goes on")
}

test "a warning that's too long for the screen scrolls with Page Down" {
  names = List.filled_by(40, number => "Participant number {number + 1} (Student Union)")
  var desk = desk_with(roster: names.join("\n"))
  for number in 1..=40 { _ = desk.press("p{number}\r") }
  warning = desk.press("n")
  expect warning.contains("Go on to Parks anyway?") and not warning.contains("y goes on")

  scrolled = desk.press(page_down)
  expect scrolled.contains("y goes on")
  expect scrolled.contains("Participant number 40 (Student Union).")
  expect desk.press("y").contains("Active: Parks")
}
