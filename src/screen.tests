// What the screen has room for and leaves out, and that no input upsets it.
import ./testing/desk { Desk, desk_with, screen_after }
import ./testing/keys { down, end, escape }
import ./testing/reading { single_spaced }
import ./testing/samples { ann, bo, buses, forum }

test "? lists the keys" {
  expect screen_after("?").contains("Undo · redo")
  expect not screen_after("?{escape}").contains("Undo · redo")
}

test "at 80 by 24 every key's help is in sight, and ? lists the agenda's keys" {
  var desk = Desk.new()
  expect desk.press("").contains("n next topic") and desk.press("").contains("q quit")
  screen = single_spaced(desk.press("?"))
  for text in ["o Make the selected", "n Make the next", "b L Set the selected", "Esc closes"] {
    expect screen.contains(text)
  }
}

test "at 80 by 24, ? lists A, and all of its box is in sight" {
  var desk = desk_with()
  screen = single_spaced(desk.press("?"))
  for text in ["╭ Keys", "A Let the person who was asked to clarify answer at once", "Esc closes"] {
    expect screen.contains(text)
  }
}

test "at 80 by 24 the times are in sight, however long the title and wherever the outline is" {
  var desk = desk_with("{"公車專用道".repeat(20)} | 999:59\n{"Parks\n".repeat(40)}")
  screen = desk.press("L999:59\rp1\rp2\r {end}")
  expect not screen.contains("[active]") and desk.agenda_line().starts_with("Active: 公車專用道")
  expect desk.agenda_line().ends_with("Last round Topic 999:59 left Turn 999:59 left")
}

test "a count of ten is shown with its limit" {
  var desk = Desk.new()
  expect desk.press("l12\r{down}p1\r{"p2\r{end}\r".repeat(10)}").contains("10/12")
}

test "a person's numbers are shown whole, beside their name" {
  (limit, passes) = each((3, 2), (12, 11), (100, 0), (100, 100))
  (seconds, time) = each((5, "0:05"), (7200, "120:00"), (86400, "1440:00"))
  var meeting = forum()
  meeting.set_pass_limit(limit)
  meeting.give_floor(meeting.raise_hand(ann, :point, buses))
  meeting.advance(seconds)
  meeting.end_turn()
  _ = meeting.raise_hand(ann, :point, buses)
  for _ in 0..passes { meeting.give_floor(meeting.raise_hand(bo, :point, buses)) }
  meeting.advance(seconds)

  var desk = Desk.new(meeting)
  expect single_spaced(desk.press("")).contains("1 Ann {time} {time} {passes}/{limit}")
}

test "the people's names can be read on a screen 60 columns wide" {
  var desk = Desk.new()
  desk.session.resize((60, 16))
  expect desk.press("a陳怡君\rp5\r").contains("5 陳怡君")
}

test "f hides finished turns, apart from those with a hand up under them" {
  screen = screen_after("p1\rp2\rp3\r  r4\r{down}{down}\rf")
  expect not screen.contains("• Ann") and screen.contains("• Bo") and screen.contains("• Cy")
}

test "no keys or clicks upset the screen" (choices: List<u8>) {
  set_time_limit(120s)
  var desk = Desk.new()
  _ = desk.press("p1\r r2\rc3\r{down}{down}{down}p4\r")
  for choice in choices.first_items(60) {
    events = desk.session.active_events()
    desk.session.send_event(events[choice % events.size])
    if desk.app.dialog is not none and choice % 2 == 0 { _ = desk.press("2\r") }
    _ = desk.wait(1s)
    expect desk.app.selected is some(item) and desk.app.rows().has(item)
  }
}

test "a screen of any size can be drawn" (columns: u8, rows: u8) {
  var desk = Desk.new()
  desk.session.resize((Int(columns), Int(rows)))
  _ = desk.press("p陳怡君\r r2\r")
  _ = desk.press("r")
  _ = desk.press(escape)
  _ = desk.press("?")
}
