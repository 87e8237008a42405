import ./testing/desk { Desk, desk_with, screen_after }
import ./testing/keys { down, end, escape, up }
import ./testing/reading { single_spaced }
import ./testing/samples { ann, bo, buses, forum }

test "t adds a topic" { expect screen_after("t公車專用道\r").contains("│公車專用道") }

test "a blank title isn't accepted" { expect screen_after("t  \r").contains("New topic") }

test "a hand needs a topic" {
  var desk = Desk.new(Meeting.new())
  expect desk.press("p").contains("Press t to add a topic first.")
}

test "points, replies and clarifications are nested" {
  screen = screen_after("p1\tFares\r{down}rbo\r{down}c陳怡君\rp3\r")
  expect screen.contains("│ • Ann  Fares") and screen.contains("│   ↳ Bo")
  expect screen.contains("│     ? 陳怡君") and screen.contains("│ • Cy")
}

test "the arrows choose between a known name and a new one" {
  expect screen_after("pAn\r").contains("Added Ann's point.")
  expect screen_after("pAn{down}\r").contains("Added An's point.")
  expect screen_after("p{down}{down}An\r").contains("Added Ann's point.")
}

test "Esc adds nobody, and nor does a number that nobody has" {
  var desk = Desk.new()
  _ = desk.press("pEve{escape}")
  expect desk.press("p9\r").contains("New point on Buses")
  expect desk.app.meeting.people.size == 4 and desk.app.meeting.requests.is_empty()
}

test "a lowered hand goes once the selection leaves it" {
  expect screen_after("p1\r{down}x").contains("• Ann")
  expect not screen_after("p1\r{down}x{up}").contains("• Ann")
  expect screen_after("x").contains("Select a raised hand")
}

test "Space calls whoever is proposed, and a reply then goes under them" {
  var desk = Desk.new()
  _ = desk.press("p1\rp2\r ")
  _ = desk.wait(30s)
  screen = desk.press("r3\tToo dear\r")
  expect screen.contains("reply to Ann: Too dear")
  expect screen.contains("unheard · waited 0:00 · 1 deep") and screen.contains("3 of 4 unheard")

  expect desk.press(" ").contains("Gave Cy the floor.")
  expect desk.wait(1s).contains("1/3")
}

test "Space with no hands up leaves the speaker alone" {
  screen = screen_after("p1\r  ")
  expect screen.contains("nobody to propose") and screen.contains("speaking 0:00")
}

test "Space calls the proposal even while another hand is selected" {
  expect screen_after("l0\rp1\rp2\r{down}{down} ").contains("Gave Ann the floor.")
}

test "u undoes a step at a time, and U redoes it" {
  var desk = Desk.new(Meeting.new())
  expect desk.press("tBuses\rpEve\r{down}mu").contains("Undone: Added Eve's point.")
  expect desk.app.meeting.people.is_empty() and desk.app.carried is none
  expect desk.press("uu").contains("nothing to undo") and desk.app.selected is none
  expect desk.press("UU").contains("• Eve")
}

test "whatever the last action was, u takes back just that, and no waiting time" {
  var desk = Desk.new()
  _ = desk.press("p1\r r2\rp3\r{down}")
  _ = desk.wait(20s)
  var without = copy desk.app.meeting

  _ = desk.press(
    each(
      " ",
      "\r",
      "s",
      "h",
      "k",
      "x",
      "m{down}\r",
      "g{down}\r",
      "tTrees\r",
      "aEve\r",
      "p4\r",
      "rEve\r",
      "eFares\r",
      "{up}{up}e lanes\r",
      "\te!\r",
      "l1\r",
      "L0:01\r",
      "b0:01\r",
      "o",
      "ny",
    )
  )
  expect desk.app.meeting != without
  _ = desk.wait(5s)
  with_it = copy desk.app.meeting

  without.advance(5)
  expect desk.press("u").contains("Undone") and desk.app.meeting == without
  expect desk.press("U").contains("Redone") and desk.app.meeting == with_it
}

test "e corrects a title, a note or a name" {
  expect screen_after("e lanes\r").contains("│Buses lanes")
  expect screen_after("p1\r{down}eFares\r").contains("• Ann  Fares")
  expect screen_after("p1\r\tea\r").contains("• Anna")
  expect screen_after("\te\x15bo\r").contains("Someone already has that name.")
  expect screen_after("\te\x15ANN\r").contains("Renamed number 1 to ANN.")
}

test "e changes only the selected note" {
  var desk = Desk.new()
  _ = desk.press("p1\tFares\rp2\r{down}{down}eShade\r")
  expect desk.app.meeting.requests.map(request => request.note) == ["Fares", "Shade"]
}

test "a adds someone who has no hand up" {
  expect screen_after("a林志明\r").contains("5 of 5 unheard")
  expect screen_after("aann\r").contains("Someone already has that name.")
}

test "f hides finished turns, apart from those with a hand up under them" {
  screen = screen_after("p1\rp2\rp3\r  r4\r{down}{down}\rf")
  expect not screen.contains("• Ann") and screen.contains("• Bo") and screen.contains("• Cy")
}

test "? lists the keys" {
  expect screen_after("?").contains("Undo · redo")
  expect not screen_after("?{escape}").contains("Undo · redo")
}

test "no keys or clicks upset the screen" (choices: List<u8>) {
  set_time_limit(120s)
  var desk = Desk.new()
  _ = desk.press("p1\r r2\rc3\r{down}{down}{down}p4\r")
  for choice in choices.first_items(60) {
    events = desk.session.active_events()
    desk.session.send_event(events[choice % events.size])
    if desk.app.dialog is not none and choice % 2 == 0 { _ = desk.press("2\r") }
    _ = desk.wait(1s)
    expect desk.app.selected is some(item) and desk.app.rows().has(item)
  }
}

test "a screen of any size can be drawn" (columns: u8, rows: u8) {
  var desk = Desk.new()
  desk.session.resize((Int(columns), Int(rows)))
  _ = desk.press("p陳怡君\r r2\r")
  _ = desk.press("r")
  _ = desk.press(escape)
  _ = desk.press("?")
}

test "the arrows move in the outline, even if the meeting began with no topics" {
  var desk = Desk.new(Meeting.new())
  expect desk.press("tBuses\rpEve\r{down}\r").contains("Gave Eve the floor.")
}

test "x doesn't lower Ann's hand while Cy is highlighted among the people" {
  var desk = Desk.new()
  screen = desk.press("p1\rp2\rp3\r{down}\t{down}{down}x")
  expect desk.app.meeting.is_raised(0) and screen.contains("Press Tab")
  expect desk.press("\tx").contains("Lowered Ann's hand.")
}

test "while a person is highlighted, no key's effect depends on the row left behind in the outline" {
  var desk = Desk.new()
  _ = desk.press("p1\rp2\rp3\r{down}{each("", "m", "g")}")
  var other = copy desk
  _ = desk.press("\t")
  _ = other.press("{each(up, down, down.repeat(3))}\t")
  expect desk.session.focused_name() == "people" and desk.app.selected != other.app.selected

  for event in desk.session.active_events() {
    expect desk.meeting_after(event) == other.meeting_after(event)
  }
}

test "a count of ten is shown with its limit" {
  var desk = Desk.new()
  expect desk.press("l12\r{down}p1\r{"p2\r{end}\r".repeat(10)}").contains("10/12")
}

test "a person's numbers are shown whole, beside their name" {
  (limit, passes) = each((3, 2), (12, 11), (100, 0), (100, 100))
  (seconds, time) = each((5, "0:05"), (7200, "120:00"), (86400, "1440:00"))
  var meeting = forum()
  meeting.set_pass_limit(limit)
  meeting.give_floor(meeting.raise_hand(ann, :point, buses))
  meeting.advance(seconds)
  meeting.end_turn()
  _ = meeting.raise_hand(ann, :point, buses)
  for _ in 0..passes { meeting.give_floor(meeting.raise_hand(bo, :point, buses)) }
  meeting.advance(seconds)

  var desk = Desk.new(meeting)
  expect single_spaced(desk.press("")).contains("1 Ann {time} {time} {passes}/{limit}")
}

test "the people's names can be read on a screen 60 columns wide" {
  var desk = Desk.new()
  desk.session.resize((60, 16))
  expect desk.press("a陳怡君\rp5\r").contains("5 陳怡君")
}

test "at 80 by 24 every key's help is in sight, and ? lists the agenda's keys" {
  var desk = Desk.new()
  expect desk.press("").contains("n next topic") and desk.press("").contains("q quit")
  screen = single_spaced(desk.press("?"))
  for text in ["o Make the selected", "n Make the next", "b L Set the selected", "Esc closes"] {
    expect screen.contains(text)
  }
}

test "at 80 by 24 the times are in sight, however long the title and wherever the outline is" {
  var desk = desk_with("{"公車專用道".repeat(20)} | 999:59\n{"Parks\n".repeat(40)}")
  screen = desk.press("L999:59\rp1\rp2\r {end}")
  expect not screen.contains("[active]") and desk.agenda_line().starts_with("Active: 公車專用道")
  expect desk.agenda_line().ends_with("Last round Topic 999:59 left Turn 999:59 left")
}

test "at 80 by 24, ? lists A, and all of its box is in sight" {
  var desk = desk_with()
  screen = single_spaced(desk.press("?"))
  for text in ["╭ Keys", "A Let the person who was asked to clarify answer at once", "Esc closes"] {
    expect screen.contains(text)
  }
}
