// The highlight stays on the person or the topic that the facilitator put it on.
import ./meeting { Meeting }
import ./testing/desk { Desk, desk_with }
import ./testing/keys { down, end, escape, up }

fn three_people_after(keys: Str) -> Desk {
  var desk = desk_with(agenda: "", roster: "Ann\nBo\nCy")
  _ = desk.press(keys)
  desk
}

// Lists the names in the list of people, from the top down.
fn people_on(screen: Str) -> List<Text> {
  screen.lines()[7..].filter_map(line => (try line.split_text("│").get(3)).words().get(1))
}

test "Bo stays highlighted when his time passes Ann's" {
  var desk = three_people_after("tBuses\rp1\rp2\r ")
  _ = desk.wait(5s)
  _ = desk.press(" ")
  expect people_on(desk.wait(2s)) == ["Cy", "Bo", "Ann"]
  _ = desk.press("\t{down}")

  expect people_on(desk.wait(7s)) == ["Cy", "Ann", "Bo"] and desk.highlighted() == "2 Bo 0:09"
  _ = desk.press("e")
  expect desk.app.form.text == "Bo"
}

test "Ann stays highlighted when Space gives her the floor" {
  var desk = three_people_after("tBuses\rp1\rp2\r\t")
  expect people_on(desk.press(" ")) == ["Bo", "Ann", "Cy"] and desk.app.meeting.is_speaking(0)
  expect desk.highlighted() == "1 Ann -"
  _ = desk.press("e")
  expect desk.app.form.text == "Ann"
}

// What the facilitator can do without leaving the list of people. A number is a person or a time.
type Step =
  | arrow(is_down: Bool)
  | wait(u8)
  | wait_in_a_box(u8)
  | raise(u8)
  | add_person
  | space
  | end_turn
  | undo
  | redo

fn Desk.highlighted_name(edit self) -> Text {
  @highlighted().words().get(1) else panic("someone is highlighted")
}

fn Desk.expect_steady_person(edit self, step: Step) {
  var expected = @highlighted_name()
  match step {
    :arrow(is_down) => {
      names = people_on(@press(if is_down { down } else { up }))
      row = names.find(expected) else panic("they're in the list")
      expected = names[(row + if is_down { 1 } else { -1 }).clamp(0, names.size - 1)]
    }
    :wait(seconds) => _ = @wait(1s * seconds)
    :wait_in_a_box(seconds) => {
      _ = @press(["e", "a", "t", "p", "l", "?"][seconds % 6])
      _ = @wait(1s * seconds)
      _ = @press(escape)
    }
    :raise(who) => _ = @press("p{who % @app.meeting.people.size + 1}\r{escape}")
    :add_person => _ = @press("aGuest{@app.meeting.people.size}\r")
    :space => _ = @press(" ")
    :end_turn => _ = @press("s")
    :undo => _ = @press("u")
    :redo => _ = @press("U")
  }

  names = people_on(@press(""))
  if not names.has(expected) {
    expected = if @app.meeting.latest is some(id) { @app.meeting.name_on(id) } else { names[0] }
  }

  expect @highlighted_name() == expected
  _ = @press("e")
  expect @app.form.text == expected
  _ = @press(escape)
}

fn desk_among_the_people() -> Desk {
  var desk = Desk.new()
  desk.session.resize((100, 60))
  _ = desk.press("p2\rp3\r\t")
  desk
}

type Steps = List<Step> where it.size <= 30

test "among the people, only the arrows move the highlight off someone who's there" (steps: Steps) {
  set_time_limit(120s)
  var desk = desk_among_the_people()
  for step in steps { desk.expect_steady_person(step) }
}

test "if undo removes the highlighted person, it goes to the latest speaker, or else to the top" {
  (keys, name) = each(("", "Ann"), ("p2\r ", "Bo"), ("p2\r s", "Bo"))
  var desk = three_people_after("tBuses\r{keys}aEve\r\t{down}{down}{down}")
  expect desk.highlighted_name() == "Eve"
  _ = desk.press("u")
  expect desk.highlighted_name() == name
  _ = desk.press("U")
  expect desk.highlighted_name() == name
}

test "Cy stays highlighted through a new name, its undo and the list of keys" {
  var desk = desk_with()
  expect desk.press("p1\r\t{down}{down}erus\r").contains("Renamed number 3 to Cyrus.")
  expect desk.highlighted_name() == "Cyrus"
  _ = desk.press("u")
  expect desk.highlighted_name() == "Cy"
  expect desk.press("?").contains("╭ Keys") and not desk.press("?").contains("╭ Keys")
  expect desk.highlighted_name() == "Cy"
}

test "a click chooses a person, and a click on the outline lets go of them" {
  var desk = three_people_after("tBuses\rp1\rp2\r")
  _ = desk.press("\x1b[<0;55;9M\x1b[<0;55;9m")
  expect desk.highlighted_name() == "Bo"
  expect people_on(desk.press(" "))[0] == "Bo" and desk.highlighted_name() == "Bo"

  expect people_on(desk.press("\x1b[<0;5;7M\x1b[<0;5;7mu"))[0] == "Ann"
  _ = desk.press("\t")
  expect desk.highlighted_name() == "Ann"
}

fn desk_with_thirty_in_line() -> Desk {
  var meeting = Meeting.new()
  topic = meeting.add_topic("Buses")
  for number in 1..=30 {
    _ = meeting.raise_hand(meeting.add_person("P{number}"), :point, :topic(topic))
  }

  Desk.new(meeting)
}

test "from the outline, the list of people stays at the front of the line" {
  var desk = desk_with_thirty_in_line()
  _ = desk.press(each("", "\t\t", "\t{down}e\r\t", "\tm{escape}"))
  for next in 2..=5 { expect people_on(desk.press(" "))[0] == "P{next}" }
}

test "a list that followed someone to the back shows the front again from the outline" {
  var desk = desk_with_thirty_in_line()
  expect not people_on(desk.press("\t ")).has("P2") and desk.highlighted_name() == "P1"
  expect people_on(desk.press("\t"))[0] == "P2"

  // Where the facilitator scrolls it, it stays.
  expect not people_on(desk.press("\t{end}\t")).has("P2")
}

test "while the front is in sight, leaving the list doesn't move its highlight" {
  var desk = three_people_after("tBuses\rp1\rp2\r\t \t\t")
  expect desk.highlighted_name() == "Ann"
}

const three_topics = "tBuses\rtParks\rtBudget\r"

fn Desk.titles(self) -> List<Text> { @app.meeting.outline.topics.map(topic => "{topic.title}") }

test "Budget stays highlighted when its move is undone and redone" {
  var desk = three_people_after("{three_topics}m{up}{up}\ru")
  expect desk.titles() == ["Buses", "Parks", "Budget"] and desk.highlighted() == "Budget 0:00"
  _ = desk.press("U")
  expect desk.titles() == ["Budget", "Buses", "Parks"] and desk.highlighted() == "Budget 0:00"
  expect desk.press("uk").contains("Parked the topic Budget.")
  expect desk.app.meeting.outline.topics.map(topic => topic.is_parked) == [false, false, true]
}

test "Budget is highlighted when a merge into it is undone" {
  var desk = three_people_after("{three_topics}{up}{up}g{down}{down}\r")
  expect desk.highlighted() == "Budget + Buses 0:00"
  _ = desk.press("u")
  expect desk.highlighted() == "Budget 0:00"
}

test "if undo removes the highlighted topic, it goes to the latest speaker, or else to the top" {
  (keys, row) = each(("", "Buses 0:00"), ("p2\r ", "• Bo speaking 0:00"))
  var desk = three_people_after("tBuses\rtParks\r{keys}tBudget\ru")
  expect desk.highlighted() == row
  _ = desk.press("U")
  expect desk.highlighted() == row
}

test "the arrows move in the outline, even if the meeting began with no topics" {
  var desk = Desk.new(Meeting.new())
  expect desk.press("tBuses\rpEve\r{down}\r").contains("Gave Eve the floor.")
}

test "x doesn't lower Ann's hand while Cy is highlighted among the people" {
  var desk = Desk.new()
  screen = desk.press("p1\rp2\rp3\r{down}\t{down}{down}x")
  expect desk.app.meeting.is_raised(0) and screen.contains("Press Tab")
  expect desk.press("\tx").contains("Lowered Ann's hand.")
}

test "while a person is highlighted, no key's effect depends on the row left behind in the outline" {
  var desk = Desk.new()
  _ = desk.press("p1\rp2\rp3\r{down}{each("", "m", "g")}")
  var other = copy desk
  _ = desk.press("\t")
  _ = other.press("{each(up, down, down.repeat(3))}\t")
  expect desk.session.focused_name() == "people" and desk.app.selected != other.app.selected

  for event in desk.session.active_events() {
    expect desk.meeting_after(event) == other.meeting_after(event)
  }
}
