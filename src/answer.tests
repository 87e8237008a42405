// Who was asked to clarify, and letting them answer at once with A.
import ./record
import ./testing/desk { Desk, desk_with }
import ./testing/keys { down, end, escape, home, up }
import ./testing/samples { ann, bo, buses, cy, di, forum, parks }

// Bo has the floor, with a clarification under Ann's point. Her hand is still up.
fn meeting_with_a_question() -> Meeting {
  var meeting = forum()
  point = meeting.raise_hand(ann, :point, buses)
  meeting.give_floor(meeting.raise_hand(bo, :clarification, :request(point)))
  meeting
}

test "the person asked needn't have spoken, or still have their hand up" {
  var meeting = meeting_with_a_question()
  expect latest_question(meeting) == Question { id: 1, asked: ann }
  meeting.lower_hand(0)
  expect latest_question(meeting) == Question { id: 1, asked: ann }
}

test "moving the clarification changes who is asked" {
  var meeting = meeting_with_a_question()
  _ = meeting.rearrange(:move, :request(1), :request(meeting.raise_hand(cy, :point, buses)))
  expect latest_question(meeting).asked == cy
  _ = meeting.rearrange(:move, :request(1), :request(meeting.raise_hand(bo, :point, buses)))
  expect latest_question(meeting) fails :under_their_own
  _ = meeting.rearrange(:move, :request(1), buses)
  expect latest_question(meeting) fails :under_a_topic
}

test "the answer is their earliest hand under the question, of any kind, and even if it's parked" {
  var meeting = meeting_with_a_question()
  first = meeting.raise_hand(ann, each(:reply, :clarification, :point), :request(1))
  _ = meeting.raise_hand(ann, :reply, :request(1))
  meeting.set_parked(:request(first), each(false, true))
  before = copy meeting
  expect find_or_raise_answer(edit meeting, latest_question(before)) == first and meeting == before
}

test "a hand that's lowered, deeper or someone else's isn't the answer" {
  var meeting = meeting_with_a_question()
  meeting.lower_hand(meeting.raise_hand(ann, :reply, :request(1)))
  _ = meeting.raise_hand(ann, :reply, :request(meeting.raise_hand(cy, :reply, :request(1))))

  var expected = copy meeting
  reply = expected.raise_hand(ann, :reply, :request(1))
  expect find_or_raise_answer(edit meeting, latest_question(meeting)) == reply
  expect meeting == expected
}

// Ann has spoken on Buses for 0:20, and Bo has been asking her to clarify for 0:05.
fn after_the_opening() -> Desk {
  var desk = desk_with()
  _ = desk.press("p1\r ")
  _ = desk.wait(20s)
  _ = desk.press("c2\r ")
  _ = desk.wait(5s)
  desk
}

fn Desk.used(self) -> List<Int> {
  @app.meeting.everyone().map(person => @app.meeting.time_used(person))
}

// Lists the notes of the hands that are up.
fn Desk.hands_up(self) -> List<Text> {
  @app.meeting.requests.filter(request => request.state is :raised).map(request => request.note)
}

test "A gives Ann the floor, with a reply under Bo's clarification" {
  var desk = after_the_opening()
  screen = desk.press("A")
  expect screen.contains("Gave Ann the floor.") and screen.contains("│ reply to Bo  ")
  expect screen.contains("│     ↳ Ann") and desk.highlighted() == "↳ Ann speaking 0:00"
  _ = desk.wait(10s)
  expect desk.press("s").contains("No hands are up.")

  written = record.write(desk.app.meeting)
  expect written.contains(
    "- **Buses**, 0:35\n  - Ann (point), 0:20\n    - Bo (clarification), 0:05\n"
      + "      - Ann (reply), 0:10\n"
  )
  expect written.contains("- Ann: 0:30 in 2 turns\n")
}

test "A works once the question has ended or is on hold, whichever row is selected" {
  var desk = after_the_opening()
  _ = desk.press(each("s", "h"))
  _ = desk.wait(7s)
  _ = desk.press(end)
  expect desk.app.selected == parks
  _ = desk.press("A")
  _ = desk.wait(10s)
  expect desk.used() == [30, 5, 0, 0] and desk.topic_times() == (35, 0)
}

test "A calls Ann's earliest hand under the question, and adds no row" {
  var desk = after_the_opening()
  _ = desk.press("r3\tCy's\rr1\tfirst\rr1\tsecond\r")
  rows = desk.app.rows()
  expect desk.press("A").contains("reply to Bo: first") and desk.app.meeting.is_speaking(ann)
  expect desk.app.rows() == rows and desk.hands_up() == ["Cy's", "second"]
}

test "A works from the list of people, and leaves Ann's hand on Parks waiting" {
  var desk = after_the_opening()
  _ = desk.press("{end}p1\r")
  _ = desk.wait(3s)
  _ = desk.press("\t{down}{down}")
  expect desk.highlighted() == "4 Di -"

  expect desk.press("A").contains("reply to Bo") and desk.app.meeting.is_speaking(ann)
  expect desk.session.focused_name() == "people" and desk.highlighted() == "4 Di -"
  expect desk.wait(10s).contains("other topic 0:13") and desk.used() == [30, 8, 0, 0]
  _ = desk.press("\t")
  expect desk.highlighted() == "↳ Ann speaking 0:10" and desk.app.meeting.requests.size == 4
}

test "one u takes back the reply and the call, and U brings both back" {
  var desk = after_the_opening()
  _ = desk.press("A")
  _ = desk.wait(10s)
  expect not desk.press("u").contains("↳ Ann") and desk.highlighted() == "? Bo speaking 0:15"
  expect desk.used() == [20, 15, 0, 0] and desk.app.meeting.requests.size == 2
  expect desk.press("U").contains("speaking 0:10") and desk.app.meeting.is_speaking(ann)
  expect desk.used() == [30, 5, 0, 0]
}

test "A works in a parked thread outside the active topic, and changes neither" {
  var desk = after_the_opening()
  expect desk.press("{up}knA").contains("reply to Bo") and desk.app.meeting.is_speaking(ann)
  screen = desk.wait(10s)
  expect desk.topic_times() == (35, 0) and screen.contains("Active: Parks")
  expect screen.contains("• [parked] Ann") and desk.app.meeting.outline.places[2].parent == 1
}

test "A works in a last round, ahead of the first-timer who is proposed" {
  var desk = after_the_opening()
  expect desk.press("b0:10\rp3\r").contains("Last round")
  expect desk.press("A").contains("Last round") and desk.app.meeting.is_speaking(ann)
  expect desk.app.meeting.people[cy].passes == 1
}

test "with no person asked, A only says why" {
  (keys, reason) = each(
    ("p1\r", "nobody has had the floor yet"),
    ("p1\r ", "the latest turn isn't a clarification"),
    ("p1\r c2\r", "the latest turn isn't a clarification"),
    ("p1\r c2\r A", "the latest turn isn't a clarification"),
    ("c2\r ", "the clarification is directly under its topic"),
    ("p1\r c1\r ", "the clarification is under its speaker's own request"),
  )
  var desk = desk_with()
  _ = desk.press("{keys}aEve\ru{home}")
  before = copy desk.app
  expect desk.press("A").contains("Nobody was asked: {reason}.")
  expect desk.app.meeting == before.meeting and desk.app.history == before.history
  expect desk.app.selected == before.selected and desk.app.dialog is none
}

// Cy and Di are in line at the limit of 0. Ann is behind them, if she has a hand up at all.
fn desk_at_the_limit(anns_hand: Str) -> Desk {
  var desk = after_the_opening()
  _ = desk.press("l0\rp3\rp4\r{anns_hand}")
  desk
}

test "an answer that would go past the limit takes a warning, and nothing but y says yes" {
  var warned = desk_at_the_limit(each("", "r1\r", "p1\r"))
  before = copy warned.app
  screen = warned.press("A")
  expect screen.contains("Call Ann anyway?") and screen.contains("agreed limit for Cy, Di.")
  expect warned.app.meeting == before.meeting
  warned.expect_only_y_to_say_yes()

  expect not warned.press(escape).contains("anyway?") and warned.app.history == before.history
  expect warned.app.meeting == before.meeting and warned.app.selected == before.selected
}

test "y counts the passes and gives Ann the floor, in one step for undo" {
  var desk = desk_at_the_limit(each("", "r1\r", "p1\r"))
  var without = copy desk.app.meeting
  _ = desk.press("A")
  _ = desk.wait(2s)
  expect desk.press("y").contains("reply to Bo") and desk.highlighted() == "↳ Ann speaking 0:00"
  _ = desk.wait(10s)
  expect desk.used() == [30, 7, 0, 0]
  expect [cy, di].all(person => desk.app.meeting.people[person].passes == 1)

  without.advance(12)
  expect desk.press("u").contains("Undone") and desk.app.meeting == without
}

test "the warning leaves me in the list of people too" {
  var desk = desk_at_the_limit("")
  _ = desk.press("\t{down}A{each("y", escape)}")
  expect desk.session.focused_name() == "people" and desk.highlighted().starts_with("4 Di")
}

test "there's no warning if Ann is ahead of those at the limit, or they couldn't be proposed" {
  var desk = after_the_opening()
  _ = desk.press("l0\r{each("p1\rp3\r", "p2\r", "{end}p3\r", "r3\r{down}k")}A")
  expect desk.app.meeting.is_speaking(ann)
  expect desk.app.meeting.people.all(person => person.passes == 0)
}

test "once Bo's turn has ended, his other hand is in line and can be wronged" {
  var desk = after_the_opening()
  expect desk.press("l0\rp2\rsA").contains("agreed limit for Bo.")
  expect desk.press("y").contains("1/0") and desk.app.meeting.people[bo].passes == 1
}
