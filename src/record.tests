import ./roster { add_people }
import ./testing/markdown { items_under }
import ./testing/samples { ann, bo, buses, cy, di, forum, parks }
import ./words { Label, label }

test "the record of a short meeting" {
  var meeting = forum()
  _ = meeting.add_person("陳怡君")
  waiting = meeting.raise_hand(cy, :point, parks, "Shade")
  point = meeting.raise_hand(ann, :point, buses, "Fares")
  meeting.give_floor(point)
  meeting.advance(90)
  withdrawn = meeting.raise_hand(di, :reply, :request(point))
  meeting.give_floor(meeting.raise_hand(bo, :clarification, :request(withdrawn)))
  meeting.lower_hand(withdrawn)
  _ = meeting.raise_hand(ann, :point, buses)
  meeting.advance(15)
  meeting.end_turn()
  meeting.set_parked(parks, true)
  meeting.advance(20)

  expect meeting.hand_wait(waiting) == 125
  expect write(meeting) == """
    # Meeting record

    The meeting ran for 2:05, with 1:45 of speaking. Times are in minutes and seconds.

    - People heard: 2 of 5
    - Agreed limit on passing someone over: 3

    ## Topics covered

    - **Buses**, 1:45
      - Ann (point: Fares), 1:30
        - Di (reply), didn't speak
          - Bo (clarification), 0:15

    ## Topics not reached

    - Parks (parked)

    ## Still unheard

    - Cy: waited 2:05, passed over 2 times
    - Di: asked to speak, but no longer has a hand up
    - 陳怡君: didn't ask to speak

    ## Hands still up

    - Ann (point) on Buses, waited 0:35
    - Cy (point: Shade) on Parks, waited 2:05, parked

    ## Speaking time

    - Ann: 1:30 in 1 turn
    - Bo: 0:15 in 1 turn

    """
}

test "someone who was called but never spoke is still unheard" {
  var meeting = forum()
  meeting.give_floor(meeting.raise_hand(ann, :point, buses))
  meeting.end_turn()
  expect unheard_people(meeting).has(ann) and write(meeting).contains("covered\n\nNone.\n")
}

test "a hand that's still up shows its own wait, and an unheard person their wait in line" {
  var meeting = forum()
  first = meeting.raise_hand(ann, :point, buses)
  _ = meeting.raise_hand(ann, :point, parks)
  _ = meeting.raise_hand(bo, :point, buses)
  meeting.give_floor(first)
  meeting.advance(40)
  meeting.end_turn()
  _ = meeting.raise_hand(bo, :point, parks)
  meeting.advance(5)

  text = write(meeting)
  expect text.contains("- Ann (point) on Parks, waited 0:45\n")
  expect text.contains("- Bo (point) on Parks, waited 0:05\n")
    and text.contains("- Bo: waited 0:45,")
}

test "the record gives each allowance, beside the time used if there's any" {
  var meeting = forum()
  _ = meeting.add_topic("Budget")
  meeting.set_allowance(0, 5)
  meeting.set_allowance(1, 600)
  meeting.give_floor(meeting.raise_hand(ann, :point, buses))
  meeting.advance(8)
  expect write(meeting).contains("## Topics covered\n\n- **Buses**, 0:08 of 0:05\n")
  expect write(meeting).contains("## Topics not reached\n\n- Parks, 10:00 allowed\n- Budget\n")

  meeting.set_parked(parks, true)
  expect write(meeting).contains("\n- Parks (parked), 10:00 allowed\n")
}

test "a name isn't read as markup" {
  var meeting = Meeting.new()
  _ = meeting.add_person("<b>*Eve*")
  expect write(meeting).contains(`- \<b\>\*Eve\*: didn't ask`)
}

// *Ann* and - Bo have each spoken on Buses for 2 seconds, and - Bo has another hand up.
fn meeting_with_odd_names() -> Meeting {
  var meeting = Meeting.new()
  add_people(edit meeting, "*Ann*\n- Bo")
  _ = meeting.add_topic("Buses")
  for person in [ann, bo] {
    meeting.give_floor(meeting.raise_hand(person, :point, buses))
    meeting.advance(2)
  }

  _ = meeting.raise_hand(bo, :point, buses)
  meeting
}

test "nor is a speaker's" {
  expect write(meeting_with_odd_names()).lines().has(`- \*Ann\*: 0:02 in 1 turn`)
}

test "a name or a title isn't read as a list or a rule" {
  names: List<Text> = ["1. Ann", "- Bo", "+ Cy", "2) Di", "Mei-ling", "St. John"]
  var meeting = Meeting.new()
  add_people(edit meeting, names.join("\n"))
  _ = meeting.add_topic("3. Budget")
  _ = meeting.add_topic("---")

  text = write(meeting)
  expect items_under("Still unheard", text) == names.map(name => "{name}: didn't ask to speak")
  expect items_under("Topics not reached", text) == ["3. Budget", "---"]
  expect text.contains("\n- Mei-ling: didn't ask to speak\n- St. John: didn't ask to speak\n")
}

test "a name that starts with a dash reads as typed in every section" {
  text = write(meeting_with_odd_names())
  expect items_under("Topics covered", text).has("- Bo (point), 0:02")
  expect items_under("Hands still up", text) == ["- Bo (point) on Buses, waited 0:00"]
  expect items_under("Speaking time", text) == ["*Ann*: 0:02 in 1 turn", "- Bo: 0:02 in 1 turn"]
}

// Returns the items of every section, for a meeting with this as its name, its titles and its
// notes.
fn items_with(typed: Label, is_heard: Bool) -> List<Text> {
  var meeting = Meeting.new()
  person = meeting.add_person(typed) catch _ { panic("there's nobody else") }
  for _ in 0..4 { _ = meeting.add_topic(typed) }
  meeting.set_allowance(3, 90)
  meeting.set_parked(:topic(2), true)
  point = meeting.raise_hand(person, :point, :topic(0), typed)
  meeting.give_floor(meeting.raise_hand(person, :reply, :request(point), typed))
  if is_heard { meeting.advance(2) }

  text = write(meeting)
  text.lines()
    .filter_map(line => line.strip_prefix("## "))
    .flat_map(name => items_under(name, text))
}

fn expect_as_typed(text: Str) {
  typed = label(text) else return
  for is_heard in [false, true] {
    expect items_with(typed, is_heard)
      == items_with("Plain", is_heard).map(item => item.replace("Plain", typed))
  }
}

test "every short run of marks reads as typed, wherever it is" {
  marks: List<Text> = ["", " ", "-", "+", "*", "1", ".", ")", "\\", "a"]
  for a in marks {
    for b in marks {
      for c in marks {
        for d in marks { expect_as_typed(a + b + c + d) }
      }
    }
  }

  for byte in 33..127 {
    mark = "{Char(u8(byte))}"
    for text in [mark, mark.repeat(3), "{mark} Bo", "12{mark} Bo", "{mark}Bo{mark}"] {
      expect_as_typed(text)
    }
  }
}

test "so does any other text" (text: Text) { expect_as_typed(text) }

test "ordinary names and titles gain no backslashes" {
  text = each("Mei-ling", "St. John", "O'Neil (Jr.)", "3.5% rise", "2027", "+886", "-Bo", "A - B")
  var meeting = Meeting.new()
  _ = meeting.add_topic(label(text) else panic("it isn't blank"))
  add_people(edit meeting, text)
  expect not write(meeting).has('\\')
}
