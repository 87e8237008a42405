import ./markdown { items_under }
import ./roster { add_people }
import ./samples { ann, bo, buses, cy, di, forum, parks }

test "the record of a short meeting" {
  var meeting = forum()
  _ = meeting.add_person("陳怡君")
  waiting = meeting.raise_hand(cy, :point, parks, "Shade")
  point = meeting.raise_hand(ann, :point, buses, "Fares")
  meeting.give_floor(point)
  meeting.advance(90)
  withdrawn = meeting.raise_hand(di, :reply, :request(point))
  meeting.give_floor(meeting.raise_hand(bo, :clarification, :request(withdrawn)))
  meeting.lower_hand(withdrawn)
  _ = meeting.raise_hand(ann, :point, buses)
  meeting.advance(15)
  meeting.end_turn()
  meeting.set_parked(parks, true)
  meeting.advance(20)

  expect meeting.hand_wait(waiting) == 125
  expect write(meeting) == """
    # Meeting record

    The meeting ran for 2:05, with 1:45 of speaking. Times are in minutes and seconds.

    - People heard: 2 of 5
    - Agreed limit on passing someone over: 3

    ## Topics covered

    - **Buses**, 1:45
      - Ann (point: Fares), 1:30
        - Di (reply), didn't speak
          - Bo (clarification), 0:15

    ## Topics not reached

    - Parks (parked)

    ## Still unheard

    - Cy: waited 2:05, passed over 2 times
    - Di: asked to speak, but no longer has a hand up
    - 陳怡君: didn't ask to speak

    ## Hands still up

    - Ann (point) on Buses, waited 0:35
    - Cy (point: Shade) on Parks, waited 2:05, parked

    ## Speaking time

    - Ann: 1:30 in 1 turn
    - Bo: 0:15 in 1 turn

    """
}

test "someone who was called but never spoke is still unheard" {
  var meeting = forum()
  meeting.give_floor(meeting.raise_hand(ann, :point, buses))
  meeting.end_turn()
  expect unheard_people(meeting).has(ann) and write(meeting).contains("covered\n\nNone.\n")
}

test "a hand that's still up shows its own wait, and an unheard person their wait in line" {
  var meeting = forum()
  first = meeting.raise_hand(ann, :point, buses)
  _ = meeting.raise_hand(ann, :point, parks)
  _ = meeting.raise_hand(bo, :point, buses)
  meeting.give_floor(first)
  meeting.advance(40)
  meeting.end_turn()
  _ = meeting.raise_hand(bo, :point, parks)
  meeting.advance(5)

  text = write(meeting)
  expect text.contains("- Ann (point) on Parks, waited 0:45\n")
  expect text.contains("- Bo (point) on Parks, waited 0:05\n")
    and text.contains("- Bo: waited 0:45,")
}

test "a name isn't read as markup" {
  var meeting = Meeting.new()
  _ = meeting.add_person("<b>*Eve*")
  expect write(meeting).contains(`- \<b\>\*Eve\*: didn't ask`)
}

// *Ann* and - Bo have each spoken on Buses for 2 seconds, and - Bo has another hand up.
fn meeting_with_odd_names() -> Meeting {
  var meeting = Meeting.new()
  add_people(edit meeting, "*Ann*\n- Bo")
  _ = meeting.add_topic("Buses")
  for person in [ann, bo] {
    meeting.give_floor(meeting.raise_hand(person, :point, buses))
    meeting.advance(2)
  }

  _ = meeting.raise_hand(bo, :point, buses)
  meeting
}

test "nor is a speaker's" {
  expect write(meeting_with_odd_names()).lines().has(`- \*Ann\*: 0:02 in 1 turn`)
}

test "a name or a title isn't read as a list or a rule" {
  names: List<Text> = ["1. Ann", "- Bo", "+ Cy", "2) Di", "Mei-ling", "St. John"]
  var meeting = Meeting.new()
  add_people(edit meeting, names.join("\n"))
  _ = meeting.add_topic("3. Budget")
  _ = meeting.add_topic("---")

  text = write(meeting)
  expect items_under("Still unheard", text) == names.map(name => "{name}: didn't ask to speak")
  expect items_under("Topics not reached", text) == ["3. Budget", "---"]
  expect text.contains("\n- Mei-ling: didn't ask to speak\n- St. John: didn't ask to speak\n")
}

test "a name that starts with a dash reads as typed in every section" {
  text = write(meeting_with_odd_names())
  expect items_under("Topics covered", text).has("- Bo (point), 0:02")
  expect items_under("Hands still up", text) == ["- Bo (point) on Buses, waited 0:00"]
  expect items_under("Speaking time", text) == ["*Ann*: 0:02 in 1 turn", "- Bo: 0:02 in 1 turn"]
}
