// Undo and redo.
import ./testing/desk { Desk }
import ./testing/keys { down, up }
import ./testing/samples { ann, bo, buses, forum }

test "undoing a wrong call gives the seconds back to the real speaker, and redo takes them again" {
  var meeting = forum()
  meeting.give_floor(meeting.raise_hand(ann, :point, buses))
  waiting = meeting.raise_hand(bo, :point, buses)
  var history = History.new(meeting)
  meeting.advance(30)
  meeting.give_floor(waiting)
  history.add(meeting, "call Bo")
  meeting.advance(5)

  expect history.undo(edit meeting) == "call Bo" and history.undo(edit meeting) is none
  expect meeting.time_used(ann) == 35 and meeting.time_used(bo) == 0 and meeting.wait_of(bo) == 35

  meeting.advance(2)
  expect history.redo(edit meeting) == "call Bo" and history.redo(edit meeting) is none
  expect meeting.time_used(ann) == 30 and meeting.time_used(bo) == 7
}

test "the oldest steps are forgotten, and a new action ends redo" {
  var meeting = forum()
  var history = History.new(meeting)
  for limit in 1..=150 {
    meeting.set_pass_limit(limit)
    history.add(meeting, "set the limit")
  }

  while history.undo(edit meeting) is not none {}
  expect meeting.pass_limit == 50

  history.add(meeting, "something else")
  expect history.redo(edit meeting) is none
}

test "u undoes a step at a time, and U redoes it" {
  var desk = Desk.new(Meeting.new())
  expect desk.press("tBuses\rpEve\r{down}mu").contains("Undone: Added Eve's point.")
  expect desk.app.meeting.people.is_empty() and desk.app.carried is none
  expect desk.press("uu").contains("nothing to undo") and desk.app.selected is none
  expect desk.press("UU").contains("• Eve")
}

test "whatever the last action was, u takes back just that, and no waiting time" {
  var desk = Desk.new()
  _ = desk.press("p1\r r2\rp3\r{down}")
  _ = desk.wait(20s)
  var without = copy desk.app.meeting

  _ = desk.press(
    each(
      " ",
      "\r",
      "s",
      "h",
      "k",
      "x",
      "m{down}\r",
      "g{down}\r",
      "tTrees\r",
      "aEve\r",
      "p4\r",
      "rEve\r",
      "eFares\r",
      "{up}{up}e lanes\r",
      "\te!\r",
      "l1\r",
      "L0:01\r",
      "b0:01\r",
      "o",
      "ny",
    )
  )
  expect desk.app.meeting != without
  _ = desk.wait(5s)
  with_it = copy desk.app.meeting

  without.advance(5)
  expect desk.press("u").contains("Undone") and desk.app.meeting == without
  expect desk.press("U").contains("Redone") and desk.app.meeting == with_it
}
