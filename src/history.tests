import ./testing/samples { ann, bo, buses, forum }

test "undoing a wrong call gives the seconds back to the real speaker, and redo takes them again" {
  var meeting = forum()
  meeting.give_floor(meeting.raise_hand(ann, :point, buses))
  waiting = meeting.raise_hand(bo, :point, buses)
  var history = History.new(meeting)
  meeting.advance(30)
  meeting.give_floor(waiting)
  history.add(meeting, "call Bo")
  meeting.advance(5)

  expect history.undo(edit meeting) == "call Bo" and history.undo(edit meeting) is none
  expect meeting.time_used(ann) == 35 and meeting.time_used(bo) == 0 and meeting.wait_of(bo) == 35

  meeting.advance(2)
  expect history.redo(edit meeting) == "call Bo" and history.redo(edit meeting) is none
  expect meeting.time_used(ann) == 30 and meeting.time_used(bo) == 7
}

test "the oldest steps are forgotten, and a new action ends redo" {
  var meeting = forum()
  var history = History.new(meeting)
  for limit in 1..=150 {
    meeting.set_pass_limit(limit)
    history.add(meeting, "set the limit")
  }

  while history.undo(edit meeting) is not none {}
  expect meeting.pass_limit == 50

  history.add(meeting, "something else")
  expect history.redo(edit meeting) is none
}
