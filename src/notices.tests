// The line that says what the last key did, or why it did nothing.
import ./testing/desk { desk_with }

test "with no topics, each key says why it does nothing" {
  var desk = desk_with(agenda: "")
  expect desk.press("").contains("Press t to add the first topic.")
  (key, reason) = each(
    ("r", "Press t to add a topic first."),
    ("c", "Press t to add a topic first."),
    ("e", "There's nothing to edit."),
    ("k", "There's nothing to park."),
    ("m", "There's nothing to move."),
    ("g", "There's nothing to merge."),
    ("h", "Nobody has the floor."),
    ("U", "There's nothing to redo."),
  )
  expect desk.press(key).contains(reason)
}

test "a notice is still there after 7 seconds, and gone after 9" {
  var desk = desk_with(agenda: "")
  _ = desk.press("rcekmghU")
  expect desk.wait(7s).contains("There's nothing to redo.")
  expect not desk.wait(2s).contains("There's nothing to redo.")
}
