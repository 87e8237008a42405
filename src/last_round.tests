// When the last round starts, and who is proposed in it.
import ./testing/desk { Desk, desk_with }
import ./testing/keys { end }

// Bo has spoken for 5:00 on Parks. On Buses, Ann has had 0:10, Cy has just been called, and Ann and
// then Bo have a hand up.
fn desk_as_cy_starts(setup: Str) -> Desk {
  var desk = desk_with("Parks\nBuses | 3")
  _ = desk.press("{setup}p2\r ")
  _ = desk.wait(5m)
  expect desk.press("snp1\rp3\r ").contains("Gave Ann the floor.")
  _ = desk.wait(10s)
  expect desk.press(" ").contains("Gave Cy the floor.")
  _ = desk.press("p1\rp2\r")
  desk
}

test "a first-timer is proposed once there's just a turn left for them" {
  var desk = desk_as_cy_starts("L1\r")
  _ = desk.wait(109s)
  expect desk.agenda_line() == "Active: Buses Topic 1:01 left Turn 0:49 over"
  expect desk.proposed() == "Ann"
  _ = desk.wait(1s)
  expect desk.agenda_line() == "Active: Buses Last round Topic 1:00 left Turn 0:50 over"
  expect desk.proposed() == "Bo"

  // With no first-timer left, it's over.
  expect not desk.press(" ").contains("Last round") and desk.proposed() == "Ann"
}

test "with no turn length, the last round starts once no time is left" {
  var desk = desk_as_cy_starts("")
  expect not desk.wait(169s).contains("Last round") and desk.proposed() == "Ann"
  expect desk.wait(1s).contains("Last round") and desk.proposed() == "Bo"
  expect desk.wait(1h).contains("Last round") and desk.proposed() == "Bo"

  // With no allowance there's none.
  expect not desk.press("b\r").contains("Last round") and desk.proposed() == "Ann"
}

test "the last round doesn't pass anyone over beyond the limit" {
  var desk = desk_as_cy_starts("L1\rl0\r")
  expect desk.wait(110s).contains("Last round") and desk.proposed() == "Ann"
}

test "each first-timer counts once, and not while their hand is parked" {
  var desk = desk_with("Buses | 2")
  expect not desk.press("L1\rp1\rp1\r").contains("Last round")
  expect desk.press("p2\r").contains("Last round")
  expect not desk.press("{end}k").contains("Last round")
}
