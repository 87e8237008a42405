// Adding topics and people, and correcting a title, a note or a name.
import ./testing/desk { Desk, screen_after }
import ./testing/keys { down }

test "t adds a topic" { expect screen_after("t公車專用道\r").contains("│公車專用道") }

test "a blank title isn't accepted" { expect screen_after("t  \r").contains("New topic") }

test "a adds someone who has no hand up" {
  expect screen_after("a林志明\r").contains("5 of 5 unheard")
  expect screen_after("aann\r").contains("Someone already has that name.")
}

test "e corrects a title, a note or a name" {
  expect screen_after("e lanes\r").contains("│Buses lanes")
  expect screen_after("p1\r{down}eFares\r").contains("• Ann  Fares")
  expect screen_after("p1\r\tea\r").contains("• Anna")
  expect screen_after("\te\x15bo\r").contains("Someone already has that name.")
  expect screen_after("\te\x15ANN\r").contains("Renamed number 1 to ANN.")
}

test "e changes only the selected note" {
  var desk = Desk.new()
  _ = desk.press("p1\tFares\rp2\r{down}{down}eShade\r")
  expect desk.app.meeting.requests.map(request => request.note) == ["Fares", "Shade"]
}
