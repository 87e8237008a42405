// The highlight stays on the person or the topic that the facilitator put it on.
import ./desk { Desk, down }
import ./meeting { Meeting }
import ./roster { add_people }

fn desk_after(keys: Str) -> Desk {
  var meeting = Meeting.new()
  add_people(edit meeting, "Ann\nBo\nCy")
  var desk = Desk.new(meeting)
  _ = desk.press(keys)
  desk
}

// Lists the names in the list of people, from the top down.
fn people_on(screen: Str) -> List<Text> {
  screen.lines()[7..].filter_map(line => (try line.split_text("│").get(3)).words().get(1))
}

test "Bo stays highlighted when his time passes Ann's" {
  var desk = desk_after("tBuses\rp1\rp2\r ")
  _ = desk.wait(5s)
  _ = desk.press(" ")
  expect people_on(desk.wait(2s)) == ["Cy", "Bo", "Ann"]
  _ = desk.press("\t{down}")

  expect people_on(desk.wait(7s)) == ["Cy", "Ann", "Bo"] and desk.highlighted() == "2 Bo 0:09"
  _ = desk.press("e")
  expect desk.app.form.text == "Bo"
}

test "Ann stays highlighted when Space gives her the floor" {
  var desk = desk_after("tBuses\rp1\rp2\r\t")
  expect people_on(desk.press(" ")) == ["Bo", "Ann", "Cy"] and desk.app.meeting.is_speaking(0)
  expect desk.highlighted() == "1 Ann -"
  _ = desk.press("e")
  expect desk.app.form.text == "Ann"
}
