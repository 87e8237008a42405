// Returns the names that the roster gives, and why it's refused if it is.
fn read(roster: Str) -> (List<Text>, Text?) {
  var meeting = Meeting.new(), refusal: Text? = none
  add_people(edit meeting, roster) catch e { refusal = "{e}" }
  (meeting.people.map(person => "{person.name}"), refusal)
}

fn repeat_at(line: Int) -> Text {
  "line {line} of --people repeats a name, so tell the two apart"
}

test "a carriage return alone ends a line" {
  expect read("Ann\rBo\r\nCy\n") == (["Ann", "Bo", "Cy"], none)
  expect read("Ann\r\nBo\r\rann\r").1 == repeat_at(4)
}
