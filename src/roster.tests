// Returns the names that the roster gives, and why it's refused if it is.
fn read(roster: Str) -> (List<Text>, Text?) {
  var meeting = Meeting.new(), refusal: Text? = none
  add_people(edit meeting, roster) catch e { refusal = "{e}" }
  (meeting.people.map(person => "{person.name}"), refusal)
}

fn repeat_at(line: Int) -> Text {
  "line {line} of --people repeats a name, so tell the two apart"
}

test "a carriage return alone ends a line" {
  expect read("Ann\rBo\r\nCy\n") == (["Ann", "Bo", "Cy"], none)
  expect read("Ann\r\nBo\r\rann\r").1 == repeat_at(4)
}

table Ending | text: Str {
  cr         | "\r"
  lf         | "\n"
  crlf       | "\r\n"
}

data Line { is_blank: Bool, ending: Ending }

test "any mix of endings gives a person for each name, and a refusal's true line" (
  lines: List<Line>,
) {
  var roster = "", names = List<Text>()
  for index, line in lines {
    if not line.is_blank {
      names.push("Guest {index}")
      roster.add("Guest {index}")
    } else if roster.ends_with("\r") and line.ending is :lf {
      roster.add(" ")  // Otherwise the two endings would be one CRLF.
    }

    roster.add(line.ending.text)
  }

  expect read(roster) == (names, none)
  if names.first() is some(name) { expect read(roster + name).1 == repeat_at(lines.size + 1) }
}

test "a roster may come from a spreadsheet, and may not repeat a name" {
  var meeting = Meeting.new()
  add_people(edit meeting, "\u{feff}陳怡君\r\n\r\n  Lin  Chih-ming \r\n")
  expect meeting.people.map(person => person.name) == ["陳怡君", "Lin Chih-ming"]
  expect add_people(edit meeting, "Bo\nbo") fails error.Error { .. }
}

test "two spreadsheets that are joined into one roster may not repeat a name either" {
  var meeting = Meeting.new()
  expect add_people(edit meeting, "\u{feff}Ann\r\nBo\r\n\u{feff}Ann\r\n") fails error.Error { .. }
}
