// The list of who is in the room, so that the record can name those who never raise a hand.
import error
import ./meeting { Meeting }
import ./words { label, split_lines }

// Adds a person for each line that isn't blank. Two people often do share a name, so a repeat is
// refused, since skipping it would leave one of them out of the record.
pub fn add_people(edit meeting: Meeting, roster: Str) {
  for index, line in split_lines(roster) {
    name = label(line) else continue
    _ = meeting.add_person(name) catch _ {
      fail error.other("line {index + 1} of --people repeats a name, so tell the two apart")
    }
  }
}

test "a roster may come from a spreadsheet, and may not repeat a name" {
  var meeting = Meeting.new()
  add_people(edit meeting, "\u{feff}陳怡君\r\n\r\n  Lin  Chih-ming \r\n")
  expect meeting.people.map(person => person.name) == ["陳怡君", "Lin Chih-ming"]
  expect add_people(edit meeting, "Bo\nbo") fails error.Error { .. }
}

test "two spreadsheets that are joined into one roster may not repeat a name either" {
  var meeting = Meeting.new()
  expect add_people(edit meeting, "\u{feff}Ann\r\nBo\r\n\u{feff}Ann\r\n") fails error.Error { .. }
}
