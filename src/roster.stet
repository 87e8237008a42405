// The list of who is in the room, so that the record can name those who never raise a hand.
import error
import ./meeting { Meeting }
import ./words { label, split_lines }

// Adds a person for each line that isn't blank. Two people often do share a name, so a repeat is
// refused, since skipping it would leave one of them out of the record.
pub fn add_people(edit meeting: Meeting, roster: Str) {
  for index, line in split_lines(roster) {
    name = label(line) else continue
    _ = meeting.add_person(name) catch _ {
      fail error.other("line {index + 1} of --people repeats a name, so tell the two apart")
    }
  }
}
