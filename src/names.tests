// Names that read the same are one person's, however they reach the program.
import error
import ./meeting { Meeting, NameTaken }
import ./picker { choices }
import ./roster { add_people }
import ./testing/desk { Desk }
import ./testing/samples { forum }

test "two people can't have the same name" {
  var meeting = forum()
  expect meeting.add_person("ANN") fails NameTaken {}
  expect meeting.add_person("陳怡君") == 4 and meeting.find_person("陳怡君") == 4
}

// Spreadsheets, web pages and chat programs leave these in the text that's copied from them.
const invisible: List<Text> = ["\u{feff}", "\u{200b}", "\u{200d}", "\u{2060}", "\u{ad}", "\u{3164}"]

fn expect_one_person(name: Str, twin: Str) {
  var meeting = forum()
  add_people(edit meeting, "\n{name}")
  person = meeting.people.size - 1
  expect choices(meeting, twin) == [:known(person)]
  expect add_people(edit meeting, "\n{twin}") fails error.Error { .. }

  var desk = Desk.new(meeting)
  expect desk.press(each("a{twin}\r", "\te\x15{twin}\r")).contains("already has that name")
}

test "an invisible character doesn't make a new name, wherever it is" {
  (name, mark) = (each("Mei Li", "陳怡君"), each(invisible))
  (chars, at) = (name.char_list(), each(0..=name.char_count()))
  var marked = ""
  for char in chars[..at] { marked.push_char(char) }
  marked.add(mark)
  for char in chars[at..] { marked.push_char(char) }

  if each(false, true) { expect_one_person(name, marked) } else { expect_one_person(marked, name) }
}

// A PDF may have the radical for 文, and an input method may send full-width letters.
test "nor does another form of the same characters" {
  (name, twin) = each(("林文", "林\u{2f42}"), ("Mei", "Ｍｅｉ"), ("Mei Li", "Mei \u{200b} Li"))
  if each(false, true) { expect_one_person(name, twin) } else { expect_one_person(twin, name) }
}

test "a name or a title that can't be seen is blank" {
  blank = "{each(invisible)} {each(invisible)}"
  var meeting = forum()
  add_people(edit meeting, "\n{blank}")
  var desk = Desk.new(meeting)
  _ = desk.press("{each("a", "t", "e\x15", "\te\x15")}{blank}\r")
  expect desk.app.meeting == forum() and choices(meeting, blank) == choices(meeting, "")
}

test "names that read differently are kept apart, and spelled as they were given" {
  names: List<Text> = ["Rene", "René", "陳怡君", "陈怡君", "葛\u{e0100}明", "Mei Li", "MeiLi"]
  var meeting = Meeting.new()
  add_people(edit meeting, names.join("\n"))
  expect meeting.people.map(person => "{person.name}") == names
}
