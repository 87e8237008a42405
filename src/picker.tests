import ./desk { Desk }
import ./roster { add_people }
import ./samples { ann, bo, forum }

test "a number picks one person, in either width of digit" {
  expect choices(forum(), "2") == [:known(bo)] and choices(forum(), "２") == [:known(bo)]
  expect choices(forum(), "0").is_empty() and choices(forum(), "5").is_empty()
}

test "part of a name finds it, or can be someone new" {
  expect choices(forum(), "an") == [:known(ann), :newcomer("an")]
  expect choices(forum(), " 林志明 ") == [:newcomer("林志明")]
  expect choices(forum(), "").size == 4
}

test "a whole name comes before a longer one that contains it" {
  var meeting = forum()
  an = meeting.add_person("An")
  expect choices(meeting, "an") == [:known(an), :known(ann)]
}

test "a digit key that's held down doesn't offer someone new" {
  expect choices(forum(), "2".repeat(20)).is_empty()
}

test "digits of any length mean the person with that number, or nobody" {
  (first, length) = (each("0", "1", "9", "９"), each(0..=40))
  found = choices(forum(), "{first.repeat(length)}{each("2", "２")}")
  expect if first == "0" or length == 0 { found == [:known(bo)] } else { found.is_empty() }
}

fn forum_with_long_names() -> Meeting {
  var meeting = Meeting.new()
  add_people(edit meeting, "Chen Chih-ming\nYating\nDan Ng\nJoanne\n陳 怡君")
  _ = meeting.add_topic("Buses")
  meeting
}

test "a missing hyphen or space doesn't make a new person" {
  typed = each("Chihming", "chih ming", "CHIHM", "chenchih")
  expect choices(forum_with_long_names(), typed) == [:known(0), :newcomer(typed)]

  var desk = Desk.new(forum_with_long_names())
  expect desk.press("p{typed}\r").contains("Added Chen Chih-ming's point.")
  expect desk.app.meeting.people.size == 5
}

test "nor does an extra one, but the match has to start with a word" {
  (typed, person) = each(("Ya-ting", 1), ("陳怡君", 4), ("Ann", 3), ("-", 0))
  expect choices(forum_with_long_names(), typed) == [:known(person), :newcomer(typed)]
}

test "names that differ by a hyphen are still two people, and each finds the other" {
  var desk = Desk.new(forum_with_long_names())
  expect desk.press("aChihming\r").contains("Added Chihming as number 6.")
  expect choices(desk.app.meeting, "Chihming") == [:known(5), :known(0)]
  expect choices(desk.app.meeting, "Chih-ming") == [:known(0), :known(5), :newcomer("Chih-ming")]
}
