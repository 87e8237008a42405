import ./samples { ann, bo, forum }

test "a number picks one person, in either width of digit" {
  expect choices(forum(), "2") == [:known(bo)] and choices(forum(), "２") == [:known(bo)]
  expect choices(forum(), "0").is_empty() and choices(forum(), "5").is_empty()
}

test "part of a name finds it, or can be someone new" {
  expect choices(forum(), "an") == [:known(ann), :newcomer("an")]
  expect choices(forum(), " 林志明 ") == [:newcomer("林志明")]
  expect choices(forum(), "").size == 4
}

test "a whole name comes before a longer one that contains it" {
  var meeting = forum()
  an = meeting.add_person("An")
  expect choices(meeting, "an") == [:known(an), :known(ann)]
}

test "a digit key that's held down doesn't offer someone new" {
  expect choices(forum(), "2".repeat(20)).is_empty()
}

test "digits of any length mean the person with that number, or nobody" {
  (first, length) = (each("0", "1", "9", "９"), each(0..=40))
  found = choices(forum(), "{first.repeat(length)}{each("2", "２")}")
  expect if first == "0" or length == 0 { found == [:known(bo)] } else { found.is_empty() }
}
