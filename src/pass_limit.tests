// The agreed limit on passing someone over: a proposal keeps it, and going past it takes a warning.
import ./proposal { propose, wronged_by }
import ./testing/desk { Desk }
import ./testing/keys { down, end, escape, up }
import ./testing/samples { ann, bo, buses, cy, di, forum, hear }

test "however long someone has talked, they're passed over only as often as agreed" {
  var meeting = forum()
  meeting.set_pass_limit(each(0..4))
  _ = hear(edit meeting, ann, 3600)
  meeting.end_turn()
  talker = meeting.raise_hand(ann, :point, buses)
  for _ in 0..meeting.pass_limit {
    other = meeting.raise_hand(bo, :point, buses)
    expect propose(meeting) == other and wronged_by(meeting, other).is_empty()
    meeting.give_floor(other)
  }

  late = meeting.raise_hand(cy, :point, buses)
  expect propose(meeting) == talker and wronged_by(meeting, late) == [ann]
}

test "someone who is past the limit is still protected, however they got there" {
  var meeting = forum()
  meeting.set_pass_limit(1)
  _ = hear(edit meeting, ann, 3600)
  meeting.end_turn()
  talker = meeting.raise_hand(ann, :point, buses)
  _ = hear(edit meeting, bo, 1)
  if each(false, true) { _ = hear(edit meeting, cy, 1) } else { meeting.set_pass_limit(0) }
  expect meeting.people[ann].passes == meeting.pass_limit + 1

  late = meeting.raise_hand(di, :point, buses)
  expect propose(meeting) == talker and wronged_by(meeting, late) == [ann]
}

test "when several people reach the limit together, they're called in order" {
  var meeting = forum()
  meeting.set_pass_limit(1)
  _ = hear(edit meeting, ann, 900)
  _ = hear(edit meeting, bo, 300)
  meeting.end_turn()
  hands = [ann, bo, cy, di].map(person => meeting.raise_hand(person, :point, buses))
  for expected in [hands[2], hands[0], hands[1], hands[3]] {
    expect propose(meeting) == expected
    meeting.give_floor(expected)
  }
}

test "going past the limit has to be confirmed" {
  var desk = Desk.new()
  expect desk.press("l1\rp1\rp2\rp3\r{down}{down}\r").contains("can't be passed over")
  expect desk.press("{down}\r").contains("past the agreed limit for Ann.")
  expect desk.press("\r{escape}").contains("1/1") and desk.app.meeting.speaking() == 1
  expect desk.press("\ry").contains("2/1") and desk.app.meeting.speaking() == 2
}

test "the warning comes again for someone who is already past the limit" {
  var desk = Desk.new()
  expect desk.press("l0\rp1\rp2\rp3\r{down}{down}\ry").contains("1/0")
  expect desk.press("{down}\r").contains("past the agreed limit for Ann.")
  expect desk.app.meeting.speaking() == 1
}

// The limit is 0, and Cy has been called ahead of Ann and Bo.
fn desk_at_warning() -> Desk {
  var desk = Desk.new()
  _ = desk.press("l0\rp1\rp2\rp3\r{down}{down}{down}\r")
  desk
}

test "Space, n and Enter leave the warning open, and y gives the floor" {
  var desk = desk_at_warning()
  for key in [" ", "n", "\r"] {
    screen = desk.press(key)
    expect screen.contains("Call Cy anyway?") and screen.count("0/0") == 3
    expect desk.app.meeting.speaking() is none
  }

  expect desk.press("y").count("1/0") == 2 and desk.app.meeting.is_speaking(cy)
  expect desk.app.meeting.people.map(person => person.passes) == [1, 1, 0, 0]
}

test "nothing but y says yes to the warning" { desk_at_warning().expect_only_y_to_say_yes() }

test "the warning names both of the people who would be wronged" {
  var desk = desk_at_warning()
  expect desk.press("").contains("That goes past the agreed limit for Ann, Bo.")
}

test "the warning has room to name everyone in a line of thirty" {
  var meeting = forum()
  meeting.set_pass_limit(0)
  names = List.filled_by(29, number => "Participant{number + 1}")
  for name in names {
    _ = meeting.raise_hand(meeting.add_person(name), :point, buses)
  }

  // A name is followed by a comma or a period only in the warning.
  var desk = Desk.new(meeting)
  screen = desk.press("pAnn\r{end}{up}\r")
  expect names.all(name => screen.contains("{name},") or screen.contains("{name}."))
}

test "the limit has to be a whole number" {
  var desk = Desk.new()
  expect desk.press("l{each("", "-1", "two", "9".repeat(30))}\r").contains("Type a whole number")
  expect desk.app.meeting.pass_limit == 3
}
