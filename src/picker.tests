import random
import ./roster { add_people }
import ./testing/desk { Desk, screen_after }
import ./testing/keys { down }
import ./testing/reading { single_spaced }
import ./testing/samples { ann, bo, forum }

test "a number picks one person, in either width of digit" {
  expect choices(forum(), "2") == [:known(bo)] and choices(forum(), "２") == [:known(bo)]
  expect choices(forum(), "0").is_empty() and choices(forum(), "5").is_empty()
}

test "part of a name finds it, or can be someone new" {
  expect choices(forum(), "an") == [:known(ann), :newcomer("an")]
  expect choices(forum(), " 林志明 ") == [:newcomer("林志明")]
  expect choices(forum(), "").size == 4
}

test "a whole name comes before a longer one that contains it" {
  var meeting = forum()
  an = meeting.add_person("An")
  expect choices(meeting, "an") == [:known(an), :known(ann)]
}

test "a digit key that's held down doesn't offer someone new" {
  expect choices(forum(), "2".repeat(20)).is_empty()
}

test "digits of any length mean the person with that number, or nobody" {
  (first, length) = (each("0", "1", "9", "９"), each(0..=40))
  found = choices(forum(), "{first.repeat(length)}{each("2", "２")}")
  expect if first == "0" or length == 0 { found == [:known(bo)] } else { found.is_empty() }
}

fn forum_with_long_names() -> Meeting {
  var meeting = Meeting.new()
  add_people(edit meeting, "Chen Chih-ming\nYating\nDan Ng\nJoanne\n陳 怡君")
  _ = meeting.add_topic("Buses")
  meeting
}

test "a missing hyphen or space doesn't make a new person" {
  typed = each("Chihming", "chih ming", "CHIHM", "chenchih")
  expect choices(forum_with_long_names(), typed) == [:known(0), :newcomer(typed)]

  var desk = Desk.new(forum_with_long_names())
  expect desk.press("p{typed}\r").contains("Added Chen Chih-ming's point.")
  expect desk.app.meeting.people.size == 5
}

test "nor does an extra one, but the match has to start with a word" {
  (typed, person) = each(("Ya-ting", 1), ("陳怡君", 4), ("Ann", 3), ("-", 0))
  expect choices(forum_with_long_names(), typed) == [:known(person), :newcomer(typed)]
}

test "names that differ by a hyphen are still two people, and each finds the other" {
  var desk = Desk.new(forum_with_long_names())
  expect desk.press("aChihming\r").contains("Added Chihming as number 6.")
  expect choices(desk.app.meeting, "Chihming") == [:known(5), :known(0)]
  expect choices(desk.app.meeting, "Chih-ming") == [:known(0), :known(5), :newcomer("Chih-ming")]
}

// There are few of these, so that names often overlap.
const pieces: List<Text> = ["a", "A", "b", "陳", " ", "-"]

fn draw_text(edit rng: random.Rng, longest: Int) -> Text {
  var text = ""
  for _ in 0..=rng.below(longest) { text.add(pieces[rng.below(pieces.size)]) }
  text
}

fn as_read(text: Str) -> Text { single_spaced(text.lower_ascii()) }

fn letters(chars: [Char]) -> List<Char> { chars.filter(char => char is not ' ' | '-') }

// Tries the name from its start, and from after each space or hyphen.
fn is_found_from_a_word(name: Str, typed: Str) -> Bool {
  (chars, wanted) = (as_read(name).char_list(), letters(as_read(typed).char_list()))
  for at in 0..chars.size {
    is_a_start = at == 0 or chars[at - 1] is ' ' | '-'
    if is_a_start
        and not wanted.is_empty()
        and letters(chars[at..]).first_items(wanted.size) == wanted {
      return true
    }
  }

  false
}

test "whatever the names and the typing, the box lists just who it should, in order" {
  var rng = random.new(each(1, 2, 3)), meeting = Meeting.new(), extras = 0
  while meeting.people.size < 20 {
    if label(draw_text(edit rng, 8)) is some(name) {
      _ = meeting.add_person(name) catch _ {}
    }
  }

  for _ in 0..300 {
    typed = draw_text(edit rng, 5)
    var same = List<Choice>(), holding_it = List<Choice>(), from_a_word = List<Choice>()
    for id, person in meeting.people {
      if as_read(person.name) == as_read(typed) {
        same.push(:known(id))
      } else if as_read(person.name).contains(as_read(typed)) {
        holding_it.push(:known(id))
      } else if is_found_from_a_word(person.name, typed) {
        from_a_word.push(:known(id))
      }
    }

    var expected = same + holding_it + from_a_word
    if same.is_empty() and label(typed) is some(name) { expected.push(:newcomer(name)) }
    expect (typed, choices(meeting, typed)) == (typed, expected)
    extras += from_a_word.size
  }

  // Many have to have been found only from a word, or this would test little.
  expect extras >= 100
}

test "the arrows choose between a known name and a new one" {
  expect screen_after("pAn\r").contains("Added Ann's point.")
  expect screen_after("pAn{down}\r").contains("Added An's point.")
  expect screen_after("p{down}{down}An\r").contains("Added Ann's point.")
}
