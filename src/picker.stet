// Finds who raised a hand, from the few characters that the facilitator has time to type.
import ./meeting { Meeting, PersonId }
import ./words { Label, is_digits, label, name_key, tidy, whole_number }

const word_breaks = ascii_set(" -")

pub type Choice = known(PersonId) | newcomer(Label)

// Lists who the text could mean, with the likeliest first. Digits mean a person's number, which
// saves switching to an input method for the name.
pub fn choices(meeting: Meeting, typed: Str) -> List<Choice> {
  name = tidy(typed)
  if is_digits(name) {
    number = whole_number(name) else return []
    return if 1 <= number <= meeting.people.size { [:known(number - 1)] } else { [] }
  }

  exact = meeting.find_person(name)
  part = name_key(name)
  joined_part = words_of(part).join("")
  var found = List<Choice>(), spelled_otherwise = List<Choice>()
  if exact is some(id) { found.push(:known(id)) }
  for id, person in meeting.people {
    if id == exact { continue }
    key = name_key(person.name)
    if key.contains(part) {
      found.push(:known(id))
    } else if begins_from_a_word(key, joined_part) {
      spelled_otherwise.push(:known(id))
    }
  }

  found.append(spelled_otherwise)
  if exact is none and label(name) is some(new_name) { found.push(:newcomer(new_name)) }
  found
}

fn words_of(key: Str) -> List<Str> { key.split_in(word_breaks).list() }

// Says whether the name's words, run together from any one of them on, begin with the text.
fn begins_from_a_word(key: Str, text: Str) -> Bool {
  if text.is_empty() { return false }
  words = words_of(key)
  joined = words.join("")
  var start = 0
  for word in words {
    if joined[start..].starts_with(text) { return true }
    start += word.size
  }

  false
}
