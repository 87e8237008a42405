// Finds who raised a hand, from the few characters that the facilitator has time to type.
import ./meeting { Meeting, PersonId }
import ./words { Label, is_digits, label, name_key, tidy, whole_number }

pub type Choice = known(PersonId) | newcomer(Label)

// Lists who the text could mean, with the likeliest first. Digits mean a person's number, which
// saves switching to an input method for the name.
pub fn choices(meeting: Meeting, typed: Str) -> List<Choice> {
  name = tidy(typed)
  if is_digits(name) {
    number = whole_number(name) else return []
    return if 1 <= number <= meeting.people.size { [:known(number - 1)] } else { [] }
  }

  exact = meeting.find_person(name)
  part = name_key(name)
  var found = List<Choice>()
  if exact is some(id) { found.push(:known(id)) }
  for id, person in meeting.people {
    if id != exact and name_key(person.name).contains(part) { found.push(:known(id)) }
  }

  if exact is none and label(name) is some(new_name) { found.push(:newcomer(new_name)) }
  found
}
