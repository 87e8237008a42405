// The meeting: who is there, what they've asked for, and where the time has gone.
import unicode
import ./outline { Item, Outline, RequestId, TopicId }
import ./words { Label }

// A position in `Meeting.people`.
pub type PersonId = Size

pub data Person { name: Label }

pub type Kind = point | reply | clarification

pub type State = raised | lowered

pub data Request { person: PersonId, kind: Kind, note: Text, state: State = :raised }

pub type Meeting {
  pub readonly people: List<Person> = [],
  pub readonly requests: List<Request> = [],
  pub readonly outline: Outline = Outline.new(),
}
  // Every request has one speaker, and one place in the outline.
  claim every request in @requests { request.person < @people.size }
  claim @outline.places.size == @requests.size

pub data NameTaken {}

pub fn Meeting.new() -> Meeting { Meeting {} }

pub fn Meeting.find_person(self, name: Str) -> PersonId? {
  key = unicode.name_key(name)
  @people.find_where(person => unicode.name_key(person.name) == key)
}

pub fn Meeting.add_person(edit self, name: Label) -> PersonId {
  if @find_person(name) is not none { fail NameTaken {} }
  @people.push(Person { name })
  @people.size - 1
}

pub fn Meeting.add_topic(edit self, title: Label) -> TopicId { @outline.add_topic(title) }

pub fn Meeting.raise_hand(
  edit self,
  person: PersonId,
  kind: Kind,
  under: Item,
  note: Str = "",
) -> RequestId {
  require person < @people.size, @outline.has(under)

  @requests.push(Request { person, kind, note })
  @outline.add_request(under)
}

pub fn Meeting.lower_hand(edit self, id: RequestId) {
  require @is_raised(id)

  @requests[id].state = :lowered
}

pub fn Meeting.is_raised(self, id: RequestId) -> Bool {
  id < @requests.size and @requests[id].state is :raised
}

pub fn Meeting.name_on(self, id: RequestId) -> Str { @people[@requests[id].person].name }
