// Meetings for tests to start from.
import ../meeting { Meeting, PersonId }
import ../outline { Item, RequestId }

pub const ann: PersonId = 0
pub const bo: PersonId = 1
pub const cy: PersonId = 2
pub const di: PersonId = 3

pub const buses = Item.topic(0)
pub const parks = Item.topic(1)

// Four people and two topics, with no hands up.
pub fn forum() -> Meeting {
  var meeting = Meeting.new()
  for name in ["Ann", "Bo", "Cy", "Di"] {
    _ = meeting.add_person(name) catch _ { panic("the names differ") }
  }

  _ = meeting.add_topic("Buses")
  _ = meeting.add_topic("Parks")
  meeting
}

// Has the person make a point on the buses, and returns it.
pub fn hear(edit meeting: Meeting, person: PersonId, seconds: Size) -> RequestId {
  id = meeting.raise_hand(person, :point, buses)
  meeting.give_floor(id)
  meeting.advance(seconds)
  id
}
