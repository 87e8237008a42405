// Where the timed seconds went, by speaker and by topic.
part of meeting

// The seconds in the first `count` requests whose owner, a person or a topic, is `owner`.
spec fn share(requests: [Request], owners: [Size], count: Int, owner: Int) -> Int {
  require 0 <= count <= requests.size, owners.size == requests.size

  if count == 0 { return 0 }
  own = if owners[count - 1] == owner { requests[count - 1].spoken } else { 0 }
  share(requests, owners, count - 1, owner) + own
}

spec fn Meeting.speakers(self) -> [Size] { @requests.map(request => request.person) }
spec fn Meeting.subjects(self) -> [Size] { @outline.places.map(place => place.topic) }

pub fn Meeting.time_used(self, person: PersonId) -> Int {
  claim result == share(@requests, @speakers(), @requests.size, person)

  var total = 0
  for request in @requests {
    if request.person == person { total += request.spoken }
  }

  total
}

pub fn Meeting.time_on(self, topic: TopicId) -> Int {
  claim result == share(@requests, @subjects(), @requests.size, topic)

  var total = 0
  for id, request in @requests {
    if @outline.places[id].topic == topic { total += request.spoken }
  }

  total
}

// This is negative once the topic has run over, and none if it has no allowance.
pub fn Meeting.time_left(self, topic: TopicId) -> Int? {
  allowance = try @outline.topics[topic].allowance
  allowance - @time_on(topic)
}

// Someone who was called but never spoke, as when they'd stepped out, hasn't been heard.
pub fn Meeting.is_heard(self, person: PersonId) -> Bool { @time_used(person) > 0 }

// The sum of the shares of the owners below `end`.
spec fn shares(requests: [Request], owners: [Size], count: Int, end: Int) -> Int {
  require 0 <= count <= requests.size, owners.size == requests.size

  if end <= 0 {
    0
  } else {
    shares(requests, owners, count, end - 1) + share(requests, owners, count, end - 1)
  }
}

// No second is counted twice or left out: the speakers' times add up to the time that the timer
// has run, and so do the topics'.
pub proof fn times_add_up(meeting: Meeting) {
  claim shares(meeting.requests, meeting.speakers(), meeting.requests.size, meeting.people.size)
    == meeting.timed
  claim shares(
    meeting.requests,
    meeting.subjects(),
    meeting.requests.size,
    meeting.outline.topics.size,
  ) == meeting.timed

  shares_add_up(meeting.requests, meeting.speakers(), meeting.requests.size, meeting.people.size)

  // The same argument holds with topics as the owners.
  shares_add_up(
    meeting.requests,
    meeting.subjects(),
    meeting.requests.size,
    meeting.outline.topics.size,
  )
}

proof fn shares_add_up(requests: [Request], owners: [Size], count: Int, end: Int) {
  require 0 <= count <= requests.size, owners.size == requests.size
  require every owner in owners { owner < end }
  claim shares(requests, owners, count, end) == requests[..count].sum(request => request.spoken)

  one_more_request(requests, owners, count, end)
  if count > 0 { shares_add_up(requests, owners, count - 1, end) }
}

proof fn one_more_request(requests: [Request], owners: [Size], count: Int, end: Int) {
  require 0 <= count <= requests.size, owners.size == requests.size
  claim shares(requests, owners, count, end)
    == if count == 0 {
      0
    } else {
      shares(requests, owners, count - 1, end)
        + if owners[count - 1] < end { requests[count - 1].spoken } else { 0 }
    }

  if end > 0 { one_more_request(requests, owners, count, end - 1) }
}
