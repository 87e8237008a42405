// The line of people who are waiting, and what it means to pass one of them over.
part of meeting

fn Meeting.join_line(edit self, person: PersonId) {
  @last_ticket += 1
  @people[person] = Person {
    name: @people[person].name,
    ticket: @last_ticket,
    waiting_since: @clock,
  }
}

pub fn Meeting.is_speaking(self, person: PersonId) -> Bool {
  @speaking() is some(id) and @requests[id].person == person
}

pub fn Meeting.has_hand_up(self, person: PersonId) -> Bool {
  @requests.any(request => request.person == person and request.state is :raised)
}

// Lower places are nearer the front. The speaker is last, as they will be when their turn ends.
pub fn Meeting.place_in_line(self, person: PersonId) -> Int {
  if @is_speaking(person) { @last_ticket + 1 } else { @people[person].ticket }
}

// How long someone with a hand up has been in line.
pub fn Meeting.wait_of(self, person: PersonId) -> Int {
  if @is_speaking(person) { 0 } else { @clock - @people[person].waiting_since }
}

// An open hand is one that could be proposed. Someone whose hands are all parked, or outside the
// active topic, keeps their place and goes on waiting, but isn't passed over.
pub fn Meeting.is_open(self, id: RequestId) -> Bool {
  @is_raised(id) and not @outline.is_elsewhere(id) and not @outline.is_set_aside(id)
}

pub fn Meeting.has_open_hand(self, person: PersonId) -> Bool {
  claim result == any id in 0..@requests.size { @requests[id].person == person and @is_open(id) }
  claim never panics
  claim terminates

  for id, request in @requests {
    if request.person == person and @is_open(id) { return true }
  }

  false
}

// Says whether giving this request the floor would put its speaker ahead of that person.
pub fn Meeting.passes_over(self, id: RequestId, person: PersonId) -> Bool {
  @place_in_line(person) < @place_in_line(@requests[id].person) and @has_open_hand(person)
}

pub fn Meeting.is_at_limit(self, person: PersonId) -> Bool { @people[person].passes >= @pass_limit }
