// The line is kept as tickets, and this proves that it behaves as a plain queue of people would.
// Nothing runs these functions. Their terms are written out afresh, so that a slip in line.stet
// can't change the rules along with the code.
part of meeting

spec fn Meeting.holds_the_floor(self, person: Int) -> Bool {
  @timer is not :stopped and @latest is some(id) and @requests[id].person == person
}

spec fn Meeting.wants_a_turn(self, person: Int) -> Bool {
  any request in @requests { request.person == person and request.state is :raised }
}

spec fn Meeting.could_be_called(self, person: Int) -> Bool {
  any id in 0..@requests.size {
    @requests[id].person == person
      and @requests[id].state is :raised
      and not @outline.is_under_parking(id)
      and (@outline.active is none or @outline.active == @outline.places[id].topic)
  }
}

// The queue has everyone with a hand up apart from the speaker, in the order of their tickets.
spec fn Meeting.stands_in(self, queue: [PersonId]) -> Bool {
  every person in queue { person < @people.size }
    and every person in 0..@people.size {
      queue.has(person) == (@wants_a_turn(person) and not @holds_the_floor(person))
    }
    and every later in 0..queue.size {
      every earlier in 0..later {
        @people[queue[earlier]].ticket < @people[queue[later]].ticket
      }
    }
}

spec fn without(queue: [PersonId], person: Int) -> [PersonId] {
  queue.filter(other => other != person)
}

// When a turn ends, a speaker who has another hand up goes to the back.
spec fn Meeting.after_the_turn(self, queue: [PersonId]) -> [PersonId] {
  if @timer is not :stopped and @latest is some(id) and @wants_a_turn(@requests[id].person) {
    queue + [@requests[id].person]
  } else {
    queue
  }
}

pub proof fn the_queue_starts_empty() { claim Meeting.new().stands_in([]) }

// Someone's first hand puts them at the back, and a further one doesn't move them.
pub fn raising_joins_the_back(
  before: Meeting,
  queue: [PersonId],
  person: PersonId,
  kind: Kind,
  under: Item,
  note: Str,
) -> ProofOnly<Bool> {
  require person < before.people.size, before.outline.has(under)
  proved require before.stands_in(queue)
  claim result

  var after = copy before
  _ = after.raise_hand(person, kind, under, note)
  proof_only(
    after.stands_in(
      if queue.has(person) or before.holds_the_floor(person) { queue } else { queue + [person] }
    )
  )
}

// Only lowering their last hand takes someone out.
pub fn lowering_leaves_the_queue(
  before: Meeting,
  queue: [PersonId],
  id: RequestId,
) -> ProofOnly<Bool> {
  require before.is_raised(id)
  proved require before.stands_in(queue)
  claim result

  var after = copy before
  after.lower_hand(id)
  person = before.requests[id].person
  proof_only(
    after.stands_in(if after.wants_a_turn(person) { queue } else { without(queue, person) })
  )
}

pub fn a_speaker_goes_to_the_back(before: Meeting, queue: [PersonId]) -> ProofOnly<Bool> {
  proved require before.stands_in(queue)
  claim result

  var after = copy before
  after.end_turn()
  proof_only(after.stands_in(before.after_the_turn(queue)))
}

// Whoever is called steps out, and everyone else keeps their order.
pub fn calling_keeps_the_order(
  before: Meeting,
  queue: [PersonId],
  id: RequestId,
) -> ProofOnly<Bool> {
  require before.is_raised(id)
  proved require before.stands_in(queue)
  claim result

  var after = copy before
  after.give_floor(id)

  // Ending the turn gives a queue of everyone with a hand up, and it's still in order.
  spec longer = before.after_the_turn(queue)
  spec called = before.requests[id].person
  prove every person in 0..before.people.size { longer.has(person) == before.wants_a_turn(person) }
  prove every person in 0..before.people.size {
    if person != called { after.wants_a_turn(person) == before.wants_a_turn(person) }
  }

  prove every person in 0..before.people.size {
    after.people[person].ticket == before.place_in_line(person)
  }

  prove every later in 0..longer.size {
    every earlier in 0..later {
      after.people[longer[earlier]].ticket < after.people[longer[later]].ticket
    }
  }

  proof_only(after.stands_in(without(before.after_the_turn(queue), before.requests[id].person)))
}

// Calling a hand passes over just those who stand ahead of its owner, and could have been called.
pub proof fn passing_over_is_jumping_the_queue(
  meeting: Meeting,
  queue: [PersonId],
  id: RequestId,
  person: PersonId,
) {
  require meeting.stands_in(queue), meeting.is_raised(id), person < meeting.people.size
  claim meeting.passes_over(id, person)
    == (is_ahead(meeting.after_the_turn(queue), person, meeting.requests[id].person)
      and meeting.could_be_called(person))
}

spec fn is_ahead(queue: [PersonId], person: Int, other: Int) -> Bool {
  any later in 0..queue.size { queue[later] == other and queue[..later].has(person) }
}
