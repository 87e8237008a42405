// Rules that span several calls. Nothing runs these, and they're here to be proved.
import ./meeting { Meeting, PersonId }
import ./outline { Item }
import ./proposal { propose }
import ./words { Seconds }

// Following a proposal never takes anyone's count past the limit. A count that the facilitator has
// already taken past it doesn't grow.
pub fn following_keeps_the_limit(before: Meeting, person: PersonId) -> Bool {
  require person < before.people.size
  claim result

  var after = copy before
  if propose(before) is some(id) { after.give_floor(id) }
  after.people[person].passes <= max(before.pass_limit, before.people[person].passes)
}

// Parking a thread for a while and bringing it back leaves every wait longer by just that while.
pub fn parking_keeps_the_wait(before: Meeting, item: Item, time: Seconds) -> ProofOnly<Bool> {
  require before.outline.has(item)
  claim result

  var after = copy before
  after.set_parked(item, true)
  after.advance(time)
  after.set_parked(item, false)
  proof_only(
    after.people == before.people
      and every id in 0..before.requests.size {
        after.is_raised(id) == before.is_raised(id)
          and after.hand_wait(id) == before.hand_wait(id) + time
      }
      and every person in 0..before.people.size {
        before.is_speaking(person) or after.wait_of(person) == before.wait_of(person) + time
      }
  )
}
