// The meeting: who is there, what they've asked for, and where the time has gone.
part line, queue, accounts

import json { Json }
import ./outline { Item, Outline, Rearrangement, RequestId, TopicId }
import ./words { Label, Length, Seconds, name_key }

pub const default_pass_limit = 3

// A position in `Meeting.people`.
pub type PersonId = Size

// People with a hand up stand in one line, however many hands each has. They join it at the back
// with their first hand, and again after each turn. The last three fields start afresh then, and
// mean nothing while no hand is up.
pub data Person {
  name: Label,
  // Lower tickets joined the line earlier.
  ticket: Size = 0,
  waiting_since: Seconds = 0,
  // How many times someone behind them has been given the floor.
  passes: Size = 0,
}

pub type Kind = point | reply | clarification

pub type State = raised | lowered | called(at: Seconds)

pub data Request {
  person: PersonId,
  kind: Kind,
  note: Text,
  raised_at: Seconds,
  state: State = :raised,
  spoken: Seconds = 0,
}

// While the timer is paused, the speaker keeps the floor but isn't charged for it.
pub type Timer = stopped | running | paused

pub type Meeting {
  pub readonly people: List<Person> = [],
  pub readonly requests: List<Request> = [],
  pub readonly outline: Outline = Outline.new(),
  // How long the meeting has lasted. Every other time of day here is a reading of this clock.
  pub readonly clock: Seconds = 0,
  pub readonly timer: Timer = :stopped,
  // How long the timer has run, in all.
  pub readonly timed: Seconds = 0,
  // The request that has the floor, or that had it last.
  pub readonly latest: RequestId? = none,
  // How many times it's agreed that someone may be passed over.
  pub readonly pass_limit: Size = default_pass_limit,
  // How long it's agreed that a turn should be. Nothing ends one that runs over.
  pub readonly turn_length: Length? = none,
  last_ticket: Size = 0,
}
  // Every request has one speaker, and one place in the outline.
  claim every request in @requests { request.person < @people.size }
  claim @outline.places.size == @requests.size

  // Every timed second belongs to exactly one request, and so to its speaker and its topic.
  claim @timed == @requests.sum(request => request.spoken)
  claim every request in @requests { request.spoken == 0 or request.state is :called(_) }

  // The timer never runs for nobody.
  claim @timer is :stopped or @latest is not none
  claim if @latest is some(id) { id < @requests.size and @requests[id].state is :called(_) }

  // Nothing takes back a second, or changes who asked or when.
  claim every method {
    @clock >= old @clock
      and @requests.size >= old @requests.size
      and every id, before in old @requests {
        @requests[id].person == before.person
          and @requests[id].raised_at == before.raised_at
          and @requests[id].spoken >= before.spoken
      }
  }

  // Only the clock adds a second.
  claim every method except [advance] { @clock == old @clock and @timed == old @timed }

  // Whatever happens meanwhile, someone who is waiting keeps their wait, their ticket and the
  // count of their passes. `join_line` is private, and its callers have to prove this.
  claim every method except [join_line] {
    @people.size >= old @people.size and every person, before in old @people {
      if (old self).has_hand_up(person) and not (old self).is_speaking(person) {
        @people[person].waiting_since == before.waiting_since
          and @people[person].ticket == before.ticket
          and (@people[person].passes >= before.passes or @is_speaking(person))
      }
    }
  }

  // Only hands and turns change the line. queue.stet says what each of those does to it.
  claim every method except [raise_hand, lower_hand, give_floor, end_turn, join_line] {
    every queue: List<PersonId> {
      if (old self).stands_in(queue) { @stands_in(queue) }
    }
  }

  // Of any two people with a hand up, one is ahead, so neither can go first without that counting.
  // allow(slow-guard): Only reading a file tests it, and a long meeting has a few hundred requests.
  claim every one in @requests {
    every other in @requests {
      if one.state is :raised and other.state is :raised and one.person != other.person {
        @people[one.person].ticket != @people[other.person].ticket
      }
    }
  }

  claim @timed <= @clock
  claim every person in @people {
    person.ticket <= @last_ticket and person.waiting_since <= @clock
  }
  claim every request in @requests { request.raised_at <= @clock }
  claim every request in @requests {
    if request.state is :called(at) { request.raised_at <= at }
  }

// Reading a file tests all of those claims, so an edited one can't break them.
pub Meeting is Json { is_saved = true }

pub data NameTaken {}

// Topics merge only with topics, and threads with threads.
pub data Mismatched {}

pub fn Meeting.new() -> Meeting { Meeting {} }

pub fn Meeting.set_pass_limit(edit self, limit: Size) { @pass_limit = limit }

pub fn Meeting.set_turn_length(edit self, length: Length?) { @turn_length = length }

pub fn Meeting.everyone(self) -> List<PersonId> {
  List.filled_by(@people.size, person => Size(person))
}

pub fn Meeting.find_person(self, name: Str) -> PersonId? {
  key = name_key(name)
  @people.find_where(person => name_key(person.name) == key)
}

pub fn Meeting.add_person(edit self, name: Label) -> PersonId {
  if @find_person(name) is not none { fail NameTaken {} }
  @people.push(Person { name })
  @people.size - 1
}

pub fn Meeting.rename(edit self, person: PersonId, name: Label) {
  if @find_person(name) is some(holder) and holder != person { fail NameTaken {} }
  @people[person].name = name
}

pub fn Meeting.add_topic(edit self, title: Label) -> TopicId { @outline.add_topic(title) }

pub fn Meeting.retitle(edit self, topic: TopicId, title: Label) { @outline.retitle(topic, title) }

pub fn Meeting.set_allowance(edit self, topic: TopicId, allowance: Length?) {
  @outline.set_allowance(topic, allowance)
}

pub fn Meeting.set_note(edit self, id: RequestId, note: Str) { @requests[id].note = note }

pub fn Meeting.raise_hand(
  edit self,
  person: PersonId,
  kind: Kind,
  under: Item,
  note: Str = "",
) -> RequestId {
  require person < @people.size, @outline.has(under)

  // A further hand doesn't cost anyone their place.
  claim if (old self).has_hand_up(person) { @people == old @people }

  // A first hand joins the line behind everyone who's in it.
  claim if not (old self).has_hand_up(person) {
    every other in old @people { other.ticket < @people[person].ticket }
  }

  if not @has_hand_up(person) { @join_line(person) }
  @requests.push(Request { person, kind, note, raised_at: @clock })
  @outline.add_request(under)
}

pub fn Meeting.lower_hand(edit self, id: RequestId) {
  require @is_raised(id)

  @requests[id].state = :lowered
}

pub fn Meeting.set_parked(edit self, item: Item, is_parked: Bool) {
  require @outline.has(item)

  // Nobody's wait, place in line or count of passes changes.
  claim identical(self, Meeting { ..old self, outline: @outline })
  claim @outline.is_parked(item) == is_parked

  @outline.set_parked(item, is_parked)
}

pub fn Meeting.set_active(edit self, topic: TopicId?) {
  require if topic is some(id) { id < @outline.topics.size }

  // No turn ends, nothing is parked, and nobody's wait, place in line or count of passes changes.
  claim identical(self, Meeting { ..old self, outline: @outline })
  claim @outline.topics == old @outline.topics and @outline.places == old @outline.places
  claim @outline.active == topic

  @outline.set_active(topic)
}

// Moves or merges one item's thread to another item, and returns where the result is. A topic
// that's moved to a request takes the position of that request's topic.
//
// Time that's been spoken goes with its thread, to whichever topic that ends up under.
pub fn Meeting.rearrange(edit self, how: Rearrangement, item: Item, target: Item) -> Item {
  require @outline.has(item), @outline.has(target)

  // No hand, wait or speaking time is lost.
  claim identical(self, Meeting { ..old self, outline: @outline })
  claim if fails { identical(self, old self) }

  // Only a clarification is left under the first request of a thread that's merged.
  claim if succeeds and how is :merge and item is :request(top) and target is :request(into) {
    every id, before in old @outline.places {
      if before.parent == top {
        @outline.places[id].parent == if @requests[id].kind is :clarification { top } else { into }
      }
    }
  }

  match (how, item, target) {
    (:move, :request(top), _) => {
      @outline.move_thread(top, target)
      item
    }
    (:move, :topic(from), _) => {
      to = @outline.topic_of(target)
      @outline.move_topic(from, to)
      :topic(to)
    }
    (:merge, :request(top), :request(into)) => {
      // A clarification is for whoever it's under, so moving it would change who is asked.
      @outline.merge_threads(top, into, stays: id => @requests[id].kind is :clarification)
      target
    }
    (:merge, :topic(from), :topic(into)) => :topic(@outline.merge_topics(from, into))
    (:merge, _, _) => fail Mismatched {}
  }
}

// Ends the current turn, if there is one, and starts timing this request.
pub fn Meeting.give_floor(edit self, id: RequestId) {
  require @is_raised(id)
  claim @speaking() == id and @timer is :running

  // No other hand comes down.
  claim @requests.size == old @requests.size
  claim every other, before in old @requests {
    @requests[other]
      == if other == id { Request { ..before, state: :called(@clock) } } else { before }
  }

  // Everyone who's passed over has it counted. Only a turn of their own clears anyone's count.
  claim @people.size == old @people.size
  claim every person, before in old @people {
    if (old self).passes_over(id, person) {
      @people[person].passes == before.passes + 1
    } else if person == @requests[id].person or (old self).is_speaking(person) {
      @people[person].passes == 0
    } else {
      @people[person].passes == before.passes
    }
  }

  is_passed = List.filled_by(@people.size, person => @passes_over(id, person))
  @end_turn()
  for person in 0..@people.size {
    if is_passed[person] { @people[person].passes += 1 }
  }

  @people[@requests[id].person].passes = 0
  @requests[id].state = :called(@clock)
  @latest = id
  @timer = :running
}

pub fn Meeting.end_turn(edit self) {
  if @speaking() is some(id) { @join_line(@requests[id].person) }
  @timer = :stopped
}

pub fn Meeting.pause(edit self) {
  if @timer is :running { @timer = :paused }
}

// This is that meeting in every way, except that a running timer is on hold.
pub spec fn Meeting.is_on_hold_from(self, other: Meeting) -> Bool {
  self == Meeting { ..other, timer: if other.timer is :running { :paused } else { other.timer } }
}

pub fn Meeting.resume(edit self) {
  if @timer is :paused { @timer = :running }
}

pub fn Meeting.advance(edit self, seconds: Seconds) {
  claim @clock == old @clock + seconds and @timer == old @timer and @latest == old @latest

  // While the timer runs, the seconds go to the request that has the floor, and to no other.
  claim @requests.size == old @requests.size
  claim every id, before in old @requests {
    is_timed = @timer is :running and @latest == id
    @requests[id].spoken == before.spoken + if is_timed { seconds } else { 0 }
  }

  // Nothing else changes.
  claim @is_later_than(old self)

  @clock += seconds
  if @timer is :running and @latest is some(id) {
    @requests[id].spoken += seconds
    @timed += seconds
  }
}

// This is the earlier meeting, after some time in which nobody did anything.
pub spec fn Meeting.is_later_than(self, earlier: Meeting) -> Bool {
  seconds = @clock - earlier.clock
  seconds >= 0
    and @people == earlier.people
    and @last_ticket == earlier.last_ticket
    and @pass_limit == earlier.pass_limit
    and @turn_length == earlier.turn_length
    and @outline == earlier.outline
    and @timer == earlier.timer
    and @latest == earlier.latest
    and @timed == earlier.timed + (if @timer is :running { seconds } else { 0 })
    and @requests.size == earlier.requests.size
    and every id, before in earlier.requests {
      request = @requests[id]
      is_timed = @timer is :running and @latest == id
      request.spoken == before.spoken + (if is_timed { seconds } else { 0 })
        and request == Request { ..before, spoken: request.spoken }
    }
}

// Returns the request that has the floor.
pub fn Meeting.speaking(self) -> RequestId? {
  if @timer is :stopped { none } else { @latest }
}

// How long this hand has been up.
pub fn Meeting.hand_wait(self, id: RequestId) -> Int { @clock - @requests[id].raised_at }

pub fn Meeting.is_raised(self, id: RequestId) -> Bool {
  id < @requests.size and @requests[id].state is :raised
}

pub fn Meeting.name_on(self, id: RequestId) -> Str { @people[@requests[id].person].name }
