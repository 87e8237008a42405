// Who should speak next. A score ranks the open hands. The last round overrules the score, and the
// agreed limit overrules both.
import ./last_round { awaits_a_first_word, first_timers, is_last_round, time_is_short }
import ./meeting { Meeting, PersonId }
import ./outline { RequestId }

// A score is in seconds of waiting, and these say what everything else is worth.
const cost_per_second_used = 2
const unheard_bonus = 120
const same_topic_bonus = 180
const reply_bonus = 180
const clarification_bonus = 300
const cost_per_level = 60
const too_early_cost = 600

// What counts for or against a request.
pub data Merits {
  waited: Int,
  time_used: Int,
  is_on_topic: Bool,
  is_clarification: Bool,
  answers_latest: Bool,
  // It answers someone who is still waiting to speak.
  is_too_early: Bool,
  depth: Size,
  // The depth that the discussion has reached, if this is a reply in the same thread, or else 0.
  digression: Size,
}

pub fn merits(meeting: Meeting, id: RequestId) -> Merits {
  request = meeting.requests[id]
  place = meeting.outline.places[id]
  Merits {
    waited: meeting.wait_of(request.person),
    time_used: meeting.time_used(request.person),
    is_on_topic: meeting.latest is some(latest)
      and meeting.outline.places[latest].topic == place.topic,
    is_clarification: request.kind is :clarification,
    answers_latest: place.parent is not none and place.parent == meeting.latest,
    is_too_early: place.parent is some(parent) and meeting.is_raised(parent),
    depth: place.depth,
    digression: digression(meeting, id),
  }
}

fn digression(meeting: Meeting, id: RequestId) -> Size {
  latest = meeting.latest else return 0
  outline = meeting.outline
  is_same_thread = outline.places[id].depth > 0 and outline.root_of(id) == outline.root_of(latest)
  if is_same_thread { outline.places[latest].depth } else { 0 }
}

pub fn Merits.score(self) -> Int {
  var score = @waited - cost_per_second_used * @time_used - cost_per_level * (@depth + @digression)
  if @time_used == 0 { score += unheard_bonus }
  if @is_on_topic { score += same_topic_bonus }
  if @answers_latest {
    score += if @is_clarification { clarification_bonus } else { reply_bonus }
  }

  if @is_too_early { score -= too_early_cost }
  score
}

// Giving this request the floor would pass nobody over more often than agreed.
pub spec fn keeps_the_limit(meeting: Meeting, id: RequestId) -> Bool {
  require id < meeting.requests.size

  every person in 0..meeting.people.size {
    if meeting.passes_over(id, person) { meeting.people[person].passes < meeting.pass_limit }
  }
}

// A tie goes to whoever is earlier in line, and then to the earlier hand.
spec fn wins_a_tie(meeting: Meeting, id: RequestId, other: RequestId) -> Bool {
  require id < meeting.requests.size, other < meeting.requests.size

  place = meeting.place_in_line(meeting.requests[id].person)
  rival = meeting.place_in_line(meeting.requests[other].person)
  place < rival or (place == rival and id < other)
}

// It's the last round, and this is a first-timer's hand.
spec fn goes_first(meeting: Meeting, id: RequestId) -> Bool {
  require id < meeting.requests.size

  time_is_short(meeting) and awaits_a_first_word(meeting, meeting.requests[id].person)
}

pub fn propose(meeting: Meeting) -> RequestId? {
  // There's a proposal whenever there's an open hand, and it's one of them.
  claim if result is some(id) {
    meeting.is_open(id)
  } else {
    every id in 0..meeting.requests.size { not meeting.is_open(id) }
  }

  // It passes over nobody who has reached the limit.
  claim if result is some(id) { keeps_the_limit(meeting, id) }

  // No other open hand that keeps the limit ranks above it. Those that go first rank above the
  // rest.
  claim if result is some(id) {
    every other in 0..meeting.requests.size {
      if other != id and meeting.is_open(other) and keeps_the_limit(meeting, other) {
        (score, rival) = (merits(meeting, id).score(), merits(meeting, other).score())
        if goes_first(meeting, id) == goes_first(meeting, other) {
          score > rival or (score == rival and wins_a_tie(meeting, id, other))
        } else {
          goes_first(meeting, id)
        }
      }
    }
  }

  open = List.filled_by(meeting.requests.size, id => id).filter(id => meeting.is_open(id))

  // The first person in line who has reached the limit lets nobody by. Their own hand is still
  // allowed, so the limit never rules out everyone.
  due = open.filter(id => meeting.is_at_limit(meeting.requests[id].person))
  last_place = due.map(id => place_of(meeting, id)).min()
  allowed = if last_place is some(last) {
    open.filter(id => place_of(meeting, id) <= last)
  } else {
    open
  }

  // The allowed hands are exactly the open ones that keep the limit.
  prove every id in 0..meeting.requests.size {
    if meeting.is_open(id) and meeting.is_at_limit(meeting.requests[id].person) {
      due.has(id) and last_place is some(last) and last <= place_of(meeting, id)
    }
  }

  prove every id in allowed { meeting.is_open(id) and keeps_the_limit(meeting, id) }
  prove every id in due {
    meeting.is_open(id) and meeting.is_at_limit(meeting.requests[id].person)
  }

  prove every id in due { meeting.has_open_hand(meeting.requests[id].person) }
  prove every id in 0..meeting.requests.size {
    every other in due {
      if keeps_the_limit(meeting, id) { place_of(meeting, id) <= place_of(meeting, other) }
    }
  }

  prove every id in 0..meeting.requests.size {
    if last_place is some(last) and keeps_the_limit(meeting, id) { place_of(meeting, id) <= last }
  }

  prove every id in 0..meeting.requests.size {
    if meeting.is_open(id) and keeps_the_limit(meeting, id) { allowed.has(id) }
  }

  favored = if is_last_round(meeting) { first_timers(meeting) } else { [] }
  allowed.min_by(id => {
    round = if favored.has(meeting.requests[id].person) { 0 } else { 1 }
    (round, -merits(meeting, id).score(), place_of(meeting, id), id)
  })
}

fn place_of(meeting: Meeting, id: RequestId) -> Int {
  meeting.place_in_line(meeting.requests[id].person)
}

// Lists those who would be passed over more often than agreed, if this request had the floor.
pub fn wronged_by(meeting: Meeting, id: RequestId) -> List<PersonId> {
  require id < meeting.requests.size
  claim result.is_empty() == keeps_the_limit(meeting, id)

  // That includes anyone who is already past the limit.
  claim every person in 0..meeting.people.size {
    result.has(person)
      == (meeting.passes_over(id, person) and meeting.people[person].passes >= meeting.pass_limit)
  }

  meeting.everyone()
    .filter(person => meeting.is_at_limit(person) and meeting.passes_over(id, person))
}
