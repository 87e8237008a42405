// Rules that span several calls. Nothing runs these, and they're here to be proved.
import ./answer { Question, is_the_question }
import ./app { App, Carried }
import ./meeting { Meeting, PersonId }
import ./outline { Item, Rearrangement, RequestId, TopicId }
import ./proposal { propose }
import ./words { Seconds }

// Following a proposal never takes anyone's count past the limit. A count that the facilitator has
// already taken past it doesn't grow.
pub fn following_keeps_the_limit(before: Meeting, person: PersonId) -> Bool {
  require person < before.people.size
  claim result

  var after = copy before
  if propose(before) is some(id) { after.give_floor(id) }
  after.people[person].passes <= max(before.pass_limit, before.people[person].passes)
}

// While I have an unparked hand up on the active topic, one of that topic's unparked hands is
// proposed. With no active topic, any topic will do. This doesn't rest on what `is_open` says.
pub fn a_waiting_hand_brings_a_proposal(meeting: Meeting, mine: RequestId) -> ProofOnly<Bool> {
  require meeting.is_raised(mine)
  proved require not meeting.outline.is_under_parking(mine)
  require if meeting.outline.active is some(topic) { meeting.outline.places[mine].topic == topic }
  claim result

  id = propose(meeting) else return proof_only(false)
  proof_only(
    meeting.requests[id].state is :raised
      and not meeting.outline.is_under_parking(id)
      and if meeting.outline.active is some(topic) { meeting.outline.places[id].topic == topic }
  )
}

// Make another topic active, let time pass and come back, and the meeting is just as if only that
// time had passed.
pub fn leaving_a_topic_keeps_the_wait(
  before: Meeting,
  other: TopicId,
  time: Seconds,
) -> ProofOnly<Bool> {
  require other < before.outline.topics.size
  claim result

  var after = copy before
  after.set_active(other)
  after.advance(time)
  after.set_active(before.outline.active)
  proof_only(after.is_later_than(before) and after.clock == before.clock + time)
}

// Parking a thread for a while and bringing it back leaves every wait longer by just that while.
// Unless it was parked already, the meeting is just as if it had never been parked.
pub fn parking_keeps_the_wait(before: Meeting, item: Item, time: Seconds) -> ProofOnly<Bool> {
  require before.outline.has(item)
  claim result

  var after = copy before
  after.set_parked(item, true)
  after.advance(time)
  after.set_parked(item, false)
  proof_only(
    after.people == before.people
      and (before.outline.is_parked(item) or after.is_later_than(before))
      and every id in 0..before.requests.size {
        after.is_raised(id) == before.is_raised(id)
          and after.hand_wait(id) == before.hand_wait(id) + time
      }
      and every person in 0..before.people.size {
        before.is_speaking(person) or after.wait_of(person) == before.wait_of(person) + time
      }
  )
}

// After A, and a yes to any warning, the seconds that pass go to a request of the person asked,
// under the question's topic. No other request gains or loses one.
pub fn an_answer_is_timed_as_theirs(
  before: App,
  question: Question,
  elapsed: Duration,
) -> ProofOnly<Bool> {
  proved require is_the_question(before.meeting, question)
  require before.dialog is none
  claim result

  var after = copy before
  after.call_answer()
  if after.dialog is not none { after.overrule() }
  after.tick(elapsed)
  (earlier, later) = (before.meeting, after.meeting)
  answer = later.latest else return proof_only(false)
  proof_only(
    later.requests[answer].person == question.asked
      and later.outline.places[answer].topic == earlier.outline.places[question.id].topic
      and later.requests[answer].spoken == later.clock - earlier.clock
      and every id,
    request in later.requests {
      id == answer or (id < earlier.requests.size and request.spoken == earlier.requests[id].spoken)
    },
  )
}

// However long after an action it comes, undo gives the meeting that there would be now without
// that action, and so keeps all that was done before it. Redo gives the one there would be with it.
pub fn undo_takes_back_one_action(before: App, after: App, elapsed: Duration) -> ProofOnly<Bool> {
  proved require before.history.is_up_to_date(before.meeting)
  proved require after.history.is_a_step_after(before.history, after.meeting)
  proved require after.meeting.clock == before.meeting.clock
  claim result

  var later = copy after
  later.tick(elapsed)
  var undone = copy later
  undone.undo()
  var redone = copy undone
  redone.redo()
  proof_only(
    undone.meeting.is_later_than(before.meeting)
      and undone.meeting.clock == later.meeting.clock
      and redone.meeting.is_later_than(after.meeting)
      and redone.meeting.clock == later.meeting.clock
  )
}

// Whichever topic is selected after topics are moved or merged, undo keeps the selection on it, and
// so does redo. A merged topic counts as the one that was merged into.
pub fn undo_keeps_the_topic(
  before: App,
  how: Rearrangement,
  from: TopicId,
  chosen: TopicId,
) -> ProofOnly<Bool> {
  proved require before.history.is_up_to_date(before.meeting)
  require from < before.meeting.outline.topics.size
  require before.selected is some(target) and before.meeting.outline.has(target)
  require how is :move or (before.selected is some(:topic(into)) and into != from)
  claim result

  var after = copy before
  after.put_down(Carried { how, item: :topic(from) })
  if chosen >= after.meeting.outline.topics.size { return proof_only(true) }
  is_the_merged_one = how is :merge and after.selected == :topic(chosen)
  after.selected = :topic(chosen)
  var undone = copy after
  undone.undo()
  var redone = copy undone
  redone.redo()
  proof_only(
    redone.selected == after.selected
      and if is_the_merged_one {
        undone.selected == before.selected
      } else {
        undone.selected is some(:topic(topic))
          and undone.meeting.outline.topics[topic] == after.meeting.outline.topics[chosen]
      }
  )
}
