// The state of the interface, and what the facilitator can do to it. There are no ports here.
import ./answer {
  Question, find_or_raise_answer, is_ahead_of_the_answer, is_answering, is_owed_a_warning,
  is_the_question, latest_question, wronged_by_answer,
}
import ./autosave { Autosave }
import ./history { History }
import ./last_round { awaits_a_first_word, first_timers }
import ./meeting { Kind, Meeting, Mismatched, Person, PersonId, Request }
import ./outline { IntoItself, Item, Rearrangement, Renumbering, RequestId, TopicId }
import ./people_highlight { PeopleHighlight }
import ./picker { Choice }
import ./proposal { keeps_the_limit, propose, wronged_by }
import ./words {
  Label, Length, Seconds, label, length_rule, minutes, parse_length, tidy, whole_number,
}

const name_taken = "Someone already has that name. Add something to tell the two apart."
const needs_a_topic = "Press t to add a topic first."

pub type Dialog =
  | new_topic
  | new_person
  | new_hand(Kind, under: Item)
  | retitle(TopicId)
  | note(RequestId)
  | rename(PersonId)
  | pass_limit
  | turn_length
  | allowance(TopicId)
  | confirm_floor(RequestId)
  | confirm_answer(Question)
  | confirm_topic(row: Item)
  | help

// What's been entered in the dialog.
pub data Form { text: Text = "", note: Text = "", choice: Size = 0 }

// A thread that's been picked up, while the facilitator chooses where it goes.
pub data Carried { how: Rearrangement, item: Item }

// The view can change the meeting only by calling a method, so the claims cover every key.
pub type App {
  pub readonly meeting: Meeting,
  pub readonly history: History,
  // This is none only while there are no topics.
  pub selected: Item?,
  pub hides_finished: Bool = false,
  pub people_highlight: PeopleHighlight = PeopleHighlight.new(),
  pub carried: Carried? = none,
  pub dialog: Dialog? = none,
  pub form: Form = Form {},
  // What the last key did, or why it did nothing.
  pub notice: Text = "",
  // main saves the meeting through this, and the screen shows its failure.
  pub autosave: Autosave = Autosave.new(),
  // How much of this run of the program has been added to the meeting's clock.
  counted: Seconds = 0,
}
  // An action either changes nothing, or is exactly one step for undo.
  claim every pub method except [tick, undo, redo] {
    (identical(@meeting, old @meeting) and identical(@history, old @history))
      or @history.is_a_step_after(old @history, @meeting)
  }

  // No action moves the clock, and nor does undoing one.
  claim every pub method except [tick] {
    @meeting.clock == old @meeting.clock and @counted == old @counted
  }

  // So the history never misses a change.
  claim every pub method {
    if (old @history).is_up_to_date(old @meeting) { @history.is_up_to_date(@meeting) }
  }

  // Nobody's count goes past the limit, or further past it, unless the facilitator confirms that.
  claim every pub method except [overrule, undo, redo] {
    every person, before in old @meeting.people {
      @meeting.people[person].passes <= max(old @meeting.pass_limit, before.passes)
    }
  }

  claim every pub method except [set_pass_limit, undo, redo] {
    @meeting.pass_limit == old @meeting.pass_limit
  }

  // The lengths don't change as a side effect.
  claim every pub method except [set_turn_length, undo, redo] {
    @meeting.turn_length == old @meeting.turn_length
  }

  claim every pub method except [set_allowance, put_down, undo, redo] {
    every topic, before in old @meeting.outline.topics {
      @meeting.outline.topics[topic].allowance == before.allowance
    }
  }

  // Nor does the active topic, whether time has run out or a hand elsewhere is called.
  claim every pub method except [toggle_active, next_topic, leave_anyway, put_down, undo, redo] {
    @meeting.outline.active == old @meeting.outline.active
  }

  // No first-timer is left behind for another topic, unless the facilitator confirms that.
  claim every pub method except [leave_anyway, put_down, undo, redo] {
    every person in 0..old @meeting.people.size {
      if awaits_a_first_word(old @meeting, person) {
        @meeting.outline.active is none or @meeting.outline.active == old @meeting.outline.active
      }
    }
  }

  // Only the keys for the floor start, hold or end a turn, so nothing else stops a speaker's time.
  claim every pub method except [
    call_proposed,
    call_selected,
    call_answer,
    overrule,
    end_turn,
    toggle_pause,
    undo,
    redo,
  ] {
    @meeting.timer == old @meeting.timer and @meeting.latest == old @meeting.latest
  }

  // A hand stays up until it's lowered or called, and its wait never starts again.
  claim every pub method except [lower_hand, undo, redo] {
    every id, before in old @meeting.requests {
      if before.state is :raised {
        @meeting.requests[id].raised_at == before.raised_at
          and (@meeting.is_raised(id) or @meeting.speaking() == id)
      }
    }
  }

  // Only a turn changes the place, the wait or the count of someone who has a hand up.
  claim every pub method except [
    call_proposed,
    call_selected,
    call_answer,
    overrule,
    end_turn,
    undo,
    redo,
  ] {
    every person, before in old @meeting.people {
      after = @meeting.people[person]
      if (old @meeting).has_hand_up(person) { after == Person { ..before, name: after.name } }
    }
  }

  // Nothing is parked, brought back or moved as a side effect.
  claim every pub method except [toggle_parked, put_down, undo, redo] {
    (old @meeting.outline.places).is_prefix_of(@meeting.outline.places)
      and every topic, before in old @meeting.outline.topics {
        @meeting.outline.topics[topic].is_parked == before.is_parked
      }
  }

pub fn App.new(take meeting: Meeting) -> App {
  claim identical(result.meeting, meeting) and result.history.is_up_to_date(result.meeting)

  App { selected: home_row(meeting), history: History.new(meeting), meeting }
}

fn home_row(meeting: Meeting) -> Item? {
  if meeting.latest is some(id) { return :request(id) }
  if meeting.outline.topics.is_empty() { none } else { :topic(0) }
}

// Nobody knows whether the speaker went on while the program was stopped, so the timer is put on
// hold.
pub fn App.resume(take saved: Meeting) -> App {
  claim result.meeting.is_on_hold_from(old saved)
  claim result.history.is_up_to_date(result.meeting)

  saved.pause()
  App { ..App.new(saved), notice: "Carrying on from the saved meeting." }
}

// A request that would be hidden stays in sight until the selection leaves it.
pub fn App.rows(self) -> List<Item> {
  @meeting.outline.rows(
    id => @selected == :request(id) or match @meeting.requests[id].state {
      :raised => true
      :lowered => false
      :called(_) => not @hides_finished or @meeting.speaking() == id
    }
  )
}

// `elapsed` is the time since the program started. A late call loses nothing, since it catches up.
pub fn App.tick(edit self, elapsed: Duration) {
  claim @meeting.is_later_than(old @meeting) and identical(@history, old @history)

  // The clock gains each second of this run just once.
  claim @counted == elapsed.seconds()
  claim @meeting.clock - @counted == old @meeting.clock - old @counted

  @meeting.advance(elapsed.seconds() - @counted)
  @counted = elapsed.seconds()
}

pub fn App.open(edit self, dialog: Dialog, text: Str = "") {
  @dialog = dialog
  @form = Form { text }
}

pub fn App.add_topic(edit self) {
  title = @typed_label() else return
  @selected = :topic(@meeting.add_topic(title))
  @finish("Added the topic {title}.")
}

pub fn App.add_person(edit self) {
  name = @typed_label() else return
  person = @meeting.add_person(name) catch _ { return @refuse(name_taken) }
  @finish("Added {name} as number {person + 1}.")
}

pub fn App.rename(edit self, person: PersonId) {
  name = @typed_label() else return
  @meeting.rename(person, name) catch _ { return @refuse(name_taken) }
  @finish("Renamed number {person + 1} to {name}.")
}

fn App.typed_label(self) -> Label? { label(@form.text) }

pub fn App.edit_selected(edit self) {
  match @selected {
    some(:topic(topic)) => @open(:retitle(topic), @meeting.outline.topics[topic].title)
    some(:request(id)) => @open(:note(id), @meeting.requests[id].note)
    none => @refuse("There's nothing to edit.")
  }
}

pub fn App.retitle(edit self, topic: TopicId) {
  title = @typed_label() else return
  @meeting.retitle(topic, title)
  @finish("Renamed the topic to {title}.")
}

pub fn App.set_note(edit self, id: RequestId) {
  @meeting.set_note(id, tidy(@form.text))
  @finish("Changed {@meeting.name_on(id)}'s note.")
}

// A point starts a thread in the selected topic. The other kinds go under the selected row.
pub fn App.ask_who(edit self, kind: Kind) {
  item = @selected else return @refuse(needs_a_topic)
  @open(
    :new_hand(kind, if kind is :point { :topic(@meeting.outline.topic_of(item)) } else { item })
  )
}

// The selection stays where it is, since several people often answer the same speaker.
pub fn App.raise_hand(edit self, who: Choice, kind: Kind, under: Item) {
  person = match who {
    :known(id) => id
    :newcomer(name) => @meeting.add_person(name) catch _ { panic("a newcomer's name is new") }
  }

  id = @meeting.raise_hand(person, kind, under, tidy(@form.note))
  warning = if @meeting.outline.is_set_aside(id) {
    " It's parked, along with what it's under."
  } else if @meeting.outline.is_elsewhere(id) {
    " It waits, since another topic is active."
  } else {
    ""
  }

  @finish("Added {@meeting.name_on(id)}'s {kind.name}.{warning}")
}

pub fn App.lower_hand(edit self) {
  // It lowers the selected hand, and no other.
  claim every id, before in old @meeting.requests {
    is_lowered = before.state is :raised and old @selected == :request(id)
    @meeting.requests[id] == if is_lowered { Request { ..before, state: :lowered } } else { before }
  }

  id = @selected_hand() else return @refuse("Select a raised hand to lower.")
  @meeting.lower_hand(id)
  @finish("Lowered {@meeting.name_on(id)}'s hand.")
}

pub fn App.call_proposed(edit self) {
  // It calls the proposed hand, whichever row is selected.
  claim if propose(old @meeting) is some(id) {
    @meeting.speaking() == id and @meeting.timer is :running
  } else {
    identical(@meeting, old @meeting)
  }

  id = propose(@meeting) else return @refuse("There's nobody to propose.")
  @give_floor(id)
}

// The facilitator may overrule the proposal, but is asked first if that would break the agreement.
pub fn App.call_selected(edit self) {
  claim if old @selected is some(:request(id)) and (old @meeting).is_raised(id) {
    if keeps_the_limit(old @meeting, id) {
      @meeting.speaking() == id and @meeting.timer is :running
    } else {
      @dialog == :confirm_floor(id) and identical(@meeting, old @meeting)
    }
  } else {
    identical(@meeting, old @meeting)
  }

  id = @selected_hand() else return @refuse("Select a raised hand to give it the floor.")
  if wronged_by(@meeting, id).is_empty() { @give_floor(id) } else { @open(:confirm_floor(id)) }
}

// The person asked answers at once, unless that would break the agreement. Then it only asks.
pub fn App.call_answer(edit self) {
  claim every question: Question {
    if is_the_question(old @meeting, question) {
      if any person in 0..old @meeting.people.size {
        is_owed_a_warning(old @meeting, question, person)
      } {
        @dialog == :confirm_answer(question) and @is_untouched_since(old self)
      } else {
        @has_called_the_answer(question, old @meeting)
      }
    }
  }

  claim if every question: Question { not is_the_question(old @meeting, question) } {
    identical(self, App { ..old self, notice: @notice })
  }

  question = latest_question(@meeting) catch e { return @refuse("Nobody was asked: {e.reason}.") }
  wronged = wronged_by_answer(@meeting, question)
  prove wronged.is_empty()
    == every person in 0..@meeting.people.size { not is_owed_a_warning(@meeting, question, person) }
  if wronged.is_empty() { @give_answer(question) } else { @open(:confirm_answer(question)) }
}

spec fn App.is_untouched_since(self, before: App) -> Bool {
  identical(@meeting, before.meeting)
    and identical(@history, before.history)
    and @selected == before.selected
}

// The answer has the floor and the highlight. It's the only hand that came down, and none went up.
spec fn App.has_called_the_answer(self, question: Question, before: Meeting) -> Bool {
  answer = @meeting.latest else return false
  is_answering(@meeting, before, question)
    and @selected == :request(answer)
    and every id in 0..@meeting.requests.size {
      @meeting.is_raised(id) == (before.is_raised(id) and id != answer)
    }
}

// Gives the floor although that passes someone over beyond the limit. It's the yes to the warning
// that `call_selected` or `call_answer` opens.
pub fn App.overrule(edit self) {
  claim match old @dialog {
    some(:confirm_floor(id)) => @meeting.speaking() == id
    some(:confirm_answer(question)) => @has_called_the_answer(question, old @meeting)
    else => false
  }

  match @dialog {
    some(:confirm_floor(id)) => @give_floor(id)
    some(:confirm_answer(question)) => @give_answer(question)
    else => panic("a warning is on the screen")
  }
}

// Any new reply and its call are one step for undo.
fn App.give_answer(edit self, question: Question) {
  require question.asked < @meeting.people.size
  claim @has_called_the_answer(question, old @meeting)

  // It counts a pass only against those who are ahead of the person asked.
  claim every person, before in old @meeting.people {
    @meeting.people[person].passes
      <= before.passes + if is_ahead_of_the_answer(old @meeting, question, person) { 1 } else { 0 }
  }

  @give_floor(find_or_raise_answer(edit @meeting, question))
}

// The selection follows the speaker, so that the next reply goes under them.
fn App.give_floor(edit self, id: RequestId) {
  @meeting.give_floor(id)
  @selected = :request(id)
  @finish("Gave {@meeting.name_on(id)} the floor.")
}

pub fn App.end_turn(edit self) {
  claim @meeting.speaking() is none

  id = @meeting.speaking() else return @refuse("Nobody has the floor.")
  @meeting.end_turn()
  @finish("Ended {@meeting.name_on(id)}'s turn at {minutes(@meeting.requests[id].spoken)}.")
}

pub fn App.toggle_pause(edit self) {
  // The speaker keeps the floor.
  claim @meeting.speaking() == (old @meeting).speaking()
  claim @meeting.timer is :stopped or @meeting.timer != old @meeting.timer

  match @meeting.timer {
    :stopped => @refuse("Nobody has the floor.")
    :running => {
      @meeting.pause()
      @finish("Put the timer on hold.")
    }
    :paused => {
      @meeting.resume()
      @finish("Restarted the timer.")
    }
  }
}

pub fn App.toggle_parked(edit self) {
  item = @selected else return @refuse("There's nothing to park.")
  is_parked = @meeting.outline.is_parked(item)
  if not is_parked and item is :request(id) and @meeting.outline.is_set_aside(id) {
    return @refuse("That's inside a parked thread. Press k on the row marked [parked].")
  }

  @meeting.set_parked(item, not is_parked)
  @finish("{if is_parked { "Brought back" } else { "Parked" }} {@describe(item)}.")
}

pub fn App.toggle_active(edit self) {
  claim match old @selected {
    none => identical(@meeting, old @meeting)
    some(row) if (old @meeting).outline.topic_of(row) == old @meeting.outline.active =>
      @meeting.outline.active is none
    some(row) => @has_headed_for(row, old @meeting)
  }

  item = @selected else return @refuse(needs_a_topic)
  if @meeting.outline.topic_of(item) == @meeting.outline.active {
    @meeting.set_active(none)
    @finish("Left no topic active.")
  } else {
    @head_for(item)
  }
}

pub fn App.next_topic(edit self) {
  claim if (old @meeting).outline.next_topic() is some(topic) {
    @has_headed_for(:topic(topic), old @meeting)
  } else {
    identical(@meeting, old @meeting) and @selected == old @selected
  }

  topic =
    @meeting.outline.next_topic() else return @refuse("There's no unparked topic to go on to.")
  @head_for(:topic(topic))
}

// The row is selected and its topic is active, unless there were first-timers. Then it only asks.
spec fn App.has_headed_for(self, row: Item, before: Meeting) -> Bool {
  if any person in 0..before.people.size { awaits_a_first_word(before, person) } {
    @dialog == :confirm_topic(row) and identical(@meeting, before)
  } else {
    @selected == row
      and before.outline.has(row)
      and @meeting.outline.active == before.outline.topic_of(row)
  }
}

fn App.head_for(edit self, row: Item) {
  if first_timers(@meeting).is_empty() { @activate(row) } else { @open(:confirm_topic(row)) }
}

// Goes on to another topic although that leaves first-timers behind. It's the yes to the warning
// that `toggle_active` or `next_topic` opens.
pub fn App.leave_anyway(edit self) {
  claim old @dialog is some(:confirm_topic(row))
    and @selected == row
    and @meeting.outline.active == (old @meeting).outline.topic_of(row)

  some(:confirm_topic(row)) = @dialog else panic("the warning is on the screen")
  @activate(row)
}

// Selects the row, and makes its topic active.
fn App.activate(edit self, row: Item) {
  topic = @meeting.outline.topic_of(row)
  @meeting.set_active(topic)
  @selected = row
  @finish("Made {@describe(:topic(topic))} active.")
}

pub fn App.pick_up(edit self, how: Rearrangement) {
  item = @selected else return @refuse("There's nothing to {how.name}.")
  @carried = Carried { how, item }
  @notice.clear()
}

// If it can't go on the selected row, it's still carried, so that another can be chosen.
pub fn App.put_down(edit self, carried: Carried) {
  // Every clarification still asks whom it did, unless it's the one that was picked up.
  claim @meeting.requests == old @meeting.requests
  claim every id, before in old @meeting.outline.places {
    if @meeting.requests[id].kind is :clarification and carried.item != :request(id) {
      @meeting.outline.places[id].parent == before.parent
    }
  }

  target = @selected else panic("there's a selection while there's a topic")
  (what, destination) = (@describe(carried.item), @describe(target))
  renumbering = @meeting.outline.renumbering(carried.how, carried.item, target)
  @selected = @meeting.rearrange(carried.how, carried.item, target) catch e {
    return @refuse(match e {
      IntoItself(_) => "It can't go inside itself. Choose another row."
      Mismatched(_) => "A topic merges with a topic, and a thread with a thread."
    })
  }

  @carried = none
  notice = match carried.how {
    :move => "Moved {what} to {destination}."
    :merge => "Merged {what} into {destination}."
  }

  @finish(notice, renumbering)
}

pub fn App.set_pass_limit(edit self) {
  limit = whole_number(@form.text) else return @refuse("Type a whole number, such as 3.")
  @meeting.set_pass_limit(limit)
  @finish("Set the limit to {limit.with_noun("pass", "passes")}.")
}

pub fn App.set_turn_length(edit self) {
  @enter_length("the turn length", (edit meeting, length) => meeting.set_turn_length(length))
}

pub fn App.ask_allowance(edit self) {
  item = @selected else return @refuse(needs_a_topic)
  @open(:allowance(@meeting.outline.topic_of(item)))
}

pub fn App.set_allowance(edit self, topic: TopicId) {
  what = "the allowance for {@meeting.outline.topics[topic].title}"
  @enter_length(what, (edit meeting, length) => meeting.set_allowance(topic, length))
}

// Passes the length in the box to `set`, or refuses it. Entering nothing removes the length.
fn App.enter_length(edit self, what: Str, set: fn(edit Meeting, Length?)) {
  length = parse_length(@form.text)
  if length is none and not tidy(@form.text).is_empty() {
    return @refuse("A length {length_rule}.")
  }

  set(edit @meeting, length)
  @finish(
    if length is some(seconds) { "Set {what} to {minutes(seconds)}." } else { "Removed {what}." }
  )
}

pub fn App.undo(edit self) {
  renumbering = @history.renumbering()
  action = @history.undo(edit @meeting) else return @refuse("There's nothing to undo.")
  if renumbering is some(change) and @selected is some(:topic(topic)) {
    @selected = :topic(change.back(topic))
  }

  @after_restoring("Undone: {action}")
}

pub fn App.redo(edit self) {
  action = @history.redo(edit @meeting) else return @refuse("There's nothing to redo.")
  if @history.renumbering() is some(change) and @selected is some(:topic(topic)) {
    @selected = :topic(change.forward(topic))
  }

  @after_restoring("Redone: {action}")
}

// The rows that were selected or picked up may no longer exist.
fn App.after_restoring(edit self, notice: Str) {
  if not (@selected is some(item) and @meeting.outline.has(item)) { @selected = home_row(@meeting) }
  @people_highlight.recover(@meeting)
  @carried = none
  @notice = notice
}

pub fn App.describe(self, item: Item) -> Text {
  match item {
    :topic(topic) => "the topic {@meeting.outline.topics[topic].title}"
    :request(id) => "{@meeting.name_on(id)}'s thread"
  }
}

fn App.selected_hand(self) -> RequestId? {
  if @selected is some(:request(id)) and @meeting.is_raised(id) { id } else { none }
}

// Every change to the meeting, apart from time passing, has to end with this, for undo to know of
// it.
fn App.finish(edit self, notice: Str, renumbering: Renumbering? = none) {
  @history.add(@meeting, notice, renumbering)
  @dialog = none
  @notice = notice
}

fn App.refuse(edit self, reason: Str) { @notice = reason }
