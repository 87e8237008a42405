// Takes each step in both the real meeting and the plain model, and compares the two.
import json
import ../answer { find_or_raise_answer, latest_question }
import ../last_round { first_timers, is_last_round }
import ../meeting { Kind, Meeting }
import ../outline { Item, Rearrangement }
import ../proposal { propose, wronged_by }
import ../record
import ../words { Length }
import ./model { Hand, Model }

// Each number picks a person, a row or an amount. A length of 0 stands for none.
pub type Step =
  | raise(u8, Kind, u8)
  | lower(u8)
  | follow_proposal
  | overrule(u8)
  | answer
  | end_turn
  | hold(Bool)
  | wait(u8)
  | park(u8, Bool)
  | move(u8, u8)
  | merge(u8, u8)
  | agree(u8)
  | activate(u8?)
  | turn_length(u8)
  | allow(topic: u8, seconds: u8)
  | restart

pub data Pair { real: Meeting, model: Model }

pub fn Pair.new(people: Int) -> Pair {
  var real = Meeting.new()
  for number in 0..people { _ = real.add_person("P{number}.") }
  for title in ["A", "B", "C"] { _ = real.add_topic(title) }
  Pair { real, model: Model { people } }
}

fn Pair.row(self, pick: u8) -> Item {
  topics = @model.agenda.size
  at = Int(pick) % (topics + @model.hands.size)
  if at < topics { :topic(at) } else { :request(at - topics) }
}

fn Pair.hand_up(self, pick: u8) -> Int? {
  up = List.filled_by(@model.hands.size, hand => hand).filter(hand => @model.hands[hand].is_up)
  if up.is_empty() { none } else { up[Int(pick) % up.size] }
}

fn Pair.rearranges(edit self, how: Rearrangement, item: Item, target: Item) -> Bool {
  _ = @real.rearrange(how, item, target) catch _ { return false }
  true
}

pub fn Pair.apply(edit self, step: Step) {
  match step {
    :raise(who, kind, pick) => {
      (person, under) = (Int(who) % @real.people.size, @row(pick))
      @model.hands.push(Hand { person, kind, parent: -1, topic: 0 })
      @model.attach(@real.raise_hand(person, kind, under), under)
    }
    :lower(pick) => if @hand_up(pick) is some(hand) {
      @real.lower_hand(hand)
      @model.hands[hand].is_up = false
    }
    :follow_proposal => if propose(@real) is some(hand) {
      @real.give_floor(hand)
      expect @model.call(hand) <= @real.pass_limit
    }
    :overrule(pick) => if @hand_up(pick) is some(hand) {
      @real.give_floor(hand)
      _ = @model.call(hand)
    }
    :answer => if @model.answer() is some(hand) {
      @real.give_floor(find_or_raise_answer(edit @real, latest_question(@real)))
      expect @real.speaking() == hand
      _ = @model.call(hand)
    } else {
      expect latest_question(@real) fails _
    }
    :end_turn => {
      @real.end_turn()
      @model.end_turn()
    }
    :hold(is_paused) => {
      if is_paused { @real.pause() } else { @real.resume() }
      @model.is_paused = is_paused
    }
    :wait(seconds) => {
      @real.advance(seconds)
      for _ in 0..seconds { @model.tick() }
    }
    :park(pick, is_parked) => {
      @real.set_parked(@row(pick), is_parked)
      match @row(pick) {
        :request(hand) => @model.hands[hand].is_parked = is_parked
        :topic(at) if is_parked => _ = @model.parked_topics.add(@model.agenda[at])
        :topic(at) => _ = @model.parked_topics.swap_remove(@model.agenda[at])
      }
    }
    :move(a, b) => expect @rearranges(:move, @row(a), @row(b)) == @model.move(@row(a), @row(b))
    :merge(a, b) => expect @rearranges(:merge, @row(a), @row(b)) == @model.merge(@row(a), @row(b))
    :agree(limit) => {
      @real.set_pass_limit(limit % 4)
      @model.limit = limit % 4
    }
    :activate(pick) => {
      position = pick.map(number => Size(Int(number) % @model.agenda.size))
      @real.set_active(position)
      @model.active = position.map(at => @model.agenda[at])
    }
    :turn_length(seconds) => {
      @real.set_turn_length(Length.of(seconds))
      @model.turn = if seconds > 0 { Int(seconds) } else { none }
    }
    :allow(pick, seconds) => {
      position = Int(pick) % @model.agenda.size
      @real.set_allowance(position, Length.of(seconds))
      @model.allowances[@model.agenda[position]] = seconds
    }
    :restart => @real = json.decode_saved<Meeting>(json.encode(@real))
  }

  @model.update_queue()
}

pub fn Pair.expect_agreement(self) {
  (real, model) = (@real, @model)
  for id, hand in model.hands {
    expect real.is_open(id) == model.is_open(id) and real.hand_wait(id) == hand.waited
    expect real.outline.places[id].depth == model.chain(id).size - 1
    expect (real.outline.places[id].parent else -1) == hand.parent
  }

  for waiter in model.queue {
    expect real.wait_of(waiter.person) == waiter.waited
    expect real.people[waiter.person].passes == waiter.overtaken
  }

  expect real.outline.active.map(position => model.agenda[position]) == model.active
  expect first_timers(real).map(person => Int(person)) == model.first_timers()
  expect is_last_round(real) == model.is_last_round()
  expect propose(real) == model.proposal()
  expect real.outline.rows(_ => true).size == model.agenda.size + model.hands.size
}

pub fn Pair.expect_true_warnings(self) {
  due = @model.due()
  for id, hand in @model.hands {
    if hand.is_up {
      expect wronged_by(@real, id).map(person => Int(person)) == @model.wronged(id, due)
    }
  }
}

pub fn Pair.expect_true_record(self) {
  (real, model) = (@real, @model)
  expect record.write(real).lines().filter(line => not line.is_empty()).join("\n")
    == model.record().join("\n")
  for position, topic in model.agenda { expect real.time_on(position) == model.seconds_on(topic) }

  expect real.everyone().map(person => real.time_used(person)) == model.seconds_by_person()
}
