// Runs whole meetings beside a plain model, which is written from the rules and shares no code with
// the program. It keeps a queue of people, and a receipt for each second.
import json
import random
import ./answer { find_or_raise_answer, latest_question }
import ./last_round { first_timers, is_last_round }
import ./meeting { Kind, Meeting }
import ./outline { Item }
import ./proposal { propose, wronged_by }
import ./record
import ./words { Length }

// `parent` is -1 for a hand that's directly under its topic. Only such a hand's `topic` counts.
pub data Hand {
  person: Int,
  kind: Kind,
  parent: Int,
  topic: Int,
  is_up: Bool = true,
  was_called: Bool = false,
  is_parked: Bool = false,
  waited: Int = 0,
}

pub data Waiter { person: Int, waited: Int = 0, overtaken: Int = 0 }

// A topic has a number for life, and `agenda` puts the numbers in order.
pub data Model {
  people: Int,
  limit: Int = 3,
  turn: Int? = none,
  clock: Int = 0,
  titles: List<Text> = ["A", "B", "C"],
  agenda: List<Int> = [0, 1, 2],
  parked_topics: Set<Int> = Set(),
  // In seconds, by the topic's number. 0 stands for none.
  allowances: List<Int> = [0, 0, 0],
  active: Int? = none,
  hands: List<Hand> = [],
  queue: List<Waiter> = [],
  floor: Int? = none,
  latest: Int? = none,
  is_paused: Bool = false,
  receipts: List<Int> = [],
}

// Lists the hand, what it answers, what that answers, and so on.
fn Model.chain(self, hand: Int) -> List<Int> {
  var chain: List<Int> = [hand]
  if @hands[hand].parent >= 0 { chain += @chain(@hands[hand].parent) }
  chain
}

pub fn Model.topic_of(self, hand: Int) -> Int {
  if @hands[hand].parent >= 0 { @topic_of(@hands[hand].parent) } else { @hands[hand].topic }
}

pub fn Model.is_set_aside(self, hand: Int) -> Bool {
  @parked_topics.has(@topic_of(hand)) or @chain(hand).any(above => @hands[above].is_parked)
}

pub fn Model.is_open(self, hand: Int) -> Bool {
  @hands[hand].is_up and not @is_set_aside(hand) and (@active is none or @active == @topic_of(hand))
}

fn Model.open_hands(self) -> List<Int> {
  List.filled_by(@hands.size, hand => hand).filter(hand => @is_open(hand))
}

// Everyone with a hand up is in the queue, apart from the speaker.
fn Model.update_queue(edit self) {
  speaker = if @floor is some(hand) { @hands[hand].person } else { -1 }
  wanting = @hands.filter(hand => hand.is_up and hand.person != speaker).map(hand => hand.person)
  @queue.retain(waiter => wanting.has(waiter.person))
  for person in wanting {
    if not @queue.any(waiter => waiter.person == person) { @queue.push(Waiter { person }) }
  }
}

fn Model.end_turn(edit self) {
  @floor = none
  @update_queue()
}

// Returns the highest count of anyone whom this call overtook.
fn Model.call(edit self, hand: Int) -> Int {
  @end_turn()
  available = @open_hands().map(open => @hands[open].person)
  speaker = @hands[hand].person
  var worst = 0
  for edit waiter in @queue {
    if waiter.person == speaker { break }
    if available.has(waiter.person) {
      waiter.overtaken += 1
      worst = max(worst, waiter.overtaken)
    }
  }

  (@hands[hand].is_up, @hands[hand].was_called) = (false, true)
  (@floor, @latest, @is_paused) = (hand, hand, false)
  worst
}

// Returns the hand that `A` calls, which it may have to add, or none if there's no person asked.
pub fn Model.answer(edit self) -> Int? {
  [question, above, ..] = @chain(try @latest) else return none
  asked = @hands[above].person
  if @hands[question].kind != :clarification or @hands[question].person == asked { return none }

  if not @hands.any(hand => hand.is_up and hand.person == asked and hand.parent == question) {
    @hands.push(Hand { person: asked, kind: :reply, parent: question, topic: 0 })
    @update_queue()
  }

  @hands.find_where(hand => hand.is_up and hand.person == asked and hand.parent == question)
}

// The speaker isn't in the queue, and counts as someone who has just joined it.
fn Model.position(self, person: Int) -> Int {
  @queue.find_where(waiter => waiter.person == person) else @queue.size
}

pub fn Model.waiter(self, person: Int) -> Waiter {
  @queue.get(@position(person)) else Waiter { person }
}

// Lists those in the queue who may not be passed over again.
pub fn Model.due(self) -> List<Int> {
  available = @open_hands().map(open => @hands[open].person)
  @queue
    .filter(waiter => waiter.overtaken >= @limit and available.has(waiter.person))
    .map(waiter => waiter.person)
}

pub fn Model.wronged(self, hand: Int, due: [Int]) -> List<Int> {
  due.filter(person => @position(person) < @position(@hands[hand].person)).sorted()
}

pub fn Model.seconds_by_person(self) -> List<Int> {
  var seconds = List.filled(@people, 0)
  for hand in @receipts { seconds[@hands[hand].person] += 1 }
  seconds
}

pub fn Model.seconds_on(self, topic: Int) -> Int {
  @receipts.count(hand => @topic_of(hand) == topic)
}

// Returns the position of the topic that `n` goes on to.
pub fn Model.next_topic(self) -> Int? {
  var is_past_active = @active is none
  for position, topic in @agenda {
    if is_past_active and not @parked_topics.has(topic) { return position }
    if topic == @active { is_past_active = true }
  }

  none
}

// This follows README.md's table, a row at a time.
fn Model.score(self, id: Int, used: Int) -> Int {
  (hand, chain) = (@hands[id], @chain(id))
  latest_chain: List<Int> = if @latest is some(latest) { @chain(latest) } else { [] }
  var score = @waiter(hand.person).waited - 2 * used
  if used == 0 { score += 120 }
  if @latest is some(latest) and @topic_of(latest) == @topic_of(id) { score += 180 }
  if hand.parent == @latest {
    score += if hand.kind is :clarification { 300 } else { 180 }
  }

  score -= 60 * (chain.size - 1)
  if chain.size > 1 and chain.last() == latest_chain.last() {
    score -= 60 * (latest_chain.size - 1)
  }

  if hand.parent >= 0 and @hands[hand.parent].is_up { score -= 600 }
  score
}

// Lists them from the front of the line.
pub fn Model.first_timers(self) -> List<Int> {
  topic = @active else return []
  heard =
    Set.of(@receipts.filter(hand => @topic_of(hand) == topic).map(hand => @hands[hand].person))
  asking = Set.of(@open_hands().map(hand => @hands[hand].person))
  asking.difference(heard).keys().sorted_by(person => @position(person))
}

// It sets a turn aside for each first-timer, and sees whether any time is to spare.
pub fn Model.is_last_round(self) -> Bool {
  topic = @active else return false
  waiting = @first_timers()
  var spare = @allowances[topic] - @seconds_on(topic)
  for _ in waiting { spare -= @turn else 0 }
  @allowances[topic] > 0 and not waiting.is_empty() and spare <= 0
}

pub fn Model.proposal(self) -> Int? {
  open = @open_hands()
  if not @is_last_round() { return @best_of(open) }
  waiting = @first_timers()
  @best_of(open.filter(hand => waiting.has(@hands[hand].person))) else @best_of(open)
}

// It goes down the line, and a later hand has to do better than the best so far.
fn Model.best_of(self, hands: [Int]) -> Int? {
  (used, due) = (@seconds_by_person(), @due())
  var best: Int? = none, best_score = 0
  for hand in hands.sorted_by(open => @position(@hands[open].person)) {
    if not @wronged(hand, due).is_empty() { continue }
    score = @score(hand, used[@hands[hand].person])
    if best is none or score > best_score { (best, best_score) = (hand, score) }
  }

  best
}

fn Model.tick(edit self) {
  @clock += 1
  for edit hand in @hands { hand.waited += 1 }
  for edit waiter in @queue { waiter.waited += 1 }
  if @floor is some(hand) and not @is_paused { @receipts.push(hand) }
}

fn Model.attach(edit self, hand: Int, under: Item) {
  match under {
    :topic(position) => @hands[hand] = Hand { ..@hands[hand], parent: -1, topic: @agenda[position] }
    :request(parent) => @hands[hand].parent = parent
  }
}

// These two return false if it can't be done.
pub fn Model.move(edit self, item: Item, target: Item) -> Bool {
  match item {
    :request(hand) => {
      if target is :request(other) and @chain(other).has(hand) { return false }
      @attach(hand, target)
    }
    :topic(from) => {
      to: Int = match target {
        :topic(position) => position
        :request(hand) => @agenda.find(@topic_of(hand)) else panic("it's on the agenda")
      }

      @agenda.insert(to, @agenda.remove(from))
    }
  }

  true
}

pub fn Model.merge(edit self, item: Item, target: Item) -> Bool {
  if item is :topic(from) and target is :topic(into) and from != into {
    for edit hand in @hands {
      if hand.topic == @agenda[from] { hand.topic = @agenda[into] }
    }

    @titles[@agenda[into]] += " + {@titles[@agenda[from]]}"
    @allowances[@agenda[into]] += @allowances[@agenda[from]]
    if @active == @agenda[from] { @active = @agenda[into] }
    _ = @agenda.remove(from)
    return true
  }

  (:request(top), :request(other)) = (item, target) else return false
  if not @move(item, target) { return false }
  @hands[top].is_parked = false
  for edit hand in @hands {
    if hand.parent == top and hand.kind != :clarification { hand.parent = other }
  }

  true
}

pub fn time(seconds: Int) -> Text { "{seconds / 60}:{seconds % 60 / 10}{seconds % 10}" }

// Lists the topic's hands from the top of the outline down.
pub fn Model.hands_on(self, topic: Int) -> List<Int> {
  List
    .filled_by(@hands.size, hand => hand)
    .filter(hand => @topic_of(hand) == topic)
    .sorted_by(hand => @chain(hand).reversed())
}

fn Model.label(self, hand: Int) -> Text { "P{@hands[hand].person}. ({@hands[hand].kind.name})" }

// Returns the record's lines, apart from the blank ones.
fn Model.record(self) -> List<Text> {
  var covered = List<Text>(), missed = List<Text>(), still_up = List<Text>()
  spoken = List.filled_by(@hands.size, hand => @receipts.count(receipt => receipt == hand))
  for topic in @agenda {
    hands = @hands_on(topic)
    total = hands.sum(hand => spoken[hand])
    title = "{@titles[topic]}{if @parked_topics.has(topic) { " (parked)" } else { "" }}"
    allowed = @allowances[topic]
    match (total, allowed) {
      (0, 0) => missed.push("- {title}")
      (0, _) => missed.push("- {title}, {time(allowed)} allowed")
      (_, 0) => covered.push("- **{title}**, {time(total)}")
      else => covered.push("- **{title}**, {time(total)} of {time(allowed)}")
    }

    for hand in hands {
      if hands.any(other => spoken[other] > 0 and @chain(other).has(hand)) {
        length = if spoken[hand] > 0 { time(spoken[hand]) } else { "didn't speak" }
        covered.push("{"  ".repeat(@chain(hand).size)}- {@label(hand)}, {length}")
      }

      if @hands[hand].is_up {
        wait =
          "waited {time(@hands[hand].waited)}{if @is_set_aside(hand) { ", parked" } else { "" }}"
        still_up.push("- {@label(hand)} on {@titles[topic]}, {wait}")
      }
    }
  }

  var unheard = List<Text>(), heard = List<Text>()
  for person, seconds in @seconds_by_person() {
    own = List.filled_by(@hands.size, hand => hand).filter(hand => @hands[hand].person == person)
    if seconds > 0 {
      turns = own.count(hand => spoken[hand] > 0).with_noun("turn", "turns")
      heard.push("- P{person}.: {time(seconds)} in {turns}")
    } else if own.any(hand => @hands[hand].is_up) {
      waiter = @waiter(person)
      passes = waiter.overtaken.with_noun("time", "times")
      unheard.push("- P{person}.: waited {time(waiter.waited)}, passed over {passes}")
    } else if own.is_empty() {
      unheard.push("- P{person}.: didn't ask to speak")
    } else {
      unheard.push("- P{person}.: asked to speak, but no longer has a hand up")
    }
  }

  summary: List<Text> = [
    "# Meeting record",
    "The meeting ran for {time(@clock)}, with {time(@receipts.size)} of speaking."
      + " Times are in minutes and seconds.",
    "- People heard: {heard.size} of {@people}",
    "- Agreed limit on passing someone over: {@limit}",
  ]

  summary
    + section("Topics covered", covered)
    + section("Topics not reached", missed)
    + section("Still unheard", unheard)
    + section("Hands still up", still_up)
    + section("Speaking time", heard)
}

fn section(title: Str, take entries: List<Text>) -> List<Text> {
  if entries.is_empty() { entries.push("None.") }
  entries.insert(0, "## {title}")
  entries
}

// Each number picks a person, a row or an amount. A length of 0 stands for none.
pub type Step =
  | raise(u8, Kind, u8)
  | lower(u8)
  | follow_proposal
  | overrule(u8)
  | answer
  | end_turn
  | hold(Bool)
  | wait(u8)
  | park(u8, Bool)
  | move(u8, u8)
  | merge(u8, u8)
  | agree(u8)
  | activate(u8?)
  | turn_length(u8)
  | allow(topic: u8, seconds: u8)
  | restart

pub data Pair { real: Meeting, model: Model }

pub fn Pair.new(people: Int) -> Pair {
  var real = Meeting.new()
  for number in 0..people { _ = real.add_person("P{number}.") }
  for title in ["A", "B", "C"] { _ = real.add_topic(title) }
  Pair { real, model: Model { people } }
}

fn Pair.row(self, pick: u8) -> Item {
  topics = @model.agenda.size
  at = Int(pick) % (topics + @model.hands.size)
  if at < topics { :topic(at) } else { :request(at - topics) }
}

fn Pair.hand_up(self, pick: u8) -> Int? {
  up = List.filled_by(@model.hands.size, hand => hand).filter(hand => @model.hands[hand].is_up)
  if up.is_empty() { none } else { up[Int(pick) % up.size] }
}

fn Pair.rearranges(edit self, how: outline.Rearrangement, item: Item, target: Item) -> Bool {
  _ = @real.rearrange(how, item, target) catch _ { return false }
  true
}

pub fn Pair.apply(edit self, step: Step) {
  match step {
    :raise(who, kind, pick) => {
      (person, under) = (Int(who) % @real.people.size, @row(pick))
      @model.hands.push(Hand { person, kind, parent: -1, topic: 0 })
      @model.attach(@real.raise_hand(person, kind, under), under)
    }
    :lower(pick) => if @hand_up(pick) is some(hand) {
      @real.lower_hand(hand)
      @model.hands[hand].is_up = false
    }
    :follow_proposal => if propose(@real) is some(hand) {
      @real.give_floor(hand)
      expect @model.call(hand) <= @real.pass_limit
    }
    :overrule(pick) => if @hand_up(pick) is some(hand) {
      @real.give_floor(hand)
      _ = @model.call(hand)
    }
    :answer => if @model.answer() is some(hand) {
      @real.give_floor(find_or_raise_answer(edit @real, latest_question(@real)))
      expect @real.speaking() == hand
      _ = @model.call(hand)
    } else {
      expect latest_question(@real) fails _
    }
    :end_turn => {
      @real.end_turn()
      @model.end_turn()
    }
    :hold(is_paused) => {
      if is_paused { @real.pause() } else { @real.resume() }
      @model.is_paused = is_paused
    }
    :wait(seconds) => {
      @real.advance(seconds)
      for _ in 0..seconds { @model.tick() }
    }
    :park(pick, is_parked) => {
      @real.set_parked(@row(pick), is_parked)
      match @row(pick) {
        :request(hand) => @model.hands[hand].is_parked = is_parked
        :topic(at) if is_parked => _ = @model.parked_topics.add(@model.agenda[at])
        :topic(at) => _ = @model.parked_topics.swap_remove(@model.agenda[at])
      }
    }
    :move(a, b) => expect @rearranges(:move, @row(a), @row(b)) == @model.move(@row(a), @row(b))
    :merge(a, b) => expect @rearranges(:merge, @row(a), @row(b)) == @model.merge(@row(a), @row(b))
    :agree(limit) => {
      @real.set_pass_limit(limit % 4)
      @model.limit = limit % 4
    }
    :activate(pick) => {
      position = pick.map(number => Size(Int(number) % @model.agenda.size))
      @real.set_active(position)
      @model.active = position.map(at => @model.agenda[at])
    }
    :turn_length(seconds) => {
      @real.set_turn_length(Length.of(seconds))
      @model.turn = if seconds > 0 { Int(seconds) } else { none }
    }
    :allow(pick, seconds) => {
      position = Int(pick) % @model.agenda.size
      @real.set_allowance(position, Length.of(seconds))
      @model.allowances[@model.agenda[position]] = seconds
    }
    :restart => @real = json.decode_saved<Meeting>(json.encode(@real))
  }

  @model.update_queue()
}

pub fn Pair.expect_agreement(self) {
  (real, model) = (@real, @model)
  for id, hand in model.hands {
    expect real.is_open(id) == model.is_open(id) and real.hand_wait(id) == hand.waited
    expect real.outline.places[id].depth == model.chain(id).size - 1
    expect (real.outline.places[id].parent else -1) == hand.parent
  }

  for waiter in model.queue {
    expect real.wait_of(waiter.person) == waiter.waited
    expect real.people[waiter.person].passes == waiter.overtaken
  }

  expect real.outline.active.map(position => model.agenda[position]) == model.active
  expect first_timers(real).map(person => Int(person)) == model.first_timers()
  expect is_last_round(real) == model.is_last_round()
  expect propose(real) == model.proposal()
  expect real.outline.rows(_ => true).size == model.agenda.size + model.hands.size
}

fn Pair.expect_true_warnings(self) {
  due = @model.due()
  for id, hand in @model.hands {
    if hand.is_up {
      expect wronged_by(@real, id).map(person => Int(person)) == @model.wronged(id, due)
    }
  }
}

pub fn Pair.expect_true_record(self) {
  (real, model) = (@real, @model)
  expect record.write(real).lines().filter(line => not line.is_empty()).join("\n")
    == model.record().join("\n")
  for position, topic in model.agenda { expect real.time_on(position) == model.seconds_on(topic) }

  expect real.everyone().map(person => real.time_used(person)) == model.seconds_by_person()
}

test "any short meeting agrees with the model" (steps: List<Step>) {
  var pair = Pair.new(people: 4)
  for step in steps {
    pair.apply(step)
    pair.expect_agreement()
    pair.expect_true_warnings()
  }

  pair.expect_true_record()
}

// Generated steps seldom build a long line, so this draws them in a real meeting's proportions.
test "a long forum of thirty agrees with the model" {
  set_time_limit(120s)
  var rng = random.new(each(1, 2, 3)), pair = Pair.new(people: 30)
  pair.apply(:agree(each(1, 3)))
  for _ in 0..500 {
    (a, b) = (u8(rng.below(256)), u8(rng.below(256)))
    pair.apply(match rng.below(100) {
      0..=34 => :raise(a, Kind.all[rng.below(3)], b)
      35..=59 => :follow_proposal
      60..=79 => :wait(a)
      80..=87 => :park(a, b < 64)
      88..=91 => :move(a, b)
      92..=94 => :merge(a, b)
      95..=96 => :lower(a)
      97 => :end_turn
      else => :restart
    })

    pair.expect_agreement()

    // Nobody overrules the program here, so nobody's count ever goes past the limit.
    expect pair.model.queue.all(waiter => waiter.overtaken <= pair.real.pass_limit)
  }

  pair.expect_true_warnings()
  pair.expect_true_record()
}

test "a long forum with a timed agenda agrees with the model, through many last rounds" {
  set_time_limit(120s)
  var rng = random.new(each(1, 2, 3)), pair = Pair.new(people: 12), overruled = 0
  pair.apply(:agree(each(1, 3)))
  pair.apply(:activate(0))
  for _ in 0..400 {
    (a, b) = (u8(rng.below(256)), u8(rng.below(256)))
    pair.apply(match rng.below(100) {
      0..=34 => :raise(a, Kind.all[rng.below(3)], b)
      35..=51 => :follow_proposal
      52..=69 => :wait(a % 32)
      70..=76 => :activate(if b < 224 { a } else { none })
      77..=82 => :allow(a, b)
      83..=85 => :turn_length(b % 64)
      86..=90 => :park(a, b < 32)
      91..=94 => :move(a, b)
      95 => :merge(a, b)
      96..=97 => :lower(a)
      98 => :end_turn
      else => :restart
    })

    pair.expect_agreement()
    expect pair.model.queue.all(waiter => waiter.overtaken <= pair.real.pass_limit)
    if pair.model.proposal() != pair.model.best_of(pair.model.open_hands()) { overruled += 1 }
  }

  // The last round has to have made a difference, or this would test little.
  expect overruled > 0
  pair.expect_true_warnings()
  pair.expect_true_record()
}
