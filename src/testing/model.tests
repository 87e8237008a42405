// A plain model of a meeting, which is written from the rules. It keeps a queue of people, and a
// receipt for each second. It shares no logic with the program, so that one slip can't change both.
import ../meeting { Kind }
import ../outline { Item }

// `parent` is -1 for a hand that's directly under its topic. Only such a hand's `topic` counts.
pub data Hand {
  person: Int,
  kind: Kind,
  parent: Int,
  topic: Int,
  is_up: Bool = true,
  was_called: Bool = false,
  is_parked: Bool = false,
  waited: Int = 0,
}

pub data Waiter { person: Int, waited: Int = 0, overtaken: Int = 0 }

// A topic has a number for life, and `agenda` puts the numbers in order.
pub data Model {
  people: Int,
  limit: Int = 3,
  turn: Int? = none,
  clock: Int = 0,
  titles: List<Text> = ["A", "B", "C"],
  agenda: List<Int> = [0, 1, 2],
  parked_topics: Set<Int> = Set(),
  // In seconds, by the topic's number. 0 stands for none.
  allowances: List<Int> = [0, 0, 0],
  active: Int? = none,
  hands: List<Hand> = [],
  queue: List<Waiter> = [],
  floor: Int? = none,
  latest: Int? = none,
  is_paused: Bool = false,
  receipts: List<Int> = [],
}

// Lists the hand, what it answers, what that answers, and so on.
pub fn Model.chain(self, hand: Int) -> List<Int> {
  var chain: List<Int> = [hand]
  if @hands[hand].parent >= 0 { chain += @chain(@hands[hand].parent) }
  chain
}

pub fn Model.topic_of(self, hand: Int) -> Int {
  if @hands[hand].parent >= 0 { @topic_of(@hands[hand].parent) } else { @hands[hand].topic }
}

pub fn Model.is_set_aside(self, hand: Int) -> Bool {
  @parked_topics.has(@topic_of(hand)) or @chain(hand).any(above => @hands[above].is_parked)
}

pub fn Model.is_open(self, hand: Int) -> Bool {
  @hands[hand].is_up and not @is_set_aside(hand) and (@active is none or @active == @topic_of(hand))
}

pub fn Model.open_hands(self) -> List<Int> {
  List.filled_by(@hands.size, hand => hand).filter(hand => @is_open(hand))
}

// Everyone with a hand up is in the queue, apart from the speaker.
pub fn Model.update_queue(edit self) {
  speaker = if @floor is some(hand) { @hands[hand].person } else { -1 }
  wanting = @hands.filter(hand => hand.is_up and hand.person != speaker).map(hand => hand.person)
  @queue.retain(waiter => wanting.has(waiter.person))
  for person in wanting {
    if not @queue.any(waiter => waiter.person == person) { @queue.push(Waiter { person }) }
  }
}

pub fn Model.end_turn(edit self) {
  @floor = none
  @update_queue()
}

// Returns the highest count of anyone whom this call overtook.
pub fn Model.call(edit self, hand: Int) -> Int {
  @end_turn()
  available = @open_hands().map(open => @hands[open].person)
  speaker = @hands[hand].person
  var worst = 0
  for edit waiter in @queue {
    if waiter.person == speaker { break }
    if available.has(waiter.person) {
      waiter.overtaken += 1
      worst = max(worst, waiter.overtaken)
    }
  }

  (@hands[hand].is_up, @hands[hand].was_called) = (false, true)
  (@floor, @latest, @is_paused) = (hand, hand, false)
  worst
}

// Returns the hand that `A` calls, which it may have to add, or none if there's no person asked.
pub fn Model.answer(edit self) -> Int? {
  [question, above, ..] = @chain(try @latest) else return none
  asked = @hands[above].person
  if @hands[question].kind != :clarification or @hands[question].person == asked { return none }

  if not @hands.any(hand => hand.is_up and hand.person == asked and hand.parent == question) {
    @hands.push(Hand { person: asked, kind: :reply, parent: question, topic: 0 })
    @update_queue()
  }

  @hands.find_where(hand => hand.is_up and hand.person == asked and hand.parent == question)
}

// The speaker isn't in the queue, and counts as someone who has just joined it.
fn Model.position(self, person: Int) -> Int {
  @queue.find_where(waiter => waiter.person == person) else @queue.size
}

pub fn Model.waiter(self, person: Int) -> Waiter {
  @queue.get(@position(person)) else Waiter { person }
}

// Lists those in the queue who may not be passed over again.
pub fn Model.due(self) -> List<Int> {
  available = @open_hands().map(open => @hands[open].person)
  @queue
    .filter(waiter => waiter.overtaken >= @limit and available.has(waiter.person))
    .map(waiter => waiter.person)
}

pub fn Model.wronged(self, hand: Int, due: [Int]) -> List<Int> {
  due.filter(person => @position(person) < @position(@hands[hand].person)).sorted()
}

pub fn Model.seconds_by_person(self) -> List<Int> {
  var seconds = List.filled(@people, 0)
  for hand in @receipts { seconds[@hands[hand].person] += 1 }
  seconds
}

pub fn Model.seconds_on(self, topic: Int) -> Int {
  @receipts.count(hand => @topic_of(hand) == topic)
}

// Returns the position of the topic that `n` goes on to.
pub fn Model.next_topic(self) -> Int? {
  var is_past_active = @active is none
  for position, topic in @agenda {
    if is_past_active and not @parked_topics.has(topic) { return position }
    if topic == @active { is_past_active = true }
  }

  none
}

// This follows README.md's table, a row at a time.
fn Model.score(self, id: Int, used: Int) -> Int {
  (hand, chain) = (@hands[id], @chain(id))
  latest_chain: List<Int> = if @latest is some(latest) { @chain(latest) } else { [] }
  var score = @waiter(hand.person).waited - 2 * used
  if used == 0 { score += 120 }
  if @latest is some(latest) and @topic_of(latest) == @topic_of(id) { score += 180 }
  if hand.parent == @latest {
    score += if hand.kind is :clarification { 300 } else { 180 }
  }

  score -= 60 * (chain.size - 1)
  if chain.size > 1 and chain.last() == latest_chain.last() {
    score -= 60 * (latest_chain.size - 1)
  }

  if hand.parent >= 0 and @hands[hand.parent].is_up { score -= 600 }
  score
}

// Lists them from the front of the line.
pub fn Model.first_timers(self) -> List<Int> {
  topic = @active else return []
  heard =
    Set.of(@receipts.filter(hand => @topic_of(hand) == topic).map(hand => @hands[hand].person))
  asking = Set.of(@open_hands().map(hand => @hands[hand].person))
  asking.difference(heard).keys().sorted_by(person => @position(person))
}

// It sets a turn aside for each first-timer, and sees whether any time is to spare.
pub fn Model.is_last_round(self) -> Bool {
  topic = @active else return false
  waiting = @first_timers()
  var spare = @allowances[topic] - @seconds_on(topic)
  for _ in waiting { spare -= @turn else 0 }
  @allowances[topic] > 0 and not waiting.is_empty() and spare <= 0
}

pub fn Model.proposal(self) -> Int? {
  open = @open_hands()
  if not @is_last_round() { return @best_of(open) }
  waiting = @first_timers()
  @best_of(open.filter(hand => waiting.has(@hands[hand].person))) else @best_of(open)
}

// It goes down the line, and a later hand has to do better than the best so far.
pub fn Model.best_of(self, hands: [Int]) -> Int? {
  (used, due) = (@seconds_by_person(), @due())
  var best: Int? = none, best_score = 0
  for hand in hands.sorted_by(open => @position(@hands[open].person)) {
    if not @wronged(hand, due).is_empty() { continue }
    score = @score(hand, used[@hands[hand].person])
    if best is none or score > best_score { (best, best_score) = (hand, score) }
  }

  best
}

pub fn Model.tick(edit self) {
  @clock += 1
  for edit hand in @hands { hand.waited += 1 }
  for edit waiter in @queue { waiter.waited += 1 }
  if @floor is some(hand) and not @is_paused { @receipts.push(hand) }
}

pub fn Model.attach(edit self, hand: Int, under: Item) {
  match under {
    :topic(position) => @hands[hand] = Hand { ..@hands[hand], parent: -1, topic: @agenda[position] }
    :request(parent) => @hands[hand].parent = parent
  }
}

// These two return false if it can't be done.
pub fn Model.move(edit self, item: Item, target: Item) -> Bool {
  match item {
    :request(hand) => {
      if target is :request(other) and @chain(other).has(hand) { return false }
      @attach(hand, target)
    }
    :topic(from) => {
      to: Int = match target {
        :topic(position) => position
        :request(hand) => @agenda.find(@topic_of(hand)) else panic("it's on the agenda")
      }

      @agenda.insert(to, @agenda.remove(from))
    }
  }

  true
}

pub fn Model.merge(edit self, item: Item, target: Item) -> Bool {
  if item is :topic(from) and target is :topic(into) and from != into {
    for edit hand in @hands {
      if hand.topic == @agenda[from] { hand.topic = @agenda[into] }
    }

    @titles[@agenda[into]] += " + {@titles[@agenda[from]]}"
    @allowances[@agenda[into]] += @allowances[@agenda[from]]
    if @active == @agenda[from] { @active = @agenda[into] }
    _ = @agenda.remove(from)
    return true
  }

  (:request(top), :request(other)) = (item, target) else return false
  if not @move(item, target) { return false }
  @hands[top].is_parked = false
  for edit hand in @hands {
    if hand.parent == top and hand.kind != :clarification { hand.parent = other }
  }

  true
}

pub fn time(seconds: Int) -> Text { "{seconds / 60}:{seconds % 60 / 10}{seconds % 10}" }

// Lists the topic's hands from the top of the outline down.
pub fn Model.hands_on(self, topic: Int) -> List<Int> {
  List
    .filled_by(@hands.size, hand => hand)
    .filter(hand => @topic_of(hand) == topic)
    .sorted_by(hand => @chain(hand).reversed())
}

fn Model.label(self, hand: Int) -> Text { "P{@hands[hand].person}. ({@hands[hand].kind.name})" }

// Returns the record's lines, apart from the blank ones.
pub fn Model.record(self) -> List<Text> {
  var covered = List<Text>(), missed = List<Text>(), still_up = List<Text>()
  spoken = List.filled_by(@hands.size, hand => @receipts.count(receipt => receipt == hand))
  for topic in @agenda {
    hands = @hands_on(topic)
    total = hands.sum(hand => spoken[hand])
    title = "{@titles[topic]}{if @parked_topics.has(topic) { " (parked)" } else { "" }}"
    allowed = @allowances[topic]
    match (total, allowed) {
      (0, 0) => missed.push("- {title}")
      (0, _) => missed.push("- {title}, {time(allowed)} allowed")
      (_, 0) => covered.push("- **{title}**, {time(total)}")
      else => covered.push("- **{title}**, {time(total)} of {time(allowed)}")
    }

    for hand in hands {
      if hands.any(other => spoken[other] > 0 and @chain(other).has(hand)) {
        length = if spoken[hand] > 0 { time(spoken[hand]) } else { "didn't speak" }
        covered.push("{"  ".repeat(@chain(hand).size)}- {@label(hand)}, {length}")
      }

      if @hands[hand].is_up {
        wait =
          "waited {time(@hands[hand].waited)}{if @is_set_aside(hand) { ", parked" } else { "" }}"
        still_up.push("- {@label(hand)} on {@titles[topic]}, {wait}")
      }
    }
  }

  var unheard = List<Text>(), heard = List<Text>()
  for person, seconds in @seconds_by_person() {
    own = List.filled_by(@hands.size, hand => hand).filter(hand => @hands[hand].person == person)
    if seconds > 0 {
      turns = own.count(hand => spoken[hand] > 0).with_noun("turn", "turns")
      heard.push("- P{person}.: {time(seconds)} in {turns}")
    } else if own.any(hand => @hands[hand].is_up) {
      waiter = @waiter(person)
      passes = waiter.overtaken.with_noun("time", "times")
      unheard.push("- P{person}.: waited {time(waiter.waited)}, passed over {passes}")
    } else if own.is_empty() {
      unheard.push("- P{person}.: didn't ask to speak")
    } else {
      unheard.push("- P{person}.: asked to speak, but no longer has a hand up")
    }
  }

  summary: List<Text> = [
    "# Meeting record",
    "The meeting ran for {time(@clock)}, with {time(@receipts.size)} of speaking."
      + " Times are in minutes and seconds.",
    "- People heard: {heard.size} of {@people}",
    "- Agreed limit on passing someone over: {@limit}",
  ]

  summary
    + section("Topics covered", covered)
    + section("Topics not reached", missed)
    + section("Still unheard", unheard)
    + section("Hands still up", still_up)
    + section("Speaking time", heard)
}

fn section(title: Str, take entries: List<Text>) -> List<Text> {
  if entries.is_empty() { entries.push("None.") }
  entries.insert(0, "## {title}")
  entries
}
