// Works whole meetings from the keyboard. After each key, the meeting and the numbers on the screen
// have to be those of the plain model.
import random
import ./meeting { Kind }
import ./outline { Item, Rearrangement }
import ./testing/desk { Desk }
import ./testing/keys { down, escape, home }
import ./testing/model { Model, time }
import ./testing/pair { Pair, Step }
import ./testing/reading { agenda_line_on, single_spaced }

const people = 6

// Each number picks a person, a row or an amount.
type Key =
  | select(u8)
  | raise(u8, Kind)
  | lower
  | space
  | enter(confirms: Bool)
  | answer(confirms: Bool)
  | end_turn
  | hold
  | park
  | carry(Rearrangement, u8)
  | agree(u8)
  | activate(confirms: Bool)
  | next_topic(confirms: Bool)
  | turn_length(u8)
  | allow(u8)
  | retype(is_a_name: Bool)
  | hide
  | undo
  | redo
  | wait(u8)

// The model has no undo. It plays the meeting again from the start, without what's been undone.
data Entry { step: Step, is_action: Bool = true, is_undone: Bool = false }

type Room { desk: Desk, pair: Pair, log: List<Entry> = [] }

fn Room.new() -> Room {
  pair = Pair.new(people)
  var desk = Desk.new(pair.real)
  desk.session.resize((160, 120))
  Room { desk, pair }
}

fn Room.act(edit self, step: Step) {
  @log.retain(entry => not entry.is_undone)
  @log.push(Entry { step })
  @pair.apply(step)
}

fn Room.set_undone(edit self, at: Int?, is_undone: Bool) {
  @log[at else return].is_undone = is_undone
  @pair = Pair.new(people)
  for entry in @log {
    if not entry.is_undone { @pair.apply(entry.step) }
  }
}

fn Room.selected(self) -> Item { @desk.app.selected else panic("there are topics") }

// Moves the selection with the arrows.
fn Room.select(edit self, pick: u8) {
  _ = @desk.press(home)
  rows = @desk.app.rows()
  _ = @desk.press(down.repeat(pick % rows.size))
  expect @selected() == rows[pick % rows.size]
}

// Returns the number by which a Step picks this row.
fn Model.row_number(self, item: Item) -> u8 {
  match item {
    :topic(position) => u8(position)
    :request(hand) => u8(@agenda.size + hand)
  }
}

// Returns the number by which a Step picks this hand, or none if the row isn't a raised hand.
fn Model.hand_number(self, item: Item) -> u8? {
  :request(id) = item else return none
  if @hands[id].is_up { u8(@hands[..id].count(hand => hand.is_up)) } else { none }
}

fn Model.topic_row(self, item: Item) -> Item {
  :request(hand) = item else return item
  :topic(@agenda.find(@topic_of(hand)) else panic("it's on the agenda"))
}

fn typed_length(seconds: u8) -> Text {
  if seconds > 0 { time(seconds) } else { "" }
}

fn Room.press(edit self, key: Key) {
  var model = copy @pair.model
  item = @selected()
  match key {
    :select(pick) => @select(pick)
    :raise(who, kind) => {
      _ = @desk.press("{kind.name.first_bytes(1)}{who % people + 1}\r")
      @act(
        :raise(
          who,
          kind,
          model.row_number(if kind is :point { model.topic_row(item) } else { item }),
        )
      )
    }
    :lower => {
      _ = @desk.press("x")
      if model.hand_number(item) is some(number) { @act(:lower(number)) }
    }
    :space => {
      _ = @desk.press(" ")
      if model.proposal() is not none { @act(:follow_proposal) }
    }
    :enter(confirms) => @call(item, confirms)
    :answer(confirms) => @answer(item, confirms)
    :end_turn => {
      _ = @desk.press("s")
      if model.floor is not none { @act(:end_turn) }
    }
    :hold => {
      _ = @desk.press("h")
      if model.floor is not none { @act(:hold(not model.is_paused)) }
    }
    :park => @park(item)
    :carry(how, pick) => {
      _ = @desk.press(if how is :move { "m" } else { "g" })
      @select(pick)
      target = @selected()
      _ = @desk.press("\r{escape}")
      (from, to) = (model.row_number(item), model.row_number(target))
      if how is :move and model.move(item, target) { @act(:move(from, to)) }
      if how is :merge and model.merge(item, target) { @act(:merge(from, to)) }
    }
    :agree(limit) => {
      _ = @desk.press("l{limit % 4}\r")
      @act(:agree(limit))
    }
    :activate(confirms) => {
      position = model.row_number(model.topic_row(item))
      is_active = model.agenda[position] == model.active
      _ = @change_topic("o", if is_active { none } else { position }, confirms)
    }
    :next_topic(confirms) => if model.next_topic() is some(position) {
      has_gone_on = @change_topic("n", u8(position), confirms)
      expect @selected() == if has_gone_on { :topic(position) } else { item }
    } else {
      expect @desk.press("n").contains("no unparked topic") and @selected() == item
    }
    :turn_length(seconds) => {
      _ = @desk.press("L{typed_length(seconds)}\r")
      @act(:turn_length(seconds))
    }
    :allow(seconds) => {
      _ = @desk.press("b{typed_length(seconds)}\r")
      @act(:allow(model.row_number(model.topic_row(item)), seconds))
    }
    // Accepting a name, a title or a note as it stands is a step for undo, and changes nothing.
    :retype(is_a_name) => {
      _ = @desk.press(if is_a_name { "\te\r\t" } else { "e\r" })
      @act(:wait(0))
    }
    :hide => _ = @desk.press("f")
    :undo => {
      _ = @desk.press("u")
      @set_undone(@log.find_last_where(entry => entry.is_action and not entry.is_undone), true)
    }
    :redo => {
      _ = @desk.press("U")
      @set_undone(@log.find_where(entry => entry.is_undone), false)
    }
    :wait(seconds) => {
      _ = @desk.wait(1s * seconds)
      @log.push(Entry { step: :wait(seconds), is_action: false })
      @pair.apply(:wait(seconds))
    }
  }

  expect @desk.app.meeting == @pair.real
  @pair.expect_agreement()
  if key is not :select(_) | :space | :enter(_) | :answer(_) | :carry(_, _) | :next_topic(_) {
    @expect_still_on(item, model)
  }

  screen = @desk.press("")
  @expect_true_floor(screen)
  @expect_true_agenda_line(screen)
  @expect_true_outline(screen)
  @expect_true_people(screen)
}

// A topic is known by its title's first letter, which in a merged one is the one it was merged
// into.
fn Room.expect_still_on(self, item: Item, earlier: Model) {
  model = @pair.model
  expected: Item = match item {
    :topic(position) => {
      letter = earlier.titles[earlier.agenda[position]].first_bytes(1)
      now = model.agenda.find_where(topic => model.titles[topic].contains(letter))
      :topic(now else panic("every letter is in a title"))
    }
    :request(hand) if hand < model.hands.size => item
    :request(_) => if model.latest is some(hand) { :request(hand) } else { :topic(0) }
  }

  expect @selected() == expected
}

fn Room.call(edit self, item: Item, confirms: Bool) {
  model = @pair.model
  screen = @desk.press("\r")
  (:request(hand), some(number)) = (item, model.hand_number(item)) else return
  if @goes_ahead(screen, model, hand, confirms) { @act(:overrule(number)) }
}

fn Room.answer(edit self, item: Item, confirms: Bool) {
  var model = copy @pair.model
  screen = @desk.press("A")
  answer = model.answer()
  if answer is some(hand) and @goes_ahead(screen, model, hand, confirms) {
    @act(:answer)
    expect @selected() == :request(hand)
  } else {
    expect @selected() == item and (answer is not none or screen.contains("Nobody was asked"))
  }
}

// There's a warning just when someone would be wronged, and it names them all. Returns false if
// that's declined.
fn Room.goes_ahead(edit self, screen: Str, model: Model, hand: Int, confirms: Bool) -> Bool {
  names = model.wronged(hand, model.due()).map(person => "P{person}.")
  expect screen.contains("anyway?") == not names.is_empty()
  if not names.is_empty() {
    expect screen.contains("Call P{model.hands[hand].person}. anyway?")
    expect warning_on(screen) == "That goes past the agreed limit for {names.join(", ")}."
    expect @desk.app.meeting == @pair.real
    _ = @desk.press(if confirms { "y" } else { escape })
    if not confirms { return false }
  }

  true
}

// Returns the box's sentence, which may have wrapped.
fn warning_on(screen: Str) -> Text {
  lines = screen.lines()
  top = lines.find_where(line => line.contains("anyway?")) else panic("the box is open")
  footer = lines.find_where(line => line.contains("y gives")) else panic("it has a footer")
  lines[top + 1..footer].filter_map(line => line.split_text("│").get(2)?.trim()).join(" ")
}

// There's a warning just when first-timers would be left for another topic, and it names them all.
// Returns false if that's declined.
fn Room.change_topic(edit self, key: Str, position: u8?, confirms: Bool) -> Bool {
  names = @pair.model.first_timers().map(person => "P{person}.")
  is_warned = position is not none and not names.is_empty()
  screen = @desk.press(key)
  expect screen.contains("anyway?") == is_warned
  if is_warned {
    expect screen.contains("│ {names.join(", ")}. ") and @desk.app.meeting == @pair.real
    _ = @desk.press(if confirms { "y" } else { escape })
    if not confirms { return false }
  }

  @act(:activate(position))
  true
}

// Inside a parked thread, the key works only on a row that was parked itself.
fn Room.park(edit self, item: Item) {
  model = @pair.model
  _ = @desk.press("k")
  is_parked = match item {
    :topic(position) => model.parked_topics.has(model.agenda[position])
    :request(hand) => model.hands[hand].is_parked
  }

  if not is_parked and item is :request(hand) and model.is_set_aside(hand) { return }
  @act(:park(model.row_number(item), not is_parked))
}

// Returns what the left or the right panel has on these lines, with single spaces in it.
fn panel_rows(lines: [Str], is_right: Bool) -> List<Text> {
  lines
    .filter_map(line => line.split_text("│").get(if is_right { 3 } else { 1 }))
    .map(row => single_spaced(row))
    .filter(row => not row.is_empty())
}

fn Model.spoken(self, hand: Int) -> Int { @receipts.count(receipt => receipt == hand) }

// The top of the screen names the speaker, and whoever Space would call, with the facts about them.
fn Room.expect_true_floor(self, screen: Str) {
  model = @pair.model
  speaking = panel_rows(screen.lines()[1..4], is_right: false)
  expect speaking[speaking.size - 1].starts_with("Meeting {time(model.clock)}")
  if model.floor is some(id) {
    hold = if model.is_paused { "on hold at " } else { "" }
    expect speaking[0] == "P{model.hands[id].person}. {hold}{time(model.spoken(id))}"
  } else {
    expect speaking[0] == "Nobody"
  }

  next = panel_rows(screen.lines()[1..4], is_right: true)
  if model.proposal() is some(id) {
    waiter = model.waiter(model.hands[id].person)
    used = model.seconds_by_person()[waiter.person]
    warning = if waiter.overtaken >= model.limit { " can't be passed over" } else { "" }
    expect next[0] == "P{waiter.person}.{warning}"
    expect next[2].starts_with(if used > 0 { "used {time(used)} " } else { "unheard " })
    expect next[2].contains("waited {time(waiter.waited)}")
  } else {
    expect next == model.why_nobody()
  }
}

fn Model.why_nobody(self) -> List<Text> {
  up = List.filled_by(@hands.size, hand => hand).filter(hand => @hands[hand].is_up)
  if up.is_empty() { return ["No hands are up."] }
  if up.all(hand => @is_set_aside(hand)) { return ["Every raised hand is parked."] }
  var lines: List<Text> = ["Hands are up in other topics."]
  if up.any(hand => @topic_of(hand) == @active) {
    lines.push("Those in the active topic are parked.")
  }

  lines
}

fn time_left(allowed: Int, used: Int) -> Text {
  if used > allowed { "{time(used - allowed)} over" } else { "{time(allowed - used)} left" }
}

// The line under those panels is there only if it has something to say.
fn Room.expect_true_agenda_line(self, screen: Str) {
  model = @pair.model
  var parts = List<Text>()
  if model.active is some(topic) {
    parts.push("Active: {model.titles[topic]}")
    if model.is_last_round() { parts.push("Last round") }
    (allowed, used) = (model.allowances[topic], model.seconds_on(topic))
    if allowed > 0 { parts.push("Topic {time_left(allowed, used)}") }
  }

  if model.turn is some(length) {
    if model.active is none { parts.push("No active topic") }
    parts.push(match model.floor {
      some(id) => "Turn {time_left(length, model.spoken(id))}"
      none => "Turn length {time(length)}"
    })
  }

  line = agenda_line_on(screen)
  expect if parts.is_empty() { line.starts_with("╭ Outline") } else { line == parts.join(" ") }
}

// Every topic and every raised hand is there, in order and with its time. So is each finished turn
// that isn't hidden.
fn Room.expect_true_outline(self, screen: Str) {
  model = @pair.model
  (proposed, rows) = (model.proposal(), @desk.app.rows())
  var expected = List<Text>()
  for topic in model.agenda {
    seconds = model.seconds_on(topic)
    tag = (if model.active == topic { "[active] " } else { "" })
      + (if model.parked_topics.has(topic) { "[parked] " } else { "" })
    allowed = if model.allowances[topic] > 0 { " of {time(model.allowances[topic])}" } else { "" }
    expected.push("{tag}{model.titles[topic]} {time(seconds)}{allowed}")
    for id in model.hands_on(topic) {
      hand = model.hands[id]
      name = "{["•", "↳", "?"][Int(hand.kind)]} {if hand.is_parked { "[parked] " } else { "" }}P{hand.person}."
      if id == model.floor {
        expected.push("{name} speaking {time(model.spoken(id))}")
      } else if hand.is_up {
        status = if id == proposed {
          "next"
        } else if model.is_open(id) {
          "waiting"
        } else if model.is_set_aside(id) {
          "parked"
        } else {
          "other topic"
        }

        expected.push("{name} {status} {time(hand.waited)}")
      } else if hand.was_called and (not @desk.app.hides_finished or rows.has(:request(id))) {
        expected.push("{name} spoke {time(model.spoken(id))}")
      }
    }
  }

  shown = panel_rows(screen.lines()[6..], is_right: false)
  expect shown.filter(row => not row.ends_with("lowered")) == expected
}

// The line is at the top, and after it come the others, with the quietest first.
fn Room.expect_true_people(self, screen: Str) {
  model = @pair.model
  used = model.seconds_by_person()
  var order = model.queue.map(waiter => waiter.person)
  for hand in model.hands {
    if hand.is_up { _ = order.push_unique(hand.person) }
  }

  in_line = order.size
  for person in List.filled_by(people, person => person).sorted_by(person => used[person]) {
    _ = order.push_unique(person)
  }

  var expected: List<Text> = ["# Name Used Wait Pass"]
  for row, person in order {
    waiter = model.waiter(person)
    wait = if row < in_line {
      " {time(waiter.waited)} {waiter.overtaken}/{model.limit}"
    } else {
      ""
    }

    expected.push(
      "{person + 1} P{person}. {if used[person] > 0 { time(used[person]) } else { "-" }}{wait}"
    )
  }

  expect panel_rows(screen.lines()[6..], is_right: true) == expected
  expect screen.contains("{used.count(seconds => seconds == 0)} of {people} unheard")
}

type Keys = List<Key> where it.size <= 30

test "any few keys do what the model does" (keys: Keys) {
  set_time_limit(120s)
  var room = Room.new()
  for key in keys { room.press(key) }
  room.pair.expect_true_record()
}

test "undo and redo keep to the selected topic, through any two moves or merges" {
  set_time_limit(120s)
  var room = Room.new()
  room.press(:select(each(0, 1, 2)))
  room.press(:carry(each(Rearrangement.all), each(0, 1, 2)))
  room.press(:carry(each(Rearrangement.all), 0))
  pick = each(0, 1, 2)
  for key in [Key.select(u8(pick)), :undo, :undo, :select(u8(pick)), :redo, :redo] {
    room.press(key)
  }
}

// Generated keys seldom bring anyone to the limit, so this draws them in a meeting's proportions.
test "a long meeting at the keyboard agrees with the model" {
  set_time_limit(120s)
  var rng = random.new(each(1, 2, 3)), room = Room.new()
  room.press(:agree(1))
  for _ in 0..200 {
    (number, is_heads) = (u8(rng.below(256)), rng.below(2) == 0)
    if rng.below(2) == 0 { room.press(:select(u8(rng.below(256)))) }
    room.press(match rng.below(100) {
      0..=24 => :raise(number, Kind.all[rng.below(3)])
      25..=39 => :wait(number)
      40..=47 => :space
      48..=62 => :enter(is_heads)
      63..=66 => :park
      67..=72 => :carry(if is_heads { :move } else { :merge }, number)
      73..=75 => :lower
      76..=77 => :end_turn
      78..=80 => :hold
      81..=82 => :agree(number)
      83..=85 => :retype(is_heads)
      86 => :hide
      87..=94 => :undo
      else => :redo
    })
  }

  room.pair.expect_true_record()
}

test "so does a long meeting with a timed agenda" {
  set_time_limit(120s)
  var rng = random.new(each(1, 2, 3)), room = Room.new()
  for key in [Key.agree(1), :next_topic(true), :allow(120), :turn_length(30)] { room.press(key) }
  for _ in 0..200 {
    (number, is_heads) = (u8(rng.below(256)), rng.below(2) == 0)
    if rng.below(2) == 0 { room.press(:select(u8(rng.below(256)))) }
    room.press(match rng.below(100) {
      0..=26 => :raise(number, Kind.all[rng.below(3)])
      27..=39 => :wait(number % 64)
      40..=47 => :space
      48..=54 => :enter(is_heads)
      55..=62 => :activate(is_heads)
      63..=69 => :next_topic(is_heads)
      70..=75 => :allow(number)
      76..=78 => :turn_length(number % 64)
      79..=82 => :park
      83..=87 => :carry(if number < 192 { :move } else { :merge }, number)
      88..=95 => :undo
      else => :redo
    })
  }

  room.pair.expect_true_record()
}

// Random keys seldom leave a question to answer, so this asks one each time round.
test "so does a long meeting of questions and answers" {
  set_time_limit(120s)
  var rng = random.new(each(1, 2, 3)), room = Room.new(), answers = 0
  room.press(:agree(2))
  for _ in 0..40 {
    room.press(:select(u8(rng.below(256))))
    room.press(:raise(u8(rng.below(people)), :clarification))
    question = room.pair.model.hands.size - 1
    row = room.desk.app.rows().find(:request(question)) else panic("its hand is up")
    room.press(:select(u8(row)))
    room.press(:enter(true))

    for _ in 0..rng.below(5) {
      (number, is_heads) = (u8(rng.below(256)), rng.below(2) == 0)
      room.press(match rng.below(100) {
        0..=39 => :raise(number, Kind.all[rng.below(3)])
        40..=54 => :wait(number % 64)
        55..=62 => :end_turn
        63..=70 => :hold
        71..=78 => :park
        79..=86 => :activate(is_heads)
        87..=94 => :carry(if is_heads { :move } else { :merge }, number)
        else => :agree(number)
      })
    }

    room.press(:answer(rng.below(4) > 0))
    if room.pair.model.latest != question { answers += 1 }
    room.press(:wait(u8(rng.below(16))))
    room.press([Key.undo, :space, :space, :answer(true)][rng.below(4)])
  }

  // Many of them have to have been answered, or this would test little.
  expect answers >= 10
  room.pair.expect_true_record()
}
