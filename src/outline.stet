// The shape of the discussion: its topics, and where each request sits among them. It knows nothing
// of people or the clock, so rearranging it can't disturb either.
part rearranging

import json { Json }
import ./words { Label, Seconds }

// A position in `Outline.topics`. It changes when topics are moved or merged.
pub type TopicId = Size

// A position in `Outline.places`. Requests are never removed, so an id lasts for the meeting.
pub type RequestId = Size

// A row of the outline. Its *thread* is the item together with everything that's nested under it.
pub type Item = topic(TopicId) | request(RequestId)

// An allowance is of speaking time. A merge can make it longer than any length that can be typed.
pub data Topic { title: Label, is_parked: Bool = false, allowance: Seconds? = none }

// A request that's directly under its topic has no parent, and a depth of 0. Parking marks only
// the top of a thread, so a thread that was parked inside it stays parked when it's brought back.
pub data Place { topic: TopicId, parent: RequestId?, depth: Size, is_parked: Bool = false }

pub type Outline {
  pub readonly topics: List<Topic> = [],
  pub readonly places: List<Place> = [],
  // While there is one, only its hands are proposed. It may be parked.
  pub readonly active: TopicId? = none,
}
  claim if @active is some(topic) { topic < @topics.size }

  // Every request is under one topic.
  claim every place in @places { place.topic < @topics.size }

  // A reply is under the same topic as what it answers, one level deeper. So there are no cycles.
  claim every place in @places {
    if place.parent is some(parent) {
      parent < @places.size
        and @places[parent].topic == place.topic
        and @places[parent].depth == place.depth - 1
    } else {
      place.depth == 0
    }
  }

pub Outline is Json

pub fn Outline.new() -> Outline { Outline {} }

pub fn Outline.add_topic(edit self, title: Label) -> TopicId {
  @topics.push(Topic { title })
  @topics.size - 1
}

pub fn Outline.retitle(edit self, topic: TopicId, title: Label) { @topics[topic].title = title }

pub fn Outline.set_allowance(edit self, topic: TopicId, allowance: Seconds?) {
  @topics[topic].allowance = allowance
}

pub fn Outline.set_active(edit self, topic: TopicId?) {
  require if topic is some(id) { id < @topics.size }

  @active = topic
}

// Returns the first unparked topic after the active one, or from the top if none is active.
pub fn Outline.next_topic(self) -> TopicId? {
  claim if result is some(next) { next < @topics.size and @is_still_to_come(next) }
  claim every topic in 0..@topics.size {
    if @is_still_to_come(topic) { result is some(next) and next <= topic }
  }

  start = if @active is some(topic) { topic + 1 } else { 0 }
  start + try @topics[start..].find_where(topic => not topic.is_parked)
}

spec fn Outline.is_still_to_come(self, topic: Int) -> Bool {
  require 0 <= topic < @topics.size

  not @topics[topic].is_parked and if @active is some(now) { topic > now } else { true }
}

// Says whether a topic is active, and the request is under another one.
pub fn Outline.is_elsewhere(self, id: RequestId) -> Bool {
  @active is some(topic) and @places[id].topic != topic
}

pub fn Outline.add_request(edit self, under: Item) -> RequestId {
  require @has(under)

  @places.push(@place_under(under))
  @places.size - 1
}

pub fn Outline.set_parked(edit self, item: Item, is_parked: Bool) {
  match item {
    :topic(topic) => @topics[topic].is_parked = is_parked
    :request(id) => @places[id].is_parked = is_parked
  }
}

// Says whether the item is the top of a parked thread.
pub fn Outline.is_parked(self, item: Item) -> Bool {
  match item {
    :topic(topic) => @topics[topic].is_parked
    :request(id) => @places[id].is_parked
  }
}

pub spec fn Outline.is_under_parking(self, id: RequestId) -> Bool {
  require id < @places.size
  decreases @places[id].depth

  place = @places[id]
  place.is_parked or match place.parent {
    some(parent) => @is_under_parking(parent)
    none => @topics[place.topic].is_parked
  }
}

// Adding requests parks no earlier one, and brings none back.
pub proof fn adding_keeps_the_parking(before: Outline, after: Outline, id: RequestId) {
  require id < before.places.size
  require before.topics == after.topics, before.places.is_prefix_of(after.places)
  claim after.is_under_parking(id) == before.is_under_parking(id)
  decreases before.places[id].depth

  if before.places[id].parent is some(parent) { adding_keeps_the_parking(before, after, parent) }
}

// Says whether the request is anywhere in a parked thread or topic.
pub fn Outline.is_set_aside(self, id: RequestId) -> Bool {
  require id < @places.size
  claim result == @is_under_parking(id)
  claim never panics
  claim terminates

  var at = id
  while not @places[at].is_parked {
    decreases @places[at].depth

    at = @places[at].parent else return @topics[@places[at].topic].is_parked
  }

  true
}

pub fn Outline.has(self, item: Item) -> Bool {
  match item {
    :topic(topic) => topic < @topics.size
    :request(id) => id < @places.size
  }
}

pub fn Outline.topic_of(self, item: Item) -> TopicId {
  match item {
    :topic(topic) => topic
    :request(id) => @places[id].topic
  }
}

// Returns the request that began the thread that this one is in.
pub fn Outline.root_of(self, id: RequestId) -> RequestId {
  var root = id
  while @places[root].parent is some(parent) { root = parent }
  root
}

fn Outline.place_under(self, item: Item) -> Place {
  match item {
    :topic(topic) => Place { topic, parent: none, depth: 0 }
    :request(id) => Place { topic: @places[id].topic, parent: id, depth: @places[id].depth + 1 }
  }
}

// Lists the items from top to bottom, with the requests under each in the order they were made.
// It has every topic, the wanted requests, and the requests that those are nested under.
pub fn Outline.rows(self, is_wanted: fn(RequestId) -> Bool) -> List<Item> {
  var children = Map<Item, List<Item>>()
  for id, is_listed in @with_ancestors(is_wanted) {
    if not is_listed { continue }
    place = @places[id]
    above: Item = if place.parent is some(parent) { :request(parent) } else { :topic(place.topic) }
    children.get_or_insert(above, []).push(:request(id))
  }

  var rows = List<Item>()
  var pending = List.filled_by(@topics.size, topic => Item.topic(topic)).reversed()
  while pending.pop() is some(item) {
    rows.push(item)
    if children.get(item) is some(below) { pending.append(below.reversed()) }
  }

  rows
}

// Says for each request whether its thread has a wanted request in it.
fn Outline.with_ancestors(self, is_wanted: fn(RequestId) -> Bool) -> List<Bool> {
  var is_marked = List.filled(@places.size, false)
  for id in 0..@places.size {
    var next: RequestId? = if is_wanted(id) { id } else { none }
    while next is some(at) and not is_marked[at] {
      is_marked[at] = true
      next = @places[at].parent
    }
  }

  is_marked
}
