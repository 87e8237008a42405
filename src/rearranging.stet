// Moving and merging threads and topics.
part of outline

// A thread can't go inside itself.
pub data IntoItself {}

spec fn Outline.descends(self, id: RequestId, from: RequestId) -> Bool {
  require id < @places.size
  decreases @places[id].depth

  id == from or (@places[id].parent is some(parent) and @descends(parent, from))
}

// Says whether a request is in the thread that begins at `top`.
fn Outline.is_within(self, id: RequestId, top: RequestId) -> Bool {
  require id < @places.size
  claim result == @descends(id, top)

  var at = id
  while at != top { at = @places[at].parent else return false }

  true
}

spec fn Outline.is_directly_under(self, id: RequestId, item: Item) -> Bool {
  require id < @places.size

  match item {
    :topic(topic) => @places[id].parent is none and @places[id].topic == topic
    :request(parent) => @places[id].parent == parent
  }
}

// The thread keeps its shape, and stays parked if its own top is.
pub fn Outline.move_thread(edit self, top: RequestId, under: Item) {
  require top < @places.size, @has(under)
  claim @places.size == old @places.size and @topics == old @topics and @active == old @active
  claim fails == (under is :request(target) and (old self).descends(target, top))

  // The whole thread goes to the new topic, and its speaking time with it. Nothing else moves.
  claim if succeeds {
    every id, before in old @places {
      if (old self).descends(id, top) {
        @places[id].topic == (old self).topic_of(under)
          and @places[id].is_parked == before.is_parked
      } else {
        @places[id] == before
      }
    }
  }

  claim if succeeds { @is_directly_under(top, under) } else { @places == old @places }
  claim every id, before in old @places { id == top or @places[id].parent == before.parent }

  if under is :request(target) and @is_within(target, top) { fail IntoItself {} }

  start = @place_under(under)
  shift = start.depth - @places[top].depth
  @places = List.filled_by(@places.size, id => {
    place = @places[id]
    if not @is_within(id, top) { return place }
    parent = if id == top { start.parent } else { place.parent }
    Place { ..place, topic: start.topic, parent, depth: place.depth + shift }
  })
}

// The thread's first request and the direct replies to it all go directly under `into`, so that
// two discussions of one point become one, and no deeper than they were. `stays` picks out any
// replies that are to be left under the first request.
pub fn Outline.merge_threads(
  edit self,
  top: RequestId,
  into: RequestId,
  stays: fn(RequestId) -> Bool,
) {
  require top < @places.size, into < @places.size
  claim @places.size == old @places.size and @topics == old @topics and @active == old @active
  claim fails == (old self).descends(into, top)
  claim if succeeds {
    every id, before in old @places {
      goes_over = id == top or (before.parent == top and not stays(id))
      @places[id].parent == (if goes_over { into } else { before.parent })
        and @places[id].is_parked == (before.is_parked and id != top)
    }
  }

  @move_thread(top, :request(into))
  @places[top].is_parked = false
  for id in 0..@places.size {
    invariant every other, before in old @places {
      has_gone = other == top or (other < id and before.parent == top and not stays(other))
      @places[other].parent == (if has_gone { into } else { before.parent })
        and @places[other].is_parked == (before.is_parked and other != top)
    }

    if @places[id].parent == top and not stays(id) {
      @move_thread(id, :request(into)) catch _ { panic("`into` is outside the whole thread") }
    }
  }
}

// The topic ends up at position `to`, and those between shift by one.
pub fn Outline.move_topic(edit self, from: TopicId, to: TopicId) {
  require from < @topics.size, to < @topics.size
  claim @places.size == old @places.size and @topics[to] == (old @topics)[from]

  // The others keep their order, even those with no requests.
  claim @topics[..to] + @topics[to + 1..] == (old @topics)[..from] + (old @topics)[from + 1..]

  // Every request is still under the topic that it was, so no time goes to another.
  claim every id, before in old @places {
    @topics[@places[id].topic] == (old @topics)[before.topic]
  }

  // The same topic is active, even if another is just like it.
  claim (@active is none) == (old @active is none) and (@active == to) == (old @active == from)
  claim if @active is some(now) and old @active is some(was) { @topics[now] == (old @topics)[was] }
  claim every id in 0..@places.size { @is_elsewhere(id) == (old self).is_elsewhere(id) }

  @topics.insert(to, @topics.remove(from))
  @active = @active.map(topic => after_move(topic, from, to))
  @places = @places.map(place => Place { ..place, topic: after_move(place.topic, from, to) })
}

fn after_move(topic: TopicId, from: TopicId, to: TopicId) -> TopicId {
  if topic == from { return to }
  if from < topic <= to { topic - 1 } else if to <= topic < from { topic + 1 } else { topic }
}

// Returns the merged topic, which has both titles.
pub fn Outline.merge_topics(edit self, from: TopicId, into: TopicId) -> TopicId {
  require from < @topics.size, into < @topics.size
  claim @places.size == old @places.size and fails == (from == into)

  // No other topic is lost, even one with no requests.
  claim if succeeds {
    @topics.size == old @topics.size - 1 and every topic, before in old @topics {
      topic == from
        or topic == into
        or @topics[if topic > from { topic - 1 } else { topic }] == before
    }
  }

  // The merged topic gets the requests of those two, and the others keep theirs.
  claim if succeeds {
    every id, before in old @places {
      if before.topic == from or before.topic == into {
        @places[id].topic == result
      } else {
        @places[id].topic != result and @topics[@places[id].topic] == (old @topics)[before.topic]
      }
    }
  }

  // It's active if either was. Otherwise the same topic is active as before, or none.
  claim if succeeds {
    match old @active {
      some(was) if was == from or was == into => @active == result
      some(was) => @active is some(now) and now == if was > from { was - 1 } else { was }
      none => @active is none
    }
  }

  // It has the sum of any allowances.
  claim if succeeds {
    (one, other) = ((old @topics)[from].allowance, (old @topics)[into].allowance)
    (@topics[result].allowance is none) == (one is none and other is none)
      and (@topics[result].allowance else 0) == (one else 0) + (other else 0)
  }

  if from == into { fail IntoItself {} }

  if @topics[from].allowance is some(extra) {
    @topics[into].allowance = (@topics[into].allowance else 0) + extra
  }

  @topics[into].title = "{@topics[into].title} + {@topics[from].title}"
  _ = @topics.remove(from)
  @active = @active.map(topic => after_merge(topic, from, into))
  @places = @places.map(place => Place { ..place, topic: after_merge(place.topic, from, into) })
  after_merge(into, from, into)
}

fn after_merge(topic: TopicId, from: TopicId, into: TopicId) -> TopicId {
  survivor = if topic == from { into } else { topic }
  if survivor > from { survivor - 1 } else { survivor }
}

pub type Rearrangement = move | merge

// A move or a merge of topics, which changes their ids. This says how to follow a topic across it.
pub data Renumbering { how: Rearrangement, from: TopicId, to: TopicId }

// Says what `Meeting.rearrange` does to the ids if it succeeds. Rearranging a thread changes none.
pub fn Outline.renumbering(self, how: Rearrangement, item: Item, target: Item) -> Renumbering? {
  if item is :topic(from) { Renumbering { how, from, to: @topic_of(target) } } else { none }
}

pub fn Renumbering.forward(self, topic: TopicId) -> TopicId {
  match @how {
    :move => after_move(topic, @from, @to)
    :merge => after_merge(topic, @from, @to)
  }
}

// A merged topic counts as the one that was merged into.
pub fn Renumbering.back(self, topic: TopicId) -> TopicId {
  match @how {
    :move => after_move(topic, @to, @from)
    :merge => if topic >= @from { topic + 1 } else { topic }
  }
}
