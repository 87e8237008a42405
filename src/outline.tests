// Buses
//   0
//     2
//       4
//     5
//   3
// Parks
//   1
fn sample() -> Outline {
  var outline = Outline.new()
  _ = outline.add_topic("Buses")
  _ = outline.add_topic("Parks")
  for under in [Item.topic(0), :topic(1), :request(0), :topic(0), :request(2), :request(0)] {
    _ = outline.add_request(under)
  }

  outline
}

// Writes the rows on one line, with a dot for each level of a reply.
fn Outline.sketch(self, hidden: [RequestId] = []) -> Text {
  words = @rows(id => not hidden.has(id)).map(item => match item {
    :topic(topic) => "[{@topics[topic].title}]"
    :request(id) => "{".".repeat(@places[id].depth)}{id}"
  })

  words.join(" ")
}

test "requests are nested by topic and reply" {
  expect sample().sketch() == "[Buses] 0 .2 ..4 .5 3 [Parks] 1"
  expect Outline.new().sketch() == ""
}

test "a hidden request stays while a reply to it is shown" {
  expect sample().sketch(hidden: [0, 1, 2, 5]) == "[Buses] 0 .2 ..4 3 [Parks]"
  expect sample().sketch(hidden: [0, 2, 4, 5]) == "[Buses] 3 [Parks] 1"
}

fn Outline.set_aside(self) -> List<Int> { [0, 1, 2, 3, 4, 5].filter(id => @is_set_aside(id)) }

test "parking covers a whole thread, and an inner one stays parked when the outer comes back" {
  var outline = sample()
  outline.set_parked(:request(2), true)
  expect outline.set_aside() == [2, 4]
  outline.set_parked(:topic(0), true)
  expect outline.set_aside() == [0, 2, 3, 4, 5]
  outline.set_parked(:topic(0), false)
  expect outline.set_aside() == [2, 4]
}

const no_questions = [false; 6]

fn sketch_after(how: Rearrangement, item: Item, target: Item, questions: [Int] = []) -> Text {
  var outline = sample()
  _ = outline.rearrange(how, item, target, List.filled_by(6, id => questions.has(id)))
  outline.sketch()
}

test "a thread moves whole" {
  expect sketch_after(:move, :request(0), :request(1)) == "[Buses] 3 [Parks] 1 .0 ..2 ...4 ..5"
  expect sketch_after(:move, :request(2), :topic(1)) == "[Buses] 0 .5 3 [Parks] 1 2 .4"
}

test "merged threads share their replies" {
  expect sketch_after(:merge, :request(0), :request(1)) == "[Buses] 3 [Parks] 1 .0 .2 ..4 .5"
  expect sketch_after(:merge, :request(2), :request(0)) == "[Buses] 0 .2 .4 .5 3 [Parks] 1"
}

test "a question stays under what it asks about, with all that's under it" {
  expect sketch_after(:merge, :request(0), :request(1), questions: [2])
    == "[Buses] 3 [Parks] 1 .0 ..2 ...4 .5"
  expect sketch_after(:merge, :request(2), :request(3), questions: [2, 4])
    == "[Buses] 0 .5 3 .2 ..4 [Parks] 1"
}

test "topics are reordered and merged with their threads" {
  expect sketch_after(:move, :topic(0), :request(1)) == "[Parks] 1 [Buses] 0 .2 ..4 .5 3"
  expect sketch_after(:move, :topic(1), :topic(0)) == "[Parks] 1 [Buses] 0 .2 ..4 .5 3"
  expect sketch_after(:merge, :topic(0), :topic(1)) == "[Parks + Buses] 0 .2 ..4 .5 1 3"
  expect sketch_after(:merge, :topic(1), :topic(0)) == "[Buses + Parks] 0 .2 ..4 .5 1 3"
}

test "a thread can't go inside itself, or merge with a topic" {
  var outline = sample()
  expect outline.rearrange(
    each(Rearrangement.all),
    :request(0),
    :request(each(0, 2, 4)),
    no_questions,
  ) fails IntoItself {}
  expect outline.rearrange(:merge, :topic(1), :topic(1), no_questions) fails IntoItself {}
  expect outline.rearrange(:merge, :request(0), :topic(1), no_questions) fails Mismatched {}
  expect outline == sample()
}

test "a parked thread stays parked when it's moved, and joins the other when it's merged" {
  var outline = sample()
  outline.set_parked(:request(2), true)
  _ = outline.rearrange(:move, :request(2), :topic(1), no_questions)
  expect outline.set_aside() == [2, 4]
  _ = outline.rearrange(:merge, :request(2), :request(3), no_questions)
  expect outline.set_aside().is_empty()
}
