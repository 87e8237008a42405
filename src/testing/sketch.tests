// A small outline of nested threads, and short ways to write down its shape.
import ../meeting { Meeting }
import ../outline { Outline, RequestId }
import ./samples { ann, buses, forum, parks }

// Buses
//   0
//     2
//       4
//     5
//   3
// Parks
//   1
pub fn nested_forum(clarifications: [Int] = []) -> Meeting {
  var meeting = forum()
  for id, under in [buses, parks, :request(0), buses, :request(2), :request(0)] {
    _ = meeting.raise_hand(ann, if clarifications.has(id) { :clarification } else { :reply }, under)
  }

  meeting
}

// Writes the rows on one line, with a dot for each level of a reply.
pub fn sketch(outline: Outline, hidden: [RequestId] = []) -> Text {
  words = outline.rows(id => not hidden.has(id)).map(item => match item {
    :topic(topic) => "[{outline.topics[topic].title}]"
    :request(id) => "{".".repeat(outline.places[id].depth)}{id}"
  })

  words.join(" ")
}

pub fn set_aside(outline: Outline) -> List<Int> {
  [0, 1, 2, 3, 4, 5].filter(id => outline.is_set_aside(id))
}
