// Moving and merging threads and topics.
import ./meeting { Mismatched }
import ./outline { IntoItself, Item, Rearrangement }
import ./record
import ./testing/desk { Desk, desk_with, screen_after }
import ./testing/keys { down, end, escape, home }
import ./testing/samples { ann, bo, buses, cy, forum, parks }
import ./testing/sketch { nested_forum, set_aside, sketch }

fn sketch_after(how: Rearrangement, item: Item, target: Item, clarifications: [Int] = []) -> Text {
  var meeting = nested_forum(clarifications)
  _ = meeting.rearrange(how, item, target)
  sketch(meeting.outline)
}

test "a thread moves whole" {
  expect sketch_after(:move, :request(0), :request(1)) == "[Buses] 3 [Parks] 1 .0 ..2 ...4 ..5"
  expect sketch_after(:move, :request(2), :topic(1)) == "[Buses] 0 .5 3 [Parks] 1 2 .4"
}

test "merged threads share their replies" {
  expect sketch_after(:merge, :request(0), :request(1)) == "[Buses] 3 [Parks] 1 .0 .2 ..4 .5"
  expect sketch_after(:merge, :request(2), :request(0)) == "[Buses] 0 .2 .4 .5 3 [Parks] 1"
}

test "a clarification stays under what it asks about, with all that's under it" {
  expect sketch_after(:merge, :request(0), :request(1), clarifications: [2])
    == "[Buses] 3 [Parks] 1 .0 ..2 ...4 .5"
  expect sketch_after(:merge, :request(2), :request(3), clarifications: [2, 4])
    == "[Buses] 0 .5 3 .2 ..4 [Parks] 1"
}

test "topics are reordered and merged with their threads" {
  expect sketch_after(:move, :topic(0), :request(1)) == "[Parks] 1 [Buses] 0 .2 ..4 .5 3"
  expect sketch_after(:move, :topic(1), :topic(0)) == "[Parks] 1 [Buses] 0 .2 ..4 .5 3"
  expect sketch_after(:merge, :topic(0), :topic(1)) == "[Parks + Buses] 0 .2 ..4 .5 1 3"
  expect sketch_after(:merge, :topic(1), :topic(0)) == "[Buses + Parks] 0 .2 ..4 .5 1 3"
}

test "a thread can't go inside itself, or merge with a topic" {
  var meeting = nested_forum()
  (how, inside) = (each(Rearrangement.all), each(0, 2, 4))
  expect meeting.rearrange(how, :request(0), :request(inside)) fails IntoItself {}
  expect meeting.rearrange(:merge, :topic(1), :topic(1)) fails IntoItself {}
  expect meeting.rearrange(:merge, :request(0), :topic(1)) fails Mismatched {}
  expect meeting == nested_forum()
}

test "a parked thread stays parked when it's moved, and joins the other when it's merged" {
  var meeting = nested_forum()
  meeting.set_parked(:request(2), true)
  _ = meeting.rearrange(:move, :request(2), :topic(1))
  expect set_aside(meeting.outline) == [2, 4]
  _ = meeting.rearrange(:merge, :request(2), :request(3))
  expect set_aside(meeting.outline).is_empty()
}

test "m carries a thread to the row where Enter is pressed" {
  var desk = Desk.new()
  expect desk.press("p1\r{down}r2\rm").contains("Choose where to move Ann's thread.")
  expect desk.press("{down}\r").contains("It can't go inside itself.")
  expect desk.press("{down}\r").contains("Moved Ann's thread to the topic Parks.")
  expect desk.app.rows() == [:topic(0), :topic(1), :request(0), :request(1)]
  expect desk.app.meeting.speaking() is none
}

test "g merges topics, and Esc puts a thread back" {
  expect screen_after("g{down}\r").contains("│Parks + Buses")
  expect screen_after("p1\rg{down}\r").contains("A topic merges with a topic")

  var desk = Desk.new()
  _ = desk.press("p1\rg{down}{escape}")
  expect desk.press("\r").contains("Gave Ann the floor.")
}

test "picking a thread up brings the arrows back to the outline" {
  expect screen_after("\tg{down}\r").contains("│Parks + Buses")
}

test "speaking time goes with a thread that moves, even in the middle of a turn" {
  var meeting = forum()
  point = meeting.raise_hand(ann, :point, buses)
  meeting.give_floor(point)
  meeting.advance(30)
  _ = meeting.rearrange(:move, :request(point), parks)
  meeting.advance(10)
  expect meeting.time_on(0) == 0 and meeting.time_on(1) == 40
}

const cys_point = 0
const anns_point = 1
const dis_reply = 2
const bos_question = 3

// Cy has spoken for 0:10 and Ann for 0:20, on Buses unless `to_cys_topic` leads elsewhere. Di has a
// reply waiting for Ann, and Bo has been asking her to clarify for 0:05.
fn before_the_merge(to_cys_topic: Str = "") -> Desk {
  var desk = desk_with()
  _ = desk.press("{to_cys_topic}p3\r ")
  _ = desk.wait(10s)
  _ = desk.press("{home}p1\r ")
  _ = desk.wait(20s)
  expect desk.press("r4\rc2\r{down}{down}\r").contains("Gave Bo the floor.")
  _ = desk.wait(5s)
  desk
}

fn Desk.select(edit self, id: Size) {
  row = @app.rows().find(:request(id)) else panic("it's in the outline")
  _ = @press(home + down.repeat(row))
}

// `key` is m or g.
fn Desk.carry(edit self, key: Str, from: Size, to: Size) -> Text {
  @select(from)
  _ = @press(key)
  @select(to)
  @press("\r")
}

fn Desk.parents(self) -> List<Size?> { @app.meeting.outline.places.map(place => place.parent) }

test "after Ann's thread is merged into Cy's, Bo's question is still for Ann" {
  var desk = before_the_merge()
  expect desk.carry("g", anns_point, cys_point).contains("clarification for Ann")
  expect desk.parents() == [none, cys_point, cys_point, anns_point]

  _ = desk.press("A")
  _ = desk.wait(10s)
  _ = desk.press("s")
  expect record.write(desk.app.meeting).contains(
    "- **Buses**, 0:45\n  - Cy (point), 0:10\n    - Ann (point), 0:20\n"
      + "      - Bo (clarification), 0:05\n        - Ann (reply), 0:10\n"
  )
  expect desk.app.meeting.is_raised(dis_reply)
}

test "the question goes with Ann to another topic, and asks Cy only if it's picked up itself" {
  var desk = before_the_merge("o{end}")
  expect desk.app.meeting.outline.active is none
  before = copy desk.app.meeting.outline
  _ = desk.carry("g", anns_point, cys_point)
  expect desk.topic_times() == (0, 35) and desk.parents()[bos_question] == anns_point
  _ = desk.press("u")
  expect desk.app.meeting.outline == before

  _ = desk.carry(each("m", "g"), bos_question, cys_point)
  expect desk.press("A").contains("Gave Cy the floor.") and desk.app.meeting.is_speaking(cy)
}

test "a clarification that's waiting or lowered stays too, with the hand that's under it" {
  var desk = before_the_merge()
  desk.select(anns_point)
  _ = desk.press("c4\r")
  desk.select(4)
  _ = desk.press("r1\r{each("", "x")}")
  _ = desk.carry("g", anns_point, cys_point)
  expect desk.parents() == [none, cys_point, cys_point, anns_point, anns_point, 4]
}

test "a point that was moved under Bo's goes over to Ann's, and a clarification for Bo stays" {
  var desk = desk_with()
  _ = desk.press("p1\rp2\rp3\r")
  _ = desk.carry("m", from: 2, to: 1)
  desk.select(1)
  _ = desk.press("c4\r")
  expect desk.carry("g", from: 1, to: 0).contains("Merged Bo's thread into Ann's thread.")
  expect desk.parents() == [none, 0, 0, 1]
}

test "a clarification that's merged itself keeps the clarification that's under it" {
  var desk = desk_with()
  _ = desk.press("p1\rp4\r{down}c2\r{down}c3\r")
  _ = desk.carry("g", from: 2, to: 1)
  expect desk.parents() == [none, none, 1, 2]

  desk.select(3)
  expect desk.press("\r").contains("clarification for Bo")
  expect desk.press("A").contains("Gave Bo the floor.") and desk.app.meeting.is_speaking(bo)
}
