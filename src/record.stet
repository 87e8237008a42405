// The record of the meeting, in Markdown: the topics covered and the people still unheard.
import ./meeting { Meeting, PersonId }
import ./outline { RequestId, TopicId }
import ./words { minutes }

pub fn write(meeting: Meeting) -> Text {
  unheard = unheard_people(meeting)
  topics = List.filled_by(meeting.outline.topics.size, topic => Size(topic))
  covered = topics.filter(topic => meeting.time_on(topic) > 0)
  not_reached = topics.filter(topic => meeting.time_on(topic) == 0)
  speakers = meeting.everyone().filter(person => meeting.is_heard(person))
  hands = meeting.outline
    .rows(id => meeting.is_raised(id))
    .filter_map(item => if item is :request(id) and meeting.is_raised(id) { id } else { none })

  summary =
    "The meeting ran for {minutes(meeting.clock)}, with {minutes(meeting.timed)} of speaking."
      + " Times are in minutes and seconds.\n\n"
      + "- People heard: {speakers.size} of {meeting.people.size}\n"
      + "- Agreed limit on passing someone over: {meeting.pass_limit}\n"

  "# Meeting record\n\n{summary}"
    + section("Topics covered", covered.map(topic => covered_topic(meeting, topic)))
    + section("Topics not reached", not_reached.map(topic => missed_topic(meeting, topic)))
    + section("Still unheard", unheard.map(person => unheard_line(meeting, person)))
    + section("Hands still up", hands.map(id => hand_line(meeting, id)))
    + section("Speaking time", speakers.map(person => speaker_line(meeting, person)))
}

pub fn unheard_people(meeting: Meeting) -> List<PersonId> {
  // It has everyone who hasn't had a timed second, and nobody who has.
  claim every person in 0..meeting.people.size {
    result.has(person) == (meeting.time_used(person) == 0)
  }

  meeting.everyone().filter(person => not meeting.is_heard(person))
}

fn section(title: Str, entries: [Text]) -> Text {
  "\n## {title}\n\n{if entries.is_empty() { "None.\n" } else { entries.join("") }}"
}

// Lists the topic's turns as they're nested in the outline.
fn covered_topic(meeting: Meeting, topic: TopicId) -> Text {
  allowed = meeting.outline.topics[topic].allowance.map(seconds => " of {minutes(seconds)}") else ""
  used = minutes(meeting.time_on(topic))
  var text = bullet("**{topic_title(meeting, topic)}**, {used}{allowed}")
  places = meeting.outline.places
  rows = meeting.outline.rows(id => places[id].topic == topic and meeting.requests[id].spoken > 0)
  for item in rows {
    :request(id) = item else continue
    spoken = meeting.requests[id].spoken
    time = if spoken > 0 { minutes(spoken) } else { "didn't speak" }
    text.add("  ".repeat(places[id].depth + 1) + bullet("{request_text(meeting, id)}, {time}"))
  }

  text
}

fn missed_topic(meeting: Meeting, topic: TopicId) -> Text {
  title = topic_title(meeting, topic)
  allowed = meeting.outline.topics[topic].allowance else return bullet(title)
  bullet("{title}, {minutes(allowed)} allowed")
}

fn unheard_line(meeting: Meeting, person: PersonId) -> Text {
  reason = if meeting.has_hand_up(person) {
    passes = meeting.people[person].passes.with_noun("time", "times")
    "waited {minutes(meeting.wait_of(person))}, passed over {passes}"
  } else if meeting.requests.any(request => request.person == person) {
    "asked to speak, but no longer has a hand up"
  } else {
    "didn't ask to speak"
  }

  bullet("{escape(meeting.people[person].name)}: {reason}")
}

fn hand_line(meeting: Meeting, id: RequestId) -> Text {
  title = escape(meeting.outline.topics[meeting.outline.places[id].topic].title)
  parked = if meeting.outline.is_set_aside(id) { ", parked" } else { "" }
  bullet("{request_text(meeting, id)} on {title}, waited {minutes(meeting.hand_wait(id))}{parked}")
}

fn speaker_line(meeting: Meeting, person: PersonId) -> Text {
  turns = meeting.requests.count(request => request.person == person and request.spoken > 0)
  name = escape(meeting.people[person].name)
  bullet("{name}: {minutes(meeting.time_used(person))} in {turns.with_noun("turn", "turns")}")
}

fn topic_title(meeting: Meeting, id: TopicId) -> Text {
  topic = meeting.outline.topics[id]
  "{escape(topic.title)}{if topic.is_parked { " (parked)" } else { "" }}"
}

fn request_text(meeting: Meeting, id: RequestId) -> Text {
  request = meeting.requests[id]
  note = if request.note.is_empty() { "" } else { ": {escape(request.note)}" }
  "{escape(meeting.name_on(id))} ({request.kind.name}{note})"
}

const digits = ascii_set("0123456789")
const rule_marks = ascii_set("- ")

// Returns an item of a list, and keeps its start from being read as another list or a rule. Those
// marks mean nothing elsewhere in a line, so `escape` leaves them for people who read the raw file.
fn bullet(text: Str) -> Text {
  (first_word, _) = text.cut(' ')
  number_end = first_word.skip(0, digits)
  (number, mark) = (first_word[..number_end], first_word[number_end..])
  starts_a_list = if number.is_empty() { mark is "-" | "+" } else { mark is "." | ")" }

  // With the item's own dash, two more are enough for a rule.
  is_a_rule = text.trim_chars(rule_marks).is_empty()
  if starts_a_list or is_a_rule { "- {number}\\{text[number_end..]}\n" } else { "- {text}\n" }
}

// Keeps what people typed from being read as emphasis, a link or HTML.
fn escape(text: Str) -> Text {
  var escaped = ""
  for char in text.chars {
    if char is '\\' | '`' | '*' | '_' | '[' | ']' | '<' | '>' | '#' | '&' | '~' {
      escaped.push('\\')
    }

    escaped.push_char(char)
  }

  escaped
}
