// The topics that a new meeting starts with, one on each line, as "Buses" or "Buses | 20".
import error
import ./meeting { Meeting }
import ./words { label, length_rule, parse_length, split_lines }

// Adds a topic for each line that isn't blank, and makes the first one active.
pub fn add_topics(edit meeting: Meeting, agenda: Str) {
  for index, line in split_lines(agenda) {
    if label(line) is none { continue }
    (before, after) = line.cut_last('|')
    title = label(before) else fail error.other("line {index + 1} of --agenda has no title")
    topic = meeting.add_topic(title)
    if meeting.outline.active is none { meeting.set_active(topic) }

    typed = after else continue
    allowance = parse_length(typed)
      else fail error.other("line {index + 1} of --agenda has a bad length, which {length_rule}")

    meeting.set_allowance(topic, allowance)
  }
}
