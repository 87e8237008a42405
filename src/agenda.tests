import ./outline { Topic }

fn read(agenda: Str) -> Meeting {
  var meeting = Meeting.new()
  add_topics(edit meeting, agenda)
  meeting
}

fn refusal(agenda: Str) -> Text {
  _ = read(agenda) catch e { return "{e}" }
  ""
}

test "each line is a topic, with its allowance after the last bar, and the first is active" {
  outline = read("Buses | 20\r\n\r\nParks\nBudget|1:30\nA | B | 5\n").outline
  expect outline.active == 0
    and outline.topics == [
      Topic { title: "Buses", allowance: 1200 },
      Topic { title: "Parks" },
      Topic { title: "Budget", allowance: 90 },
      Topic { title: "A | B", allowance: 300 },
    ]
}

test "a bad length or a missing title is refused with its line" {
  expect refusal("Buses\nParks | soon").starts_with("line 2 of --agenda has a bad length")
  expect refusal("Buses\r\n\r \nA | B").starts_with("line 4 of --agenda has a bad length")
  for line in ["Buses | 0", "Buses | 1:60", "Buses | 1:5", "Buses |"] {
    expect refusal(line).starts_with("line 1 of --agenda has a bad length")
  }

  for line in ["| 5", "|", "\u{200b} | 5"] {
    expect refusal(line) == "line 1 of --agenda has no title"
  }
}

test "lines are read as the roster's are, though a title may repeat" {
  topics = read("\u{feff}\n  Bus \t lanes\r\u{200b}\r公車｜站 | ２０\r\nBus lanes").outline.topics
  expect topics.map(topic => topic.title) == ["Bus lanes", "公車｜站", "Bus lanes"]
  expect topics.map(topic => topic.allowance) == [none, 1200, none]
  expect read(each("", " \r\n")) == Meeting.new()
}

test "any text is either an agenda or refused with a line" (text: Text) {
  expect refusal(text).is_empty() or refusal(text).starts_with("line ")
}
