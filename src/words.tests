test "every length reads back as it's shown" {
  for seconds in 1..60_000 { expect parse_length(minutes(seconds)) == Length.of(seconds) }
  for whole in 1..1000 { expect parse_length("{whole}") == Length.of(whole * 60) }
  expect parse_length("0:01") == 1 and parse_length("999:59") == 59_999
}

test "a length may have spaces around it, leading zeros or full-width digits" {
  expect parse_length(each(" 1:30 ", "001:30", "１：３０")) == 90
}

test "anything else isn't a length" {
  wrong: List<Text> = [
    "",
    "0",
    "0:00",
    "1000",
    "1000:00",
    "1:60",
    "1:5",
    "1:005",
    "1:",
    ":30",
    "1:00:00",
    "1 :30",
    "1: 3",
    "1:+3",
    "+1",
    "-1",
    "1.5",
    "1_0",
    "2 0",
    "20m",
    "soon",
    "9".repeat(18),
    "9".repeat(30),
  ]

  for text in wrong { expect parse_length(text) is none }
}
