import ./testing/sketch { nested_forum, sketch }

fn sample() -> Outline { nested_forum().outline }

test "requests are nested by topic and reply" {
  expect sketch(sample()) == "[Buses] 0 .2 ..4 .5 3 [Parks] 1"
  expect sketch(Outline.new()) == ""
}

test "a hidden request stays while a reply to it is shown" {
  expect sketch(sample(), hidden: [0, 1, 2, 5]) == "[Buses] 0 .2 ..4 3 [Parks]"
  expect sketch(sample(), hidden: [0, 2, 4, 5]) == "[Buses] 3 [Parks] 1"
}
