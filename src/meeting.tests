import ./samples { ann, bo, forum, parks }

test "two people can't have the same name" {
  var meeting = forum()
  expect meeting.add_person("ANN") fails NameTaken {}
  expect meeting.add_person("陳怡君") == 4 and meeting.find_person("陳怡君") == 4
}

test "a reply is under the topic of what it answers, even once that hand is lowered" {
  var meeting = forum()
  point = meeting.raise_hand(ann, :point, parks)
  reply = meeting.raise_hand(bo, :reply, :request(point))
  meeting.lower_hand(point)
  expect not meeting.is_raised(point) and meeting.is_raised(reply)
  expect meeting.outline.topic_of(:request(reply)) == 1 and meeting.name_on(reply) == "Bo"
}
