// Everyone in the room, with the front of the line at the top.
part of view

const people_columns = [
  ui.TableColumn { title: "#", width: :fit, align: :right },
  ui.TableColumn { title: "Name" },
  ui.TableColumn { title: "Used", width: :fit, align: :right },
  ui.TableColumn { title: "Wait", width: :fit, align: :right },
  ui.TableColumn { title: "Pass", width: :fit, align: :right },
]

fn people_panel(edit app: App) {
  people = in_line_order(app.meeting)
  unheard = people.count(person => not app.meeting.is_heard(person))
  ui.panel("People: {unheard} of {people.size} unheard", width: :percent(45), height: :fill, () => {
    people_table(app.meeting, people, edit app.people_highlight)
    if people.get(app.people_highlight.row) is some(person) and ui.is_pressed(:char('e')) {
      app.open(:rename(person), app.meeting.people[person].name)
    }
  })
}

fn people_table(meeting: Meeting, people: [PersonId], edit highlight: PeopleHighlight) {
  highlight.follow(people)
  chosen = ui.table_list(
    "people",
    people_columns,
    people.size,
    highlight.row,
    (row, column) => person_cell(meeting, people[row], column),
  )
  highlight.move_to(chosen)

  // While a box is open, neither list has the focus, and the same person stays highlighted.
  if ui.has_focus("people") { highlight.attach(people) }
  if ui.has_focus("outline") {
    (first_in_sight, _) = ui.visible_items("people")
    highlight.detach(is_front_in_sight: first_in_sight == 0)
  }
}

// After those in line come the others, with the quietest first.
fn in_line_order(meeting: Meeting) -> List<PersonId> {
  meeting.everyone().sorted_by(person => if meeting.has_hand_up(person) {
    (0, meeting.place_in_line(person))
  } else {
    (1, meeting.time_used(person))
  })
}

fn person_cell(meeting: Meeting, person: PersonId, column: Size) {
  is_waiting = meeting.has_hand_up(person)
  text = match column {
    0 => "{person + 1}"
    1 => "{meeting.people[person].name}"
    2 => if meeting.is_heard(person) { minutes(meeting.time_used(person)) } else { "-" }
    _ if not is_waiting => ""
    3 => minutes(meeting.wait_of(person))
    else => "{meeting.people[person].passes}/{meeting.pass_limit}"
  }

  style = if meeting.is_speaking(person) {
    live
  } else if is_waiting and not meeting.has_open_hand(person) {
    if has_unparked_hand(meeting, person) { elsewhere } else { parked }
  } else if is_waiting and meeting.is_at_limit(person) {
    urgent
  } else {
    Style { dim: not is_waiting }
  }

  ui.label(text, style: style, align: people_columns[column].align)
}

fn has_unparked_hand(meeting: Meeting, person: PersonId) -> Bool {
  for id, request in meeting.requests {
    is_theirs = request.person == person and request.state is :raised
    if is_theirs and not meeting.outline.is_set_aside(id) { return true }
  }

  false
}
