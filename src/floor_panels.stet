// The top of the screen, which says who has the floor and who should have it next.
part of view

fn speaker_panel(meeting: Meeting) {
  ui.panel("Speaking", width: :percent(40), height: :fixed(5), padding: (1, 0), () => {
    if meeting.speaking() is some(id) {
      is_paused = meeting.timer is :paused
      style = if is_paused { Style { color: :yellow, bold: true } } else { live }
      time = minutes(meeting.requests[id].spoken)
      spread([Run { text: meeting.name_on(id), style }], Run {
        text: if is_paused { "on hold at {time}" } else { time },
        style,
      })

      ui.label(subject(meeting, id))
    } else {
      ui.label("Nobody", style: muted)
    }

    ui.spacer()
    depth = if meeting.latest is some(id) { meeting.outline.places[id].depth } else { 0 }
    spread([Run { text: "Meeting {minutes(meeting.clock)}", style: muted }], Run {
      text: if depth > 0 { "{depth} deep" } else { "" },
      style: Style { color: :yellow },
    })
  })
}

fn proposal_panel(meeting: Meeting, proposed: RequestId?) {
  ui.panel("Next", width: :fill, height: :fixed(5), padding: (1, 0), () => {
    id = proposed else return ui.text(why_nobody(meeting), style: muted)
    person = meeting.requests[id].person
    warning = if meeting.is_at_limit(person) { "can't be passed over" } else { "" }
    spread([Run { text: meeting.name_on(id), style: upcoming }], Run {
      text: warning,
      style: urgent,
    })

    ui.label(subject(meeting, id))
    ui.label(reasons(meeting, id), style: muted)
  })
}

// It's outside the outline, so that it never scrolls out of sight.
fn agenda_line(meeting: Meeting) {
  if meeting.outline.active is none and meeting.turn_length is none { return }
  ui.row(gap: 2, () => {
    if meeting.outline.active is some(topic) {
      ui.label("Active: {meeting.outline.topics[topic].title}", style: strong, width: :fill)
      if is_last_round(meeting) {
        ui.label("Last round", style: Style { color: :yellow, bold: true })
      }

      if meeting.time_left(topic) is some(left) { countdown("Topic", left) }
    } else {
      ui.label("No active topic", style: muted, width: :fill)
    }

    length = meeting.turn_length else return
    if meeting.speaking() is some(id) {
      countdown("Turn", length - meeting.requests[id].spoken)
    } else {
      ui.label("Turn length {minutes(length)}", style: muted)
    }
  })
}

fn countdown(name: Str, left: Int) {
  if left >= 0 {
    ui.label("{name} {minutes(left)} left")
  } else {
    ui.label("{name} {minutes(-left)} over", style: urgent)
  }
}

fn why_nobody(meeting: Meeting) -> Str {
  hands = List.filled_by(meeting.requests.size, id => id).filter(id => meeting.is_raised(id))
  if hands.is_empty() {
    "No hands are up."
  } else if hands.all(id => meeting.outline.is_set_aside(id)) {
    "Every raised hand is parked."
  } else if hands.all(id => meeting.outline.is_elsewhere(id)) {
    "Hands are up in other topics."
  } else {
    "Hands are up in other topics.\nThose in the active topic are parked."
  }
}

// Gives the facilitator the facts behind a proposal, to tell the room.
fn reasons(meeting: Meeting, id: RequestId) -> Text {
  facts = merits(meeting, id)
  used = if facts.time_used == 0 { "unheard" } else { "used {minutes(facts.time_used)}" }
  depth = if facts.depth > 0 { " · {facts.depth} deep" } else { "" }
  "{used} · waited {minutes(facts.waited)}{depth}"
}

// Says what a request is about, as in "reply to Ann: Fares".
fn subject(meeting: Meeting, id: RequestId) -> Text {
  request = meeting.requests[id]
  place = meeting.outline.places[id]
  context = match place.parent {
    some(parent) => "{if request.kind is :reply { "to" } else { "for" }} {meeting.name_on(parent)}"
    none => "on {meeting.outline.topics[place.topic].title}"
  }

  "{request.kind.name} {context}{if request.note.is_empty() { "" } else { ": {request.note}" }}"
}
