// The top of the screen, which says who has the floor.
part of view

fn speaker_panel(meeting: Meeting) {
  ui.panel("Speaking", width: :fill, height: :fixed(5), padding: (1, 0), () => {
    if meeting.speaking() is some(id) {
      is_paused = meeting.timer is :paused
      style = if is_paused { Style { color: :yellow, bold: true } } else { live }
      time = minutes(meeting.requests[id].spoken)
      spread([Run { text: meeting.name_on(id), style }], Run {
        text: if is_paused { "on hold at {time}" } else { time },
        style,
      })

      ui.label(subject(meeting, id))
    } else {
      ui.label("Nobody", style: muted)
    }

    ui.spacer()
    ui.label("Meeting {minutes(meeting.clock)}", style: muted)
  })
}

// Says what a request is about, as in "reply to Ann: Fares".
fn subject(meeting: Meeting, id: RequestId) -> Text {
  request = meeting.requests[id]
  place = meeting.outline.places[id]
  context = match place.parent {
    some(parent) => "{if request.kind is :reply { "to" } else { "for" }} {meeting.name_on(parent)}"
    none => "on {meeting.outline.topics[place.topic].title}"
  }

  "{request.kind.name} {context}{if request.note.is_empty() { "" } else { ": {request.note}" }}"
}
