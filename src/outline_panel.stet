// The outline of topics and requests.
part of view

// Deeper replies line up with this level, so that there's still room for a name.
const max_indent = 8

table marker(kind: Kind) -> Str {
  :point         => "•"
  :reply         => "↳"
  :clarification => "?"
}

fn outline_panel(edit app: App, proposed: RequestId?) {
  title = if app.hides_finished { "Outline, without finished turns" } else { "Outline" }
  ui.panel(title, width: :fill, height: :fill, () => {
    if app.selected is none { ui.text("Press t to add the first topic.", style: muted) }

    // The list is drawn even when it's empty, so that it starts with the focus.
    rows = app.rows()
    current = rows.find_where(item => item == app.selected) else 0
    chosen = ui.list("outline", rows.size, current, row => match rows[row] {
      :topic(topic) => topic_row(app, topic)
      :request(id) => request_row(app, id, is_proposed: id == proposed)
    })

    app.selected = rows.get(chosen)
  })
}

fn topic_row(app: App, topic: TopicId) {
  title = Run { text: app.meeting.outline.topics[topic].title, style: strong }
  tag = Run {
    text: if app.meeting.outline.active == topic { "[active] " } else { "" },
    style: live,
  }

  spread([tag, parked_tag(app, :topic(topic)), title], topic_time(app.meeting, topic))
}

fn topic_time(meeting: Meeting, topic: TopicId) -> Run {
  used = meeting.time_on(topic)
  match meeting.outline.topics[topic].allowance {
    some(allowed) => Run {
      text: "{minutes(used)} of {minutes(allowed)}",
      style: if used > allowed { urgent } else { strong },
    }
    none => Run { text: minutes(used), style: strong }
  }
}

fn request_row(app: App, id: RequestId, is_proposed: Bool) {
  request = app.meeting.requests[id]
  indent = "  ".repeat(min(app.meeting.outline.places[id].depth, max_indent))
  status = request_status(app, id, is_proposed)
  runs: List<Run> = [
    Run { text: " {indent}{marker(request.kind)} ", style: muted },
    parked_tag(app, :request(id)),
    Run { text: app.meeting.name_on(id), style: status.style },
    Run { text: "  {request.note}", style: muted },
  ]

  spread(runs, status)
}

fn parked_tag(app: App, item: Item) -> Run {
  Run { text: if app.meeting.outline.is_parked(item) { "[parked] " } else { "" }, style: parked }
}

fn request_status(app: App, id: RequestId, is_proposed: Bool) -> Run {
  (request, outline) = (app.meeting.requests[id], app.meeting.outline)
  wait = minutes(app.meeting.hand_wait(id))
  match request.state {
    :raised if is_proposed => Run { text: "next {wait}", style: upcoming }
    :raised if outline.is_set_aside(id) => Run { text: "parked {wait}", style: parked }
    :raised if outline.is_elsewhere(id) => Run { text: "other topic {wait}", style: elsewhere }
    :raised => Run { text: "waiting {wait}" }
    :lowered => Run { text: "lowered", style: Style { dim: true, strike: true } }
    :called(_) if app.meeting.speaking() == id => Run {
      text: "speaking {minutes(request.spoken)}",
      style: live,
    }
    :called(_) => Run { text: "spoke {minutes(request.spoken)}", style: muted }
  }
}
