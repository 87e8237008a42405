// The boxes that ask the facilitator for something.
part of view

fn show_dialog(edit app: App, dialog: Dialog) {
  match dialog {
    :new_topic => if text_dialog(edit app, "New topic") { app.add_topic() }
    :new_hand(kind, under) => hand_dialog(edit app, kind, under)
    :new_person => if text_dialog(edit app, "New person") { app.add_person() }
    :retitle(topic) => if text_dialog(edit app, "Title") { app.retitle(topic) }
    :note(id) => if text_dialog(edit app, "Note") { app.set_note(id) }
    :rename(person) => if text_dialog(edit app, "Name") { app.rename(person) }
    :help => help_dialog(edit app)
    :pass_limit => {
      title = "Most times to pass someone over (now {app.meeting.pass_limit})"
      if text_dialog(edit app, title) { app.set_pass_limit() }
    }
    :turn_length => if length_dialog(edit app, "Turn length", app.meeting.turn_length) {
      app.set_turn_length()
    }
    :allowance(id) => {
      topic = app.meeting.outline.topics[id]
      title = "Allowance for {topic.title}"
      if length_dialog(edit app, title, topic.allowance) { app.set_allowance(id) }
    }
    :confirm_floor(id) =>
      floor_dialog(edit app, app.meeting.requests[id].person, wronged_by(app.meeting, id))
    :confirm_answer(question) =>
      floor_dialog(edit app, question.asked, wronged_by_answer(app.meeting, question))
    :confirm_topic(row) => topic_dialog(edit app, app.meeting.outline.topic_of(row))
  }
}

// Returns true when Enter is pressed.
fn text_dialog(edit app: App, title: Str, hint: Str? = none, placeholder: Str = "") -> Bool {
  var is_entered = false
  ui.dialog("text", title, () => {
    if hint is some(text) { ui.label(text) }
    is_entered = ui.text_input("text", edit app.form.text, placeholder: placeholder)
    dialog_footer(edit app, "Enter accepts")
  })

  is_entered
}

// The box starts empty, so that Enter alone removes the length.
fn length_dialog(edit app: App, title: Str, length: Seconds?) -> Bool {
  now = if length is some(seconds) { minutes(seconds) } else { "none" }
  text_dialog(edit app, title, "Now {now}. Leave it empty for none.", placeholder: "20, or 1:30")
}

fn hand_dialog(edit app: App, kind: Kind, under: Item) {
  title = match under {
    :topic(topic) => "New {kind.name} on {app.meeting.outline.topics[topic].title}"
    :request(id) => "New {kind.name} for {app.meeting.name_on(id)}"
  }

  ui.dialog("hand", title, width: :fixed(60), () => {
    in_name = field("Who", edit app.form.text, "a name, part of one, or a number")
    in_note = field("About", edit app.form.note, "optional")
    if ui.has_changed("who", app.form.text) { app.form.choice = 0 }

    ui.separator()
    choices = picker.choices(app.meeting, app.form.text)
    app.form.choice = ui.list(
      "choices",
      choices.size,
      app.form.choice,
      takes_focus: false,
      height: :fixed(6),
      row => ui.label(choice_text(app.meeting, choices[row])),
    )

    if (in_name or in_note) and choices.get(app.form.choice) is some(who) {
      app.raise_hand(who, kind, under)
    }

    dialog_footer(edit app, "↑↓ choose · Tab for a note · Enter adds")
  })
}

// Returns true when Enter is pressed in it.
fn field(name: Str, edit value: Text, placeholder: Str) -> Bool {
  var is_entered = false
  ui.row(() => {
    ui.label(name, style: strong, width: :fixed(7))
    is_entered = ui.text_input(name, edit value, placeholder: placeholder)
  })

  is_entered
}

fn choice_text(meeting: Meeting, choice: Choice) -> Text {
  match choice {
    :known(id) => "{"{id + 1}".pad_start(2)} {meeting.people[id].name}"
    :newcomer(name) => " + {name} (someone new)"
  }
}

fn floor_dialog(edit app: App, called: PersonId, wronged: [PersonId]) {
  names = wronged.map(person => app.meeting.people[person].name)
  ui.dialog("floor", "Call {app.meeting.people[called].name} anyway?", () => {
    ui.text("That goes past the agreed limit for {names.join(", ")}.")
    if ui.is_pressed(:char('y')) { app.overrule() }
    dialog_footer(edit app, "y gives the floor")
  })
}

// The timer runs on meanwhile, so the speaker's name may drop out, even if it's the only one.
fn topic_dialog(edit app: App, topic: TopicId) {
  names = first_timers(app.meeting).map(person => app.meeting.people[person].name)
  title = "Go on to {app.meeting.outline.topics[topic].title} anyway?"
  ui.dialog("topic", title, width: :fixed(68), () => {
    if names.is_empty() {
      ui.text("Nobody is waiting for a first word now.")
    } else {
      ui.text("Still waiting for a first word on the active topic:\n{names.join(", ")}.")
    }

    if ui.is_pressed(:char('y')) { app.leave_anyway() }
    dialog_footer(edit app, "y goes on")
  })
}

const all_keys: List<(Text, Text)> = [
  ("Space", "Give the floor to whoever is proposed"),
  ("Enter", "Give the floor to the selected hand"),
  ("A", "Let the person who was asked to clarify answer at once"),
  ("s  h", "End the turn · hold or restart its timer"),
  ("t  a", "Add a topic · add a person"),
  ("p", "Add a point in the selected topic"),
  ("r  c", "Add a reply · a clarification, under the selected row"),
  ("x", "Lower the selected hand"),
  ("m  g", "Move · merge the selected thread or topic"),
  ("k", "Park the selected thread or topic, or bring it back"),
  ("o", "Make the selected topic active, or leave none active"),
  ("n", "Make the next unparked topic active"),
  ("e", "Edit the selected title, note or name"),
  ("f", "Hide or show finished turns"),
  ("l", "Set how many times someone may be passed over"),
  ("b  L", "Set the selected topic's allowance · the turn length"),
  ("u  U", "Undo · redo"),
  ("↑↓ Tab", "Select a row · switch between outline and people"),
  ("q", "Save and quit"),
]

fn help_dialog(edit app: App) {
  ui.dialog("help", "Keys", width: :fixed(68), () => {
    for (key, meaning) in all_keys {
      ui.row(() => {
        ui.label(key, style: strong, width: :fixed(8))
        ui.label(meaning)
      })
    }

    ui.label("Esc closes", style: muted)
    if ui.is_pressed(:escape) or ui.is_pressed(:char('?')) { app.dialog = none }
  })
}

fn dialog_footer(edit app: App, help: Str) {
  ui.label("{help} · Esc cancels", style: muted)
  if ui.is_pressed(:escape) { app.dialog = none }
}
