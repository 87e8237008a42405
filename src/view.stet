// What the screen shows, and what each key does.
part floor_panels, outline_panel, people_panel, dialogs

import extra/term_ui as ui
import extra/tui { Run, Style }
import ./answer { wronged_by_answer }
import ./app { App, Dialog }
import ./last_round { first_timers, is_last_round }
import ./meeting { Kind, Meeting, PersonId }
import ./outline { Item, Rearrangement, RequestId, TopicId }
import ./people_highlight { PeopleHighlight }
import ./picker { Choice }
import ./proposal { merits, propose, wronged_by }
import ./words { Seconds, minutes }

const muted = Style { dim: true }
const strong = Style { bold: true }
const live = Style { color: :green, bold: true }
const upcoming = Style { color: :cyan, bold: true }
const urgent = Style { color: :red, bold: true }
const parked = Style { color: :magenta }
const elsewhere = Style { color: :blue }

const tick = 250ms
const notice_time = 8s

// This runs again after every key or timer, so it changes the state only inside handlers.
pub fn show(edit app: App) {
  if ui.every("clock", tick) { app.tick(ui.elapsed()) }

  proposed = propose(app.meeting)
  ui.row(() => {
    speaker_panel(app.meeting)
    proposal_panel(app.meeting, proposed)
  })

  agenda_line(app.meeting)
  ui.row(height: :fill, () => {
    outline_panel(edit app, proposed)
    people_panel(edit app)
  })

  notice_line(edit app)
  keys(edit app)
  help_lines(app)
  if app.dialog is some(dialog) { show_dialog(edit app, dialog) }
}

// The keys that have `help` fill two lines at 80 columns. The dialog for ? lists them all.
fn keys(edit app: App) {
  if ui.is_pressed(:char(' '), help: "next") { app.call_proposed() }
  if app.carried is some(carried) {
    if ui.is_pressed(:enter) and is_in_outline(edit app) { app.put_down(carried) }
    if ui.is_pressed(:escape) { app.carried = none }
  } else if ui.is_pressed(:enter, help: "call") and is_in_outline(edit app) {
    app.call_selected()
  }

  if ui.is_pressed(:char('A')) { app.call_answer() }
  if ui.is_pressed(:char('s'), help: "end turn") { app.end_turn() }
  if ui.is_pressed(:char('h'), help: "hold") { app.toggle_pause() }

  if ui.is_pressed(:char('t'), help: "topic") { app.open(:new_topic) }
  if ui.is_pressed(:char('p'), help: "point") { app.ask_who(:point) }
  if ui.is_pressed(:char('r'), help: "reply") { app.ask_who(:reply) }
  if ui.is_pressed(:char('c'), help: "clarify") { app.ask_who(:clarification) }
  if ui.is_pressed(:char('x'), help: "lower") and is_in_outline(edit app) { app.lower_hand() }
  if ui.is_pressed(:char('a')) { app.open(:new_person) }
  if ui.is_pressed(:char('e')) { app.edit_selected() }

  if ui.is_pressed(:char('m'), help: "move") { pick_up(edit app, :move) }
  if ui.is_pressed(:char('g'), help: "merge") { pick_up(edit app, :merge) }
  if ui.is_pressed(:char('k'), help: "park") and is_in_outline(edit app) { app.toggle_parked() }
  if ui.is_pressed(:char('f')) { app.hides_finished = not app.hides_finished }

  if ui.is_pressed(:char('n'), help: "next topic") { app.next_topic() }
  if ui.is_pressed(:char('o')) and is_in_outline(edit app) { app.toggle_active() }
  if ui.is_pressed(:char('l')) { app.open(:pass_limit) }
  if ui.is_pressed(:char('L')) { app.open(:turn_length) }
  if ui.is_pressed(:char('b')) { app.ask_allowance() }
  if ui.is_pressed(:char('u'), help: "undo") { app.undo() }
  if ui.is_pressed(:char('U')) { app.redo() }
  if ui.is_pressed(:char('?'), help: "all keys") { app.open(:help) }
  if ui.is_pressed(:char('q'), help: "quit") { ui.quit() }
}

// A key that acts at once on the outline's row would seem to be about a highlighted person, so it's
// refused there. The other keys for a row say which it is before they change anything.
fn is_in_outline(edit app: App) -> Bool {
  if not ui.has_focus("people") { return true }
  app.notice = "That key works on a row of the outline. Press Tab to go there."
  false
}

fn pick_up(edit app: App, how: Rearrangement) {
  app.pick_up(how)
  ui.focus("outline")
}

// Enter does something else while a thread is being carried, so the help has to say so.
fn help_lines(app: App) {
  ui.column(height: :fixed(2), () => {
    carried = app.carried else return ui.key_help()
    ui.label("Choose where to {carried.how.name} {app.describe(carried.item)}.", style: upcoming)
    ui.label("↑↓ choose · Enter puts it there · Esc cancels", style: muted)
  })
}

fn notice_line(edit app: App) {
  if app.autosave.failure is some(reason) { ui.label("Not saved: {reason}", style: urgent) }
  ui.label(app.notice, style: Style { color: :yellow })

  // The timer is named after the notice, so a new notice gets its full time.
  if not app.notice.is_empty() and ui.after(app.notice, notice_time) { app.notice.clear() }
}

// Draws one line with text at both ends. If there isn't room, the left one is cut short.
fn spread(take left: List<Run>, right: Run) {
  ui.row(gap: 1, () => {
    ui.styled_text(left, wraps: false, width: :fill)
    ui.label(right.text, style: right.style)
  })
}
