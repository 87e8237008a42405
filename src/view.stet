// What the screen shows, and what each key does.
import extra/term_ui as ui
import ./app { App }

// This runs again after every key or timer, so it changes the state only inside handlers.
pub fn show(edit app: App) {
  ui.panel("Outline", height: :fill, () => {
    topics = app.outline.topics
    app.selected = ui.list("outline", topics.size, app.selected, row => ui.label(topics[row].title))
  })

  if ui.is_pressed(:char('t'), help: "topic") { app.open(:new_topic) }
  if ui.is_pressed(:char('q'), help: "quit") { ui.quit() }
  ui.key_help()

  if app.dialog is :new_topic {
    ui.dialog("topic", "New topic", () => {
      if ui.text_input("title", edit app.draft) { app.add_topic() }
      if ui.is_pressed(:escape) { app.dialog = none }
    })
  }
}
