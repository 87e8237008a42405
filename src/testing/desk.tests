// The facilitator's screen and keyboard. A Session runs the view with no terminal.
import extra/term_ui as ui
import extra/tui
import ../app { App }
import ../meeting { Meeting }
import ../view
import ./samples { forum }

pub const up = "\x1b[A"
pub const down = "\x1b[B"

// This has to come last in a press, since with a key right behind it, it means Alt.
pub const escape = "\x1b"

pub data Desk { app: App, session: ui.Session }

pub fn Desk.new(take meeting: Meeting = forum()) -> Desk {
  var desk = Desk { app: App.new(meeting), session: ui.Session.new((80, 24)) }
  _ = desk.press("")
  desk
}

// Types the keys, and returns the text on the screen.
pub fn Desk.press(edit self, keys: Str) -> Text {
  @session.send_keys(keys)
  @draw().text()
}

// Returns the highlighted row of the list that has the focus, with single spaces in it.
pub fn Desk.highlighted(edit self) -> Text { ui.highlighted_text(@draw()).words().list().join(" ") }

// Says whether the screen has this text in that color.
pub fn Desk.shows_in(edit self, color: tui.Color, text: Str) -> Bool {
  @draw().runs().any(row => row.any(run => run.text.contains(text) and run.style.color == color))
}

fn Desk.draw(edit self) -> tui.Frame {
  @session.render((edit provider) => with ui.View = edit provider { view.show(edit @app) })
}

pub fn Desk.wait(edit self, time: Duration) -> Text {
  @session.advance(time)
  @press("")
}
