// A Session runs the view with no terminal.

// Returns the text on the screen after these keys are typed.
fn screen_after(keys: Str) -> Text {
  var app = App {}, session = ui.Session.new((80, 24))
  session.send_keys(keys)
  frame = session.render((edit provider) => with ui.View = edit provider { show(edit app) })
  frame.text()
}

test "t adds a topic" { expect screen_after("t公車專用道\r").contains("公車專用道") }

test "a blank title isn't accepted" { expect screen_after("t  \r").contains("New topic") }
