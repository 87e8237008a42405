// The facilitator's screen and keyboard. A Session runs the view with no terminal.
import extra/term_ui as ui
import extra/tui
import ../agenda { add_topics }
import ../app { App }
import ../meeting { Meeting }
import ../proposal { propose }
import ../roster { add_people }
import ../view
import ./reading { agenda_line_on, single_spaced }
import ./samples { forum }

pub data Desk { app: App, session: ui.Session }

// The sample forum has no active topic.
pub fn Desk.new(take meeting: Meeting = forum()) -> Desk {
  var desk = Desk { app: App.new(meeting), session: ui.Session.new((80, 24)) }
  _ = desk.press("")
  desk
}

// Starts a meeting as `--agenda` and `--people` do, so its first topic is active.
pub fn desk_with(agenda: Str = "Buses\nParks", roster: Str = "Ann\nBo\nCy\nDi") -> Desk {
  var meeting = Meeting.new()
  add_people(edit meeting, roster)
  add_topics(edit meeting, agenda)
  Desk.new(meeting)
}

// Returns the screen of the sample forum after those keys.
pub fn screen_after(keys: Str) -> Text {
  var desk = Desk.new()
  desk.press(keys)
}

// Types the keys, and returns the text on the screen.
pub fn Desk.press(edit self, keys: Str) -> Text {
  @session.send_keys(keys)
  @draw().text()
}

// Returns the highlighted row of the list that has the focus, with single spaces in it.
pub fn Desk.highlighted(edit self) -> Text { single_spaced(ui.highlighted_text(@draw())) }

pub fn Desk.agenda_line(edit self) -> Text { agenda_line_on(@press("")) }

pub fn Desk.proposed(self) -> Text? {
  propose(@app.meeting).map(id => "{@app.meeting.name_on(id)}")
}

// Returns the seconds spoken on the first two topics.
pub fn Desk.topic_times(self) -> (Int, Int) { (@app.meeting.time_on(0), @app.meeting.time_on(1)) }

// Says whether the screen has this text in that color.
pub fn Desk.shows_in(edit self, color: tui.Color, text: Str) -> Bool {
  @draw().runs().any(row => row.any(run => run.text.contains(text) and run.style.color == color))
}

fn Desk.draw(edit self) -> tui.Frame {
  @session.render((edit provider) => with ui.View = edit provider { view.show(edit @app) })
}

pub fn Desk.wait(edit self, time: Duration) -> Text {
  @session.advance(time)
  @press("")
}

// Returns the meeting that the event would lead to, and leaves this desk as it is.
pub fn Desk.meeting_after(self, event: tui.Event) -> Meeting {
  var desk = copy self
  desk.session.send_event(event)
  _ = desk.press("")
  desk.app.meeting
}

// A warning is open. This tries every ASCII key on it, and every key or click that it listens for.
pub fn Desk.expect_only_y_to_say_yes(self) {
  for byte in 0..128 {
    var desk = copy self
    _ = desk.press("{Char(u8(byte))}")
    expect (desk.app.meeting != @app.meeting) == (byte == 'y')
  }

  for event in @session.active_events() {
    expect (@meeting_after(event) != @app.meeting) == (event is :key(:char('y'), _))
  }
}
