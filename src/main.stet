// who-speaks-next FOLDER [--people FILE] [--max-passes N] [--agenda FILE] [--turn LENGTH]
//
// Runs a meeting on the terminal, and saves it in FOLDER as it goes.
import cli
import error
import io
import screen_io { ScreenIo }
import terminal
import extra/term_ui as ui
import ./agenda
import ./app { App }
import ./autosave { save_interval }
import ./meeting { Meeting, default_pass_limit }
import ./record
import ./roster
import ./storage
import ./view
import ./words { parse_length }

// Keeps a facilitator's outline of raised hands, and proposes who speaks next. The meeting and its
// record are saved in FOLDER. If FOLDER already has a meeting, that one carries on.
data Options {
  folder: cli.File,
  people: cli.File?,   // who is in the room at a new meeting, with a name on each line
  max_passes: Size?,   // a new meeting's limit on passing someone over, in place of 3
  agenda: cli.File?,   // a new meeting's topics, one on each line, as "Buses" or "Buses | 20"
  turn: TypedLength?,  // a new meeting's turn length, as 2 or 1:30
}

// The message repeats `words.length_rule`, since a `where` only takes a string in quotes. A test in
// options.tests keeps the two the same.
type TypedLength = Text
  where parse_length(it) is not none, "must be like 20 or 1:30, from 0:01 to 999:59"

Options is cli.Cli {
  folder as "FOLDER", people as "--people FILE", agenda as "--agenda FILE", turn as "--turn LENGTH"
}

// How long the program has to finish after a signal such as SIGTERM.
const time_to_stop = 5s

// Takes over the terminal, runs the view until it ends, and then puts the terminal back.
fn run_on_screen(folder: Path, edit app: App) -> ui.Ending {
  (ending, received) = terminal.full_screen(time_to_stop, screen => with ScreenIo = screen.io() {
    ui.run(edit app, (edit draft, edit provider) => with ui.View = edit provider {
      view.show(edit draft)
      if ui.every("save", save_interval) {
        draft.autosave.save_unless_resting(folder, draft.meeting)
      }
    })
  }) catch e {
    fail error.other("can't use the terminal: {e}")
  }

  // If a signal stopped the program, it exits by that signal once main has returned.
  if received is some(signal) { Signals.exit_with_signal(signal) }
  ending
}

// The options only set up a new meeting, so that repeating the command after a crash doesn't bring
// back a name or a limit that has since been corrected.
fn open_meeting(options: Options) -> App {
  if storage.open(options.folder.path()) is some(saved) {
    var app = App.resume(saved)
    has_people = options.people is not none or options.max_passes is not none
    has_agenda = options.agenda is not none or options.turn is not none
    match (has_people, has_agenda) {
      (false, false) => {}
      (true, false) => app.notice.add(" It keeps its own people and limit.")
      (false, true) => app.notice.add(" It keeps its own agenda and turn length.")
      // Adding this to the usual notice wouldn't fit in 80 columns.
      (true, true) =>
        app.notice = "The saved meeting keeps its own people, limit, agenda and turn length."
    }

    return app
  }

  var meeting = Meeting.new()
  meeting.set_pass_limit(options.max_passes else default_pass_limit)
  if options.people is some(file) {
    roster.add_people(edit meeting, storage.read_list(file.path()))
  }

  if options.agenda is some(file) {
    agenda.add_topics(edit meeting, storage.read_list(file.path()))
  }

  if options.turn is some(typed) { meeting.set_turn_length(parse_length(typed)) }

  App.new(meeting)
}

fn run(options: Options) -> ui.Ending {
  folder = options.folder.path()
  var app = open_meeting(options)
  ending = run_on_screen(folder, edit app)

  storage.save(folder, app.meeting) catch e {
    Console.print(record.write(app.meeting))
    fail error.other("can't save the meeting, so its record is printed above: {e}")
  }

  record_path: Path = "{folder}/record.md"
  Console.print("The record is in {record_path.display()}")
  ending
}

fn main() -> u8 {
  options = cli.read<Options>("who-speaks-next") catch e { return cli.report(e) }
  ending = run(options) catch e { return io.report(1, "who-speaks-next: {e}") }
  match ending {
    :quit => 0
    :interrupted => 130  // This is how a shell reports Ctrl-C.
  }
}
