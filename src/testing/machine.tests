// Runs the real main on a simulated machine, where waiting takes no time.
import json
import tasks
import extra/tui
import server/scenarios { HostProcess, read_file, start_command, write_file }
import ../main
import ../meeting { Meeting }

pub fn on_machine(scene: fn()) { scenarios.run(main.main, autostart: false, scene) }

pub fn screen(process: HostProcess) -> Text {
  var pane = tui.Pane.new(80, 24, 0)
  _ = pane.push(process.terminal_output().bytes)
  pane.frame(0).text()
}

// Types the keys, and expects the screen to show the text a moment later.
pub fn press(process: HostProcess, keys: Str, expected: Str) {
  process.type_text(keys)
  _ = tasks.sleep(100ms)
  expect screen(process).contains(expected)
}

pub fn open(arguments: Str = "forum") -> HostProcess {
  process = start_command(arguments, has_terminal: true)
  press(process, "", "Outline")
  process
}

pub fn open_forum() -> HostProcess {
  write_file("people.txt", "Ann\nBo\nCy\nDi\n")
  write_file("agenda.txt", "Buses\nParks\n")
  open("forum --people people.txt --agenda agenda.txt")
}

// Starts a meeting in which Ann has spoken for a little over ten seconds, and Bo is waiting.
pub fn meeting_under_way() -> HostProcess {
  process = open()
  press(process, "tBuses\rpAnn\rpBo\r ", "Gave Ann the floor.")
  _ = tasks.sleep(10300ms)
  process
}

pub fn saved_meeting() -> Meeting {
  json.decode_saved<Meeting>(read_file("forum/meeting.json") else "")
}

pub fn saved_record() -> Text { read_file("forum/record.md") else panic("there's no record") }

pub fn files_in(folder: Str) -> List<Text?> {
  ["meeting.json", "record.md"].map(name => read_file("{folder}/{name}"))
}
