// Alt with a key never closes a box, says yes or runs a command.
import tasks
import extra/tui
import server/scenarios { HostProcess }
import ./testing/keys { alt, backspace, down, escape, home }
import ./testing/machine { on_machine, open_forum, press, saved_meeting, screen }
import ./testing/samples { ann, bo }

// Ann has the floor, and "the fare" has been typed as the note of a reply from Bo.
fn meeting_with_a_note_half_typed() -> HostProcess {
  process = open_forum()
  press(process, "p1\r r2\tthe fare", "the fare")
  process
}

test "Alt with a key doesn't close the box, and turn the rest of a note into commands"
    with scenarios {
  on_machine(() => {
    process = meeting_with_a_note_half_typed()
    press(process, alt(each(backspace, "b", "d", "f", "q")), "New reply for Ann")
    press(process, "is\r", "Added Bo's reply.")
    _ = tasks.sleep(1s)

    meeting = saved_meeting()
    expect meeting.is_speaking(ann) and meeting.timer is :running
    expect meeting.is_raised(1) and meeting.outline.places[1].parent == 0
    expect meeting.requests[1].person == bo and meeting.requests[1].note.contains("is")
  })
}

test "Esc alone closes it, and adds no hand" with scenarios {
  on_machine(() => {
    process = meeting_with_a_note_half_typed()
    process.type_text(escape)
    _ = tasks.sleep(1s)
    expect not screen(process).contains("New reply") and saved_meeting().requests.size == 1
  })
}

test "Alt with a key runs no command, and doesn't say yes to a warning" with scenarios {
  on_machine(() => {
    process = open_forum()
    press(process, "p1\rp2\r ", "Gave Ann the floor.")
    for key in ["s", "q", "b", " "] { press(process, alt(key), "Gave Ann the floor.") }
    expect process.exit_code() is none and not screen(process).contains("Allowance")

    press(process, "n", "│ Bo. ")
    press(process, alt("y"), "Go on to Parks anyway?")
    press(process, "", "Active: Buses")
    press(process, "y", "Active: Parks")
  })
}

// Watches a screen without playing all of the output again for each look.
type Watcher { pane: tui.Pane = tui.Pane.new(80, 24, 0), played: Size = 0 }

// The times go on changing, so this leaves out the digits.
fn Watcher.look_at(edit self, process: HostProcess) -> Text {
  output = process.terminal_output()
  _ = @pane.push(output.bytes[@played..])
  @played = output.size
  @pane.frame(0).text().split_in(ascii_set("0123456789")).list().join("")
}

// Ctrl-U empties a field that starts with text, since Alt may edit that.
const places_to_type: List<(Text, Text)> = [
  ("", "Outline"),
  ("\t", "People"),
  ("m", "Choose where to move"),
  ("g", "Choose where to merge"),
  ("t", "New topic"),
  ("a", "New person"),
  ("p", "New point"),
  ("r4\t", "New reply"),
  ("c", "New clarification"),
  ("e", "╭ Note"),
  ("{home}e\x15", "╭ Title"),
  ("\te\x15", "╭ Name"),
  ("l", "Most times"),
  ("L", "╭ Turn length"),
  ("b", "Allowance for"),
  ("?", "╭ Keys"),
  ("{down}{down}\r", "Call Di anyway?"),
  ("A", "Call Ann anyway?"),
  ("n", "Go on to Parks anyway?"),
]

// This goes through main, since how the terminal's bytes are read is decided there.
test "wherever I am, Alt with any key leaves the screen and the meeting as they were"
    with scenarios {
  set_time_limit(120s)
  on_machine(() => {
    process = open_forum()
    press(process, "p1\r c2\r l0\rp3\rp4\r", "Added Di")
    (keys, shown) = each(places_to_type)
    press(process, keys, shown)
    _ = tasks.sleep(10s)  // The notice has gone by then.
    var watcher = Watcher {}
    (screen_before, saved_before) = (watcher.look_at(process), saved_meeting())

    ascii = List.filled_by(128, byte => "{Char(u8(byte))}").filter(key => key != escape)
    for key in ascii + ["é", "陳"] {
      process.type_text(alt(key))
      _ = tasks.sleep(100ms)
      expect (key, watcher.look_at(process)) == (key, screen_before)
    }

    var only_later = copy saved_before
    only_later.advance(saved_meeting().clock - saved_before.clock)
    expect process.exit_code() is none and saved_meeting() == only_later
  })
}
