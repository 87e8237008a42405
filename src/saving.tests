// When the meeting is saved, and what happens while the disk is full, slow or hung.
import io
import tasks
import server/scenarios { becomes_true, main_host, power_loss, set_disk_fault }
import ./testing/machine {
  meeting_under_way, on_machine, open, open_forum, press, saved_meeting, saved_record, screen,
}

test "however the program is told to stop, it saves the last key" with scenarios {
  on_machine(() => {
    process = meeting_under_way()
    press(process, "pCy\r", "Added Cy's point.")
    (keys, exit_code) = each(("q", 0), ("\x03", 130), ("", 143))
    if keys.is_empty() { process.signal(:term) } else { process.type_text(keys) }
    expect process.wait_for_exit(5s) == exit_code
    expect process.terminal_output().contains("\x1b[?1049l")  // The shell's screen is back.
    expect saved_record().contains("- **Buses**, 0:10\n  - Ann (point), 0:10\n")
    expect saved_record().contains("- Bo: waited 0:10") and saved_record().contains("- Cy: waited")
  })
}

test "whenever the power fails, no more than about a second is lost" with scenarios {
  on_machine(() => {
    process = meeting_under_way()
    _ = tasks.sleep(300ms * each(0..8))
    press(process, "pCy\r", "Added Cy's point.")
    _ = tasks.sleep(1s)
    power_loss()
    expect saved_meeting().people.size == 3 and saved_record().contains("- Cy: waited")
  })
}

test "the meeting goes on while the disk is full, and is saved once there's room" with scenarios {
  on_machine(() => {
    process = open()
    set_disk_fault(:full)
    press(process, "tBuses\r", "Added the topic")
    expect becomes_true(2s, () => screen(process).contains("Not saved"))
    set_disk_fault(:ok)
    expect becomes_true(2s, () => not screen(process).contains("Not saved"))
    expect saved_meeting().outline.topics.size == 1
  })
}

test "the warning outlasts a notice, and what's undone under it stays undone" with scenarios {
  on_machine(() => {
    process = open_forum()
    press(process, "p1\r", "Added Ann's point.")
    _ = tasks.sleep(2s)
    main_host().run_function(() => io.rename("forum", "elsewhere"))
    press(process, "p2\r", "Added Bo's point.")
    _ = tasks.sleep(2s)
    press(process, "u", "Undone: Added Bo's point.")
    expect screen(process).contains("Not saved")
    _ = tasks.sleep(9s)
    expect screen(process).contains("Not saved") and not screen(process).contains("Undone")

    main_host().run_function(() => io.rename("elsewhere", "forum"))
    expect becomes_true(2s, () => not screen(process).contains("Not saved"))
    expect saved_record().contains("- Ann (point) on Buses") and not saved_record().contains("Bo (")
  })
}

// A save has four slow steps, so from 250 ms it takes longer than the time between saves.
test "a slow disk doesn't shut the keys out, and leave the wrong speaker being timed"
    with scenarios {
  on_machine(() => {
    process = meeting_under_way()
    set_disk_fault(:slow(each(100ms, 300ms, 1s)))
    _ = tasks.sleep(5s)
    process.type_text(" ")
    _ = tasks.sleep(30s)

    // Ann had spoken for 15 seconds, and the key may have waited for one save, of up to 4.
    meeting = saved_meeting()
    expect meeting.speaking() == 1 and 15 <= meeting.time_used(0) <= 19
  })
}

test "what's done after the disk has hung for a minute survives a kill" with scenarios {
  on_machine(() => {
    process = meeting_under_way()
    set_disk_fault(:stalled("forum"))
    _ = tasks.sleep(1m)
    set_disk_fault(:ok)
    _ = tasks.sleep(2s)
    press(process, "pCy\r", "Added Cy's point.")
    _ = tasks.sleep(30s)
    process.signal(:kill)
    expect saved_meeting().people.size == 3
  })
}

test "whatever was wrong with the disk, saves are up to date within seconds of its recovery"
    with scenarios {
  on_machine(() => {
    process = meeting_under_way()
    set_disk_fault(each(:stalled("forum"), :slow(2s), :full, :error), checks_next_run: false)
    _ = tasks.sleep(each(3s, 20s, 2m))
    set_disk_fault(:ok)

    // A slow step that's under way has 2 seconds to go. Then there's a rest, and the next beat.
    _ = tasks.sleep(2s + 5s + 1s)
    for number in 1..=3 {
      press(process, "aGuest {number}\r", "Added Guest {number}")
      _ = tasks.sleep(1s)
      expect saved_record().contains("- Guest {number}:")
      expect saved_meeting().people.size == 2 + number
    }
  })
}

test "a record that can't be saved is printed at the end" with scenarios {
  on_machine(() => {
    process = meeting_under_way()
    set_disk_fault(:full)
    process.type_text("q")
    expect process.wait_for_exit(5s) == 1
    expect process.terminal_output().contains("- Bo: waited 0:10")
  })
}
