// These tests run the real main on a simulated machine, where waiting takes no time.
import json
import tasks
import server/scenarios {
  becomes_true, power_loss, read_file, run_command, set_disk_fault, write_file,
}
import ./testing/machine {
  files_in, meeting_under_way, on_machine, open, open_forum, press, saved_meeting, saved_record,
  screen,
}
import ./testing/reading { agenda_line_on }

test "however the program is told to stop, it saves the last key" with scenarios {
  on_machine(() => {
    process = meeting_under_way()
    press(process, "pCy\r", "Added Cy's point.")
    (keys, exit_code) = each(("q", 0), ("\x03", 130), ("", 143))
    if keys.is_empty() { process.signal(:term) } else { process.type_text(keys) }
    expect process.wait_for_exit(5s) == exit_code
    expect process.terminal_output().contains("\x1b[?1049l")  // The shell's screen is back.
    expect saved_record().contains("- **Buses**, 0:10\n  - Ann (point), 0:10\n")
    expect saved_record().contains("- Bo: waited 0:10") and saved_record().contains("- Cy: waited")
  })
}

test "after a kill or a power cut, the meeting carries on with the timer on hold" with scenarios {
  on_machine(() => {
    process = meeting_under_way()
    if each(false, true) { power_loss() } else { process.signal(:kill) }
    _ = tasks.sleep(20m)

    resumed = open()
    press(resumed, "", "on hold at 0:10")
    press(resumed, "", "unheard · waited 0:10")
    press(resumed, " ", "Gave Bo the floor.")
  })
}

test "whichever step of a save goes wrong, the meeting can carry on" with scenarios {
  on_machine(() => {
    process = meeting_under_way()
    simulate(() => {
      process.type_text("pCy\r")
      _ = tasks.sleep(1s)
    })

    power_loss()
    resumed = open()
    press(resumed, " ", "Gave Bo the floor.")
    resumed.type_text("q")
    expect resumed.wait_for_exit(5s) == 0

    // It's the save from before the fault or a later one, and the record agrees with it.
    meeting = saved_meeting()
    expect meeting.time_used(0) >= 10 and meeting.time_used(0) == meeting.clock
    expect meeting.hand_wait(1) == meeting.clock and saved_record() == record.write(meeting)
  })
}

// The record is written second, since a folder that has only a record is refused.
test "a fault in the very first save doesn't leave a folder that can't be opened" with scenarios {
  on_machine(() => {
    press(open(), "tBuses\r", "Added the topic")
    expect read_file("forum/meeting.json") is none
    simulate(() => _ = tasks.sleep(1500ms))

    power_loss()
    press(open(), "tParks\r", "Added the topic")
  })
}

test "whenever the power fails, no more than about a second is lost" with scenarios {
  on_machine(() => {
    process = meeting_under_way()
    _ = tasks.sleep(300ms * each(0..8))
    press(process, "pCy\r", "Added Cy's point.")
    _ = tasks.sleep(1s)
    power_loss()
    expect saved_meeting().people.size == 3 and saved_record().contains("- Cy: waited")
  })
}

test "the meeting goes on while the disk is full, and is saved once there's room" with scenarios {
  on_machine(() => {
    process = open()
    set_disk_fault(:full)
    press(process, "tBuses\r", "Added the topic")
    expect becomes_true(2s, () => screen(process).contains("Not saved"))
    set_disk_fault(:ok)
    expect becomes_true(2s, () => not screen(process).contains("Not saved"))
    expect saved_meeting().outline.topics.size == 1
  })
}

// A save has four slow steps, so from 250 ms it takes longer than the time between saves.
test "a slow disk doesn't shut the keys out, and leave the wrong speaker being timed"
    with scenarios {
  on_machine(() => {
    process = meeting_under_way()
    set_disk_fault(:slow(each(100ms, 300ms, 1s)))
    _ = tasks.sleep(5s)
    process.type_text(" ")
    _ = tasks.sleep(30s)

    // Ann had spoken for 15 seconds, and the key may have waited for one save, of up to 4.
    meeting = saved_meeting()
    expect meeting.speaking() == 1 and 15 <= meeting.time_used(0) <= 19
  })
}

test "what's done after the disk has hung for a minute survives a kill" with scenarios {
  on_machine(() => {
    process = meeting_under_way()
    set_disk_fault(:stalled("forum"))
    _ = tasks.sleep(1m)
    set_disk_fault(:ok)
    _ = tasks.sleep(2s)
    press(process, "pCy\r", "Added Cy's point.")
    _ = tasks.sleep(30s)
    process.signal(:kill)
    expect saved_meeting().people.size == 3
  })
}

test "whatever was wrong with the disk, saves are up to date within seconds of its recovery"
    with scenarios {
  on_machine(() => {
    process = meeting_under_way()
    set_disk_fault(each(:stalled("forum"), :slow(2s), :full, :error), checks_next_run: false)
    _ = tasks.sleep(each(3s, 20s, 2m))
    set_disk_fault(:ok)

    // A slow step that's under way has 2 seconds to go. Then there's a rest, and the next beat.
    _ = tasks.sleep(2s + 5s + 1s)
    for number in 1..=3 {
      press(process, "aGuest {number}\r", "Added Guest {number}")
      _ = tasks.sleep(1s)
      expect saved_record().contains("- Guest {number}:")
      expect saved_meeting().people.size == 2 + number
    }
  })
}

test "a record that can't be saved is printed at the end" with scenarios {
  on_machine(() => {
    process = meeting_under_way()
    set_disk_fault(:full)
    process.type_text("q")
    expect process.wait_for_exit(5s) == 1
    expect process.terminal_output().contains("- Bo: waited 0:10")
  })
}

test "a file that breaks the meeting's rules is refused and left alone" with scenarios {
  on_machine(() => {
    process = meeting_under_way()
    process.type_text("q")
    expect process.wait_for_exit(5s) == 0

    (good, bad) = each(
      (`"spoken":10`, `"spoken":9`),
      (`"person":1`, `"person":2`),
      (`"topic":0`, `"topic":1`),
      (`"depth":0`, `"parent":0,"depth":1`),
      (`"latest":0`, `"latest":1`),
      (`"places"`, `"active":1,"places"`),
      (`"last_ticket"`, `"turn_length":0,"last_ticket"`),
      (`"people"`, "shopping list"),
    )
    damaged = json.encode(saved_meeting()).replace(good, bad)
    write_file("forum/meeting.json", damaged)
    result = run_command("forum")
    expect result.exit_code == 1 and result.stderr.contains("doesn't hold a valid meeting")
    expect read_file("forum/meeting.json") == damaged
  })
}

test "a file that gives two people the same place in line is refused" with scenarios {
  on_machine(() => {
    process = meeting_under_way()
    process.type_text("pCy\rq")
    expect process.wait_for_exit(5s) == 0

    write_file(
      "forum/meeting.json",
      json.encode(saved_meeting()).replace(`"ticket":3`, `"ticket":2`),
    )
    expect run_command("forum").stderr.contains("doesn't hold a valid meeting")
  })
}

test "it says so if there's no terminal, or no folder" with scenarios {
  on_machine(() => {
    result = run_command("forum")
    expect result.exit_code == 1 and result.stderr.contains("can't use the terminal")
    expect run_command("").exit_code == 2
  })
}

test "the options set up a new meeting, and leave a saved one as it is" with scenarios {
  on_machine(() => {
    write_file("people.txt", "陳怡君\n林志明\n")
    first = open("forum --people people.txt --max-passes 5")
    press(first, "tBuses\rp2\r", "0/5")
    first.type_text("l2\rq")
    expect first.wait_for_exit(5s) == 0 and saved_record().contains("- 陳怡君: didn't ask to speak")

    second = open("forum --people people.txt --max-passes 5")
    press(second, "", "It keeps its own people and limit.")
    press(second, "", "0/2")
  })
}

test "a bad roster or limit starts no meeting" with scenarios {
  on_machine(() => {
    write_file("people.txt", "陳怡君\n林志明\n陳怡君\n")
    expect run_command("forum --people people.txt").stderr.contains("line 3 of --people repeats")
    expect run_command("forum --people missing.txt").stderr.contains("no such file")
    expect run_command("forum --max-passes -1").exit_code == 2
    expect read_file("forum/meeting.json") is none
  })
}

test "a meeting from before there were agendas opens with no active topic and no lengths"
    with scenarios {
  on_machine(() => {
    write_file(
      "forum/meeting.json",
      `{"people":[{"name":"Ann","ticket":1,"waiting_since":1,"passes":0}],"requests":[{"person":0,`
        + `"kind":"point","note":"","raised_at":1,"state":"raised","spoken":0}],"outline":{"topics":`
        + `[{"title":"Buses","is_parked":false},{"title":"Parks","is_parked":false}],"places":`
        + `[{"topic":1,"depth":0,"is_parked":false}]},"clock":4,"timer":"stopped","timed":0,`
        + `"pass_limit":3,"last_ticket":1}`,
    )
    process = open()
    press(process, "", "next 0:03")
    process.type_text("q")
    expect process.wait_for_exit(5s) == 0

    meeting = saved_meeting()
    expect meeting.outline.active is none and meeting.turn_length is none
    expect meeting.outline.topics.map(topic => topic.allowance) == [none, none]
  })
}

test "the active topic and the lengths survive a kill" with scenarios {
  on_machine(() => {
    process = meeting_under_way()
    press(process, "ob20\rL1:30\r", "Set the turn length")
    _ = tasks.sleep(1s)
    process.signal(:kill)
    _ = tasks.sleep(1s)
    line = agenda_line_on(screen(open()))
    expect line == "Active: Buses Topic 19:49 left Turn 1:19 left"
  })
}

test "an agenda and a turn length set up a new meeting, and a saved one keeps its own"
    with scenarios {
  on_machine(() => {
    write_file("agenda.txt", "Buses | 20\r\n\r\nParks\nBudget|1:30\nA | B | 5\n")
    first = open("forum --agenda agenda.txt --turn 1:30")
    for text in ["Active: Buses", "20:00 left", "Turn length 1:30"] { press(first, "", text) }
    press(first, "u", "There's nothing to undo.")
    first.type_text("q")
    expect first.wait_for_exit(5s) == 0

    write_file("agenda.txt", "Trees | soon")
    (options, kept) = each(
      ("--agenda agenda.txt", "agenda and turn length"),
      ("--turn 5", "agenda and turn length"),
      ("--agenda agenda.txt --max-passes 1", "people, limit, agenda and turn length"),
    )
    second = open("forum {options}")
    for text in ["keeps its own {kept}.", "Active: Buses", "20:00 left", "Turn length 1:30"] {
      press(second, "", text)
    }
  })
}

test "a bad agenda or turn length starts no meeting" with scenarios {
  on_machine(() => {
    write_file("agenda.txt", "Buses\nParks | soon")
    result = run_command("forum --agenda agenda.txt")
    expect result.exit_code == 1 and result.stderr.contains("line 2 of --agenda has a bad length")
    expect run_command("forum --agenda missing.txt").stderr.contains("no such file")

    refused = run_command("forum --turn {each("0", "1:5", "1000", "soon")}")
    expect refused.exit_code == 2 and refused.stderr.contains("from 0:01 to 999:59")
    expect files_in("forum") == [none, none]
  })
}

test "the refusal of a bad length reads as one sentence" with scenarios {
  on_machine(() => {
    write_file("agenda.txt", "Buses | 0\n")
    result = run_command("forum --agenda agenda.txt")
    expect result.exit_code == 1
    expect result.stderr
      == "who-speaks-next: line 1 of --agenda has a bad length, which must be like 20 or 1:30, "
        + "from 0:01 to 999:59\n"
  })
}

test "a turn and a topic that ran over are over by as much when it's opened again" with scenarios {
  on_machine(() => {
    write_file("agenda.txt", "Buses | 0:05\nParks | 10\nBudget\n")
    first = open("forum --agenda agenda.txt --turn 0:03")
    press(first, "pAnn\r ", "Gave Ann the floor.")
    _ = tasks.sleep(8s)
    over = ["Active: Buses", "Topic 0:03 over", "Turn 0:05 over"]
    for text in over { press(first, "", text) }
    first.type_text("q")
    expect first.wait_for_exit(5s) == 0 and saved_meeting().timer is :running
    expect saved_record().contains("## Topics covered\n\n- **Buses**, 0:08 of 0:05\n")
    expect saved_record().contains("## Topics not reached\n\n- Parks, 10:00 allowed\n- Budget\n")

    second = open()
    _ = tasks.sleep(5s)
    press(second, "", "on hold at 0:08")
    for text in over { press(second, "", text) }
  })
}

test "A answers a question from before a quit, and the answer is saved as any turn is"
    with scenarios {
  on_machine(() => {
    first = open_forum()
    press(first, "p1\r ", "Gave Ann the floor.")
    _ = tasks.sleep(20s)
    press(first, "c2\r ", "Gave Bo the floor.")
    _ = tasks.sleep(5s)
    first.type_text("q")
    expect first.wait_for_exit(5s) == 0

    second = open()
    press(second, "A", "reply to Bo")
    _ = tasks.sleep(10s)
    second.type_text("q")
    expect second.wait_for_exit(5s) == 0
    meeting = saved_meeting()
    expect meeting.time_used(0) == 30 and meeting.time_used(1) == 5
    expect meeting.time_on(0) == 35 and meeting.time_on(1) == 0
    expect saved_record().contains("    - Bo (clarification), 0:05\n      - Ann (reply), 0:10\n")
    press(open(), "", "on hold at 0:10")
  })
}
