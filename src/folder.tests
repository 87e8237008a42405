// A meeting is saved to its own folder, and never replaces another. These are examples that go
// through main, and storage.tests tries the same rule on generated failures.
import io
import tasks
import server/scenarios {
  HostProcess, becomes_true, consistently, main_host, remove_file, run_command, set_disk_fault,
  start_command, write_file,
}
import ./testing/machine {
  files_in, meeting_under_way, on_machine, open, open_forum, press, saved_meeting, saved_record,
  screen,
}
import ./testing/reading { single_spaced }

test "a second copy can't open the same meeting" with scenarios {
  on_machine(() => {
    first = meeting_under_way()
    second = start_command("forum", has_terminal: true)
    expect second.wait_for_exit(5s) == 1 and second.terminal_output().contains("already open")
    press(first, " ", "Gave Bo the floor.")
  })
}

test "someone else's record.md isn't replaced" with scenarios {
  on_machine(() => {
    write_file("forum/record.md", "Last year")
    expect run_command("forum").stderr.contains("choose another") and saved_record() == "Last year"
  })
}

test "a meeting that's still open doesn't replace a new one that took its folder's name"
    with scenarios {
  on_machine(() => {
    _morning = meeting_under_way()
    main_host().run_function(() => io.rename("forum", "morning"))
    afternoon = open()
    afternoon.type_text("tParks\rq")
    expect afternoon.wait_for_exit(5s) == 0

    _ = tasks.sleep(3s)
    expect saved_record().contains("- Parks\n")
    expect saved_meeting().outline.topics[0].title == "Parks"
  })
}

type Departure = renamed | removed
type Arrival = just_opened | finished_meeting | only_a_record | damaged_meeting

// This leaves the folder's files in elsewhere/, as they are just now.
fn take_folder_away(how: Departure) {
  main_host().run_function(() => match how {
    :renamed => io.rename("forum", "elsewhere")
    :removed => {
      io.make_folders("elsewhere")
      for name in io.list_names("forum") { io.copy_file("forum/{name}", "elsewhere/{name}") }
      io.remove_tree("forum")
    }
  })
}

test "whatever takes the folder's name is left alone, and the facilitator is told" with scenarios {
  on_machine(() => {
    first = meeting_under_way()
    arrival = each(Arrival.all)
    second = open("other")
    press(second, "tParks\r", "Added the topic")

    // A copy that's stopped before its first save has nothing but its lock to protect it.
    if arrival is :just_opened { second.signal(:stop) } else { second.type_text("q") }
    _ = tasks.sleep(1s)
    if arrival is :only_a_record { remove_file("other/meeting.json") }
    if arrival is :damaged_meeting { write_file("other/meeting.json", "shopping list") }

    theirs = files_in("other")
    take_folder_away(each(Departure.all))
    main_host().run_function(() => io.rename("other", "forum"))
    _ = tasks.sleep(3s)
    expect files_in("forum") == theirs and screen(first).contains("Not saved")

    first.type_text("q")
    expect first.wait_for_exit(5s) == 1 and first.terminal_output().contains("- Bo: waited")
    expect files_in("forum") == theirs
  })
}

test "so is a folder that takes the name in the middle of a slow save" with scenarios {
  on_machine(() => {
    _first = meeting_under_way()
    write_file("other/record.md", "Last year")
    set_disk_fault(:slow(1s))
    _ = tasks.sleep(1s * each(1..=8))
    main_host().run_function(() => {
      io.rename("forum", "elsewhere", durable: false)
      io.rename("other", "forum", durable: false)
    })

    _ = tasks.sleep(15s)
    expect files_in("forum") == [none, "Last year"]
  })
}

// A copy stands for a drive that's been pulled out and put back.
test "once its folder is back, or an empty one is there, the meeting is saved and locked again"
    with scenarios {
  on_machine(() => {
    process = meeting_under_way()
    take_folder_away(each(Departure.all))
    press(process, "pCy\r", "Added Cy's point.")
    expect becomes_true(2s, () => screen(process).contains("Not saved"))

    is_empty = each(false, true)
    main_host().run_function(() => {
      if is_empty { io.make_folders("forum") } else { io.rename("elsewhere", "forum") }
    })

    expect becomes_true(2s, () => not screen(process).contains("Not saved"))
    expect saved_meeting().people.size == 3 and saved_record().contains("- Cy: waited")
    expect run_command("forum").stderr.contains("already open")
  })
}

test "a resumed meeting knows a copy of its folder, even before its first save" with scenarios {
  on_machine(() => {
    process = meeting_under_way()
    process.type_text("q")
    expect process.wait_for_exit(5s) == 0

    resumed = open()
    take_folder_away(:removed)
    main_host().run_function(() => io.rename("elsewhere", "forum"))
    resumed.type_text("pCy\rq")
    expect resumed.wait_for_exit(5s) == 0 and saved_meeting().people.size == 3
  })
}

// Ann has the floor, and Bo is waiting. From the third second on, each save fails at its step in
// the list. The folder then goes, and Ann speaks until she's had six seconds.
fn meeting_whose_drive_drops_out(failing_steps: [Int]) -> HostProcess {
  process = open_forum()
  press(process, "p1\rp2\r ", "Gave Ann the floor.")
  _ = tasks.sleep(2300ms)
  for step in failing_steps {
    main_host().edit_disk(disk => disk.failing_changes = [step])
    _ = tasks.sleep(1s)
    expect main_host().edit_disk(disk => disk.failing_changes.is_empty())
  }

  take_folder_away(:removed)
  _ = tasks.sleep(4s - 1s * failing_steps.size)
  expect screen(process).contains("Not saved")
  process
}

// Each file takes six changes. The last is the folder's sync, just after the file is put in place.
const steps_in_a_save = 12
const step_after_the_rename = 5

// The drive comes back, Bo speaks for 20 seconds, and the meeting is closed and opened again.
fn expect_saving_to_start_again(failing_steps: [Int]) {
  process = meeting_whose_drive_drops_out(failing_steps)
  main_host().run_function(() => io.rename("elsewhere", "forum"))
  press(process, " ", "Gave Bo the floor.")
  _ = tasks.sleep(20s)
  expect not screen(process).contains("Not saved")
  process.type_text("q")
  expect process.wait_for_exit(5s) == 0

  people = single_spaced(screen(open()))
  expect people.contains("1 Ann 0:06") and people.contains("2 Bo 0:20")
}

test "saving starts again after a drive drops out, whichever step of a save failed" with scenarios {
  on_machine(() => expect_saving_to_start_again([each(0..steps_in_a_save)]))
}

test "it does so too if the next save also failed, at any step" with scenarios {
  set_time_limit(120s)
  on_machine(() => {
    expect_saving_to_start_again([each(0..steps_in_a_save), each(0..steps_in_a_save)])
  })
}

test "an empty folder that takes the name in the middle of a slow save never has only a record"
    with scenarios {
  on_machine(() => {
    _process = meeting_under_way()
    set_disk_fault(:slow(1s))
    _ = tasks.sleep(1s * each(1..=8))
    main_host().run_function(() => {
      io.rename("forum", "elsewhere", durable: false)
      io.make_folders("forum", durable: false)
    })

    // If its drive dropped out just then, it would be refused when it came back.
    expect consistently(15s, () => files_in("forum") is not [none, some(_)])
    expect files_in("forum") is [some(_), some(_)]
  })
}

test "another meeting that comes back in its place is left alone" with scenarios {
  on_machine(() => {
    write_file("eve.txt", "Eve\n")
    other = open("other --people eve.txt")
    other.type_text("q")
    expect other.wait_for_exit(5s) == 0
    eves = files_in("other")

    process = meeting_whose_drive_drops_out([step_after_the_rename])
    main_host().run_function(() => io.rename("other", "forum"))
    press(process, " ", "Gave Bo the floor.")
    _ = tasks.sleep(20s)
    expect screen(process).contains("Not saved: a different meeting is in that folder now")
    process.type_text("q")
    expect process.wait_for_exit(5s) == 1 and process.terminal_output().contains("- Bo: 0:20")
    expect files_in("forum") == eves
  })
}
