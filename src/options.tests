// The command line, whose options set up a new meeting.
import server/scenarios { read_file, run_command, write_file }
import ./testing/machine { files_in, on_machine, open, press, saved_record }
import ./words { length_rule }

test "it says so if there's no terminal, or no folder" with scenarios {
  on_machine(() => {
    result = run_command("forum")
    expect result.exit_code == 1 and result.stderr.contains("can't use the terminal")
    expect run_command("").exit_code == 2
  })
}

test "the options set up a new meeting, and leave a saved one as it is" with scenarios {
  on_machine(() => {
    write_file("people.txt", "陳怡君\n林志明\n")
    first = open("forum --people people.txt --max-passes 5")
    press(first, "tBuses\rp2\r", "0/5")
    first.type_text("l2\rq")
    expect first.wait_for_exit(5s) == 0 and saved_record().contains("- 陳怡君: didn't ask to speak")

    second = open("forum --people people.txt --max-passes 5")
    press(second, "", "It keeps its own people and limit.")
    press(second, "", "0/2")
  })
}

test "a bad roster or limit starts no meeting" with scenarios {
  on_machine(() => {
    write_file("people.txt", "陳怡君\n林志明\n陳怡君\n")
    expect run_command("forum --people people.txt").stderr.contains("line 3 of --people repeats")
    expect run_command("forum --people missing.txt").stderr.contains("no such file")
    expect run_command("forum --max-passes -1").exit_code == 2
    expect read_file("forum/meeting.json") is none
  })
}

test "an agenda and a turn length set up a new meeting, and a saved one keeps its own"
    with scenarios {
  on_machine(() => {
    write_file("agenda.txt", "Buses | 20\r\n\r\nParks\nBudget|1:30\nA | B | 5\n")
    first = open("forum --agenda agenda.txt --turn 1:30")
    for text in ["Active: Buses", "20:00 left", "Turn length 1:30"] { press(first, "", text) }
    press(first, "u", "There's nothing to undo.")
    first.type_text("q")
    expect first.wait_for_exit(5s) == 0

    write_file("agenda.txt", "Trees | soon")
    (options, kept) = each(
      ("--agenda agenda.txt", "agenda and turn length"),
      ("--turn 5", "agenda and turn length"),
      ("--agenda agenda.txt --max-passes 1", "people, limit, agenda and turn length"),
    )
    second = open("forum {options}")
    for text in ["keeps its own {kept}.", "Active: Buses", "20:00 left", "Turn length 1:30"] {
      press(second, "", text)
    }
  })
}

test "a bad agenda or turn length starts no meeting" with scenarios {
  on_machine(() => {
    write_file("agenda.txt", "Buses\nParks | soon")
    result = run_command("forum --agenda agenda.txt")
    expect result.exit_code == 1 and result.stderr.contains("line 2 of --agenda has a bad length")
    expect run_command("forum --agenda missing.txt").stderr.contains("no such file")

    refused = run_command("forum --turn {each("0", "1:5", "1000", "soon")}")
    expect refused.exit_code == 2 and refused.stderr.contains("from 0:01 to 999:59")
    expect files_in("forum") == [none, none]
  })
}

test "the refusal of a bad length reads as one sentence" with scenarios {
  on_machine(() => {
    write_file("agenda.txt", "Buses | 0\n")
    result = run_command("forum --agenda agenda.txt")
    expect result.exit_code == 1
    expect result.stderr
      == "who-speaks-next: line 1 of --agenda has a bad length, which must be like 20 or 1:30, "
        + "from 0:01 to 999:59\n"
  })
}

test "--turn refuses a bad length in the same words" with scenarios {
  on_machine(() => {
    expect run_command("forum --turn 0").stderr
      == "who-speaks-next: --turn: {length_rule} (see --help)\n"
  })
}
