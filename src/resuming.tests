// Opening a saved meeting: what carries on, and which files are refused.
import json
import tasks
import server/scenarios { power_loss, read_file, run_command, write_file }
import ./record
import ./testing/machine {
  meeting_under_way, on_machine, open, open_forum, press, saved_meeting, saved_record, screen,
}
import ./testing/reading { agenda_line_on }

test "after a kill or a power cut, the meeting carries on with the timer on hold" with scenarios {
  on_machine(() => {
    process = meeting_under_way()
    if each(false, true) { power_loss() } else { process.signal(:kill) }
    _ = tasks.sleep(20m)

    resumed = open()
    press(resumed, "", "on hold at 0:10")
    press(resumed, "", "unheard · waited 0:10")
    press(resumed, " ", "Gave Bo the floor.")
  })
}

test "a meeting that's opened again says so, and has nothing to undo" with scenarios {
  on_machine(() => {
    first = open_forum()
    press(first, "p1\r ", "Gave Ann the floor.")
    _ = tasks.sleep(5s)
    press(first, "h", "Put the timer on hold.")
    press(first, "h", "Restarted the timer.")
    press(first, "s", "Ended Ann's turn at 0:05.")
    first.type_text("q")
    expect first.wait_for_exit(5s) == 0

    second = open()
    press(second, "", "Carrying on from the saved meeting.")
    press(second, "u", "There's nothing to undo.")
  })
}

test "whichever step of a save goes wrong, the meeting can carry on" with scenarios {
  on_machine(() => {
    process = meeting_under_way()
    simulate(() => {
      process.type_text("pCy\r")
      _ = tasks.sleep(1s)
    })

    power_loss()
    resumed = open()
    press(resumed, " ", "Gave Bo the floor.")
    resumed.type_text("q")
    expect resumed.wait_for_exit(5s) == 0

    // It's the save from before the fault or a later one, and the record agrees with it.
    meeting = saved_meeting()
    expect meeting.time_used(0) >= 10 and meeting.time_used(0) == meeting.clock
    expect meeting.hand_wait(1) == meeting.clock and saved_record() == record.write(meeting)
  })
}

// The record is written second, since a folder that has only a record is refused.
test "a fault in the very first save doesn't leave a folder that can't be opened" with scenarios {
  on_machine(() => {
    press(open(), "tBuses\r", "Added the topic")
    expect read_file("forum/meeting.json") is none
    simulate(() => _ = tasks.sleep(1500ms))

    power_loss()
    press(open(), "tParks\r", "Added the topic")
  })
}

test "the active topic and the lengths survive a kill" with scenarios {
  on_machine(() => {
    process = meeting_under_way()
    press(process, "ob20\rL1:30\r", "Set the turn length")
    _ = tasks.sleep(1s)
    process.signal(:kill)
    _ = tasks.sleep(1s)
    line = agenda_line_on(screen(open()))
    expect line == "Active: Buses Topic 19:49 left Turn 1:19 left"
  })
}

test "a turn and a topic that ran over are over by as much when it's opened again" with scenarios {
  on_machine(() => {
    write_file("agenda.txt", "Buses | 0:05\nParks | 10\nBudget\n")
    first = open("forum --agenda agenda.txt --turn 0:03")
    press(first, "pAnn\r ", "Gave Ann the floor.")
    _ = tasks.sleep(8s)
    over = ["Active: Buses", "Topic 0:03 over", "Turn 0:05 over"]
    for text in over { press(first, "", text) }
    first.type_text("q")
    expect first.wait_for_exit(5s) == 0 and saved_meeting().timer is :running
    expect saved_record().contains("## Topics covered\n\n- **Buses**, 0:08 of 0:05\n")
    expect saved_record().contains("## Topics not reached\n\n- Parks, 10:00 allowed\n- Budget\n")

    second = open()
    _ = tasks.sleep(5s)
    press(second, "", "on hold at 0:08")
    for text in over { press(second, "", text) }
  })
}

test "A answers a question from before a quit, and the answer is saved as any turn is"
    with scenarios {
  on_machine(() => {
    first = open_forum()
    press(first, "p1\r ", "Gave Ann the floor.")
    _ = tasks.sleep(20s)
    press(first, "c2\r ", "Gave Bo the floor.")
    _ = tasks.sleep(5s)
    first.type_text("q")
    expect first.wait_for_exit(5s) == 0

    second = open()
    press(second, "A", "reply to Bo")
    _ = tasks.sleep(10s)
    second.type_text("q")
    expect second.wait_for_exit(5s) == 0
    meeting = saved_meeting()
    expect meeting.time_used(0) == 30 and meeting.time_used(1) == 5
    expect meeting.time_on(0) == 35 and meeting.time_on(1) == 0
    expect saved_record().contains("    - Bo (clarification), 0:05\n      - Ann (reply), 0:10\n")
    press(open(), "", "on hold at 0:10")
  })
}

test "a meeting from before there were agendas opens with no active topic and no lengths"
    with scenarios {
  on_machine(() => {
    write_file(
      "forum/meeting.json",
      `{"people":[{"name":"Ann","ticket":1,"waiting_since":1,"passes":0}],"requests":[{"person":0,`
        + `"kind":"point","note":"","raised_at":1,"state":"raised","spoken":0}],"outline":{"topics":`
        + `[{"title":"Buses","is_parked":false},{"title":"Parks","is_parked":false}],"places":`
        + `[{"topic":1,"depth":0,"is_parked":false}]},"clock":4,"timer":"stopped","timed":0,`
        + `"pass_limit":3,"last_ticket":1}`,
    )
    process = open()
    press(process, "", "next 0:03")
    process.type_text("q")
    expect process.wait_for_exit(5s) == 0

    meeting = saved_meeting()
    expect meeting.outline.active is none and meeting.turn_length is none
    expect meeting.outline.topics.map(topic => topic.allowance) == [none, none]
  })
}

test "a file that breaks the meeting's rules is refused and left alone" with scenarios {
  on_machine(() => {
    process = meeting_under_way()
    process.type_text("q")
    expect process.wait_for_exit(5s) == 0

    (good, bad) = each(
      (`"spoken":10`, `"spoken":9`),
      (`"person":1`, `"person":2`),
      (`"topic":0`, `"topic":1`),
      (`"depth":0`, `"parent":0,"depth":1`),
      (`"latest":0`, `"latest":1`),
      (`"places"`, `"active":1,"places"`),
      (`"last_ticket"`, `"turn_length":0,"last_ticket"`),
      (`"people"`, "shopping list"),
    )
    damaged = json.encode(saved_meeting()).replace(good, bad)
    write_file("forum/meeting.json", damaged)
    result = run_command("forum")
    expect result.exit_code == 1 and result.stderr.contains("doesn't hold a valid meeting")
    expect read_file("forum/meeting.json") == damaged
  })
}

test "a file that gives two people the same place in line is refused" with scenarios {
  on_machine(() => {
    process = meeting_under_way()
    process.type_text("pCy\rq")
    expect process.wait_for_exit(5s) == 0

    write_file(
      "forum/meeting.json",
      json.encode(saved_meeting()).replace(`"ticket":3`, `"ticket":2`),
    )
    expect run_command("forum").stderr.contains("doesn't hold a valid meeting")
  })
}
