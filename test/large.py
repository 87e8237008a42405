#!/usr/bin/env python3
"""Opens meetings far larger than a day's forum in the built program, and works its keys."""
import fcntl, json, os, pty, select, struct, subprocess, termios, time

PEOPLE, TOPICS, REQUESTS, CHAIN, TURNS = 300, 20, 3000, 300, 20
AGENDA = 10_000


def place(id):
    """The first requests are one long chain of replies, and the rest are points."""
    if 0 < id < CHAIN:
        return {"topic": 0, "parent": id - 1, "depth": id}
    return {"topic": id % TOPICS, "depth": 0}


def save_meeting(folder, is_last_round):
    """In the last round, every hand is a first-timer's, on the active topic."""
    meeting = {
        "people": [{"name": f"與會者{n}", "ticket": n} for n in range(PEOPLE)],
        "last_ticket": PEOPLE,
        "requests": [
            {"person": id % PEOPLE, "kind": "point", "note": "", "raised_at": 0}
            for id in range(REQUESTS)
        ],
        "outline": {
            "topics": [{"title": f"議題{n}"} for n in range(TOPICS)],
            "places": [place(id) for id in range(REQUESTS)],
        },
    }
    if is_last_round:
        outline = meeting["outline"]
        meeting["turn_length"], outline["active"], outline["topics"][0]["allowance"] = 60, 0, 600
        outline["places"] = [{**spot, "topic": 0} for spot in outline["places"]]

    os.mkdir(folder)
    with open(f"{folder}/meeting.json", "w") as file:
        json.dump(meeting, file)


def work(arguments, first_text, keys):
    """Types the keys once the screen has that text, and returns the saved meeting and record."""
    terminal, child_side = pty.openpty()
    fcntl.ioctl(terminal, termios.TIOCSWINSZ, struct.pack("HHHH", 40, 120, 0, 0))
    program = subprocess.Popen(
        [os.environ["PROGRAM"], *arguments],
        stdin=child_side, stdout=child_side, stderr=child_side, start_new_session=True,
        env={**os.environ, "TERM": "xterm-256color"},
    )

    def wait_for(text):
        seen, deadline = b"", time.monotonic() + 60
        while text.encode() not in seen:
            assert time.monotonic() < deadline, f"it didn't show {text}: {seen[-500:]}"
            if select.select([terminal], [], [], 1)[0]:
                seen += os.read(terminal, 65536)

    folder = arguments[0]
    try:
        wait_for(first_text)
        started = time.monotonic()
        os.write(terminal, f"{keys}q".encode())
        wait_for("The record is in")
        assert program.wait(10) == 0
        print(f"{folder}: the keys took {time.monotonic() - started:.2f} s")
    finally:
        program.kill()

    return json.load(open(f"{folder}/meeting.json")), open(f"{folder}/record.md").read()


for folder, is_last_round in [("forum", False), ("last-round", True)]:
    save_meeting(folder, is_last_round)
    # Merge the chain's second request into its first, and then take some turns.
    keys = "\x1b[B\x1b[Bg\x1b[A\r" + " " * TURNS
    if is_last_round:
        saved, record = work([folder], "Last round", keys + "ny")
        assert saved["outline"]["active"] == 1
    else:
        saved, record = work([folder], "Outline", keys)

    assert saved["outline"]["places"][CHAIN - 1]["depth"] == CHAIN - 2
    assert sum(request["state"] != "raised" for request in saved["requests"]) == TURNS
    assert max(person["passes"] for person in saved["people"]) <= 3
    assert record.count("(point) on") == REQUESTS - TURNS

# The deepest request is a clarification that's on hold, and everyone is at the limit.
save_meeting("question", is_last_round=True)
saved = json.load(open("question/meeting.json"))
saved["requests"][CHAIN - 1].update(kind="clarification", state={"called": 0})
saved.update(latest=CHAIN - 1, timer="paused", pass_limit=0)
with open("question/meeting.json", "w") as file:
    json.dump(saved, file)

saved, record = work(["question"], "Last round", "Ayu" * TURNS + "Ay")
assert saved["latest"] == REQUESTS and len(saved["requests"]) == REQUESTS + 1
assert saved["requests"][REQUESTS]["person"] == CHAIN - 2
assert saved["outline"]["places"][REQUESTS]["parent"] == CHAIN - 1
assert sum(person["passes"] for person in saved["people"]) == CHAIN - 2

# Every hand is under the first, and every other one is a clarification. Merge the first into the
# last, and then add a hand by a name with a stray hyphen, and press Alt-Backspace in its note.
save_meeting("merge", is_last_round=False)
saved = json.load(open("merge/meeting.json"))
for id in range(1, REQUESTS - 1):
    saved["requests"][id]["kind"] = "clarification" if id % 2 else "reply"
    saved["outline"]["places"][id] = {"topic": 0, "parent": 0, "depth": 1}
with open("merge/meeting.json", "w") as file:
    json.dump(saved, file)

saved, record = work(["merge"], "Outline", "\x1b[Bg\x1b[F\rp與會-者299\tfare\x1b\x7fis\r")
parents = [spot.get("parent") for spot in saved["outline"]["places"][1:REQUESTS - 1]]
assert parents == [0 if id % 2 else REQUESTS - 1 for id in range(1, REQUESTS - 1)]
assert len(saved["people"]) == PEOPLE and saved["requests"][REQUESTS]["person"] == 299
assert saved["requests"][REQUESTS]["note"].endswith("is")

with open("agenda.txt", "w") as file:
    file.writelines(f"議題{n} | 999:59\n" for n in range(AGENDA))

saved, record = work(["agenda", "--agenda", "agenda.txt"], "999:59 left", "n" * TURNS)
assert saved["outline"]["active"] == TURNS and record.count(", 999:59 allowed") == AGENDA
