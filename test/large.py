#!/usr/bin/env python3
"""Resumes a meeting far larger than a day's forum in the built program, and works its keys."""
import fcntl, json, os, pty, select, struct, subprocess, termios, time

PEOPLE, TOPICS, REQUESTS, CHAIN, TURNS = 300, 20, 3000, 300, 20


def place(id):
    """The first requests are one long chain of replies, and the rest are points."""
    if 0 < id < CHAIN:
        return {"topic": 0, "parent": id - 1, "depth": id}
    return {"topic": id % TOPICS, "depth": 0}


os.mkdir("forum")
with open("forum/meeting.json", "w") as file:
    json.dump({
        "people": [{"name": f"與會者{n}", "ticket": n} for n in range(PEOPLE)],
        "last_ticket": PEOPLE,
        "requests": [
            {"person": id % PEOPLE, "kind": "point", "note": "", "raised_at": 0}
            for id in range(REQUESTS)
        ],
        "outline": {
            "topics": [{"title": f"議題{n}"} for n in range(TOPICS)],
            "places": [place(id) for id in range(REQUESTS)],
        },
    }, file)

terminal, child_side = pty.openpty()
fcntl.ioctl(terminal, termios.TIOCSWINSZ, struct.pack("HHHH", 40, 120, 0, 0))
program = subprocess.Popen(
    [os.environ["PROGRAM"], "forum"],
    stdin=child_side, stdout=child_side, stderr=child_side, start_new_session=True,
    env={**os.environ, "TERM": "xterm-256color"},
)


def wait_for(text):
    seen, deadline = b"", time.monotonic() + 60
    while text.encode() not in seen:
        assert time.monotonic() < deadline, f"it didn't show {text}: {seen[-500:]}"
        if select.select([terminal], [], [], 1)[0]:
            seen += os.read(terminal, 65536)


try:
    wait_for("Outline")
    started = time.monotonic()
    # Merge the chain's second request into its first, and then take some turns.
    keys = "\x1b[B\x1b[Bg\x1b[A\r" + " " * TURNS + "q"
    os.write(terminal, keys.encode())
    wait_for("The record is in")
    assert program.wait(10) == 0
    print(f"{TURNS} turns and a merge took {time.monotonic() - started:.2f} s")
finally:
    program.kill()

saved = json.load(open("forum/meeting.json"))
assert saved["outline"]["places"][CHAIN - 1]["depth"] == CHAIN - 2
assert sum(request["state"] != "raised" for request in saved["requests"]) == TURNS
assert max(person["passes"] for person in saved["people"]) <= 3
assert open("forum/record.md").read().count("(point) on") == REQUESTS - TURNS
