#!/usr/bin/env python3
"""Takes the built relay through a year with the most people it allows, all online at once.

Names and topics are as long as they may be, and each student asks for five advisers. The relay is
killed between the ranking and the matching, and at the end half of the advisers leave. Then on new
data, all ask for the same five, and on new data again, all drop in at once. PROGRAM and PORT come
from the test runner, and the one argument is the number of rounds.
"""
import os
import random
import resource
import socket
import subprocess
import sys
import time

PORT = int(os.environ["PORT"])
ROUNDS = int(sys.argv[1]) if len(sys.argv) > 1 else 20
STUDENTS = [f"{n:s>32}" for n in range(1000)]
ADVISERS = [f"{n:a>32}" for n in range(200)]
ONE_TOO_MANY = {"late-student": 1, "late-adviser": 2}
ROLES = {**dict.fromkeys(STUDENTS, 1), **dict.fromkeys(ADVISERS, 2), **ONE_TOO_MANY, "chair": 3}
TOPICS = [f"{n:t>60}" for n in range(40)]
PLACES = 4
MAX_FILES = 2048  # The relay inherits this limit.
rng = random.Random(1)


class Client:
    def __init__(self, name, expected="OK"):
        self.socket = socket.create_connection(("127.0.0.1", PORT), timeout=60)
        self.input = self.socket.makefile()
        self.notices = []
        self.ask(f"LOGIN token-of-the-person-{name}", expected)

    def ask(self, command, expected="OK"):
        """Returns the items of the reply, and keeps any notices that came before its end."""
        self.socket.sendall(f"{command}\n".encode())
        return self.read_reply(command, expected)

    def read_reply(self, command, expected):
        items = []
        for line in self.input:
            if line.startswith("* "):
                self.notices.append(line[2:-1])
            elif line.startswith("- "):
                items.append(line[2:-1])
            else:
                assert line.startswith(expected), f"{command[:40]} gave {line}"
                self.was_accepted = line.startswith("OK")
                return items
        raise AssertionError(f"{command[:40]} got no reply")

    def status(self):
        self.ask("STATUS")
        notices, self.notices = self.notices, []
        return notices


def start(roles, is_piped=False, data="data"):
    people = "".join(f"{name} {role} token-of-the-person-{name}\n" for name, role in roles.items())
    with open("people", "w") as file:
        file.write(people)
    path = "/dev/stdin" if is_piped else "people"
    flags = ["--listen", f"127.0.0.1:{PORT}", "--people", path, "--data", data]
    pipes = {"stdin": subprocess.PIPE, "stdout": subprocess.PIPE}
    relay = subprocess.Popen([os.environ["PROGRAM"], *flags], **pipes)
    relays.append(relay)
    with relay.stdin:
        relay.stdin.write(people.encode() if is_piped else b"")
    assert relay.stdout.readline().startswith(b"listening"), "the relay didn't start"


def timed(client, command):
    began = time.monotonic()
    items = client.ask(command)
    verb = command.split()[0]
    slowest[verb] = max(slowest.get(verb, 0), round(time.monotonic() - began, 3))
    return items


def interview(clients):
    for name in STUDENTS + ADVISERS:
        clients[name].ask("JOIN " + ", ".join(rng.sample(TOPICS, 10)))
    for name in ONE_TOO_MANY:
        clients[name].ask("JOIN logic", "ERR full")
    for name in ADVISERS:
        clients[name].ask(f"PLACES {PLACES}")
    for name in STUDENTS:
        timed(clients[name], "ASK " + " ".join(requests[name]))

    timed(clients["chair"], f"START {ROUNDS} 60")
    for name in ADVISERS:
        partner = clients[name].status()[-1].split()[3].rstrip(":")
        clients[name].ask(f"SAY {partner} {'x' * 1000}")
        assert f"FROM {name}: {'x' * 1000}" in clients[partner].status()

    for number in range(1, ROUNDS + 1):
        timed(clients["chair"], f"END {number}")
        if number % 50 == 0:  # Someone who never read their notices would be dropped.
            for client in clients.values():
                client.status()


def rank(clients):
    """The students all agree, and each is liked more than the last, which is the most work."""
    lists = {}
    for name in STUDENTS + ADVISERS:
        met = [item.split(":")[0] for item in timed(clients[name], "MET")]
        assert len(met) == (ROUNDS if ROLES[name] == 2 else ROUNDS // 5), "the turns weren't even"
        lists[name] = sorted(met, key=order.get, reverse=True)
        timed(clients[name], "RANK " + " ".join(lists[name]))
    return lists


def check_requests(clients, lists):
    """Those with no client have left the department, and `lists` has whom each person met."""
    for name in filter(clients.get, STUDENTS):
        states = {it: "waiting" if it in clients else "left" for it in requests[name]}
        states.update({it: "done" for it in requests[name] if it in lists[name]})
        assert timed(clients[name], "ASK") == [f"{it} {state}" for it, state in states.items()]
    for name in (STUDENTS[0], ADVISERS[0], "chair"):
        assert len(timed(clients[name], "ADVISERS")) == len(ADVISERS) - 1
        assert timed(clients[name], "ADVISERS " + "t" * 34000) == []


def ask_for_the_same_five(clients):
    wanted = ADVISERS[:-6:-1]
    for name in STUDENTS + ADVISERS:
        clients[name].ask("JOIN logic")
    for name in STUDENTS:
        clients[name].ask("ASK " + " ".join(wanted))
    clients[STUDENTS[0]].ask("ASK" + " a" * 17000, "ERR too_many")

    began = time.monotonic()
    timed(clients["chair"], "START 1 10")
    assert time.monotonic() - began < 1, "the round took over a second to begin"
    notices = [clients[name].status()[-1].split() for name in STUDENTS]
    assert [words[0] for words in notices] == ["INTERVIEW"] * 200 + ["ROUND"] * 800
    assert [words[3].rstrip(":") for words in notices[:5]] == wanted


def partner_of(client):
    words = client.status()[-1].split()
    return words[3].rstrip(":") if words[0] == "INTERVIEW" else None


def drop_in_at_once(clients):
    """All but one of the advisers join after the round has begun. Returns everyone's partner."""
    for name in STUDENTS + ADVISERS:
        clients[name].ask("JOIN " + ", ".join(rng.sample(TOPICS, 10)))
        if name == ADVISERS[0]:
            clients["chair"].ask("START 1 10")

    began = time.monotonic()
    for name in STUDENTS:
        clients[name].socket.sendall(b"DROPIN\n")
    for name in STUDENTS:
        clients[name].read_reply("DROPIN", ("OK", "ERR wait"))
    slowest["DROPIN by all"] = round(time.monotonic() - began, 3)

    accepted = [name for name in STUDENTS if clients[name].was_accepted]
    partners = {name: partner_of(client) for name, client in clients.items()}
    assert sorted(partners[name] for name in ADVISERS) == sorted([STUDENTS[0], *accepted])
    assert all(partners[other] == name for name, other in partners.items() if other)
    return partners


def check_matching(clients, lists):
    """Those with no client have left the department."""
    timed(clients["chair"], "MATCH")
    adviser_of, taken = {}, {name: [] for name in ADVISERS}
    for line in timed(clients["chair"], "WHO"):
        if "adviser=" in line:
            student, adviser = line.split()[0], line.split("adviser=")[1]
            assert student in clients and adviser in clients
            assert adviser in lists[student] and student in lists[adviser]
            assert any(notice.startswith(f"MATCHED #{adviser}:") for notice in clients[student].status())
            adviser_of[student] = adviser
            taken[adviser].append(student)

    assert all(len(students) <= PLACES for students in taken.values())
    for student in filter(clients.get, STUDENTS):
        for adviser in filter(clients.get, lists[student]):
            if adviser == adviser_of.get(student):
                break
            position = lists[adviser].index
            assert len(taken[adviser]) == PLACES, "an adviser with room refused a listed student"
            assert max(map(position, taken[adviser])) < position(student), "it isn't stable"
    return adviser_of


def check_releases(clients, adviser_of):
    """Those with no client have left the department."""
    stranded = {student for student, adviser in adviser_of.items() if adviser not in clients}
    assert stranded and stranded != set(adviser_of)
    for student in adviser_of:
        if student in stranded:
            timed(clients["chair"], f"RELEASE {student}")
        else:
            clients["chair"].ask(f"RELEASE {student}", "ERR final")

    for student, adviser in adviser_of.items():
        outcome = "UNMATCHED" if student in stranded else f"MATCHED #{adviser}:"
        notices = [notice for notice in clients[student].status() if "MATCHED" in notice]
        assert notices[-1].startswith(outcome)
        assert (len(notices) > 2) == (student in stranded), "only the login and STATUS tell the rest"


order = {name: at for at, name in enumerate(ROLES)}
requests = {name: rng.sample(ADVISERS, 5) for name in STUDENTS}
relays, slowest = [], {}
resource.setrlimit(resource.RLIMIT_NOFILE, (MAX_FILES, MAX_FILES))
try:
    start(ROLES)
    everyone = {name: Client(name) for name in ROLES}
    interview(everyone)
    rankings = rank(everyone)
    relays[-1].kill()
    relays[-1].wait()
    everyone.clear()  # This closes their sockets.

    # The most wanted adviser leaves, and the most wanted student is now listed as an adviser.
    staying = {name: role for name, role in ROLES.items() if name not in (STUDENTS[-1], ADVISERS[-1])}
    start({**staying, STUDENTS[-1]: 2})
    Client(ADVISERS[-1], "ERR token")
    Client(STUDENTS[-1], "ERR changed_role")
    everyone = {name: Client(name) for name in staying}
    check_requests(everyone, rankings)
    matches = check_matching(everyone, rankings)
    relays[-1].kill()
    relays[-1].wait()
    everyone.clear()

    staying = {name: role for name, role in staying.items() if name not in ADVISERS[::2]}
    start(staying, is_piped=True)
    everyone = {name: Client(name) for name in staying}
    check_releases(everyone, matches)
    relays[-1].terminate()
    assert relays[-1].wait(20) == 0, "the relay didn't stop cleanly"
    everyone.clear()

    start(ROLES, data="new-data")
    ask_for_the_same_five({name: Client(name) for name in ROLES})
    relays[-1].kill()
    relays[-1].wait()

    start(ROLES, data="drop-in-data")
    paired = drop_in_at_once({name: Client(name) for name in ROLES})
    relays[-1].kill()
    relays[-1].wait()
    start(ROLES, data="drop-in-data")
    assert {name: partner_of(Client(name)) for name in ROLES} == paired
    print("slowest, in seconds:", slowest)
finally:
    for each in relays:
        each.kill()
