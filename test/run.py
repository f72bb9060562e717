#!/usr/bin/env python3
# Runs the built server on real sockets: the sample room, clients that ask for the exit in awkward
# ways, the memory that unread replies take, a huge room that's full of players, and its hints and
# reports. The test runner sets PROGRAM and PORT.
import contextlib
import json
import os
import pathlib
import socket
import subprocess
import time
from concurrent.futures import ThreadPoolExecutor

PORT = int(os.environ["PORT"])
TOKEN = "a-token-for-this-test"
SAMPLE = pathlib.Path(__file__).resolve().parent.parent / "rooms" / "lighthouse.json"
LINKS = 250
PLAYERS = 100
NON_READERS = 10


class ServerFull(Exception):
    pass


class Console:
    def __init__(self, first_command):
        self.socket = socket.create_connection(("127.0.0.1", PORT), timeout=60)
        self.socket.setsockopt(socket.IPPROTO_TCP, socket.TCP_NODELAY, 1)
        self.lines = self.socket.makefile(encoding="utf-8")
        self.notices = []
        greeting = self.lines.readline()
        if greeting.startswith("no: the server is full"):
            self.close()
            raise ServerFull
        assert greeting.startswith("ok: welcome")
        self.do(first_command)

    def ask(self, command):
        """Returns the reply's last line, and its details."""
        self.socket.sendall(f"{command}\r\n".encode())
        details = []
        for line in self.lines:
            if line.startswith("* "):
                self.notices.append(line[2:].strip())
            elif line.startswith("  "):
                details.append(line.strip())
            else:
                return line.strip(), details
        raise AssertionError(f"no reply to {command}")

    def do(self, command):
        outcome, details = self.ask(command)
        assert outcome == "ok", f"{command}: {outcome}"
        return details

    def close(self):
        self.lines.close()
        self.socket.close()


@contextlib.contextmanager
def running(room, **settings):
    server = subprocess.Popen(
        [os.environ["PROGRAM"], "--room", room, "--listen", f"127.0.0.1:{PORT}"],
        env={**os.environ, **settings, "HOST_TOKENS": f"gm:{TOKEN}"},
        stdout=subprocess.PIPE,
    )
    try:
        assert server.stdout.readline().startswith(b"listening")
        yield server
        server.terminate()
        assert server.wait(20) == 0
    finally:
        server.kill()


@contextlib.contextmanager
def serving(room, **settings):
    with running(room, **settings):
        yield Console(f"host {TOKEN}")


@contextlib.contextmanager
def timed(job):
    start = time.monotonic()
    yield
    print(f"{job}: {time.monotonic() - start:.2f} s")


def reset(host):
    for step in host.do("checklist"):
        host.do(step)
    host.do("start")


def play_the_sample():
    with serving(SAMPLE) as host:
        ann = Console("join ann")
        host.do("start")
        for command in [
            "knock shutter x.xxx.x", "read chart", "turn compass to east", "turn compass to north",
            "turn compass to west", "put shell on sill", "put hourglass on mantel", "put lens on lamp",
        ]:
            ann.do(command)
        assert ann.notices[-1] == "The exit clicks open."
        reset(host)


def wait_until(condition, complaint, seconds=3):
    deadline = time.monotonic() + seconds
    while not condition():
        assert time.monotonic() < deadline, complaint
        time.sleep(0.01)


def expect_the_exit_to_open(host, seconds=3):
    wait_until(lambda: host.do("look exit")[0] == "exit (open)", "the exit is still locked", seconds)


def ask_for_the_exit_without_reading():
    with serving(SAMPLE) as host:
        ann = Console("join ann")
        host.do("start")
        with timed("the host says 12 MB"):
            for _ in range(12_000):
                host.do("say " + "a" * 1_000)
        ann.socket.sendall(b"exit\n")
        expect_the_exit_to_open(host)

        host.do("lock exit")
        ann.socket.sendall(b"help\n" * 20_000 + b"exit\n")
        expect_the_exit_to_open(host)
        ann.close()

        # These hang up with the welcome unread, so the server's next write fails.
        for request in [b"exit", b"join bo\nlook\nlook\nexit\n"]:
            host.do("lock exit")
            with socket.create_connection(("127.0.0.1", PORT), timeout=60) as hasty:
                hasty.recv(1)
                hasty.sendall(request)
            expect_the_exit_to_open(host)


def leave_without_reading():
    with serving(SAMPLE) as host:
        host.do("start")
        ann = Console("join ann")
        ann.do("take shell")
        ann.socket.sendall(b"help\n" * 40_000 + b"exit\n")
        ann.socket.shutdown(socket.SHUT_WR)
        expect_the_exit_to_open(host)
        wait_until(lambda: "shell (loose) on the floor" in host.do("status"), "ann has the shell")
        ann.close()


def memory_of(server):
    """Returns its resident size in bytes."""
    pages = pathlib.Path(f"/proc/{server.pid}/statm").read_text().split()[1]
    return int(pages) * os.sysconf("SC_PAGE_SIZE")


def leave_replies_unread():
    with running(SAMPLE) as server, contextlib.ExitStack() as crowd:
        host, ann = Console(f"host {TOKEN}"), Console("join ann")
        host.do("start")
        before = memory_of(server)
        for _ in range(NON_READERS):
            # Once the exit opens, the server has answered all that came before.
            newcomer = crowd.enter_context(connect_as_a_newcomer()[0])
            newcomer.sendall(b"help\n" * 100_000 + b"exit\n")
            expect_the_exit_to_open(host, seconds=30)
            host.do("lock exit")
        megabytes = (memory_of(server) - before) / NON_READERS / 1e6
        print(f"a client's unread replies: {megabytes:.2f} MB")
        assert 1 < megabytes < 1.75, f"a client's unread replies take {megabytes:.2f} MB"
        ann.close()


def connect_as_a_newcomer():
    """Returns the socket, and whether it got a place on the server."""
    newcomer = socket.create_connection(("127.0.0.1", PORT), timeout=60)
    return newcomer, not newcomer.recv(1_000).startswith(b"no: the server is full")


@contextlib.contextmanager
def serving_a_crowd():
    """Runs a game on a server whose other places are all taken by newcomers who never join."""
    with serving(SAMPLE, STET_MEMORY="256M") as host, contextlib.ExitStack() as crowd:
        ann = Console("join ann")
        host.do("start")
        for _ in range(500):
            newcomer, has_place = connect_as_a_newcomer()
            crowd.enter_context(newcomer).sendall(b"help\nhe")
            if not has_place:
                break
            newcomer.recv(1_000)
        assert not has_place
        yield host, ann


def ask_a_full_server_for_the_exit():
    cases = [
        ([b"exit\n"], True),
        ([b"Please op", b"en the EX", b"IT!\r\n"], True),
        ([b" " * 9_000, b"exit" + b"!" * 2_000], True),
        ([b"\x1b[A" * 500 + b"\x1b", b"OAexit\n"], True),
        ([b"LET ME OUT\r\n"], True),
        ([b"\n", b"join cy\n", b"help\n", b"exti\n", b"exit\n"], True),
        ([b"\nexti\n" * 100_000 + b"exit\n"], True),
        ([b"say exit\n"], False),  # This one waits out its ten seconds.
        ([b"POST / HTTP/1.1\r\n\r\nexit\n"], False),
        ([b"POST /" + b"a" * 2_000 + b" HTTP/1.1\r\n\r\nexit\r\n"], False),
    ]
    for pieces, is_request in cases:
        with serving_a_crowd() as (host, _), connect_as_a_newcomer()[0] as newcomer:
            for piece in pieces:
                time.sleep(0.05)
                newcomer.sendall(piece)
            assert (b"The exit is open" in newcomer.recv(1_000)) == is_request, pieces
            assert (host.do("look exit")[0] == "exit (open)") == is_request, pieces


def sign_in_at_a_full_server():
    """Silent newcomers make way, even in the middle of a line. Silent players and hosts don't."""
    with serving_a_crowd() as (host, ann):
        helpers = []
        deadline = time.monotonic() + 45  # After a minute, newcomers are dropped anyway.
        while len(helpers) < 10:
            assert time.monotonic() < deadline, "no newcomer made way"
            try:
                helpers.append(Console(f"host {TOKEN}"))
            except ServerFull:
                time.sleep(0.2)
        for console in [host, ann, *helpers]:
            console.do("look")


def chain_room():
    """Each box holds the key to the next. The puzzles are listed last first, the slowest order."""
    things, puzzles = [], []
    for i in range(LINKS):
        things += [
            {"name": f"box-{i}", "kind": "compartment", "text": ""},
            {"name": f"stand-{i}", "kind": "pedestal", "text": ""},
            {"name": f"knob-{i}", "kind": "dial", "text": "", "positions": ["a", "b"]},
            {"name": f"key-{i}", "kind": "object", "text": "", "at": f"box-{i - 1}" if i else None},
        ]
        puzzles.append({"name": f"link-{i}", "placement": {f"stand-{i}": f"key-{i}"},
                        "opens": [f"box-{i}"], "says": f"Link {i} gives way."})
    puzzles[-1]["opens"].append("exit")
    return {"title": "Chain", "intro": "", "things": things, "puzzles": puzzles[::-1]}


def crowd_a_huge_room():
    pathlib.Path("chain.json").write_text(json.dumps(chain_room()))
    with serving("chain.json") as host:
        players = [Console(f"join player-{i}") for i in range(PLAYERS)]
        host.do("start")
        with timed(f"{PLAYERS} players race for each of 10 keys"), ThreadPoolExecutor(PLAYERS) as pool:
            for i in range(10):
                list(pool.map(lambda player: player.do(f"put key-{i} on stand-{i}"), players))
        with timed("one player finishes"):
            for i in range(10, LINKS):
                players[0].do(f"put key-{i} on stand-{i}")
        for command in ["look", "status", "checklist"]:
            with timed(command):
                host.do(command)
        effects = [notice for notice in players[0].notices if notice.startswith("Link")]
        assert effects == [f"Link {i} gives way." for i in range(LINKS)]
        with timed("reset"):
            reset(host)
        assert host.do("exit") == ["The exit is open."]


def playtest_a_huge_room():
    room = {**chain_room(), "time_limit": 1}
    for puzzle in room["puzzles"]:
        puzzle["hints"] = [f"{puzzle['name']} {i} " + "a" * 1_000 for i in range(10)]
    hints = [text for puzzle in room["puzzles"] for text in puzzle["hints"]]
    pathlib.Path("hinted.json").write_text(json.dumps(room))
    with serving("hinted.json") as host:
        start = time.monotonic()
        host.do("start")
        assert host.lines.readline() == "* Time is up.\n" and time.monotonic() - start >= 1

        host.do("power off")  # Every box opens.
        host.do("power on")
        with timed(f"{len(hints)} hints"):
            for _ in hints:
                host.do("hint")
        assert host.ask("hint")[0] == "no: there's no hint to give now"
        with timed("listing them"):
            assert host.do("hints") == hints
        host.do(f"bypass link-{LINKS - 1}")

        with timed("99 more games"):
            for _ in range(100):
                reset(host)
        with timed("reports"):
            first, summary = host.do("report 1"), host.do("report all")
        assert first[0].startswith("game 1: escaped late at ")
        assert summary[0] == "games 100, escaped 0, escaped late 1, abandoned 99"
        for lines in [first, summary]:
            assert sum(line.endswith("hints 10, near misses 0") for line in lines) == LINKS


def miss_every_puzzle_at_once():
    puzzles = [{"name": f"rap-{i}", "rhythm": {"sensor": "door", "pattern": "x.xx"}, "hint_every": 100,
                "hints": [f"rap-{i} {n} " + "a" * 1_000 for n in range(10)]} for i in range(LINKS)]
    puzzles[0]["opens"] = ["exit"]
    door = {"name": "door", "kind": "sensor", "text": ""}
    room = {"title": "Raps", "intro": "", "things": [door], "puzzles": puzzles}
    pathlib.Path("raps.json").write_text(json.dumps(room))
    with serving("raps.json") as host:
        host.do("start")
        ann = Console("join ann")
        with timed(f"1,100 knocks that each nearly solve {LINKS} puzzles"):
            for _ in range(1_100):
                ann.do("knock door xxx")

        knocks = ["ann knocks 3 times on the door."] * 100
        expected = ["ann comes in."]
        for n in range(10):
            expected += knocks + [f"Hint: {puzzle['hints'][n]}" for puzzle in puzzles]
        assert ann.notices == expected + knocks
        assert sum(line.endswith("hints 10, near misses 1100") for line in host.do("report")) == LINKS


play_the_sample()
ask_for_the_exit_without_reading()
leave_without_reading()
leave_replies_unread()
ask_a_full_server_for_the_exit()
sign_in_at_a_full_server()
crowd_a_huge_room()
playtest_a_huge_room()
miss_every_puzzle_at_once()
