#!/usr/bin/env python3
"""Runs a crowded webcast on real sockets, and checks every line that every viewer gets.

crowd.py [VIEWERS [SECONDS [POSTS_PER_SECOND [REMOVALS]]]], with the server's path in PROGRAM and a
port in PORT. If there are any removals, the host also blocks 200 words.
"""
import math
import random
import re
import resource
import selectors
import sys
import time
from collections import Counter, deque

from server import TOKEN, connect, run, shut_down

COMMENT = re.compile(r"(\w+) #(\d+) (\w+)(?: re #(\d+))?: .+")
GONE = re.compile(r"gone #(\d+)(?: re #(\d+))?")
CHEER = re.compile(r"(cheer|cheered) (\d+) x(\d+): goal")

by_viewers = set()
removed = {}  # Each id, and when the host was told that it's removed.


class Viewer:
    def __init__(self, name, greeting, lines, seconds):
        self.name, self.pace, self.rate = name, (lines, seconds), lines / seconds
        self.joined_at = time.monotonic()
        # The server makes a line after it gets the commands that it answered earlier. That gives
        # each line a time that it can't be older than, however late the network or this script is.
        self.made_after = self.joined_at
        self.recent = []  # Those times, for the last paced line of the old pace and all since.
        self.unanswered = deque()
        self.socket = connect()
        self.send(f"{greeting} {lines} {seconds}")
        assert self.socket.recv(100) == f"ok joined as {name}\n".encode()
        self.unfinished = b""
        self.seen, self.posted = set(), set()
        self.hidden = set()  # What came as gone, or was listed as removed.
        self.last_seen = None
        self.unseen_cheers = self.paced = 0
        self.cheered_in, self.totals = set(), {}

    def send(self, line):
        self.socket.sendall(line.encode() + b"\n")

    def command(self, line):
        self.unanswered.append((time.monotonic(), line))
        self.send(line)

    def read(self):
        data = self.socket.recv(1 << 16)
        assert data, f"{self.name} was disconnected"
        *lines, self.unfinished = (self.unfinished + data).split(b"\n")
        for line in lines:
            self.check(line.decode())

    def check(self, line):
        if line.startswith("ok"):
            self.made_after, command = self.unanswered.popleft()
            if command.startswith("pace "):
                self.pace = tuple(int(word) for word in command.split()[1:])
                self.rate = max(self.rate, self.pace[0] / self.pace[1])
                self.recent = self.recent[-1:]
            if command.startswith("remove "):
                removed[int(command.split()[1])] = time.monotonic()
            if line != "ok":
                self.posted.add(int(line.removeprefix("ok #")))
        elif line.startswith("error removed:"):
            self.made_after, command = self.unanswered.popleft()
            assert int(command.split()[1]) in removed, f"{self.name} got {line}"
        elif line.startswith("removed #"):
            for id in map(int, line.split(" #")[1:]):
                assert id in removed and id in self.seen and id not in self.hidden, line
                self.hidden.add(id)
            self.check_pace()
        elif match := GONE.fullmatch(line):
            assert int(match[1]) in removed, f"{self.name} got {line}"
            assert not match[2] or int(match[2]) in self.seen, f"no parent for {line}"
            self.seen.add(int(match[1]))
            self.hidden.add(int(match[1]))
            self.check_pace()
        elif match := CHEER.fullmatch(line):
            self.totals[match[2]] = int(match[3])
            if match[1] == "cheer":
                self.check_pace()
            else:
                self.unseen_cheers -= 1
                self.cheered_in.add(match[2])
        else:
            match = COMMENT.fullmatch(line)
            assert match, f"{self.name} got {line}"
            assert not match[4] or int(match[4]) in self.seen, f"no parent for {line}"
            self.last_seen = int(match[2])
            self.seen.add(self.last_seen)
            is_paced = match[3] not in ("hal", self.name)
            assert (match[1] == "host") == (match[3] == "hal"), f"{self.name} got {line}"
            assert (match[1] in ("host", "you")) != is_paced, f"{self.name} got {line}"
            if is_paced:
                assert self.made_after < removed.get(self.last_seen, math.inf), line
                by_viewers.add(self.last_seen)
                self.check_pace()

    def check_pace(self):
        now, (lines, seconds) = time.monotonic(), self.pace
        for back, made_after in enumerate(reversed(self.recent[-lines:]), 1):
            assert now - made_after >= back * seconds / lines, f"{self.name} got lines too fast"
        self.recent.append(self.made_after)

        self.paced += 1
        allowed = 1 + (now - self.joined_at) * self.rate
        assert self.paced <= allowed, f"{self.name} got too many lines"


def hold_webcast(viewer_count, seconds, posts_per_second, removals):
    rng = random.Random(1)
    by_viewers.clear()
    removed.clear()
    host = Viewer("hal", f"host {TOKEN}", 5, 1)
    paces = [(1, 1), (2, 1), (5, 10)]
    viewers = [Viewer(f"v{i}", f"join v{i}", *paces[i % 3]) for i in range(viewer_count)]
    selector = selectors.DefaultSelector()
    for viewer in [host] + viewers:
        selector.register(viewer.socket, selectors.EVENT_READ, viewer)

    def read_until(is_done, what):
        deadline = time.monotonic() + 120
        while not is_done():
            assert time.monotonic() < deadline, f"gave up waiting for {what}"
            for key, _ in selector.select(0.01):
                key.data.read()

    def is_settled():
        return all(
            len(v.unanswered) == v.unseen_cheers == 0 and v.posted <= v.seen for v in [host] + viewers
        )

    # One viewer has the most friends that are allowed, and the rest have a few.
    for viewer in viewers:
        for friend in rng.sample(viewers, min(500, viewer_count) if viewer is viewers[0] else 5):
            viewer.command(f"friend {friend.name}")
    for number in range(200 if removals else 0):
        host.command(f"block xx{number}x")
    read_until(is_settled, "friends")

    # These send a command at every tick, which times their lines closely. Half of them change pace.
    timed = [Viewer(f"t{i}", f"join t{i}", *paces[i % 3]) for i in range(30)]
    for viewer in timed:
        selector.register(viewer.socket, selectors.EVENT_READ, viewer)
    viewers += timed

    cheerers = set()
    start = time.monotonic()
    for tick in range(seconds * 10):
        for i, viewer in enumerate(timed):
            changes = i % 2 == 1 and (tick + i) % 25 == 0
            viewer.command("pace %d %d" % rng.choice(paces) if changes else "unfriend nobody")
        for viewer in rng.sample(viewers, posts_per_second // 10):
            roll, text = rng.random(), "x" * rng.choice([20, 40, 500])
            if roll < 0.3:
                cheerers.add(viewer.name)
                viewer.unseen_cheers += 1
                viewer.command("cheer goal")
            elif roll < 0.5 and viewer.last_seen:
                viewer.command(f"reply {viewer.last_seen} {text}")
            else:
                viewer.command(f"say {text}")
        if tick % 100 == 50 and host.last_seen:
            host.command(f"reply {host.last_seen} good question")
        elif tick % 50 == 0:
            host.command("say welcome")
        for viewer in rng.choices(viewers, k=removals):
            if len(removed) >= removals * (tick + 1) / (seconds * 10):
                break
            id = rng.choice([viewer.last_seen, max(viewer.posted, default=None)])
            if (id in by_viewers or id in viewer.posted) and id not in removed:
                removed[id] = math.inf
                host.command(f"remove {id}")
        read_until(lambda: time.monotonic() >= start + (tick + 1) / 10, "the next tick")

    read_until(is_settled, "everyone's own comments")
    late = time.monotonic() - start - seconds

    # A long run has several counts, since one ends when nobody new has joined it for a while.
    counts = Counter(count for viewer in viewers for count in viewer.cheered_in)
    for count, people in counts.items():
        assert max(viewer.totals.get(count, 0) for viewer in viewers) == people
    assert len(counts) == 1 or seconds >= 15
    print(f"{len(cheerers)} people cheered, in counts of {list(counts.values())}")

    read_until(lambda: all(host.posted <= viewer.seen for viewer in viewers), "the host's comments")
    read_until(lambda: all(viewer.paced > 0 for viewer in viewers), "a line for everyone")
    if removals:
        # A long run shows a viewer more than the server remembers.
        short = [v for v in viewers if len(v.seen) < 400]
        read_until(lambda: all(removed.keys() & v.seen == v.hidden for v in short), "removed lines")
        print(f"{len(removed)} removals hid {sum(len(v.hidden) for v in viewers)} lines")
    print(f"{len(viewers)} viewers got {sum(v.paced for v in viewers)} paced lines; {late:.2f}s late")
    shut_down()


def main(arguments):
    viewer_count, seconds, posts_per_second, removals = arguments + [3000, 8, 1000, 0][len(arguments):]
    before = resource.getrusage(resource.RUSAGE_CHILDREN)
    run(lambda: hold_webcast(viewer_count, seconds, posts_per_second, removals))
    usage = resource.getrusage(resource.RUSAGE_CHILDREN)
    user, system = usage.ru_utime - before.ru_utime, usage.ru_stime - before.ru_stime
    print(f"server: {user:.1f}s user, {system:.1f}s system, {usage.ru_maxrss >> 10} MB")


main([int(argument) for argument in sys.argv[1:]])
if len(sys.argv) == 1:
    main([3000, 8, 1000, 1000])
