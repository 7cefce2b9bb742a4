#!/usr/bin/env python3
"""Viewers fall behind the host. Each must catch up with no gap, or be told too_far_behind."""
from clients import BURST, TEXT, join_as_host, joined, post_many, visit
from server import run


def flood(host, count):
    for _ in range(count // BURST):
        host.send(f"say {TEXT}", BURST)
        for _ in range(2 * BURST):
            assert host.file.readline().startswith(("ok #", "host #"))


def read_host_comments(viewer, limit):
    """Reads the host's comments from the first, and returns the first other line, if any."""
    for number in range(1, limit + 1):
        line = viewer.file.readline()
        if line != f"host #{number} hal: {TEXT}\n":
            return line


def a_viewer_can_fall_ten_thousand_behind():
    """The host sends more of the largest comments than the room keeps, while viewers don't read."""
    host = join_as_host("1 1")
    slow, stalled = joined("join slow 1 600"), joined("join stalled 1 600")

    flood(host, 10_000)
    assert read_host_comments(slow, 10_000) is None
    flood(host, 90_000)
    assert read_host_comments(stalled, 100_000) == "bye too_far_behind\n"

    flood(host, 160_000)
    host.send("reply 10000 gone\nreply 10001 kept")
    assert host.file.readline().startswith("error unknown_comment:")
    assert host.file.readline() == "ok #260001\n"


def viewers_catch_up(count, may_give_up):
    """Most of a small server's viewers fall behind at once."""
    host = join_as_host()
    viewers = [joined(f"join v{number} 1 600") for number in range(60)]
    post_many(host, f"say {TEXT}", count)

    # They take turns to read, so that all are catching up at the same time.
    for first in range(1, count + 1, 100):
        for viewer in list(viewers):
            for id in range(first, first + 100):
                if (line := viewer.file.readline()) != f"host #{id} hal: {TEXT}\n":
                    assert may_give_up and line == "bye too_far_behind\n", line
                    viewers.remove(viewer)
                    break
    assert host.ask("say hi") == [f"ok #{count + 1}\n"]


def viewers_wait_for_the_hosts_replies(count, may_give_up):
    visit("ann", "say hi", 2)
    viewers = [joined(f"join v{number} 1 600") for number in range(60)]
    for viewer in viewers:
        viewer.ask("reply 1 hi")  # This takes their turn.
    for _ in range(count // 250):
        # A new connection has a turn for the parent, which one that stayed would forget.
        host = join_as_host()
        post_many(host, f"reply 2 {TEXT}", 250)
    assert visit("bob", "say hi")[0].startswith("ok #")

    for viewer in viewers:
        viewer.socket.sendall(b"pace 100 1\n")
    for viewer in viewers:
        id = 63
        while id < 63 + count and (line := viewer.file.readline()) != "bye too_far_behind\n":
            assert line, "the connection ended with no bye"
            if line.startswith("host"):
                assert line == f"host #{id} hal re #2: {TEXT}\n", line
                id += 1
        assert may_give_up or id == 63 + count


run(a_viewer_can_fall_ten_thousand_behind)
run(lambda: viewers_catch_up(10_000, may_give_up=True), "32M")
run(lambda: viewers_catch_up(2_000, may_give_up=False), "32M")
run(lambda: viewers_wait_for_the_hosts_replies(10_000, may_give_up=True), "32M")
run(lambda: viewers_wait_for_the_hosts_replies(2_000, may_give_up=False), "32M")
