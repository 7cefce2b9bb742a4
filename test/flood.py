#!/usr/bin/env python3
"""The host sends the largest comments, more than the room keeps, while viewers stop reading."""
from clients import BURST, TEXT, join_as_host, joined
from server import run


def flood(host, count):
    for _ in range(count // BURST):
        host.send(f"say {TEXT}", BURST)
        for _ in range(2 * BURST):
            assert host.file.readline().startswith(("ok #", "host #"))


def read_host_comments(viewer, limit):
    """Reads the host's comments from the first, and returns the first other line, if there is one."""
    for number in range(1, limit + 1):
        line = viewer.file.readline()
        if line != f"host #{number} hal: {TEXT}\n":
            return line


def a_viewer_can_fall_ten_thousand_behind():
    host = join_as_host("1 1")
    slow, stalled = joined("join slow 1 600"), joined("join stalled 1 600")

    flood(host, 10_000)
    assert read_host_comments(slow, 10_000) is None
    flood(host, 90_000)
    assert read_host_comments(stalled, 100_000) == "bye too_far_behind\n"

    flood(host, 160_000)
    host.send("reply 10000 gone\nreply 10001 kept")
    assert host.file.readline().startswith("error unknown_comment:")
    assert host.file.readline() == "ok #260001\n"


run(a_viewer_can_fall_ten_thousand_behind)
