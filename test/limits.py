#!/usr/bin/env python3
"""A full audience reaches all of its limits together. Everyone must still get to post.

limits.py [MEGABYTES ...], with the server's path in PROGRAM and a port in PORT.
"""
import sys

from audience import ask_or_give_way, count_gone, full_audience, names, post, reply_to_threads
from clients import BURST, TEXT, join_as_host, joined, reply_when_allowed, visit
from server import run


def posting_goes_on(megabytes, threads):
    host = join_as_host("100 1")
    ann, *others = full_audience(megabytes)
    for viewer in others:
        reply_to_threads([viewer], threads)
        assert ask_or_give_way(host, "unfriend ann") == "ok\n"  # The host has to keep reading.
    for _ in range(2000):
        reply_when_allowed(host, post(f"say {TEXT}"), TEXT)

    # ann holds nothing of her own, so it's the others who give way.
    assert ask_or_give_way(ann, "say hi").startswith("ok #")
    assert ask_or_give_way(ann, "cheer hi") == "ok\n"
    gone = count_gone(others)
    print(f"at {megabytes}M with threads of {threads}, {gone} of {len(others)} gave way")
    assert threads or gone == 0


def a_viewers_own_reply_outlasts_what_the_room_forgets():
    host = join_as_host()
    assert visit("bob", "say hi") == ["ok #1\n"]
    ann = joined("join ann 1 600")
    assert visit("cy", "say hi") == ["ok #2\n"]
    assert ann.file.readline() == "crowd #2 cy: hi\n"
    assert ann.ask("reply 1 mine") == ["ok #3\n"]
    for first in range(4, 3004, BURST):
        assert host.ask(f"say {TEXT}", BURST) == [f"ok #{first + i}\n" for i in range(BURST)]
        for id in range(first, first + BURST):
            assert ann.file.readline() == f"host #{id} hal: {TEXT}\n"
    for _ in range(30_000 // BURST):
        visit(next(names), f"say {TEXT}", BURST)
    assert host.ask("pin 4")[0].startswith("error unknown_comment:")

    assert ann.ask("pace 100 1") == ["ok\n"]
    assert ann.file.readline() == "earlier #1 bob: hi\n"
    assert ann.file.readline() == "you #3 ann re #1: mine\n"


run(a_viewers_own_reply_outlasts_what_the_room_forgets, "32M")
for megabytes in [int(word) for word in sys.argv[1:]] or [32]:
    for threads in [[], [99, 99, 9]]:
        run(lambda: posting_goes_on(megabytes, threads), f"{megabytes}M")
