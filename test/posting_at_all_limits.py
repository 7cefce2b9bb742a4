#!/usr/bin/env python3
"""A full audience reaches all of its limits together. Everyone must still get to post.

posting_at_all_limits.py [MEGABYTES ...], with the server's path in PROGRAM and a port in PORT.
"""
import sys

from audience import ask_or_give_way, count_gone, full_audience, post, reply_to_threads
from clients import TEXT, join_as_host, reply_when_allowed
from server import run


def posting_goes_on(megabytes, threads):
    host = join_as_host("100 1")
    ann, *others = full_audience(megabytes)
    for viewer in others:
        reply_to_threads([viewer], threads)
        assert ask_or_give_way(host, "unfriend ann") == "ok\n"  # The host has to keep reading.
    for _ in range(2000):
        reply_when_allowed(host, post(f"say {TEXT}"), TEXT)

    # ann holds nothing of her own, so it's the others who give way.
    assert ask_or_give_way(ann, "say hi").startswith("ok #")
    assert ask_or_give_way(ann, "cheer hi") == "ok\n"
    gone = count_gone(others)
    print(f"at {megabytes}M with threads of {threads}, {gone} of {len(others)} gave way")
    assert threads or gone == 0


for megabytes in [int(word) for word in sys.argv[1:]] or [32]:
    for threads in [[], [99, 99, 9]]:
        run(lambda: posting_goes_on(megabytes, threads), f"{megabytes}M")
