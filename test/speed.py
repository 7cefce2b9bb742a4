#!/usr/bin/env python3
"""What a host's commands cost in a large audience. Each test compares two times."""
import time

from clients import BURST, join_as_host, joined, reply_when_allowed, visit
from server import cpu_seconds, run


def answer(host, questions):
    """Returns the server's CPU time for each reply."""
    start = cpu_seconds()
    for id in questions:
        reply_when_allowed(host, id, "yes")
    return (cpu_seconds() - start) / len(questions)


def a_reply_costs_the_same_however_many_are_waiting():
    """The host answers 2,000 questions that the audience has missed."""
    host = join_as_host("100 1")
    for number in range(2000 // BURST):
        visit(f"asker{number}", "say why?", BURST)
    viewers = [joined(f"join v{number} 10 20") for number in range(200)]
    first = answer(host, range(1, 251))
    answer(host, range(251, 1751))
    last = answer(host, range(1751, 2001))
    print(f"the first 250 replies took {first * 1000:.2f} ms each, and the last {last * 1000:.2f} ms")
    assert last <= 2 * first
    for viewer in viewers:
        assert viewer.ask("quit") == ["bye quit\n"]


def a_thousand_removals_dont_hold_up_a_quiet_audience():
    host = join_as_host()
    for number in range(1000 // BURST):
        visit(f"spammer{number}", "say hi", BURST)
    viewers = [joined(f"join v{number} 100 1") for number in range(3000)]
    visit("ann", "say hi")
    for viewer in viewers:
        assert viewer.file.readline() == "crowd #1001 ann: hi\n"

    # On any machine, they should cost less than a tenth as many lines to everyone.
    start = time.monotonic()
    for id in range(1, 1002):
        assert host.ask(f"remove {id}") == ["ok\n"]
    removing = time.monotonic() - start
    for viewer in viewers:
        assert viewer.file.readline() == "removed #1001\n"
    start = time.monotonic()
    for _ in range(100):
        host.ask("say hi")
    saying = time.monotonic() - start
    print(f"1,001 removals took {removing:.2f}s, and 100 of the host's comments {saying:.2f}s")
    assert removing < saying


run(a_reply_costs_the_same_however_many_are_waiting, "2G")
run(a_thousand_removals_dont_hold_up_a_quiet_audience, "2G")
