#!/usr/bin/env python3
"""The host answers 2,000 questions that the audience has missed. The last must cost no more."""
from clients import BURST, join_as_host, joined, reply_when_allowed, visit
from server import cpu_seconds, run


def answer(host, questions):
    """Returns the server's CPU time for each reply."""
    start = cpu_seconds()
    for id in questions:
        reply_when_allowed(host, id, "yes")
    return (cpu_seconds() - start) / len(questions)


def a_reply_costs_the_same_however_many_are_waiting():
    host = join_as_host("100 1")
    for number in range(2000 // BURST):
        visit(f"asker{number}", "say why?", BURST)
    viewers = [joined(f"join v{number} 10 20") for number in range(200)]
    first = answer(host, range(1, 251))
    answer(host, range(251, 1751))
    last = answer(host, range(1751, 2001))
    print(f"the first 250 replies took {first * 1000:.2f} ms each, and the last {last * 1000:.2f} ms")
    assert last <= 2 * first
    for viewer in viewers:
        assert viewer.ask("quit") == ["bye quit\n"]


run(a_reply_costs_the_same_however_many_are_waiting, "2G")
