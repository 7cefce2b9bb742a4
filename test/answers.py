#!/usr/bin/env python3
"""The host answers 2,000 questions that the audience has missed. The last must cost no more."""
import time

from clients import BURST, joined, visit
from server import TOKEN, cpu_seconds, run


def answer(host, questions):
    """Returns the server's CPU time for each reply."""
    start = cpu_seconds()
    for id in questions:
        while (response := host.ask(f"reply {id} yes")[0]).startswith("error replies_waiting:"):
            time.sleep(0.02)
        assert response.startswith("ok #"), response
    return (cpu_seconds() - start) / len(questions)


def a_reply_costs_the_same_however_many_are_waiting():
    host = joined(f"host {TOKEN} 100 1")
    for number in range(2000 // BURST):
        visit(f"asker{number}", "say why?", BURST)
    viewers = [joined(f"join v{number} 10 20") for number in range(200)]
    first = answer(host, range(1, 251))
    answer(host, range(251, 1751))
    last = answer(host, range(1751, 2001))
    print(f"the first 250 replies took {first * 1000:.2f} ms each, and the last {last * 1000:.2f} ms")
    assert last <= 2 * first
    for viewer in viewers:
        assert viewer.ask("quit") == ["bye quit\n"]


run(a_reply_costs_the_same_however_many_are_waiting, "2G")
