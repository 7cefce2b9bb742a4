#!/usr/bin/env python3
"""Most of a small server's viewers fall behind the host at once, and then catch up."""
from clients import BURST, TEXT, TOKEN, joined, run


def viewers_catch_up(count, may_give_up):
    host = joined(f"host {TOKEN} 1 600")
    viewers = [joined(f"join v{number} 1 600") for number in range(60)]
    for _ in range(count // BURST):
        assert all(response.startswith("ok #") for response in host.ask(f"say {TEXT}", BURST))

    # They take turns to read, so that all are catching up at the same time.
    for first in range(1, count + 1, 100):
        for viewer in list(viewers):
            for id in range(first, first + 100):
                if (line := viewer.file.readline()) != f"host #{id} hal: {TEXT}\n":
                    assert may_give_up and line == "bye too_far_behind\n", line
                    viewers.remove(viewer)
                    break
    assert host.ask("say hi") == [f"ok #{count + 1}\n"]


run(lambda: viewers_catch_up(10_000, may_give_up=True), "32M")
run(lambda: viewers_catch_up(2_000, may_give_up=False), "32M")
