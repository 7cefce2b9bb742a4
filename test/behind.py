#!/usr/bin/env python3
"""Most of a small server's viewers fall behind the host at once, and then catch up."""
from clients import TEXT, join_as_host, joined, post_many, visit
from server import run


def viewers_catch_up(count, may_give_up):
    host = join_as_host()
    viewers = [joined(f"join v{number} 1 600") for number in range(60)]
    post_many(host, f"say {TEXT}", count)

    # They take turns to read, so that all are catching up at the same time.
    for first in range(1, count + 1, 100):
        for viewer in list(viewers):
            for id in range(first, first + 100):
                if (line := viewer.file.readline()) != f"host #{id} hal: {TEXT}\n":
                    assert may_give_up and line == "bye too_far_behind\n", line
                    viewers.remove(viewer)
                    break
    assert host.ask("say hi") == [f"ok #{count + 1}\n"]


def viewers_wait_for_the_hosts_replies(count, may_give_up):
    visit("ann", "say hi", 2)
    viewers = [joined(f"join v{number} 1 600") for number in range(60)]
    for viewer in viewers:
        viewer.ask("reply 1 hi")  # This takes their turn.
    for _ in range(count // 250):
        # A new connection has a turn for the parent, which one that stayed would forget.
        host = join_as_host()
        post_many(host, f"reply 2 {TEXT}", 250)
    assert visit("bob", "say hi")[0].startswith("ok #")

    for viewer in viewers:
        viewer.socket.sendall(b"pace 100 1\n")
    for viewer in viewers:
        id = 63
        while id < 63 + count and (line := viewer.file.readline()) != "bye too_far_behind\n":
            assert line, "the connection ended with no bye"
            if line.startswith("host"):
                assert line == f"host #{id} hal re #2: {TEXT}\n", line
                id += 1
        assert may_give_up or id == 63 + count


run(lambda: viewers_catch_up(10_000, may_give_up=True), "32M")
run(lambda: viewers_catch_up(2_000, may_give_up=False), "32M")
run(lambda: viewers_wait_for_the_hosts_replies(10_000, may_give_up=True), "32M")
run(lambda: viewers_wait_for_the_hosts_replies(2_000, may_give_up=False), "32M")
