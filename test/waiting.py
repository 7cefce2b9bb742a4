#!/usr/bin/env python3
"""Viewers wait for long threads on a server that has little memory. Others must still get to post."""
import itertools

from clients import TEXT, joined, visit
from server import TOKEN, run

names = (f"{number:032}" for number in itertools.count())


def accepted(send):
    """Tries again after try_later, and returns the first other response."""
    for _ in range(20):
        if not (response := send()).startswith("error try_later:"):
            return response
    raise AssertionError("viewers can no longer post")


def post(poster, line):
    return int(accepted(lambda: poster.ask(line)[0]).removeprefix("ok #"))


def post_thread(size=99):
    """Posts a thread of the largest comments under changing names, and returns the last id."""
    id = None
    for start in range(0, size, 20):
        poster = joined(f"join {next(names)} 1 600")
        for _ in range(min(20, size - start)):
            id = post(poster, f"reply {id} {TEXT}" if id else f"say {TEXT}")
        poster.ask("quit")
    return id


def newcomers_can_post():
    responses = [visit(next(names), "say hello")[0] for _ in range(100)]
    assert sum(response.startswith("ok #") for response in responses) >= 90, responses[-1]


def viewers_reply_to_many_long_threads():
    viewers = [joined(f"join v{number} 1 600") for number in range(40)]
    for viewer in viewers:
        for _ in range(20):
            line = f"reply {post_thread()} {TEXT}"
            response = accepted(lambda: viewer.ask(line)[0])
            assert response.startswith(("ok #", "error replies_waiting:")), response
    newcomers_can_post()


def a_viewer_can_still_wait_on_twenty_comments_or_the_longest_thread():
    ids = [post_thread(1) for _ in range(21)]
    ann = joined("join ann 1 600")
    assert [ann.ask(f"reply {id} hi") for id in ids] == [[f"ok #{id + 21}\n"] for id in ids]

    last = post_thread()
    bob = joined("join bob 100 1")
    assert bob.ask(f"reply {last} hi") == [f"ok #{last + 1}\n"]
    for id in range(last - 98, last + 1):
        assert bob.file.readline().startswith(f"earlier #{id} ")
    assert bob.file.readline() == f"you #{last + 1} bob re #{last}: hi\n"


def the_host_replies_to_many_long_threads():
    host, slow = joined(f"host {TOKEN} 1 600"), joined("join slow 1 600")
    for _ in range(250):
        # The host starts afresh after each reply, since only 20 of theirs can wait.
        assert host.ask(f"reply {post_thread()} hi")[0].startswith("ok #")
        host = joined(f"host {TOKEN} 1 600")
    newcomers_can_post()
    slow.read_until("bye too_far_behind\n")


run(viewers_reply_to_many_long_threads, "32M")
run(the_host_replies_to_many_long_threads, "32M")
run(a_viewer_can_still_wait_on_twenty_comments_or_the_longest_thread, "32M")
