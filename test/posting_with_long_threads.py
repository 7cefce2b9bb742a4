#!/usr/bin/env python3
"""Viewers wait for long threads on a small server. Others must still get to post."""
from audience import ask_until_accepted, names, post_thread
from clients import TEXT, join_as_host, joined, visit
from server import run

FEW_TRIES = 20


def post_long_thread():
    return post_thread(99, per_name=20, tries=FEW_TRIES)


def newcomers_can_post():
    responses = [visit(next(names), "say hello")[0] for _ in range(100)]
    assert sum(response.startswith("ok #") for response in responses) >= 90, responses[-1]


def viewers_reply_to_many_long_threads():
    viewers = [joined(f"join v{number} 1 600") for number in range(40)]
    for viewer in viewers:
        for _ in range(20):
            line = f"reply {post_long_thread()} {TEXT}"
            response = ask_until_accepted(viewer, line, FEW_TRIES)
            assert response.startswith(("ok #", "error replies_waiting:")), response
    newcomers_can_post()


def a_viewer_can_still_wait_on_twenty_comments_or_the_longest_thread():
    ids = [post_thread(1, tries=FEW_TRIES) for _ in range(21)]
    ann = joined("join ann 1 600")
    assert [ann.ask(f"reply {id} hi") for id in ids] == [[f"ok #{id + 21}\n"] for id in ids]

    last = post_long_thread()
    bob = joined("join bob 100 1")
    assert bob.ask(f"reply {last} hi") == [f"ok #{last + 1}\n"]
    for id in range(last - 98, last + 1):
        assert bob.file.readline().startswith(f"earlier #{id} ")
    assert bob.file.readline() == f"you #{last + 1} bob re #{last}: hi\n"


def the_host_replies_to_many_long_threads():
    host, slow = join_as_host(), joined("join slow 1 600")
    for _ in range(250):
        # The host starts afresh after each reply, since only 20 of theirs can wait.
        assert host.ask(f"reply {post_long_thread()} hi")[0].startswith("ok #")
        host = join_as_host()
    newcomers_can_post()
    slow.read_until("bye too_far_behind\n")


run(viewers_reply_to_many_long_threads, "32M")
run(the_host_replies_to_many_long_threads, "32M")
run(a_viewer_can_still_wait_on_twenty_comments_or_the_longest_thread, "32M")
