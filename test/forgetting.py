#!/usr/bin/env python3
"""Comments and cheers fill a small server. It must refuse politely, forget, and carry on."""
import itertools
import time

from audience import make_most_friends, names, newcomers, post_thread
from clients import BURST, TEXT, join_as_host, joined, visit
from server import run

MORE_THAN_FITS = 80_000


def viewers_are_told_to_try_later(last_id=0):
    refusals = 0
    for number in itertools.count():
        assert last_id < MORE_THAN_FITS, f"only {refusals} posts were refused"
        viewer = joined(f"join v{number} 1 600")
        for response in viewer.ask(f"say {TEXT}", BURST):
            if response.startswith("error try_later:"):
                refusals += 1
            else:
                # A refused post takes no number.
                last_id += 1
                assert response == f"ok #{last_id}\n", response
        assert viewer.ask("quit") == ["bye quit\n"]

        # This is only reached if forgetting makes room for more posts.
        if refusals >= 3 and response.startswith("ok"):
            break

    host = join_as_host()
    assert host.ask("reply 1 gone")[0].startswith("error unknown_comment:")
    assert host.ask(f"reply {last_id} kept") == [f"ok #{last_id + 1}\n"]


def the_host_is_never_refused():
    host = join_as_host()
    for first in range(1, MORE_THAN_FITS, BURST):
        assert host.ask(f"say {TEXT}", BURST) == [f"ok #{first + i}\n" for i in range(BURST)]
    assert host.ask("reply 1 gone")[0].startswith("error unknown_comment:")


def forgetting_many_peoples_comments_fits_in_what_is_left():
    # These are forgotten first, and each is filed under two names that no other has.
    visit("first", "say hi")
    for id in range(2, 4000):
        line = f"reply {id - 1} hi" if id % 50 else "say hi"
        assert visit(f"{id:032}", line) == [f"ok #{id}\n"]
    viewers_are_told_to_try_later(last_id=id)


def cheers_go_on_after_many_counts_end_at_once():
    for number in range(400):
        viewer = joined(f"join v{number} 1 600")
        for i in range(BURST):
            assert viewer.ask(f"cheer {number} {i} {TEXT[:490]}") == ["ok\n"]
    time.sleep(15)
    assert visit("ann", "cheer goal") == ["ok\n"]


def a_viewers_own_reply_outlasts_what_the_room_forgets():
    host = join_as_host()
    assert visit("bob", "say hi") == ["ok #1\n"]
    ann = joined("join ann 1 600")
    assert visit("cy", "say hi") == ["ok #2\n"]
    assert ann.file.readline() == "crowd #2 cy: hi\n"
    assert ann.ask("reply 1 mine") == ["ok #3\n"]
    for first in range(4, 3004, BURST):
        assert host.ask(f"say {TEXT}", BURST) == [f"ok #{first + i}\n" for i in range(BURST)]
        for id in range(first, first + BURST):
            assert ann.file.readline() == f"host #{id} hal: {TEXT}\n"
    for _ in range(30_000 // BURST):
        visit(next(names), f"say {TEXT}", BURST)
    assert host.ask("pin 4")[0].startswith("error unknown_comment:")

    assert ann.ask("pace 100 1") == ["ok\n"]
    assert ann.file.readline() == "earlier #1 bob: hi\n"
    assert ann.file.readline() == "you #3 ann re #1: mine\n"


def a_full_room_leaves_memory_for_a_full_audience():
    host = join_as_host()
    for number in range(MORE_THAN_FITS // BURST):
        visit(f"v{number}", f"say {TEXT}", BURST)
    threads = [post_thread(99, "hi") for _ in range(6)]

    # The host's replies bring every viewer more people than their screen remembers.
    viewers = []
    for viewer in newcomers("100 1"):
        make_most_friends(viewer)
        viewers.append(viewer)
    for id in threads:
        assert host.ask(f"reply {id} hi")[0].startswith("ok #")
    for viewer in viewers:
        for id in threads:
            viewer.read_until(f" hal re #{id}: hi\n")
    assert host.ask("say hi")[0].startswith("ok #")


run(viewers_are_told_to_try_later, "32M")
run(the_host_is_never_refused, "32M")
run(forgetting_many_peoples_comments_fits_in_what_is_left, "32M")
run(cheers_go_on_after_many_counts_end_at_once, "256M")
run(a_viewers_own_reply_outlasts_what_the_room_forgets, "32M")
run(a_full_room_leaves_memory_for_a_full_audience, "32M")
