#!/usr/bin/env python3
"""Each mix is one way for a full audience to keep comments in memory, and returns the viewers who
mustn't have to give way. In all of them, every post must be accepted within 50 tries.

posting_on_the_smallest_server.py [MEGABYTES], with the server's path in PROGRAM and a port in PORT.
"""
import sys
import time

from audience import (
    count_gone, full_audience, make_most_friends, names, post, post_thread, reply_to_threads,
)
from clients import TEXT, id_in, join_as_host, joined
from server import run


def post_as_host(host, line):
    return id_in(host.ask(line)[0])


def answer(count, thread_size=1):
    """The host replies to new threads, and starts afresh whenever 20 of those may be waiting."""
    for number in range(count):
        if number % 20 == 0:
            host = join_as_host()
        post_as_host(host, f"reply {post_thread(thread_size)} {TEXT}")


def the_hosts_replies(viewers):
    answer(2000)
    return viewers


def the_hosts_replies_to_threads(viewers):
    answer(2000, thread_size=5)
    return []


def twenty_replies_of_their_own(viewers):
    reply_to_threads(viewers, [1] * 20)
    answer(2000)
    return viewers


def threads_of_their_own(sizes):
    def mix(viewers):
        reply_to_threads(viewers[1:], sizes)
        answer(2000)
        return viewers[:1]

    mix.__name__ = f"threads_of_their_own({sizes})"
    return mix


def different_pins(viewers):
    for place, viewer in enumerate(viewers):
        assert viewer.ask("quit") == ["bye quit\n"]
        host = join_as_host()
        assert host.ask(f"pin {post_as_host(host, f'reply {post_thread(99)} {TEXT}')}") == ["ok\n"]
        viewers[place] = joined(f"join {next(names)} 1 600")
    answer(1900)
    return viewers[-1:]


def replies_that_the_room_has_shed(viewers):
    """The room keeps 4,000 other comments, as the host ends 20 long threads of their own."""
    answer(2000)
    host, ends = join_as_host(), [None] * 20
    for depth in range(199):
        for place, end in enumerate(ends):
            command = f"reply {end}" if 0 < depth < 100 else "say"
            ends[place] = post_as_host(host, f"{command} {TEXT}")
        count_gone(viewers)  # This has them read what the host said.
        post(f"say {TEXT}")
    return []


def viewers_who_have_stopped_reading(viewers):
    reply_to_threads(viewers[1:], [99, 49])
    for viewer in viewers[1:]:
        if not viewer.goodbye:
            viewer.socket.sendall(b"?\n" * 20_000)  # The responses are more than the network holds.
    time.sleep(1)
    answer(2000)
    return viewers[:1]


def one_who_stops_reading_with_the_room_full(viewers):
    answer(3 * megabytes, thread_size=99)  # Memory is nearly short, so nobody has given way yet.
    viewers[0].socket.sendall(b"?\n" * 20_000)
    time.sleep(1)
    answer(2000)
    return []


def every_limit_at_once(viewers):
    for viewer in viewers:
        make_most_friends(viewer)
        assert viewer.ask("pace 100 1") == ["ok\n"]
    for _ in range(6):
        last = post_thread(99)
        post_as_host(join_as_host(), f"reply {last} hi")
        for viewer in viewers:
            viewer.read_until(f" hal re #{last}: hi\n")
    for viewer in viewers:
        assert viewer.ask("pace 1 600") == ["ok\n"]
    return threads_of_their_own([99, 99, 9])(viewers)


def posting_goes_on(mix):
    _host = join_as_host("100 1")  # It stays until a mix replaces it.
    viewers = full_audience(megabytes)
    must_stay = mix(viewers)
    for _ in range(500):
        post(f"reply {post(f'say {TEXT}')} {TEXT}")
    assert count_gone(must_stay) == 0


megabytes = int(sys.argv[1]) if sys.argv[1:] else 16
failures = []
for mix in [
    the_hosts_replies,
    the_hosts_replies_to_threads,
    twenty_replies_of_their_own,
    threads_of_their_own([99]),
    threads_of_their_own([9] * 20),
    threads_of_their_own([99, 99, 9]),
    different_pins,
    replies_that_the_room_has_shed,
    viewers_who_have_stopped_reading,
    one_who_stops_reading_with_the_room_full,
    every_limit_at_once,
]:
    try:
        run(lambda: posting_goes_on(mix), f"{megabytes}M")
    except Exception as error:
        failures.append(f"{mix.__name__}: {error!r}")
assert not failures, "\n" + "\n".join(failures)
