#!/usr/bin/env python3
"""Viewers fill a server that has little memory. The host must still get in, and get back in."""
from audience import newcomers
from clients import Client, join_as_host
from server import run


def fill_with_viewers():
    viewers = list(newcomers())
    assert 60 <= len(viewers) <= 64
    return viewers


def the_host_gets_into_a_full_server():
    viewers = fill_with_viewers()
    first = join_as_host()
    second = join_as_host()
    assert first.file.read() == "bye replaced\n"
    assert second.ask("say back") == ["ok #1\n"]
    for viewer in viewers:
        assert viewer.file.readline() == "host #1 hal: back\n"


def stall(client):
    """Sends commands, and reads none of the responses, until the server can't write to it."""
    client.socket.settimeout(0.5)
    try:
        while True:
            client.socket.sendall(b"?\n" * 10_000)
    except TimeoutError:
        client.socket.settimeout(60)


def connections_that_have_stopped_reading_dont_keep_the_host_out():
    viewers = fill_with_viewers()
    hosts = []
    for _ in range(6):
        hosts.append(join_as_host())
        stall(hosts[-1])
    assert join_as_host().ask("say back") == ["ok #1\n"]
    for viewer in viewers:
        assert viewer.file.readline() == "host #1 hal: back\n"


def viewers_who_were_turned_away_dont_keep_the_host_out():
    viewers = fill_with_viewers()
    for _ in range(20):
        viewers += [Client("join late 1 600") for _ in range(10)]
        assert all(viewer.welcome == "bye full\n" for viewer in viewers[-10:])
        viewers.append(join_as_host())


run(the_host_gets_into_a_full_server, "32M")
run(connections_that_have_stopped_reading_dont_keep_the_host_out, "32M")
run(viewers_who_were_turned_away_dont_keep_the_host_out, "32M")
