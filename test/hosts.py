#!/usr/bin/env python3
"""Viewers fill a server that has little memory. The host must still get in, and get back in."""
from clients import TOKEN, Client, joined, run


def fill_with_viewers():
    viewers = []
    while (viewer := Client(f"join v{len(viewers)} 1 600")).welcome != "bye full\n":
        assert viewer.welcome.startswith("ok joined"), viewer.welcome
        viewers.append(viewer)
    assert 60 <= len(viewers) <= 64
    return viewers


def the_host_gets_into_a_full_server():
    viewers = fill_with_viewers()
    first = joined(f"host {TOKEN} 1 600")
    second = joined(f"host {TOKEN} 1 600")
    assert first.file.read() == "bye replaced\n"
    assert second.ask("say back") == ["ok #1\n"]
    for viewer in viewers:
        assert viewer.file.readline() == "host #1 hal: back\n"


run(the_host_gets_into_a_full_server, "32M")
