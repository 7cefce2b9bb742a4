#!/usr/bin/env python3
"""Pins on a server that has little memory, and at their largest."""
from audience import post_until_forgotten
from clients import TEXT, join_as_host, joined, post_many, visit
from server import run


def make_the_room_forget(host, id):
    """The room keeps the host's last 2,000 comments for longer, so this pushes it out of those."""
    post_many(host, "say more", 3000)
    post_until_forgotten()
    assert host.ask(f"pin {id}")[0].startswith("error unknown_comment:")


def the_pin_stays_after_the_room_forgets_it():
    host = join_as_host("100 1")
    assert host.ask("say be kind") + host.ask("pin 1") == ["ok #1\n", "ok\n"]
    make_the_room_forget(host, 1)

    ann = joined("join ann 100 1")
    assert ann.file.readline() == "host #1 hal: be kind\n"
    ann.send("reply 1 hi")
    if (response := ann.file.readline()).startswith("error try_later:"):
        ann.send("reply 1 hi")  # The room happened to be full just then, and has now forgotten.
        response = ann.file.readline()
    assert response.startswith("error unknown_comment:"), response
    ann.send("quit")
    assert ann.file.read() == "bye quit\n"


def a_full_audience_gets_the_longest_thread(author, label):
    host = join_as_host("100 1")
    lines = []
    for id in range(1, 101):
        name = author(id) if id < 100 else "hal"
        command, answers = (f"reply {id - 1}", f" re #{id - 1}") if id > 1 else ("say", "")
        line = f"{command} {TEXT}"
        assert (host.ask(line) if name == "hal" else visit(name, line)) == [f"ok #{id}\n"]
        lines.append(f"{label if id < 100 else 'host'} #{id} {name}{answers}: {TEXT}\n")
    assert host.ask("pin 100") == ["ok\n"]
    make_the_room_forget(host, 100)

    viewers = [joined(f"join watcher{number} 100 1") for number in range(60)]
    for viewer in viewers:
        assert [viewer.file.readline() for _ in lines] == lines
    for viewer in viewers:
        assert viewer.ask("quit") == ["bye quit\n"]


run(the_pin_stays_after_the_room_forgets_it, "32M")
run(lambda: a_full_audience_gets_the_longest_thread(lambda _: "hal", "host"), "32M")
run(lambda: a_full_audience_gets_the_longest_thread(lambda id: f"{id:032}", "earlier"), "32M")
