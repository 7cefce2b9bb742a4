#!/usr/bin/env python3
"""Removals, mutes and blocks on a server that has little memory, and at their largest."""
from audience import post_until_forgotten
from clients import BURST, TEXT, join_as_host, joined, visit
from server import run


def a_waiting_thread_is_hidden_after_the_room_forgets_it():
    host = join_as_host()
    for id, (name, line) in enumerate([("bob", "say"), ("cy", "reply 1"), ("dee", "reply 2")], 1):
        assert visit(name, f"{line} hi") == [f"ok #{id}\n"]
    ann = joined("join ann 1 600")
    assert visit("eve", "say hi") == ["ok #4\n"]
    assert ann.file.readline() == "crowd #4 eve: hi\n"
    assert host.ask("reply 3 hi") + host.ask("remove 2") == ["ok #5\n", "ok\n"]

    post_until_forgotten()
    assert host.ask("remove 1")[0].startswith("error unknown_comment:")
    assert host.ask("reply 2 hi")[0].startswith("error removed:")
    assert host.ask("mute bob 60") + ann.ask("pace 100 1") == ["ok\n", "ok\n"]
    for line in ["gone #1", "gone #2 re #1", "earlier #3 dee re #2: hi", "host #5 hal re #3: hi"]:
        assert ann.file.readline() == f"{line}\n"


def a_full_audience_is_told_of_all_that_they_remember():
    host = join_as_host()
    for number in range(200):
        assert host.ask(f"block {TEXT[:497]}{number:03}") == ["ok\n"]
    viewers = [joined(f"join watcher{number} 100 1") for number in range(55)]
    spammers = [f"{number:032}" for number in range(600 // BURST)]
    for name in spammers * BURST:
        visit(name, f"say {TEXT}")
        for viewer in viewers:
            assert viewer.file.readline().endswith(f" {name}: {TEXT}\n")

    for viewer in viewers:
        assert viewer.ask("pace 1 600") == ["ok\n"]
    for name in spammers + [f"absent{number:026}" for number in range(5000)]:
        assert host.ask(f"mute {name} 86400") == ["ok\n"]
    post_until_forgotten()
    for viewer in viewers:
        assert viewer.ask("pace 100 1") == ["ok\n"]
        assert viewer.file.readline() == f"removed {' '.join(f'#{id}' for id in range(101, 601))}\n"
    assert visit(spammers[0], "say hi")[0].startswith("error muted:")
    assert host.ask("reply 1 hi")[0].startswith("error removed:")


run(a_waiting_thread_is_hidden_after_the_room_forgets_it, "32M")
run(a_full_audience_is_told_of_all_that_they_remember, "32M")
