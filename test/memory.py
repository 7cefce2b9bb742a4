#!/usr/bin/env python3
"""Fills a server that has little memory. It must refuse politely, forget, and carry on."""
import itertools
import os
import socket
import subprocess

TOKEN = "0123456789abcdef"
TEXT = "x" * 500
BURST = 50  # What one name may post in a row.
MORE_THAN_FITS = 80_000


class Client:
    def __init__(self, greeting):
        address = ("127.0.0.1", int(os.environ["PORT"]))
        self.file = socket.create_connection(address, timeout=60).makefile("rw")
        [self.welcome] = self.ask(greeting)

    def ask(self, line, times=1):
        """Returns the responses, and skips the chat."""
        self.file.write(f"{line}\n" * times)
        self.file.flush()
        responses = []
        while len(responses) < times:
            response = self.file.readline()
            assert response, "the connection ended with no response"
            if response.startswith(("ok", "error", "bye")):
                responses.append(response)
        return responses


def joined(greeting):
    client = Client(greeting)
    assert client.welcome.startswith("ok joined"), client.welcome
    return client


def viewers_are_told_to_try_later():
    last_id = refusals = 0
    for number in itertools.count():
        assert last_id < MORE_THAN_FITS, f"only {refusals} posts were refused"
        viewer = joined(f"join v{number} 1 600")
        for response in viewer.ask(f"say {TEXT}", BURST):
            if response.startswith("error try_later:"):
                refusals += 1
            else:
                # A refused post takes no number.
                last_id += 1
                assert response == f"ok #{last_id}\n", response
        assert viewer.ask("quit") == ["bye quit\n"]

        # This is only reached if forgetting makes room for more posts.
        if refusals >= 3 and response.startswith("ok"):
            break

    host = joined(f"host {TOKEN} 1 600")
    assert host.ask("reply 1 gone")[0].startswith("error unknown_comment:")
    assert host.ask(f"reply {last_id} kept") == [f"ok #{last_id + 1}\n"]


def the_host_is_never_refused():
    host = joined(f"host {TOKEN} 1 600")
    for first in range(1, MORE_THAN_FITS, BURST):
        assert host.ask(f"say {TEXT}", BURST) == [f"ok #{first + i}\n" for i in range(BURST)]
    assert host.ask("reply 1 gone")[0].startswith("error unknown_comment:")


for check in [viewers_are_told_to_try_later, the_host_is_never_refused]:
    server = subprocess.Popen(
        [os.environ["PROGRAM"], "--listen", f"127.0.0.1:{os.environ['PORT']}"],
        env={**os.environ, "HOST_TOKENS": f"hal:{TOKEN}", "STET_MEMORY": "32M"},
        stdout=subprocess.PIPE,
    )
    try:
        assert server.stdout.readline().startswith(b"listening")
        check()
    finally:
        server.kill()
        server.wait()
