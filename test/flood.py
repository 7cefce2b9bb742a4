#!/usr/bin/env python3
"""The host sends the largest comments, more than the room keeps, while viewers stop reading."""
import os
import socket
import subprocess

TOKEN = "0123456789abcdef"
TEXT = "x" * 500


def connect(greeting):
    connection = socket.create_connection(("127.0.0.1", int(os.environ["PORT"])), timeout=60)
    client = connection.makefile("rw")
    assert ask(client, greeting).startswith("ok joined")
    return client


def ask(client, line):
    client.write(line + "\n")
    client.flush()
    return client.readline()


def post(host, count):
    for _ in range(count // 50):
        host.write(f"say {TEXT}\n" * 50)
        host.flush()
        for _ in range(100):
            assert host.readline().startswith(("ok #", "host #"))


def read_host_comments(viewer, limit):
    """Reads the host's comments from the first, and returns the first other line, if there is one."""
    for number in range(1, limit + 1):
        line = viewer.readline()
        if line != f"host #{number} hal: {TEXT}\n":
            return line


server = subprocess.Popen(
    [os.environ["PROGRAM"], "--listen", f"127.0.0.1:{os.environ['PORT']}"],
    env={**os.environ, "HOST_TOKENS": f"hal:{TOKEN}"},
    stdout=subprocess.PIPE,
)
try:
    assert server.stdout.readline().startswith(b"listening")
    host = connect(f"host {TOKEN} 1 1")
    slow, stalled = connect("join slow 1 600"), connect("join stalled 1 600")

    post(host, 10_000)
    assert read_host_comments(slow, 10_000) is None
    post(host, 90_000)
    assert read_host_comments(stalled, 100_000) == "bye too_far_behind\n"

    post(host, 160_000)
    assert ask(host, "reply 10000 gone").startswith("error unknown_comment:")
    assert ask(host, "reply 10001 kept") == "ok #260001\n"
finally:
    server.kill()
