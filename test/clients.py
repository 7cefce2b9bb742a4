"""What the scripts that run a server with a memory limit share."""
import os
import socket
import subprocess

TOKEN = "0123456789abcdef"
TEXT = "x" * 500
BURST = 50  # What one name may post in a row.


class Client:
    goodbye = None  # Why the server ended the connection, if a script has noted that.

    def __init__(self, greeting):
        address = ("127.0.0.1", int(os.environ["PORT"]))
        self.socket = socket.create_connection(address, timeout=60)
        self.file = self.socket.makefile("rw")
        [self.welcome] = self.ask(greeting)

    def ask(self, line, times=1):
        """Returns the responses, and skips the chat."""
        self.file.write(f"{line}\n" * times)
        self.file.flush()
        responses = []
        while len(responses) < times:
            response = self.file.readline()
            assert response, "the connection ended with no response"
            if response.startswith(("ok", "error", "bye")):
                responses.append(response)
        return responses

    def read_until(self, ending):
        while not (line := self.file.readline()).endswith(ending):
            assert line, "the connection ended"


def joined(greeting):
    client = Client(greeting)
    assert client.welcome.startswith("ok joined"), client.welcome
    return client


def visit(name, line, times=1):
    """Joins, sends the line and leaves. Returns the responses to the line."""
    viewer = joined(f"join {name} 1 600")
    responses = viewer.ask(line, times)
    assert viewer.ask("quit") == ["bye quit\n"]
    return responses


def cpu_seconds():
    """Returns the CPU time that the server has used."""
    with open(f"/proc/{server.pid}/stat") as stat:
        user, system = stat.read().rpartition(")")[2].split()[11:13]
    return (int(user) + int(system)) / os.sysconf("SC_CLK_TCK")


def run(check, memory):
    """Runs the check on a fresh server."""
    global server
    server = subprocess.Popen(
        [os.environ["PROGRAM"], "--listen", f"127.0.0.1:{os.environ['PORT']}"],
        env={**os.environ, "HOST_TOKENS": f"hal:{TOKEN}", "STET_MEMORY": memory},
        stdout=subprocess.PIPE,
    )
    try:
        assert server.stdout.readline().startswith(b"listening")
        check()
    finally:
        server.kill()
        server.wait()
