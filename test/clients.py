"""One client of the server, for the scripts to speak through."""
import contextlib
import time

from server import TOKEN, connect

TEXT = "x" * 500
BURST = 50  # What one name may post in a row.


class Client:
    goodbye = None  # Why the server ended the connection, if a script has noted that.

    def __init__(self, greeting):
        self.socket = connect()
        self.file = self.socket.makefile("rw")
        self.send(greeting)
        self.welcome = self.file.readline()
        assert self.welcome, "the connection ended with no response"

    def send(self, line, times=1):
        self.file.write(f"{line}\n" * times)
        self.file.flush()

    def ask(self, line, times=1):
        """Returns the responses, and skips the chat."""
        self.send(line, times)
        responses = []
        while len(responses) < times:
            response = self.file.readline()
            assert response, "the connection ended with no response"
            if response.startswith(("ok", "error", "bye")):
                responses.append(response)
        return responses

    def read_until(self, ending):
        while not (line := self.file.readline()).endswith(ending):
            assert line, "the connection ended"


def joined(greeting):
    client = Client(greeting)
    assert client.welcome.startswith("ok joined"), client.welcome
    return client


def join_as_host(pace="1 600"):
    return joined(f"host {TOKEN} {pace}")


@contextlib.contextmanager
def visiting(name):
    """Joins for the length of a `with` block."""
    viewer = joined(f"join {name} 1 600")
    yield viewer
    assert viewer.ask("quit") == ["bye quit\n"]


def visit(name, line, times=1):
    """Joins, sends the line and leaves. Returns the responses to the line."""
    with visiting(name) as viewer:
        return viewer.ask(line, times)


def id_in(response):
    assert response.startswith("ok #"), response
    return int(response.removeprefix("ok #"))


def post_many(host, line, count):
    for _ in range(count // BURST):
        for response in host.ask(line, BURST):
            assert response.startswith("ok #"), response


def reply_when_allowed(host, id, text):
    """Only 20 of the host's replies can wait for their parents, so this may take a few turns."""
    while (response := host.ask(f"reply {id} {text}")[0]).startswith("error replies_waiting:"):
        time.sleep(0.02)
    assert response.startswith("ok #"), response
