"""One client of the server, for the scripts to speak through."""
from server import connect

TEXT = "x" * 500
BURST = 50  # What one name may post in a row.


class Client:
    goodbye = None  # Why the server ended the connection, if a script has noted that.

    def __init__(self, greeting):
        self.socket = connect()
        self.file = self.socket.makefile("rw")
        self.send(greeting)
        self.welcome = self.file.readline()
        assert self.welcome, "the connection ended with no response"

    def send(self, line, times=1):
        self.file.write(f"{line}\n" * times)
        self.file.flush()

    def ask(self, line, times=1):
        """Returns the responses, and skips the chat."""
        self.send(line, times)
        responses = []
        while len(responses) < times:
            response = self.file.readline()
            assert response, "the connection ended with no response"
            if response.startswith(("ok", "error", "bye")):
                responses.append(response)
        return responses

    def read_until(self, ending):
        while not (line := self.file.readline()).endswith(ending):
            assert line, "the connection ended"


def joined(greeting):
    client = Client(greeting)
    assert client.welcome.startswith("ok joined"), client.welcome
    return client


def visit(name, line, times=1):
    """Joins, sends the line and leaves. Returns the responses to the line."""
    viewer = joined(f"join {name} 1 600")
    responses = viewer.ask(line, times)
    assert viewer.ask("quit") == ["bye quit\n"]
    return responses
