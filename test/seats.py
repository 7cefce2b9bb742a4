"""What the scripts that fill a small server with waiting viewers share."""
import itertools
import time

from clients import TEXT, joined, visit
from server import TOKEN

names = (f"{number:032}" for number in itertools.count())


def accepted(send):
    """Tries again after try_later, and returns the first other response."""
    for _ in range(50):
        if not (response := send()).startswith("error try_later:"):
            return response
    raise AssertionError("viewers can no longer post")


def post(line):
    """Posts under a new name, and returns the id."""
    return int(accepted(lambda: visit(next(names), line)[0]).removeprefix("ok #"))


def post_thread(size):
    id = post(f"say {TEXT}")
    for _ in range(size - 1):
        id = post(f"reply {id} {TEXT}")
    return id


def ask(viewer, line):
    """Returns the response, which is the server's goodbye if the viewer has had to give way."""
    if not viewer.goodbye:
        response = accepted(lambda: viewer.ask(line)[0])
        if not response.startswith("bye"):
            return response
        assert response == "bye too_far_behind\n", response
        viewer.goodbye = response
    return viewer.goodbye


def fill_seats(megabytes):
    """Returns the host and a full audience, who have all used their turn."""
    host = joined(f"host {TOKEN} 100 1")
    viewers = [joined(f"join {next(names)} 1 600") for _ in range(2 * megabytes - 5)]
    post(f"say {TEXT}")
    return host, viewers


def reply_to_threads(viewers, sizes):
    for viewer in viewers:
        for size in sizes:
            response = ask(viewer, f"reply {post_thread(size)} {TEXT}")
            assert response.startswith(("ok #", "error replies_waiting:", "bye")), response


def count_gone(viewers):
    return sum(ask(viewer, "unfriend hal") != "ok\n" for viewer in viewers)


def answer_new_comments(host, count):
    for _ in range(count):
        line = f"reply {post(f'say {TEXT}')} {TEXT}"
        while (response := host.ask(line)[0]).startswith("error replies_waiting:"):
            time.sleep(0.02)
        assert response.startswith("ok #"), response
