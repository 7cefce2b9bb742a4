"""What many clients do together in a script: fill a server, post, and wait for threads."""
import itertools

from clients import BURST, Client, TEXT, id_in, visit, visiting

# The server has 2,048 places for each GB of STET_MEMORY. It keeps one for hal, and two more.
PLACES_PER_MEGABYTE = 2
KEPT_PLACES = 3

# One who joins to post, and the one before, whose connection may not have ended yet.
VISITORS = 2

TRIES = 50  # How often a post may get try_later, unless a test allows fewer.

names = (f"{number:032}" for number in itertools.count())  # The longest, and each is new.


def newcomers(pace="1 600"):
    """Yields viewers as they join, until the server is full."""
    while (viewer := Client(f"join {next(names)} {pace}")).welcome != "bye full\n":
        assert viewer.welcome.startswith("ok joined"), viewer.welcome
        yield viewer


def full_audience(megabytes):
    """Returns as many viewers as leave places for visitors. They have all used their turn."""
    size = PLACES_PER_MEGABYTE * megabytes - KEPT_PLACES - VISITORS
    viewers = list(itertools.islice(newcomers(), size))
    assert len(viewers) == size, f"only {len(viewers)} viewers got in"
    post(f"say {TEXT}")
    return viewers


def make_most_friends(viewer):
    for number in range(500):
        assert viewer.ask(f"friend friend_{number:025}") == ["ok\n"]


def ask_until_accepted(client, line, tries=TRIES):
    """Tries again after try_later, and returns the first other response."""
    for _ in range(tries):
        if not (response := client.ask(line)[0]).startswith("error try_later:"):
            return response
    raise AssertionError("viewers can no longer post")


def post(line):
    """Posts under a new name, and returns the id."""
    with visiting(next(names)) as poster:
        return id_in(ask_until_accepted(poster, line))


def post_thread(size, text=TEXT, per_name=1, tries=TRIES):
    """Posts a thread under changing names, and returns its last id."""
    id = None
    for start in range(0, size, per_name):
        with visiting(next(names)) as poster:
            for _ in range(min(per_name, size - start)):
                line = f"reply {id} {text}" if id else f"say {text}"
                id = id_in(ask_until_accepted(poster, line, tries))
    return id


def post_until_forgotten():
    """Posts 30,000 of the largest comments, so that a 32M server forgets all that came before."""
    posted = 0
    for number in range(2000):
        for response in visit(f"v{number}", f"say {TEXT}", BURST):
            assert response.startswith(("ok #", "error try_later:")), response
            posted += response.startswith("ok #")
        if posted >= 30_000:
            return
    raise AssertionError("viewers can no longer post")


def ask_or_give_way(viewer, line):
    """Returns the response, which is the server's goodbye if the viewer has had to give way."""
    if not viewer.goodbye:
        response = ask_until_accepted(viewer, line)
        if not response.startswith("bye"):
            return response
        assert response == "bye too_far_behind\n", response
        viewer.goodbye = response
    return viewer.goodbye


def reply_to_threads(viewers, sizes):
    for viewer in viewers:
        for size in sizes:
            response = ask_or_give_way(viewer, f"reply {post_thread(size)} {TEXT}")
            assert response.startswith(("ok #", "error replies_waiting:", "bye")), response


def count_gone(viewers):
    return sum(ask_or_give_way(viewer, "unfriend hal") != "ok\n" for viewer in viewers)
