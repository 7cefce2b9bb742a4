"""Runs the built server for a script. Its path is in PROGRAM, and a free port in PORT."""
import os
import resource
import socket
import subprocess

TOKEN = "0123456789abcdef"  # hal's

process = None


def run(check, memory=None):
    """Runs the check on a fresh server, which has this STET_MEMORY or else the machine's."""
    global process

    # Each viewer takes a file here, and one in the server, which inherits this limit.
    _, max_files = resource.getrlimit(resource.RLIMIT_NOFILE)
    resource.setrlimit(resource.RLIMIT_NOFILE, (max_files, max_files))

    limit = {"STET_MEMORY": memory} if memory else {}
    process = subprocess.Popen(
        [os.environ["PROGRAM"], "--listen", f"127.0.0.1:{os.environ['PORT']}"],
        env={**os.environ, "HOST_TOKENS": f"hal:{TOKEN}", **limit},
        stdout=subprocess.PIPE,
    )
    try:
        assert process.stdout.readline().startswith(b"listening")
        check()
    finally:
        process.kill()
        process.wait()


def connect():
    return socket.create_connection(("127.0.0.1", int(os.environ["PORT"])), timeout=60)


def shut_down():
    """Asks the server to stop, which it must do cleanly."""
    process.terminate()
    assert process.wait(20) == 0


def cpu_seconds():
    """Returns the CPU time that the server has used."""
    with open(f"/proc/{process.pid}/stat") as stat:
        user, system = stat.read().rpartition(")")[2].split()[11:13]
    return (int(user) + int(system)) / os.sysconf("SC_CLK_TCK")
