"""Starts the built server and talks to it, for the scripts in test/ and slow/."""
import contextlib
import glob
import os
import resource
import socket
import subprocess
import time

PORT = int(os.environ["PORT"])
TOKENS = {"gateway": "gateway-0123456789abcdef", "operator": "operator-0123456789abcdef"}

# The least that README.md allows.
LEAST_MEMORY = "512M"


@contextlib.contextmanager
def server(data="data", memory=None, max_files=None, ends_by_kill=False):
    """Runs the server for the length of a `with`. It then has to stop cleanly, unless it's to be killed."""
    settings = {
        "GATEWAY_TOKENS": f"delhi:{TOKENS['gateway']}",
        "OPERATOR_TOKENS": f"asha:{TOKENS['operator']}",
    }
    if memory:
        settings["STET_MEMORY"] = memory

    def limit_files():
        resource.setrlimit(resource.RLIMIT_NOFILE, (max_files, max_files))

    process = subprocess.Popen(
        [os.environ["PROGRAM"], "--listen", f"127.0.0.1:{PORT}", "--data", data],
        env={**os.environ, **settings},
        stdout=subprocess.PIPE,
        preexec_fn=limit_files if max_files else None,
    )
    try:
        assert process.stdout.readline().startswith(b"listening"), "the server didn't start"
        yield
        if not ends_by_kill:
            process.terminate()
            assert process.wait(30) == 0, "the server didn't stop cleanly"
    finally:
        process.kill()
        process.wait()


def run(*steps, **options):
    """Runs and times the steps in turn, on one `server` with these options."""
    with server(**options):
        for step in steps:
            print(f"{step.__name__}: {seconds_for(step):.1f} s", flush=True)


def check_rows_are_in_files(data="data"):
    assert glob.glob(f"{data}/store/*.table"), "the rows never reached the store's files"


class Client:
    def __init__(self, role):
        self.socket = socket.create_connection(("127.0.0.1", PORT), timeout=120)
        self.replies = self.socket.makefile()
        self.report([f"AUTH {role} {TOKENS[role]}"])

    def send(self, lines):
        """Returns each line's reply."""
        replies = []
        for first in range(0, len(lines), 500):
            batch = lines[first : first + 500]
            self.socket.sendall("".join(f"{line}\n" for line in batch).encode())
            replies += [self.replies.readline().removesuffix("\n") for _ in batch]
        return replies

    def report(self, lines):
        for line, reply in zip(lines, self.send(lines)):
            assert reply == "OK", f"{line} gave {reply!r}"

    def ask(self, request):
        """Returns the lines of every page, and notes how many seconds the slowest took."""
        lines, cursor, self.slowest_page = [], [""], 0
        while cursor:
            began = time.monotonic()
            self.socket.sendall(f"{request} {cursor[0]}\n".encode())
            status, count, *cursor = self.replies.readline().split()
            assert status == "OK", f"{request} gave {status} {count}"
            lines += [self.replies.readline().rstrip() for _ in range(int(count))]
            self.slowest_page = max(self.slowest_page, time.monotonic() - began)
        return lines


def resend(operator, request):
    """Returns the lines of every page, and checks that each page came within 2 seconds."""
    lines = operator.ask(f"RESEND {request}")
    print(f"the slowest page took {operator.slowest_page:.2f} s", flush=True)
    assert operator.slowest_page < 2
    return lines


def seconds_for(action):
    began = time.monotonic()
    action()
    return time.monotonic() - began
