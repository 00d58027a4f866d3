"""What the scripts share: writing a site, starting the built relay on it, and signing in.
It has no #! line, so it isn't run as a script itself."""
import contextlib
import json
import os
import socket
import subprocess

DESKS = ["barge", "shore-1", "shore-2"]


def setting(name, low, high, tolerance=0):
    return {"name": name, "min": low, "max": high, "tolerance": tolerance}


def machine(name, kind, pipes, settings):
    return {"name": name, "kind": kind, "pipes": pipes, "settings": settings}


def token(name):
    return f"secret-token-of-{name}"


def encode(lines):
    return "".join(f"{line}\n" for line in lines).encode()


class Relay:
    def __init__(self, process):
        self.process = process
        announcement = process.stdout.readline()
        assert announcement.startswith(b"listening on"), announcement
        self.port = int(announcement.split(b":")[-1])

    def dial(self, name, lines=(), receive_buffer=None, segment_size=None):
        """Sends the client's hello and these lines in one write, and returns its socket unread."""
        connection = socket.socket(proto=socket.IPPROTO_TCP)
        if receive_buffer:
            connection.setsockopt(socket.SOL_SOCKET, socket.SO_RCVBUF, receive_buffer)
        if segment_size:
            connection.setsockopt(socket.IPPROTO_TCP, socket.TCP_MAXSEG, segment_size)
        connection.settimeout(30)
        connection.connect(("127.0.0.1", self.port))
        connection.sendall(encode([f"hello {name} {token(name)}", *lines]))
        return connection


@contextlib.contextmanager
def running_relay(machines, purge_seconds, silence_limit=None):
    """Each relay picks a free port, so several can run at once."""
    with open("site.json", "w") as file:
        json.dump({"purge_seconds": purge_seconds, "machines": machines}, file)

    names = DESKS + [each["name"] for each in machines]
    tokens = ",".join(f"{name}:{token(name)}" for name in names)
    command = [os.environ["PROGRAM"], "--listen", "127.0.0.1:0", "--site", "site.json"]
    if silence_limit:
        command += ["--silence-limit", silence_limit]

    with subprocess.Popen(command, env={**os.environ, "TOKENS": tokens}, stdout=subprocess.PIPE) as process:
        try:
            yield Relay(process)
        finally:
            process.kill()
