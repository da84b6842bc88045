"""Starts the built relay and talks to it, for the scripts in test/ and slow/."""
import os
import socket
import subprocess
import time
from pathlib import Path

REFEREE_KEY = "0123456789abcdef"
PORT = int(os.environ["PORT"])


def timed(what, work):
    began = time.monotonic()
    result = work()
    print(f"{what}: {time.monotonic() - began:.2f} s", flush=True)
    return result


def launch(*options, port=PORT):
    return subprocess.Popen(
        [os.environ["PROGRAM"], "--listen", f"127.0.0.1:{port}", *options],
        env={**os.environ, "REFEREE_KEY": REFEREE_KEY},
        stdout=subprocess.PIPE,
    )


class Relay:
    """Runs the relay for the length of a `with`, on the built-in map unless it's given another."""

    def __init__(self, pace, map_text=None):
        self.pace = pace
        self.map_text = map_text

    def __enter__(self):
        if self.map_text is None:
            self.start()
        else:
            Path("map").write_text(self.map_text)
            self.start("--map", "map")
        return self

    def __exit__(self, *_):
        self.kill()

    def start(self, *options):
        self.process = launch("--pace", self.pace, *options)
        assert self.process.stdout.readline().startswith(b"listening"), "the relay didn't start"

    def kill(self):
        self.process.kill()
        self.process.wait()

    def kill_and_restart(self):
        """The map isn't given again, since the save has it."""
        self.kill()
        timed("a restart", self.start)


class Client:
    def __init__(self, sign_in):
        self.socket = socket.create_connection(("127.0.0.1", PORT), timeout=120)
        self.input = self.socket.makefile(encoding="utf-8")
        self.events = []
        self.request(sign_in)
        self.resume = self.status.partition("come back with: ")[2] or sign_in

    def request(self, line, allowed=()):
        """Returns the reply's lines, and keeps the events that came with it."""
        self.socket.sendall(f"{line}\n".encode())
        lines = []
        for text in self.input:
            text = text.rstrip("\n")
            if text.startswith("* "):
                self.events.append(text[2:])
            elif text.startswith("  "):
                lines.append(text[2:])
            else:
                self.status = text
                assert text.startswith(("OK", *(f"ERR {code}:" for code in allowed))), (line, text)
                return lines
        raise AssertionError(f"the relay hung up after {line!r}")


def referee():
    return Client(f"referee {REFEREE_KEY}")
