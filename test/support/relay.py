"""Starts the built relay and talks to it, for the scripts in test/ and slow/."""
import os
import socket
import subprocess
import time

REFEREE_KEY = "0123456789abcdef"
PORT = int(os.environ["PORT"])


def timed(what, work):
    began = time.monotonic()
    result = work()
    print(f"{what}: {time.monotonic() - began:.2f} s", flush=True)
    return result


def start(*options):
    server = subprocess.Popen(
        [os.environ["PROGRAM"], "--listen", f"127.0.0.1:{PORT}", *options],
        env={**os.environ, "REFEREE_KEY": REFEREE_KEY},
        stdout=subprocess.PIPE,
    )
    assert server.stdout.readline().startswith(b"listening"), "the relay didn't start"
    return server


class Client:
    def __init__(self, sign_in):
        self.socket = socket.create_connection(("127.0.0.1", PORT), timeout=120)
        self.input = self.socket.makefile(encoding="utf-8")
        self.events = []
        self.request(sign_in)
        self.resume = self.status.partition("come back with: ")[2] or sign_in

    def request(self, line, allowed=()):
        """Returns the reply's lines, and keeps the events that came with it."""
        self.socket.sendall(f"{line}\n".encode())
        lines = []
        for text in self.input:
            text = text.rstrip("\n")
            if text.startswith("* "):
                self.events.append(text[2:])
            elif text.startswith("  "):
                lines.append(text[2:])
            else:
                self.status = text
                assert text.startswith(("OK", *(f"ERR {code}:" for code in allowed))), (line, text)
                return lines
        raise AssertionError(f"the relay hung up after {line!r}")


def referee():
    return Client(f"referee {REFEREE_KEY}")
