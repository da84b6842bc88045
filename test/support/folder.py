"""Measures the relay's data folder, for the scripts in test/ and slow/."""
import contextlib
import os
import threading


def megabytes():
    total = 0
    for file in os.scandir("data"):
        with contextlib.suppress(FileNotFoundError):
            total += file.stat().st_size
    return total / 1e6


class Watch:
    """Keeps the folder's largest size so far in `peak`, for the length of a `with`."""

    def __enter__(self):
        self.peak = megabytes()
        self.is_done = threading.Event()
        self.thread = threading.Thread(target=self.sample)
        self.thread.start()
        return self

    def sample(self):
        while not self.is_done.wait(0.01):
            self.peak = max(self.peak, megabytes())

    def __exit__(self, *_):
        self.is_done.set()
        self.thread.join()
