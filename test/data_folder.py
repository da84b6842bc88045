#!/usr/bin/env python3
"""A data folder is for one relay at a time, and only its owner can read it."""
import os
import sys
from pathlib import Path

sys.dont_write_bytecode = True
sys.path.insert(0, str(Path(__file__).resolve().parent / "support"))
import game
import relay

os.umask(0)  # So it's the relay that has to keep others out.
with relay.Relay(pace="1h"):
    [ann] = game.seat(["ann"])
    game.begin()

    second = relay.launch(port=relay.PORT + 1)
    try:
        assert second.wait(60) == 3
    finally:
        second.kill()
    assert ann.request("look")[0] == "Day 1 06:00. The clock is stopped."

    files = list(Path("data").iterdir())
    assert files
    for path in [Path("data"), *files]:
        assert path.stat().st_mode & 0o077 == 0, f"{path} is open to others"
