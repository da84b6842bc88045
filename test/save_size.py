#!/usr/bin/env python3
"""However turns are played, the save stays within ten times its size before the first.

Each turn moves thousands of riders, and the next follows at once. That adds little to the game
itself, so any more is waste. The relay is killed after each way of playing, and has to lose nothing.
"""
import sys
import time
from pathlib import Path

sys.dont_write_bytecode = True
sys.path.insert(0, str(Path(__file__).resolve().parent / "support"))
import folder
import game
import relay

PLAYERS, DISPATCHES, TURNS = len(game.NAMES), 150, 24


def share_steps(referees):
    game.repeat(referees, ["step"] * len(referees), TURNS // len(referees))


def one_referee():
    share_steps([referee])


def many_referees():
    share_steps([relay.referee() for _ in range(12)])


def the_clock():
    referee.request("start")
    times = set()
    while len(times) < TURNS:
        times.add(referee.request("look")[0])
        time.sleep(0.05)
    referee.request("pause")


with relay.Relay(pace="10ms", map_text=game.line_map(roads=9, leagues=100)) as server:
    clients = game.seat()
    referee = game.begin()
    game.fill_post(clients, "send", times=DISPATCHES)

    game_size = folder.megabytes()
    for play in [one_referee, many_referees, the_clock]:
        with folder.Watch() as watch:
            play()
        print(f"{play.__name__}: {watch.peak:.0f} MB at most, for a game of {game_size:.0f} MB")
        assert watch.peak <= 10 * game_size
        riders = referee.request("riders")
        assert len(riders) == PLAYERS * DISPATCHES

        server.kill_and_restart()
        referee = relay.referee()
        assert referee.request("riders") == riders
