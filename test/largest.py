#!/usr/bin/env python3
"""The largest map, with every seat taken and every dispatch on the road at once.

With --quotas, as in slow/quotas.sh, each player also uses up their orders and remarks, and the
riders go on for 60 turns, with a second between them.
"""
import sys
import time
from pathlib import Path

sys.dont_write_bytecode = True
sys.path.insert(0, str(Path(__file__).resolve().parent / "support"))
import folder
import game
import relay
from game import DISPATCHES, NAMES, WORDS
from relay import timed

PLAYERS = len(NAMES)
ORDERS, REMARKS, TURNS = (2000, 2000, 60) if "--quotas" in sys.argv else (10, 10, 5)


def give_orders(clients):
    game.fill_post(clients, "send")
    game.repeat(clients, ["patrol"] * PLAYERS, ORDERS)
    game.repeat(clients, [f"say {WORDS}"] * PLAYERS, REMARKS)


with relay.Relay(pace="1h", map_text=game.RING_MAP) as server:
    clients = game.seat()
    game.begin()
    timed("orders", lambda: give_orders(clients))

    referee = timed("the referee signs in", relay.referee)
    for _ in range(TURNS - 1):
        referee.request("step")
        time.sleep(1)  # The relay compacts its save between turns.
    timed("the last turn", lambda: referee.request("step"))
    print(f"on disk: {folder.megabytes():.0f} MB")
    assert len(timed("riders", lambda: referee.request("riders"))) == PLAYERS * DISPATCHES
    own_riders = timed("a player's riders", lambda: clients[0].request("riders"))
    assert len(own_riders) == DISPATCHES
    assert all(line.endswith("no word; due on Day 8 04:40") for line in own_riders)  # 500 leagues

    server.kill_and_restart()
    relay.referee().request("end")
    player = timed("a player resumes", lambda: relay.Client(clients[0].resume))
    assert player.request("riders") == own_riders
    replay = timed("the replay", lambda: player.request("replay"))
    assert sum(line.endswith(f"{DISPATCHES} still on the road") for line in replay) == PLAYERS
