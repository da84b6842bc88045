#!/usr/bin/env python3
"""Every seat is taken, and every dispatch is an ask. All 12,000 riders wait at once, go a league
with their columns, are answered, and come home in the same turn.
"""
import sys
from pathlib import Path

sys.dont_write_bytecode = True
sys.path.insert(0, str(Path(__file__).resolve().parent / "support"))
import game
import relay
from relay import timed

PLAYERS, ASKS = len(game.NAMES), game.DISPATCHES
QUESTION, ANSWER = "q" * 500, "a" * 500


def step(what):
    timed(what, lambda: referee.request("step"))


with relay.Relay(pace="1h") as server:
    clients = game.seat(companies=["blue"])
    referee = game.begin()
    timed("ask", lambda: game.fill_post(clients, "ask", QUESTION))
    for client in clients:
        client.request("march Ashford")
    for what in ["the deliveries", "a turn of waiting", "a league with the columns"]:
        step(what)
    riders = timed("riders", lambda: referee.request("riders"))
    assert len(riders) == PLAYERS * ASKS
    assert all("rider still out, at milestone 1" in line for line in riders)
    timed("answer", lambda: game.fill_post(clients, "answer", ANSWER, seats_away=-1))

    server.kill_and_restart()
    referee = relay.referee()
    step("the homecomings")
    assert referee.request("riders") == []
    referee.request("end")
    player = timed("a player resumes", lambda: relay.Client(clients[0].resume))
    assert sum("is back" in event and event.endswith(ANSWER) for event in player.events) == ASKS
    replay = timed("the replay", lambda: player.request("replay"))
    assert sum(line.endswith("rider back on Day 1 07:20") for line in replay) == PLAYERS * ASKS
