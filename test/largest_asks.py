#!/usr/bin/env python3
"""Every seat is taken, and every dispatch is an ask. All 12,000 riders wait at once, go a league
with their columns, are answered, and come home in the same turn.
"""
import sys
from concurrent.futures import ThreadPoolExecutor
from pathlib import Path

sys.dont_write_bytecode = True
sys.path.insert(0, str(Path(__file__).resolve().parent / "support"))
import relay
from relay import timed

PLAYERS, ASKS = 24, 500
NAMES = [f"p{i}".ljust(20, "x") for i in range(PLAYERS)]
QUESTION, ANSWER = "q" * 500, "a" * 500


def everyone(verb, seats_away, words):
    def fill(i, client):
        for _ in range(ASKS):
            client.request(f"{verb} {NAMES[(i + seats_away) % PLAYERS]} {words}")

    with ThreadPoolExecutor(PLAYERS) as pool:
        timed(verb, lambda: list(pool.map(fill, range(PLAYERS), clients)))


def step(what):
    timed(what, lambda: referee.request("step"))


server = relay.start("--pace", "1h")
try:
    clients = [relay.Client(f"join {name} blue") for name in NAMES]
    referee = relay.referee()
    referee.request("start")
    referee.request("pause")
    everyone("ask", 1, QUESTION)
    for client in clients:
        client.request("march Ashford")
    for what in ["the deliveries", "a turn of waiting", "a league with the columns"]:
        step(what)
    riders = timed("riders", lambda: referee.request("riders"))
    assert len(riders) == PLAYERS * ASKS
    assert all("rider still out, at milestone 1" in line for line in riders)
    everyone("answer", -1, ANSWER)

    server.kill()
    server.wait()
    server = timed("a restart", relay.start)
    referee = relay.referee()
    step("the homecomings")
    assert referee.request("riders") == []
    referee.request("end")
    player = timed("a player resumes", lambda: relay.Client(clients[0].resume))
    assert sum("is back" in event and event.endswith(ANSWER) for event in player.events) == ASKS
    replay = timed("the replay", lambda: player.request("replay"))
    assert sum(line.endswith("rider back on Day 1 07:20") for line in replay) == PLAYERS * ASKS
finally:
    server.kill()
