#!/usr/bin/env python3
"""The largest map, with every seat taken and every dispatch on the road at once.

With --quotas, as in slow/quotas.sh, each player also uses up their orders and remarks, and the
riders go on for 60 turns, with a second between them.
"""
import sys
import time
from concurrent.futures import ThreadPoolExecutor
from pathlib import Path

sys.dont_write_bytecode = True
sys.path.insert(0, str(Path(__file__).resolve().parent / "support"))
import relay
from relay import timed

PLAYERS, DISPATCHES = 24, 500
ORDERS, REMARKS, TURNS = (2000, 2000, 60) if "--quotas" in sys.argv else (10, 10, 5)
NAMES = [f"p{i}".ljust(20, "x") for i in range(PLAYERS)]
WORDS = "w" * 500


def fill(i, client):
    for _ in range(DISPATCHES):
        client.request(f"send {NAMES[(i + 1) % PLAYERS]} {WORDS}")
    for _ in range(ORDERS):
        client.request("patrol")
    for _ in range(REMARKS):
        client.request(f"say {WORDS}")


# A ring of 1,000 places, with the companies on opposite sides.
roads = [f"road t{i} t{(i + 1) % 100} 10" for i in range(100)]
Path("ring").write_text("\n".join(["company blue t0", "company red t50", *roads]))

server = relay.start("--map", "ring", "--pace", "1h")
try:
    clients = [relay.Client(f"join {n} {['blue', 'red'][i % 2]}") for i, n in enumerate(NAMES)]
    referee = relay.referee()
    referee.request("start")
    referee.request("pause")
    with ThreadPoolExecutor(PLAYERS) as pool:
        timed("orders", lambda: list(pool.map(fill, range(PLAYERS), clients)))

    referee = timed("the referee signs in", relay.referee)
    for _ in range(TURNS - 1):
        referee.request("step")
        time.sleep(1)  # The relay compacts its save between turns.
    timed("the last turn", lambda: referee.request("step"))
    megabytes = sum(file.stat().st_size for file in Path("data").iterdir()) >> 20
    print(f"on disk: {megabytes} MB")
    assert len(timed("riders", lambda: referee.request("riders"))) == PLAYERS * DISPATCHES
    own_riders = timed("a player's riders", lambda: clients[0].request("riders"))
    assert len(own_riders) == DISPATCHES
    assert all(line.endswith("no word; due on Day 8 04:40") for line in own_riders)  # 500 leagues

    server.kill()
    server.wait()
    server = timed("a restart", relay.start)
    relay.referee().request("end")
    player = timed("a player resumes", lambda: relay.Client(clients[0].resume))
    assert player.request("riders") == own_riders
    replay = timed("the replay", lambda: player.request("replay"))
    assert sum(line.endswith(f"{DISPATCHES} still on the road") for line in replay) == PLAYERS
finally:
    server.kill()
