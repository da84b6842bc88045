#!/usr/bin/env python3
"""However turns are played, the save stays within ten times its size before the first.

Each turn moves thousands of riders, and the next follows at once. That adds little to the game
itself, so any more is waste. The relay is killed after each way of playing, and has to lose nothing.
"""
import sys
import time
from concurrent.futures import ThreadPoolExecutor
from pathlib import Path

sys.dont_write_bytecode = True
sys.path.insert(0, str(Path(__file__).resolve().parent / "support"))
import folder
import relay

PLAYERS, DISPATCHES, TURNS = 24, 150, 24
NAMES = [f"p{i}".ljust(20, "x") for i in range(PLAYERS)]


def fill(i, client):
    for _ in range(DISPATCHES):
        client.request(f"send {NAMES[(i + 1) % PLAYERS]} {'w' * 500}")


def steps(client, turns):
    for _ in range(turns):
        client.request("step")


def one_referee():
    steps(referee, TURNS)


def many_referees():
    referees = [relay.referee() for _ in range(12)]
    with ThreadPoolExecutor(len(referees)) as pool:
        list(pool.map(lambda client: steps(client, TURNS // len(referees)), referees))


def the_clock():
    referee.request("start")
    times = set()
    while len(times) < TURNS:
        times.add(referee.request("look")[0])
        time.sleep(0.05)
    referee.request("pause")


roads = [f"road t{i} t{i + 1} 100" for i in range(9)]
Path("line").write_text("\n".join(["company blue t0", "company red t9", *roads]))

server = relay.start("--map", "line", "--pace", "10ms")
try:
    clients = [relay.Client(f"join {n} {['blue', 'red'][i % 2]}") for i, n in enumerate(NAMES)]
    referee = relay.referee()
    referee.request("start")
    referee.request("pause")
    with ThreadPoolExecutor(PLAYERS) as pool:
        list(pool.map(fill, range(PLAYERS), clients))

    game_size = folder.megabytes()
    for play in [one_referee, many_referees, the_clock]:
        with folder.Watch() as watch:
            play()
        print(f"{play.__name__}: {watch.peak:.0f} MB at most, for a game of {game_size:.0f} MB")
        assert watch.peak <= 10 * game_size
        riders = referee.request("riders")
        assert len(riders) == PLAYERS * DISPATCHES

        server.kill()
        server.wait()
        server = relay.start("--pace", "10ms")
        referee = relay.referee()
        assert referee.request("riders") == riders
finally:
    server.kill()
