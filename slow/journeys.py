#!/usr/bin/env python3
"""Two whole journeys on the largest maps, in which the save has to stay under 2 GB.

They take about a quarter of an hour. Run this in an empty folder, with PROGRAM and PORT set.
"""
import shutil
import sys
import time
from concurrent.futures import ThreadPoolExecutor
from pathlib import Path

sys.dont_write_bytecode = True
sys.path.insert(0, str(Path(__file__).resolve().parent.parent / "test" / "support"))
import folder
import relay
from relay import timed

DISPATCHES = 500


def begin():
    referee = relay.referee()
    referee.request("start")
    referee.request("pause")
    return referee


def fill(clients, lines):
    def repeat(client, line):
        for _ in range(DISPATCHES):
            client.request(line)

    with ThreadPoolExecutor(len(clients)) as pool:
        list(pool.map(repeat, clients, lines))


def step(referee, turns, rest):
    seconds = []
    with folder.Watch() as watch:
        for turn in range(1, turns + 1):
            began = time.monotonic()
            referee.request("step")
            seconds.append(time.monotonic() - began)
            time.sleep(rest)
            assert watch.peak <= 2000, f"the save is {watch.peak:.0f} MB at turn {turn}"
    print(f"a turn: {sum(seconds) / turns:.3f} s on average, and {max(seconds):.2f} s at most")
    print(f"on disk: {watch.peak:.0f} MB at most", flush=True)


def many_riders():
    names = [f"p{i}".ljust(20, "x") for i in range(24)]
    clients = [relay.Client(f"join {n} {['blue', 'red'][i % 2]}") for i, n in enumerate(names)]
    referee = begin()
    fill(clients, [f"send {rival} {'w' * 500}" for rival in names[1:] + names[:1]])
    step(referee, 500, rest=1)
    deliveries = [event for event in referee.events if "A rider brings" in event]
    assert len(deliveries) == len(names) * DISPATCHES
    assert all(event.startswith("Day 8 04:40") for event in deliveries)
    return referee


def no_rest():
    a, b, _ = [relay.Client(f"join {seat}") for seat in ["a blue", "b blue", "z red"]]
    referee = begin()
    fill([a, b], ["ask z hi"] * 2)
    step(referee, 1500, rest=0)
    fate = "sent on Day 1 06:00: delivered at t998 on Day 15 02:40; rider still out, at t507"
    assert referee.request("riders") == [f"{n} to z, {fate}" for n in "ab" for _ in range(DISPATCHES)]
    return referee


def play(game, red_home, roads):
    print(game.__name__, flush=True)
    Path("map").write_text("\n".join(["company blue t0", f"company red {red_home}", *roads]))
    server = relay.start("--map", "map", "--pace", "1h")
    try:
        riders = game().request("riders")
        server.kill()
        server.wait()
        server = timed("a restart", relay.start)
        print(f"on disk: {folder.megabytes():.0f} MB after it")
        assert relay.referee().request("riders") == riders
    finally:
        server.kill()
        server.wait()
        shutil.rmtree("data")


play(no_rest, "t998", [f"road t{i} t{i + 1} 1" for i in range(998)])
play(many_riders, "t50", [f"road t{i} t{(i + 1) % 100} 10" for i in range(100)])
