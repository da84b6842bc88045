#!/usr/bin/env python3
"""Two whole journeys on the largest maps, in which the save has to stay under 2 GB.

They take about a quarter of an hour. Run this in an empty folder, with PROGRAM and PORT set.
"""
import shutil
import sys
import time
from pathlib import Path

sys.dont_write_bytecode = True
sys.path.insert(0, str(Path(__file__).resolve().parent.parent / "test" / "support"))
import folder
import game
import relay
from game import DISPATCHES


def step(referee, turns, rest):
    seconds = []
    with folder.Watch() as watch:
        for turn in range(1, turns + 1):
            began = time.monotonic()
            referee.request("step")
            seconds.append(time.monotonic() - began)
            time.sleep(rest)
            assert watch.peak <= 2000, f"the save is {watch.peak:.0f} MB at turn {turn}"
    print(f"a turn: {sum(seconds) / turns:.3f} s on average, and {max(seconds):.2f} s at most")
    print(f"on disk: {watch.peak:.0f} MB at most", flush=True)


def many_riders():
    clients = game.seat()
    referee = game.begin()
    game.fill_post(clients, "send")
    step(referee, 500, rest=1)
    deliveries = [event for event in referee.events if "A rider brings" in event]
    assert len(deliveries) == len(clients) * DISPATCHES
    assert all(event.startswith("Day 8 04:40") for event in deliveries)
    return referee


def no_rest():
    askers = game.seat(["a", "b"], ["blue"])
    _recipient = game.seat(["z"], ["red"])
    referee = game.begin()
    game.repeat(askers, ["ask z hi"] * 2, DISPATCHES)
    step(referee, 1500, rest=0)
    fate = "sent on Day 1 06:00: delivered at t998 on Day 15 02:40; rider still out, at t507"
    assert referee.request("riders") == [f"{n} to z, {fate}" for n in "ab" for _ in range(DISPATCHES)]
    return referee


def play(journey, map_text):
    print(journey.__name__, flush=True)
    try:
        with relay.Relay(pace="1h", map_text=map_text) as server:
            riders = journey().request("riders")
            server.kill_and_restart()
            print(f"on disk: {folder.megabytes():.0f} MB after it")
            assert relay.referee().request("riders") == riders
    finally:
        shutil.rmtree("data")


play(no_rest, game.line_map(roads=998, leagues=1))
play(many_riders, game.RING_MAP)
