#!/usr/bin/env python3
"""Twenty players play at once on real sockets, and the relay is killed halfway through."""
import random
import re
import sys
import time
from pathlib import Path

sys.dont_write_bytecode = True
sys.path.insert(0, str(Path(__file__).resolve().parent / "support"))
import game
import relay

TOWNS = "Westmark Ashford Marlow Coldwell Highpass Kingsbridge Ferryby Thornbury Saltby".split()
NAMES = [f"p{i}" for i in range(20)]
confirmed = []


def play(half, name, client):
    rng = random.Random(f"{half} {name}")
    for move in range(30):
        order = rng.choice(["march", "sneak", "patrol", "say", "send", "send"])
        if order == "send":
            tag = f"#{name}-{half}-{move}"
            client.request(f"send {rng.choice([n for n in NAMES if n != name])} {tag}")
            confirmed.append(tag)
        elif order == "say":
            client.request("say good day", allowed=["not_in_town"])
        elif order == "patrol":
            client.request(order)
        else:
            client.request(f"{order} {rng.choice(TOWNS)}", allowed=["already_there"])
        time.sleep(rng.random() / 5)


def play_half(half, clients):
    game.at_once(lambda name, client: play(half, name, client), NAMES, clients)


with relay.Relay(pace="20ms") as server:
    before = game.seat(NAMES)
    relay.referee().request("start")
    play_half(1, before)

    server.kill_and_restart()
    after = [relay.Client(client.resume) for client in before]
    for old, new in zip(before, after):
        seen = old.events[1:]  # The first is the greeting.
        assert new.events[1 : 1 + len(seen)] == seen, "a player's history changed in the crash"
    play_half(2, after)

    relay.referee().request("end")
    replay = [client.request("replay") for client in after][0]
    tallies = [re.findall(r" (\d+) ", line) for line in replay if "'s dispatches: " in line]
    delivered, captured, returned, riding = (sum(int(t[i]) for t in tallies) for i in range(4))
    assert delivered + captured + returned + riding == len(confirmed)

    read = [e.split()[-1] for c in after for e in c.events if "#" in e and " sends " not in e]
    assert len(read) == len(set(read)) == delivered + captured + returned > 0
    assert set(read) <= set(confirmed)
    print(f"{delivered} delivered, {captured} captured, {returned} returned, {riding} riding")

    server.process.terminate()
    assert server.process.wait(10) == 0, "the relay didn't stop cleanly"
