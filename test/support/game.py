"""Sets up large games, for the scripts in test/ and slow/."""
import itertools
from concurrent.futures import ThreadPoolExecutor

import relay

# These are at the relay's limits.
NAMES = [f"p{i}".ljust(20, "x") for i in range(24)]
DISPATCHES = 500
WORDS = "w" * 500


def map_text(red_home, roads):
    return "\n".join(["company blue t0", f"company red {red_home}", *roads])


def line_map(roads, leagues):
    """That many roads end to end, with a company at each end."""
    return map_text(f"t{roads}", [f"road t{i} t{i + 1} {leagues}" for i in range(roads)])


# A ring of 1,000 places, with the companies on opposite sides.
RING_MAP = map_text("t50", [f"road t{i} t{(i + 1) % 100} 10" for i in range(100)])


def seat(names=NAMES, companies=("blue", "red")):
    """Returns a client for each name. They join the companies in turn."""
    seats = zip(names, itertools.cycle(companies))
    return [relay.Client(f"join {name} {company}") for name, company in seats]


def begin():
    """Starts and pauses the clock, and returns the referee."""
    referee = relay.referee()
    referee.request("start")
    referee.request("pause")
    return referee


def at_once(work, *lists):
    """Calls `work` as `map` would, with a thread for each call."""
    with ThreadPoolExecutor(len(lists[0])) as pool:
        list(pool.map(work, *lists))


def repeat(clients, lines, times):
    """The clients all type at once, each their own line, that many times."""
    at_once(lambda client, line: [client.request(line) for _ in range(times)], clients, lines)


def fill_post(clients, verb, words=WORDS, times=DISPATCHES, seats_away=1):
    """Each of the players in NAMES writes to the one who is that many seats away."""
    recipients = NAMES[seats_away:] + NAMES[:seats_away]
    repeat(clients, [f"{verb} {name} {words}" for name in recipients], times)
