#!/usr/bin/env python3
"""Checks that the built program's work doesn't grow with the cube of a script's length. Each run is
compared with a plain one of the same size, by processor time, so a slow machine fails none."""
import itertools
import random

from program import CHAIN, listed, run

SIZE = 1000

# At this size, work that grows with the square is up to 25 times slower, and with the cube over 130.
MAX_SLOWDOWN = 75


def seconds_for(script):
    return run(CHAIN + script).seconds


def events_then_subscriptions(publisher, home):
    events = [f"publish e{n} at {publisher} with price = -1" for n in range(SIZE)]
    return events + [f"subscribe c{n} at {home} where price = {n}\nsettle" for n in range(SIZE)]


plain_seconds = seconds_for(events_then_subscriptions("a", "c"))


def check(what, script):
    slowdown = seconds_for(script) / plain_seconds
    assert slowdown <= MAX_SLOWDOWN, f"{what}: {slowdown:.0f} times as slow as a plain run"


check(
    "events that are held while subscriptions arrive",
    ["crash a", "crash b", "crash c", "restart a", "restart b"] + events_then_subscriptions("a", "b"),
)

# No outage makes much more work, wherever the events and the consumers are.
for fates in itertools.product([[], ["crash"], ["crash", "restart"]], repeat=3):
    outage = [f"{command} {broker}" for broker, fate in zip("abc", fates) for command in fate]
    for publisher, home in ["ab", "ac", "ba"]:
        check(
            f"{outage}, with events at {publisher} and consumers at {home}",
            outage + events_then_subscriptions(publisher, home),
        )

narrow = [f"subscribe c{n} at b where price = {n}" for n in range(SIZE)]
check(
    "nested subscriptions that are canceled from the broadest down",
    narrow
    + [f"subscribe broad{n} at b where price < {SIZE + n}" for n in range(SIZE)]
    + [f"cancel broad{n}" for n in reversed(range(SIZE))],
)

# While a table stays small, so does the work, whatever hides the rest and in whatever order it comes
# and goes. Each ladder has its broadest condition first.
LADDERS = {
    "upper limits": [f"price < {2 * SIZE - n}" for n in range(SIZE)],
    "lower limits": [f"price > {n - SIZE}" for n in range(SIZE)],
    "prefixes": [f'region starts_with "{"x" * n}"' for n in range(SIZE)],
}
ORDERS = {
    "broadest first": lambda lines: lines,
    "narrowest first": lambda lines: lines[::-1],
    "shuffled": lambda lines: random.Random(1).sample(lines, len(lines)),
}
hidden = [f'{line} and region = "{"x" * SIZE}"' for line in narrow]
for ladder, coming, going in itertools.product(LADDERS, ORDERS, ORDERS):
    broad = [f"subscribe broad{n} at b where {rung}" for n, rung in enumerate(LADDERS[ladder])]
    cancels = [f"cancel broad{n}" for n in range(SIZE)]
    check(
        f"{ladder}, made {coming} and canceled {going}",
        ORDERS[coming](broad + hidden) + ORDERS[going](cancels),
    )

# One step can give up many alternatives, which may all hide the same ones.
windows = " or ".join(f"price >= {n} and price <= {n + 2 * SIZE}" for n in range(SIZE))
for ending in ["cancel broad", f"change broad where {listed('price', range(5 * SIZE, 6 * SIZE))}"]:
    check(
        f"overlapping alternatives that go in one {ending.split()[0]}",
        [
            f"subscribe apart at b where {listed('price', range(-SIZE, 0))}",
            f"subscribe broad at b where {windows}",
            f"subscribe narrow at b where {listed('price', range(SIZE, 2 * SIZE))}",
            "settle",
            ending,
        ],
    )
