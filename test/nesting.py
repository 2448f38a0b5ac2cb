#!/usr/bin/env python3
"""Checks that giving up a broad subscription doesn't go through all those that stay hidden."""
import itertools
import random

from program import CHAIN, listed, star
from timing import PLAIN_SIZE, check_growth, check_not_cubic, compare

alerts = star(30) + [f"subscribe c{n} at hub where price < {n}" for n in range(10_000)] + ["settle"]
cancels = [f"cancel c{n}" for n in range(10_000)]
lines = compare("canceling from the broadest down", alerts + cancels[::-1], alerts + cancels, max_slowdown=30)
assert [line for line in lines if "to hub" in line] == ["    to hub: nothing"] * 30

readers = [f"subscribe c{n} at hub where seq > {n}" for n in range(5000)]
turns = [f"change c{n % 5000} where seq > {5000 + n}" for n in range(20_000)]
covered = star(10) + ["subscribe everyone at hub"] + readers + turns
lines = compare("changing the broadest in turn", star(10) + readers + turns, covered, max_slowdown=30)
assert [line for line in lines if "to hub" in line] == ["    to hub: seq > 20000"] * 10

# In each of these ladders, a higher rung is broader. An order is given the narrowest first.
LADDERS = {
    "upper limits": lambda n: f"price < {n}",
    "lower limits": lambda n: f"price > {-n}",
    "windows": lambda n: f"price >= {-n} and price <= {n}",
    "limits on two fields": lambda n: f"price < {n} and qty > {-n}",
    "limits for each of 20 stocks": lambda n: f'price < {n} and stock = "s{n % 20}"',
    "limits with two alternatives": lambda n: f'price < {n} and region in ("uk", "ch")',
    "limits above single prices": lambda n: f"price < {n}" if n % 2 else f"price = {-n}",
}
ORDERS = {
    "narrowest first": lambda rungs: rungs,
    "broadest first": lambda rungs: rungs[::-1],
    "shuffled": lambda rungs: random.Random(1).sample(rungs, len(rungs)),
}
ENDINGS = {
    "canceled": lambda n, lowest: f"cancel c{n}",
    "narrowed": lambda n, lowest: f"change c{n} where {lowest}",
}


def descent(rung, order, ending, size):
    """The lowest rungs stay, so that what they hide never comes to light."""
    rungs = list(range(size))
    made = [f"subscribe c{n} at b0 where {rung(n)}" for n in order(rungs)]
    return star(3) + made + [f"{ending(n, rung(n % 20))}\nsettle" for n in rungs[:19:-1]]


# While the tables stay small, the work is in step with the script's length.
for ladder, order, ending in itertools.product(LADDERS, ORDERS, ENDINGS):
    check_growth(
        f"{ladder}, made {order} and {ending} from the broadest down",
        lambda size: descent(LADDERS[ladder], ORDERS[order], ENDINGS[ending], size),
        size=16_000,
    )

narrow = [f"subscribe c{n} at b where price = {n}" for n in range(PLAIN_SIZE)]
check_not_cubic(
    "nested subscriptions that are canceled from the broadest down",
    CHAIN
    + narrow
    + [f"subscribe broad{n} at b where price < {PLAIN_SIZE + n}" for n in range(PLAIN_SIZE)]
    + [f"cancel broad{n}" for n in reversed(range(PLAIN_SIZE))],
)


def check_hiding(ladder, rungs):
    """Each rung hides the same narrow subscriptions, in whatever order they all come and go."""
    hidden = [f'{line} and region = "{"x" * PLAIN_SIZE}"' for line in reversed(narrow)]
    broad = [f"subscribe broad{n} at b where {rung}" for n, rung in enumerate(rungs)]
    cancels = [f"cancel broad{n}" for n in range(len(rungs))]
    for coming, going in itertools.product(ORDERS, ORDERS):
        check_not_cubic(
            f"{ladder}, made {coming} and canceled {going}",
            CHAIN + ORDERS[coming](hidden + broad) + ORDERS[going](cancels),
        )


for ladder in ["upper limits", "lower limits"]:
    check_hiding(ladder, [LADDERS[ladder](PLAIN_SIZE + 1 + n) for n in range(PLAIN_SIZE)])

# These aren't in LADDERS, since a ladder of prefixes has as much text as the square of its size.
check_hiding("prefixes", [f'region starts_with "{"x" * n}"' for n in reversed(range(PLAIN_SIZE))])

# One step can give up many alternatives, which may all hide the same ones.
windows = " or ".join(f"price >= {n} and price <= {n + 2 * PLAIN_SIZE}" for n in range(PLAIN_SIZE))
far_off = listed("price", range(5 * PLAIN_SIZE, 6 * PLAIN_SIZE))
for ending in ["cancel broad", f"change broad where {far_off}"]:
    check_not_cubic(
        f"overlapping alternatives that go in one {ending.split()[0]}",
        CHAIN
        + [
            f"subscribe apart at b where {listed('price', range(-PLAIN_SIZE, 0))}",
            f"subscribe broad at b where {windows}",
            f"subscribe narrow at b where {listed('price', range(PLAIN_SIZE, 2 * PLAIN_SIZE))}",
            "settle",
            ending,
        ],
    )
