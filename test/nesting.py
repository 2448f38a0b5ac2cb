#!/usr/bin/env python3
"""Checks that giving up a broad subscription doesn't go through all those that stay hidden."""
import itertools
import random

from program import star
from timing import check_growth, compare

alerts = star(30) + [f"subscribe c{n} at hub where price < {n}" for n in range(10_000)] + ["settle"]
cancels = [f"cancel c{n}" for n in range(10_000)]
lines = compare("canceling from the broadest down", alerts + cancels[::-1], alerts + cancels, max_slowdown=30)
assert [line for line in lines if "to hub" in line] == ["    to hub: nothing"] * 30

readers = [f"subscribe c{n} at hub where seq > {n}" for n in range(5000)]
turns = [f"change c{n % 5000} where seq > {5000 + n}" for n in range(20_000)]
covered = star(10) + ["subscribe everyone at hub"] + readers + turns
lines = compare("changing the broadest in turn", star(10) + readers + turns, covered, max_slowdown=30)
assert [line for line in lines if "to hub" in line] == ["    to hub: seq > 20000"] * 10

# While the tables stay small, the work is in step with the script's length. In each of these
# ladders, a higher rung is broader.
LADDERS = {
    "upper limits": lambda n: f"price < {n}",
    "lower limits": lambda n: f"price > {-n}",
    "windows": lambda n: f"price >= {-n} and price <= {n}",
    "limits on two fields": lambda n: f"price < {n} and qty > {-n}",
    "limits for each of 20 stocks": lambda n: f'price < {n} and stock = "s{n % 20}"',
    "limits with two alternatives": lambda n: f'price < {n} and region in ("uk", "ch")',
    "limits above single prices": lambda n: f"price < {n}" if n % 2 else f"price = {-n}",
}
ORDERS = {
    "narrowest first": lambda rungs: rungs,
    "broadest first": lambda rungs: rungs[::-1],
    "shuffled": lambda rungs: random.Random(1).sample(rungs, len(rungs)),
}
ENDINGS = {
    "canceled": lambda n, lowest: f"cancel c{n}",
    "narrowed": lambda n, lowest: f"change c{n} where {lowest}",
}


def descent(rung, order, ending, size):
    """The lowest rungs stay, so that what they hide never comes to light."""
    rungs = list(range(size))
    made = [f"subscribe c{n} at b0 where {rung(n)}" for n in order(rungs)]
    return star(3) + made + [f"{ending(n, rung(n % 20))}\nsettle" for n in rungs[:19:-1]]


for ladder, order, ending in itertools.product(LADDERS, ORDERS, ENDINGS):
    check_growth(
        f"{ladder}, made {order} and {ending} from the broadest down",
        lambda size: descent(LADDERS[ladder], ORDERS[order], ENDINGS[ending], size),
        size=16_000,
    )
