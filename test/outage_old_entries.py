#!/usr/bin/env python3
"""Checks that changes stay quick while a broker is down and its neighbor has restarted, so that old
entries can't be withdrawn."""
import itertools

from program import star
from timing import check_growth, compare

EDGE = ["broker edge under hub", "broker dead under edge", "subscribe ann at edge where id = 0", "crash dead"]
changes = [f"change ann where id = {n}\nsettle" for n in range(10_000)]
lines = compare(
    "changes during an outage",
    star(50) + EDGE + ["crash edge", "restart edge"] + changes,
    star(50) + EDGE + changes,
    max_slowdown=10,
)
assert lines.count("    to hub: id = 9999") == 50

# However many entries the tables have, the work is in step with the script's length. In each of
# these series, no condition covers another.
SERIES = {
    "numbers": lambda n: f"id = {n}",
    "scattered texts": lambda n: f'id = "customer-{n * 7919 % 100_003}"',
    "prefixes": lambda n: f'path starts_with "/orders/{n}/"',
    "overlapping windows": lambda n: f"time >= {n} and time < {n + 86_400}",
    "limits that cross": lambda n: f"price < {n} and qty < {-n}",
    "fields in turn": lambda n: f'{"abc"[n % 3]} = {n} and region = "eu"',
}
STEPS = {
    "changes": lambda n, condition: f"change ann where {condition}",
    "subscriptions that are canceled": lambda n, condition: f"subscribe c at edge where {condition}\nsettle\ncancel c",
    "changes between crashes": lambda n, condition: f"crash edge\nchange ann where {condition}\nrestart edge",
}


def outage(series, step, size):
    steps = [f"{step(n, series(n))}\nsettle" for n in range(size)]
    return star(3) + EDGE + ["crash edge", "restart edge"] + steps + ["restart dead"]


for series, step in itertools.product(SERIES, STEPS):
    check_growth(
        f"{step} during an outage, with {series}",
        lambda size: outage(SERIES[series], STEPS[step], size),
        size=32_000,
    )
