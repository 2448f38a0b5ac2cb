#!/usr/bin/env python3
"""Checks that subscriptions and changes stay quick while a broker is down and its neighbor has
restarted, so that old entries can't be withdrawn."""
import itertools

from timing import check_growth, compare, star

EDGE = ["broker edge under hub", "broker dead under edge", "subscribe ann at edge where id = 0", "crash dead"]
changes = [f"change ann where id = {n}\nsettle" for n in range(10_000)]
lines = compare(
    "changes during an outage",
    star(50) + EDGE + ["crash edge", "restart edge"] + changes,
    star(50) + EDGE + changes,
    max_slowdown=10,
)
assert lines.count("    to hub: id = 9999") == 50

subscriptions = [f"subscribe c{n} at b{1 + n % 49} where id = {n}\nsettle" for n in range(3000)]
lines = compare(
    "subscriptions during an outage",
    star(50) + ["crash b0", "crash hub", "restart hub"] + subscriptions,
    star(50) + ["crash b0"] + subscriptions,
    max_slowdown=3,
)
assert sum(line.startswith("    to hub: id = ") for line in lines) == 48 * 3000

# However many entries the tables have, the work is in step with the script's length. In each of
# these series, no condition covers another.
SERIES = {
    "numbers": lambda n: f"id = {n}",
    "scattered texts": lambda n: f'id = "customer-{n * 7919 % 100_003}"',
    "prefixes": lambda n: f'path starts_with "/orders/{n}/"',
    "overlapping windows": lambda n: f"time >= {n} and time < {n + 86_400}",
    "limits that cross": lambda n: f"price < {n} and qty < {-n}",
    "fields in turn": lambda n: f'{"abc"[n % 3]} = {n} and region = "eu"',
}
STEPS = {
    "changes": lambda n, condition: f"change ann where {condition}",
    "subscriptions that are canceled": lambda n, condition: f"subscribe c at edge where {condition}\nsettle\ncancel c",
    "changes between crashes": lambda n, condition: f"crash edge\nchange ann where {condition}\nrestart edge",
}


def outage(series, step, size):
    steps = [f"{step(n, series(n))}\nsettle" for n in range(size)]
    return star(3) + EDGE + ["crash edge", "restart edge"] + steps + ["restart dead"]


for series, step in itertools.product(SERIES, STEPS):
    check_growth(
        f"{step} during an outage, with {series}",
        lambda size: outage(SERIES[series], STEPS[step], size),
        size=32_000,
    )

# Whoever is down or has restarted, the same steps take about as long as when nobody has crashed.
TREE = star(6) + ["broker edge under hub", "broker dead under edge"]
HOMES = ["hub", "edge", "b1", "b2"]
traffic = [f"subscribe c{n} at {HOMES[n % 4]} where id = {n}\nsettle" for n in range(6000)]
traffic += [f"change c{n} where id = {-n}\nsettle" for n in range(0, 6000, 3)]
traffic += [f"cancel c{n}\nsettle" for n in range(0, 6000, 2)]
for fates in itertools.product([[], ["crash"], ["crash", "restart"]], repeat=3):
    crashes = [f"{command} {broker}" for broker, fate in zip(["hub", "edge", "dead"], fates) for command in fate]
    compare(f"steps after {crashes}", TREE + crashes + traffic, TREE + traffic, max_slowdown=3)
