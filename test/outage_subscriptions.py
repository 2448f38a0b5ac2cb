#!/usr/bin/env python3
"""Checks that subscribing takes about as long while a restarted broker waits for a neighbor."""
from program import outages, star
from timing import compare

subscriptions = [f"subscribe c{n} at b{1 + n % 49} where id = {n}\nsettle" for n in range(3000)]
lines = compare(
    "subscriptions during an outage",
    star(50) + ["crash b0", "crash hub", "restart hub"] + subscriptions,
    star(50) + ["crash b0"] + subscriptions,
    max_slowdown=3,
)
assert sum(line.startswith("    to hub: id = ") for line in lines) == 48 * 3000

# Whoever is down or has restarted, the same steps take about as long as when nobody has crashed.
TREE = star(6) + ["broker edge under hub", "broker dead under edge"]
HOMES = ["hub", "edge", "b1", "b2"]
traffic = [f"subscribe c{n} at {HOMES[n % 4]} where id = {n}\nsettle" for n in range(6000)]
traffic += [f"change c{n} where id = {-n}\nsettle" for n in range(0, 6000, 3)]
traffic += [f"cancel c{n}\nsettle" for n in range(0, 6000, 2)]
for crashes in outages(["hub", "edge", "dead"]):
    compare(f"steps after {crashes}", TREE + crashes + traffic, TREE + traffic, max_slowdown=3)
