#!/usr/bin/env python3
"""Checks that subscriptions and changes stay quick while a broker is down and its neighbor has
restarted, so that old entries can't be withdrawn."""
from timing import compare, star

EDGE = ["broker edge under hub", "broker dead under edge", "subscribe ann at edge where id = 0", "crash dead"]
changes = [f"change ann where id = {n}\nsettle" for n in range(10_000)]
lines = compare(
    "changes during an outage",
    star(50) + EDGE + ["crash edge", "restart edge"] + changes,
    star(50) + EDGE + changes,
    max_slowdown=10,
)
assert lines.count("    to hub: id = 9999") == 50
