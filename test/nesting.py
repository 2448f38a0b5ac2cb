#!/usr/bin/env python3
"""Checks that giving up a broad subscription doesn't go through all those that stay hidden."""
from timing import compare, star

alerts = star(30) + [f"subscribe c{n} at hub where price < {n}" for n in range(10_000)] + ["settle"]
cancels = [f"cancel c{n}" for n in range(10_000)]
lines = compare("canceling from the broadest down", alerts + cancels[::-1], alerts + cancels, max_slowdown=30)
assert [line for line in lines if "to hub" in line] == ["    to hub: nothing"] * 30

readers = [f"subscribe c{n} at hub where seq > {n}" for n in range(5000)]
turns = [f"change c{n % 5000} where seq > {5000 + n}" for n in range(20_000)]
covered = star(10) + ["subscribe everyone at hub"] + readers + turns
lines = compare("changing the broadest in turn", star(10) + readers + turns, covered, max_slowdown=30)
assert [line for line in lines if "to hub" in line] == ["    to hub: seq > 20000"] * 10
