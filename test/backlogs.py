#!/usr/bin/env python3
"""Checks that `tables` doesn't go through the same waiting events again and again."""
from timing import compare


def watched(events):
    return [line + "\ntables" if n % 100 == 99 else line for n, line in enumerate(events)]


def counts(lines, consumer):
    start = f"    for {consumer}: (paused, "
    return [int(line.removeprefix(start).split()[0].replace(",", "")) for line in lines if line.startswith(start)]


sleepers = ["broker hub"] + [f"subscribe c{n} at hub where price < 20\npause c{n}" for n in range(100)]
lamps = ["publish lamp at hub with price = 5"] * 100_000
lines = compare("watching 100 backlogs", sleepers + watched(lamps), sleepers + lamps, max_slowdown=10)
assert counts(lines, "c99") == [*range(100, 100_001, 100), 100_000]

texts = [f'"t{n}"' for n in range(1000)]
ann = ["broker hub", f"subscribe ann at hub where tag in ({', '.join(texts)})"]
tagged = watched(f"publish e at hub with tag = {text}" for text in texts * 50)
lines = compare("watching a long list's backlog", ann + ["pause ann"] + tagged, ann + tagged, max_slowdown=10)
assert counts(lines, "ann") == [*range(100, 50_001, 100), 50_000]
