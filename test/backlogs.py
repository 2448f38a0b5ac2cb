#!/usr/bin/env python3
"""Checks that `tables` doesn't go through the same waiting events again and again."""
import itertools

from timing import check_growth, compare


def watched(events):
    return [line + "\ntables" if n % 100 == 99 else line for n, line in enumerate(events)]


def counts(lines, consumer):
    start = f"    for {consumer}: (paused, "
    return [int(line.removeprefix(start).split()[0].replace(",", "")) for line in lines if line.startswith(start)]


sleepers = ["broker hub"] + [f"subscribe c{n} at hub where price < 20\npause c{n}" for n in range(100)]
lamps = ["publish lamp at hub with price = 5"] * 100_000
lines = compare("watching 100 backlogs", sleepers + watched(lamps), sleepers + lamps, max_slowdown=10)
assert counts(lines, "c99") == [*range(100, 100_001, 100), 100_000]

texts = [f'"t{n}"' for n in range(1000)]
ann = ["broker hub", f"subscribe ann at hub where tag in ({', '.join(texts)})"]
tagged = watched(f"publish e at hub with tag = {text}" for text in texts * 50)
lines = compare("watching a long list's backlog", ann + ["pause ann"] + tagged, ann + tagged, max_slowdown=10)
assert counts(lines, "ann") == [*range(100, 50_001, 100), 50_000]

# Whatever else goes on, the work is in step with the script's length.
ASKED_FOR = "price < 20 or price in (30, 31, 32)"
BEGINNINGS = {
    "that's all wanted": [],
    "that a change has partly ruled out": ["change ann where price < 10 or price = 31"],
    "whose consumer has resumed at a broker that's down": ["crash hub", "resume ann"],
}
INTERLUDES = {
    "nothing": [],
    "new events": ["publish e at hub with price = 5", "publish e at far with price = 31", "settle"],
    "a change that's undone": ["change cy where price = 0", f"change cy where {ASKED_FOR}"],
    "another consumer's changes": ["change bo where price = 1", "tables", "change bo where price = 2"],
    "a crash": ["crash other", "tables", "restart other", "settle"],
}


def watch(beginning, interlude, size):
    script = ["broker hub", "broker far under hub", "broker other under hub", "subscribe bo at hub where price = 2"]
    for consumer, broker in [("ann", "hub"), ("cy", "other")]:
        script += [f"subscribe {consumer} at {broker} where {ASKED_FOR}", f"pause {consumer}", "settle"]
    script += [f"publish e at hub with price = {n % 33}\nsettle" for n in range(size)]
    return script + beginning + (interlude + ["tables"]) * (size // 20)


for beginning, interlude in itertools.product(BEGINNINGS, INTERLUDES):
    check_growth(
        f"watching a backlog {beginning}, with {interlude} in between",
        lambda size: watch(BEGINNINGS[beginning], INTERLUDES[interlude], size),
        size=64_000,
    )
