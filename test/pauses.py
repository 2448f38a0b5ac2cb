#!/usr/bin/env python3
"""Runs the built program with a very long backlog, and with very many paused consumers."""
from program import run

EVENTS, CONSUMERS = 300_000, 50_000

# This would run out of time if each crash or change had to go through the backlog.
script = ["broker a", "subscribe ann at a", "pause ann"]
for n in range(EVENTS):
    script.append(f"publish e at a with n = {n}")
    if n % 3 == 0:
        script += ["crash a", "change ann where n >= 0", "restart a"]
lines = run(script + ["tables", "wait 5", "resume ann"]).lines
assert lines[:4] == ["[0] tables", "  a", "    for ann: n >= 0", f"    for ann: (paused, {EVENTS:,} events waiting)"]
assert lines[4:-3] == [f"[5] ann receives e with n = {n}" for n in range(EVENTS)]
assert lines[-3:] == ["[5] tables", "  a", "    for ann: n >= 0"]

names = [f"c{n}" for n in range(CONSUMERS)]
lines = run(
    ["broker a"]
    + [f"subscribe {name} at a\npause {name}" for name in names]
    + [f"publish e{n} at a" for n in range(5)]
    + ["crash a"]
    + [f"resume {name}" for name in reversed(names[::2])]
    + ["restart a"]
).lines
assert [line for line in lines if " receives " in line] == [
    f"[0] {name} receives e{n}" for name in names[::2] for n in range(5)
]
assert [line for line in lines if "paused" in line] == sorted(
    f"    for {name}: (paused, 5 events waiting)" for name in names[1::2]
)
