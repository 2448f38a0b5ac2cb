#!/usr/bin/env python3
"""Runs the built program on subscriptions with as many alternatives as are allowed, and on far more,
which it could never finish multiplying out."""
from program import CHAIN, listed, run


def cube(start):
    return " and ".join(listed(field, range(start, start + 10)) for field in "xyz")


lines = run(
    CHAIN
    + [f"subscribe ann at c where {cube(0)}", "settle", f"change ann where {cube(5)}"]
    + [f"publish e{n} at a with x = {n}, y = {n}, z = {n}" for n in range(10)]
).lines
entries = sorted(f"x = {x} and y = {y} and z = {z}" for x in range(5, 15) for y in range(5, 15) for z in range(5, 15))
assert [line.split()[3] for line in lines if " receives " in line] == ["e5", "e6", "e7", "e8", "e9"]
for start in ["    for ann: ", "    to c: "]:
    assert [line.removeprefix(start) for line in lines if line.startswith(start)] == entries

TOO_MANY = "column 18: there are more than 1,000 alternatives"
for conditions, message in [
    (listed("x", range(1_000_000)), TOO_MANY),
    (" or ".join(["x = 1"] * 100_000), TOO_MANY),
    (" and ".join(listed(f"f{n}", [1, 2]) for n in range(100_000)), TOO_MANY),
    (cube(0) + "".join(f" and f{n} = 1" for n in range(100_000)) + " or x = 1", TOO_MANY),
    ("(" * 1_000_000, "column 68: groups can't be nested more than 50 deep"),
]:
    refused = run(CHAIN + ["subscribe ann at c", f"change ann where {conditions}"], exit_code=1)
    assert (refused.lines, refused.stderr) == ([], f"brokers: line 5, {message}\n"), refused.stderr
