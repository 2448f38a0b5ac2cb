#!/usr/bin/env python3
"""Runs the built program on subscriptions with as many alternatives as are allowed, and on far more,
which it could never finish multiplying out."""
import os
import subprocess

TREE = ["broker a", "broker b under a", "broker c under b"]


def run(script):
    return subprocess.run(
        [os.environ["PROGRAM"]], input="\n".join(TREE + script), capture_output=True, text=True, timeout=120
    )


def listed(field, values):
    return f"{field} in ({', '.join(map(str, values))})"


def cube(start):
    return " and ".join(listed(field, range(start, start + 10)) for field in "xyz")


result = run(
    [f"subscribe ann at c where {cube(0)}", "settle", f"change ann where {cube(5)}"]
    + [f"publish e{n} at a with x = {n}, y = {n}, z = {n}" for n in range(10)]
)
lines = result.stdout.splitlines()
entries = sorted(f"x = {x} and y = {y} and z = {z}" for x in range(5, 15) for y in range(5, 15) for z in range(5, 15))
assert result.returncode == 0, result.stderr
assert [line.split()[3] for line in lines if " receives " in line] == ["e5", "e6", "e7", "e8", "e9"]
for start in ["    for ann: ", "    to c: "]:
    assert [line.removeprefix(start) for line in lines if line.startswith(start)] == entries

TOO_MANY = "column 18: there are more than 1,000 alternatives"
for conditions, message in [
    (listed("x", range(1_000_000)), TOO_MANY),
    (" or ".join(["x = 1"] * 100_000), TOO_MANY),
    (" and ".join(listed(f"f{n}", [1, 2]) for n in range(100_000)), TOO_MANY),
    (cube(0) + "".join(f" and f{n} = 1" for n in range(100_000)) + " or x = 1", TOO_MANY),
    ("(" * 1_000_000, "column 68: groups can't be nested more than 50 deep"),
]:
    result = run(["subscribe ann at c", f"change ann where {conditions}"])
    assert (result.returncode, result.stdout, result.stderr) == (1, "", f"brokers: line 5, {message}\n"), result.stderr
