#!/usr/bin/env python3
"""Plays a large script through the built program, with faults, crashes, moves and changes, and
compares its deliveries and tables with ones that are worked out here without any routing."""
import itertools
import random
from collections import namedtuple

from program import run

BROKERS, CONSUMERS, MOVERS, EDITORS, EVENTS = 60, 2000, 200, 200, 3000
REGIONS = ["", "eu", "eu-west", "eu-east", "us", "us-east"]

Wish = namedtuple("Wish", "low high prefix")
rng = random.Random(1)
parent = {node: rng.randrange(node) for node in range(1, BROKERS)}


def written(wish):
    return f'price >= {wish.low} and price < {wish.high} and region starts_with "{wish.prefix}"'


def meets(wish, price, region):
    return wish.low <= price < wish.high and region.startswith(wish.prefix)


def draw_version(center):
    """Every version wants the prices at its center, though one seldom covers another."""
    wishes = [Wish(center - rng.randint(20, 150), center + rng.randint(20, 150), "")]
    for low in rng.sample(range(5000), rng.randrange(4)):
        wishes.append(Wish(low, low + rng.randint(1, 300), rng.choice(REGIONS)))
    return wishes


def includes(a, b):
    return a.low <= b.low and b.high <= a.high and b.prefix.startswith(a.prefix)


def is_under(node, top):
    return node == top or (node != 0 and is_under(parent[node], top))


def broadest(wishes):
    kept = []
    for wish in sorted(set(wishes), key=lambda wish: (wish.low - wish.high, len(wish.prefix))):
        if not any(includes(broad, wish) for broad in kept):
            kept.append(wish)
    return kept


script = ["broker b0"] + [f"broker b{node} under b{above}" for node, above in parent.items()]
consumers = {}
for number in range(CONSUMERS + MOVERS):
    low = rng.randrange(5000)
    node, wish = rng.randrange(BROKERS), Wish(low, low + rng.randint(1, 300), rng.choice(REGIONS))
    consumers[f"c{number}"] = node, wish
    script.append(f"subscribe c{number} at b{node} where {written(wish)}")
editors = {f"ed{number}": (rng.randrange(BROKERS), rng.randrange(5000)) for number in range(EDITORS)}
versions = {name: [draw_version(center)] for name, (_, center) in editors.items()}
for name, (node, _) in editors.items():
    script.append(f"subscribe {name} at b{node} where {' or '.join(map(written, versions[name][0]))}")
script.append("settle")

# While the events flow, the movers keep changing brokers, and half of the other consumers cancel.
# The rest must get all of theirs, and the editors all that meet every version of their conditions.
movers = rng.sample(sorted(consumers), MOVERS)
stayers = set(consumers) - set(movers)
leavers = rng.sample(sorted(stayers), CONSUMERS // 2)
down, allowed, events = set(), set(), {}
for number in range(EVENTS):
    price, region = rng.randrange(5300), rng.choice(REGIONS)
    fields = f'price = {price}, region = "{region}"'
    script.append(f"publish e{number} at b{rng.randrange(BROKERS)} with {fields}")
    events[f"e{number}"] = price, region
    for name, (_, wish) in consumers.items():
        if meets(wish, price, region):
            allowed.add((name, f"e{number}"))
    if number % 3 == 0:
        name = rng.choice(sorted(editors))
        versions[name].append(draw_version(center=editors[name][1]))
        script.append(f"change {name} where {' or '.join(map(written, versions[name][-1]))}")
    if leavers and number % 2 == 0:
        name = leavers.pop()
        del consumers[name]
        stayers.remove(name)
        script.append(f"cancel {name}")
    name, node = rng.choice(movers), rng.randrange(BROKERS)
    _, wish = consumers[name]
    consumers[name] = node, wish
    script += [f"cancel {name}", f"subscribe {name} at b{node} where {written(wish)}"]
    if number % 25 == 0:
        node = rng.choice(sorted(down)) if len(down) > 3 else rng.randrange(BROKERS)
        script += [f"{'restart' if node in down else 'crash'} b{node}", "wait 20"]
        down ^= {node}
script += [f"restart b{node}" for node in sorted(down)]
owed = {(name, event) for name, event in allowed if name in stayers}
for name, event in itertools.product(editors, events):
    met = [any(meets(wish, *events[event]) for wish in version) for version in versions[name]]
    if any(met):
        allowed.add((name, event))
    if all(met):
        owed.add((name, event))

alternatives = [(name, node, wish) for name, (node, wish) in consumers.items()]
for name, (node, _) in editors.items():
    alternatives += [(name, node, wish) for wish in broadest(versions[name][-1])]

expected_rows = [(f"b{node}", f"for {name}: {written(wish)}") for name, node, wish in alternatives]
for child, above in parent.items():
    for here, there, is_downward in [(above, child, True), (child, above, False)]:
        beyond = [wish for _, node, wish in alternatives if is_under(node, child) == is_downward]
        entries = [written(wish) for wish in broadest(beyond)] or ["nothing"]
        expected_rows += [(f"b{here}", f"to b{there}: {entry}") for entry in entries]

deliveries, rows = [], []
for line in run(script, ["--loss", "25", "--repeat", "25", "--delay", "6"]).lines:
    words = line.split()
    if line.startswith("    "):
        rows.append((broker, line.strip()))
    elif line.startswith("  "):
        broker = line.strip()
    elif words[1:] != ["tables"]:
        assert words[2] == "receives", line
        deliveries.append((words[1], words[3]))

assert len(owed) > 10_000, "the script is too quiet to show much"
assert sum(name in editors for name, _ in owed) > 5000, "the editors are owed too little"
assert len(deliveries) == len(set(deliveries)), "an event was delivered twice"
assert set(deliveries) <= allowed, "an event was delivered to someone who didn't want it"
assert owed <= set(deliveries), "an event was lost"
assert sorted(rows) == sorted(expected_rows), "the tables aren't the broadest conditions"
