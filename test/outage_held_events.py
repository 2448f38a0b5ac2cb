#!/usr/bin/env python3
"""Checks that subscribing stays quick while a restarted broker holds many events that it can't route."""
from program import CHAIN, outages
from timing import check_not_cubic, events_then_subscriptions

check_not_cubic(
    "events that are held while subscriptions arrive",
    CHAIN + ["crash a", "crash b", "crash c", "restart a", "restart b"] + events_then_subscriptions("a", "b"),
)

# No outage makes much more work, wherever the events and the consumers are.
for outage in outages("abc"):
    for publisher, home in ["ab", "ac", "ba"]:
        check_not_cubic(
            f"{outage}, with events at {publisher} and consumers at {home}",
            CHAIN + outage + events_then_subscriptions(publisher, home),
        )
