"""Runs the built program, and has pieces of scripts for it. A script is a list of lines."""
import itertools
import os
import resource
import subprocess
from collections import namedtuple

# `seconds` is processor time, and `lines` has what was printed.
Run = namedtuple("Run", "seconds lines stderr")

CHAIN = ["broker a", "broker b under a", "broker c under b"]


def star(neighbors):
    return ["broker hub"] + [f"broker b{n} under hub" for n in range(neighbors)]


def listed(field, values):
    return f"{field} in ({', '.join(map(str, values))})"


def outages(brokers):
    """Yields the commands for each way in which the brokers can be up, down or restarted."""
    for fates in itertools.product([[], ["crash"], ["crash", "restart"]], repeat=len(brokers)):
        yield [f"{command} {broker}" for broker, fate in zip(brokers, fates) for command in fate]


def run(script, options=(), exit_code=0):
    before = resource.getrusage(resource.RUSAGE_CHILDREN)
    result = subprocess.run(
        [os.environ["PROGRAM"], *options], input="\n".join(script), capture_output=True, text=True, timeout=120
    )
    after = resource.getrusage(resource.RUSAGE_CHILDREN)
    assert result.returncode == exit_code, f"it exited with {result.returncode}: {result.stderr}"
    seconds = after.ru_utime + after.ru_stime - before.ru_utime - before.ru_stime
    return Run(seconds, result.stdout.splitlines(), result.stderr)
