"""Times the built program. Runs are compared with each other, by processor time, so a slow machine
fails none."""
import os
import resource
import subprocess


def run(script):
    """Returns the seconds that a script takes, and the lines that it prints."""
    before = resource.getrusage(resource.RUSAGE_CHILDREN)
    result = subprocess.run(
        [os.environ["PROGRAM"]], input="\n".join(script), stdout=subprocess.PIPE, text=True, check=True, timeout=300
    )
    after = resource.getrusage(resource.RUSAGE_CHILDREN)
    return after.ru_utime + after.ru_stime - before.ru_utime - before.ru_stime, result.stdout.splitlines()


def compare(what, script, plain_script, max_slowdown):
    """Returns the script's lines, if it's quick enough beside the plain one."""
    seconds, lines = run(script)
    slowdown = seconds / run(plain_script)[0]
    assert slowdown <= max_slowdown, f"{what}: {slowdown:.0f} times as slow, and {max_slowdown} is the limit"
    return lines


def star(neighbors):
    return ["broker hub"] + [f"broker b{n} under hub" for n in range(neighbors)]


def check_growth(what, script_of_size, size):
    """Work that's in step with the size is 16 to 30 times as much, and with its square 256 times."""
    compare(f"{what}, at 16 times the size", script_of_size(size), script_of_size(size // 16), max_slowdown=75)
