"""Times the built program. Runs are compared with each other, by processor time, so a slow machine
fails none."""
from program import run


def compare(what, script, plain_script, max_slowdown):
    """Returns the script's lines, if it's quick enough beside the plain one."""
    timed = run(script)
    slowdown = timed.seconds / run(plain_script).seconds
    assert slowdown <= max_slowdown, f"{what}: {slowdown:.0f} times as slow, and {max_slowdown} is the limit"
    return timed.lines


def check_growth(what, script_of_size, size):
    """Work that's in step with the size is 16 to 30 times as much, and with its square 256 times."""
    compare(f"{what}, at 16 times the size", script_of_size(size), script_of_size(size // 16), max_slowdown=75)
