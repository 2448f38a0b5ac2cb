"""Times the built program. Runs are compared with each other, by processor time, so a slow machine
fails none."""
from program import CHAIN, run

PLAIN_SIZE = 1000


def compare(what, script, plain_script, max_slowdown):
    """Returns the script's lines, if it's quick enough beside the plain one."""
    timed = run(script)
    slowdown = timed.seconds / run(plain_script).seconds
    assert slowdown <= max_slowdown, f"{what}: {slowdown:.0f} times as slow, and {max_slowdown} is the limit"
    return timed.lines


def check_growth(what, script_of_size, size):
    """Work that's in step with the size is 16 to 30 times as much, and with its square 256 times."""
    compare(f"{what}, at 16 times the size", script_of_size(size), script_of_size(size // 16), max_slowdown=75)


def events_then_subscriptions(publisher, home):
    events = [f"publish e{n} at {publisher} with price = -1" for n in range(PLAIN_SIZE)]
    return events + [f"subscribe c{n} at {home} where price = {n}\nsettle" for n in range(PLAIN_SIZE)]


def check_not_cubic(what, script):
    """For a script of about PLAIN_SIZE steps of each kind. Work that grows with the square is up to 25
    times that of a plain run, and with the cube over 130 times."""
    compare(what, script, CHAIN + events_then_subscriptions("a", "c"), max_slowdown=75)
