// What the tables withhold, and what comes to light when a broad subscription goes.
import server/scenarios { CommandResult }
import ../main { run_script }

with scenarios

test "a trace shows the narrow subscription installed before the broad one is withdrawn" {
  script = """
    broker a
    broker b under a
    subscribe ann at b where x < 9
    subscribe bo at b where x = 1
    settle
    cancel ann
    publish e at a with x = 1
    settle
    crash b
    restart b
    """
  stdout = """
    [0] b -> a: update 1, +1 -0
    [1] a installs, to b: x < 9
    [1] a -> b: ack of update 1
    [3] b -> a: update 2, +1 -1
    [3] a -> b: event 0, e
    [4] a installs, to b: x = 1
    [4] a withdraws, to b: x < 9
    [4] a -> b: ack of update 2
    [4] bo receives e with x = 1
    [4] b -> a: ack of event 0
    [6] b crashes
    [6] b restarts
    [6] b -> a: update 1, a whole table of 1
    [7] a -> b: update 1, a whole table of 0
    [7] a -> b: ack of update 1
    [8] b -> a: ack of update 1
    [10] tables
      a
        to b: x = 1
      b
        for bo: x = 1
        to a: nothing

    """
  expect run_script(script, "--trace") == CommandResult { stdout }
  faulty = run_script(script, "--trace --loss 50 --repeat 100").stdout
  expect faulty.contains(" (lost)\n") and faulty.contains(" (repeated)\n")
}

test "each cancel or change brings just the next broadest to light" {
  script = """
    broker hub
    broker paris under hub
    subscribe ann at hub where price < 10
    subscribe bo at hub where price < 30
    subscribe cy at hub where price < 20
    subscribe di at hub where price < 20
    subscribe ed at hub where price > 22 and price < 25
    settle
    cancel bo
    settle
    cancel cy
    publish lamp at paris with price = 15
    settle
    change di where price < 5
    settle
    publish desk at paris with price = 15
    publish mug at paris with price = 7
    """
  stdout = """
    [0] hub -> paris: update 1, +1 -0
    [1] paris installs, to hub: price < 10
    [1] paris -> hub: ack of update 1
    [2] hub -> paris: update 2, +1 -1
    [3] paris installs, to hub: price < 30
    [3] paris withdraws, to hub: price < 10
    [3] paris -> hub: ack of update 2
    [5] hub -> paris: update 3, +2 -1
    [6] paris installs, to hub: price < 20
    [6] paris installs, to hub: price > 22 and price < 25
    [6] paris withdraws, to hub: price < 30
    [6] paris -> hub: ack of update 3
    [8] paris -> hub: event 0, lamp
    [9] di receives lamp with price = 15
    [9] hub -> paris: ack of event 0
    [11] hub -> paris: update 4, +1 -1
    [12] paris installs, to hub: price < 10
    [12] paris withdraws, to hub: price < 20
    [12] paris -> hub: ack of update 4
    [14] paris -> hub: event 2, mug
    [15] ann receives mug with price = 7
    [15] hub -> paris: ack of event 2
    [17] tables
      hub
        for ann: price < 10
        for di: price < 5
        for ed: price > 22 and price < 25
        to paris: nothing
      paris
        to hub: price < 10
        to hub: price > 22 and price < 25

    """
  expect run_script(script, "--trace") == CommandResult { stdout }
}

test "only part of a subscription may be withheld, and ranges that touch aren't merged" {
  script = """
    broker hub
    broker paris under hub
    subscribe ann at paris where size in (1, 2, "large")
    subscribe bo at paris where size <= 2 or size >= 2 and size <= 9
    settle
    tables
    cancel bo
    publish lamp at hub with size = 2
    """
  stdout = """
    [0] paris -> hub: update 1, +3 -0
    [1] hub installs, to paris: size = "large"
    [1] hub installs, to paris: size = 1
    [1] hub installs, to paris: size = 2
    [1] hub -> paris: ack of update 1
    [2] paris -> hub: update 2, +2 -2
    [3] hub installs, to paris: size <= 2
    [3] hub installs, to paris: size >= 2 and size <= 9
    [3] hub withdraws, to paris: size = 1
    [3] hub withdraws, to paris: size = 2
    [3] hub -> paris: ack of update 2
    [5] tables
      hub
        to paris: size <= 2
        to paris: size = "large"
        to paris: size >= 2 and size <= 9
      paris
        for ann: size = "large"
        for ann: size = 1
        for ann: size = 2
        for bo: size <= 2
        for bo: size >= 2 and size <= 9
        to hub: nothing
    [5] paris -> hub: update 3, +2 -2
    [5] hub -> paris: event 0, lamp
    [6] hub installs, to paris: size = 1
    [6] hub installs, to paris: size = 2
    [6] hub withdraws, to paris: size <= 2
    [6] hub withdraws, to paris: size >= 2 and size <= 9
    [6] hub -> paris: ack of update 3
    [6] ann receives lamp with size = 2
    [6] paris -> hub: ack of event 0
    [8] tables
      hub
        to paris: size = "large"
        to paris: size = 1
        to paris: size = 2
      paris
        for ann: size = "large"
        for ann: size = 1
        for ann: size = 2
        to hub: nothing

    """
  expect run_script(script, "--trace") == CommandResult { stdout }
}
