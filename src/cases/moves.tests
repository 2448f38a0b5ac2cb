// Consumers who cancel and subscribe again while events are on their way.
import server/scenarios { CommandResult }
import ../main { run_script }

with scenarios

test "a consumer who moves ahead of an event doesn't receive it again" {
  script = """
    broker hub
    broker paris under hub
    subscribe ann at hub
    subscribe bo at paris
    settle
    publish lamp at hub
    cancel ann
    subscribe ann at paris
    """
  stdout = """
    [3] ann receives lamp
    [4] bo receives lamp
    [6] tables
      hub
        to paris: everything
      paris
        for ann: everything
        for bo: everything
        to hub: nothing

    """
  expect run_script(script) == CommandResult { stdout }
}

test "an event isn't repeated after several moves, with other conditions each time" {
  script = """
    broker hub
    broker paris under hub
    broker lyon under paris
    subscribe ann at hub where price < 20
    subscribe bo at lyon
    settle
    publish lamp at hub with price = 12.5
    cancel ann
    subscribe ann at paris where price < 50
    wait 1
    cancel ann
    subscribe ann at lyon where price > 10
    settle
    publish vase at hub with price = 15
    """
  stdout = """
    [4] ann receives lamp with price = 12.5
    [6] bo receives lamp with price = 12.5
    [11] bo receives vase with price = 15
    [11] ann receives vase with price = 15
    [13] tables
      hub
        to paris: everything
      paris
        to hub: nothing
        to lyon: everything
      lyon
        for ann: price > 10
        for bo: everything
        to paris: nothing

    """
  expect run_script(script) == CommandResult { stdout }
}

test "an event isn't repeated after a long wait and crashes of both brokers" {
  script = """
    broker hub
    broker paris under hub
    subscribe ann at hub
    subscribe bo at paris
    settle
    crash paris
    publish lamp at hub
    wait 100
    crash hub
    cancel ann
    subscribe ann at paris
    restart paris
    wait 100
    restart hub
    """
  stdout = """
    [3] ann receives lamp
    [206] bo receives lamp
    [208] tables
      hub
        to paris: everything
      paris
        for ann: everything
        for bo: everything
        to hub: nothing

    """
  expect run_script(script) == CommandResult { stdout }
}

test "each publish is an event of its own, even if it looks like another" {
  script = """
    broker hub
    broker paris under hub
    subscribe ann at hub
    subscribe bo at paris
    settle
    publish lamp at hub with price = 5
    cancel ann
    subscribe ann at paris
    settle
    publish lamp at paris with price = 5
    settle
    crash hub
    restart hub
    settle
    publish lamp at hub with price = 5
    """
  stdout = """
    [3] ann receives lamp with price = 5
    [4] bo receives lamp with price = 5
    [6] bo receives lamp with price = 5
    [6] ann receives lamp with price = 5
    [11] bo receives lamp with price = 5
    [11] ann receives lamp with price = 5
    [13] tables
      hub
        to paris: everything
      paris
        for ann: everything
        for bo: everything
        to hub: nothing

    """
  expect run_script(script) == CommandResult { stdout }
}

test "a consumer who moves still receives an earlier event that it hasn't had" {
  script = """
    broker hub
    broker paris under hub
    subscribe ann at hub where price > 50
    subscribe bo at paris
    settle
    publish lamp at hub with price = 12
    publish desk at hub with price = 80
    cancel ann
    subscribe ann at paris
    """
  stdout = """
    [3] ann receives desk with price = 80
    [4] bo receives lamp with price = 12
    [4] ann receives lamp with price = 12
    [4] bo receives desk with price = 80
    [6] tables
      hub
        to paris: everything
      paris
        for ann: everything
        for bo: everything
        to hub: nothing

    """
  expect run_script(script) == CommandResult { stdout }
}

test "a move on faulty links drops only the repeats, and the rest keep their ticks" {
  script = """
    broker hub
    broker paris under hub
    subscribe ann at hub
    subscribe bo at paris
    settle
    publish lamp at hub
    publish vase at hub
    cancel ann
    subscribe ann at paris
    publish desk at hub
    """
  stdout = """
    [33] ann receives lamp
    [33] ann receives vase
    [34] bo receives vase
    [38] bo receives desk
    [38] ann receives desk
    [60] bo receives lamp
    [88] tables
      hub
        to paris: everything
      paris
        for ann: everything
        for bo: everything
        to hub: nothing

    """
  expect run_script(script, "--loss 30 --repeat 50 --delay 5 --seed 7") == CommandResult { stdout }
}

test "a move can lose an event that's on its way" {
  script = """
    broker hub
    broker paris under hub
    broker ny under hub
    subscribe ann at paris
    settle
    publish lamp at hub
    cancel ann
    subscribe ann at ny
    settle
    publish mug at hub
    """
  stdout = """
    [9] ann receives mug
    [11] tables
      hub
        to paris: nothing
        to ny: everything
      paris
        to hub: everything
      ny
        for ann: everything
        to hub: nothing

    """
  expect run_script(script) == CommandResult { stdout }
}
