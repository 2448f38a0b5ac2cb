// Consumers who replace their conditions in one step.
import server/scenarios { CommandResult }
import ../main { run_script }

with scenarios

test "a change applies at once to events on their way, and sends only the difference" {
  script = """
    broker hub
    broker paris under hub
    subscribe ann at paris where symbol in ("A", "B")
    settle
    publish a1 at hub with symbol = "A"
    publish b1 at hub with symbol = "B"
    change ann where symbol in ("B", "C")
    wait 1
    publish b2 at hub with symbol = "B"
    settle
    change ann where symbol = "C" or symbol = "B"
    publish a2 at hub with symbol = "A"
    publish c1 at hub with symbol = "C"
    """
  stdout = """
    [0] paris -> hub: update 1, +2 -0
    [1] hub installs, to paris: symbol = "A"
    [1] hub installs, to paris: symbol = "B"
    [1] hub -> paris: ack of update 1
    [3] hub -> paris: event 0, a1
    [3] hub -> paris: event 1, b1
    [3] paris -> hub: update 2, +1 -1
    [4] paris -> hub: ack of event 0
    [4] ann receives b1 with symbol = "B"
    [4] paris -> hub: ack of event 1
    [4] hub installs, to paris: symbol = "C"
    [4] hub withdraws, to paris: symbol = "A"
    [4] hub -> paris: ack of update 2
    [4] hub -> paris: event 2, b2
    [5] ann receives b2 with symbol = "B"
    [5] paris -> hub: ack of event 2
    [7] hub -> paris: event 4, c1
    [8] ann receives c1 with symbol = "C"
    [8] paris -> hub: ack of event 4
    [10] tables
      hub
        to paris: symbol = "B"
        to paris: symbol = "C"
      paris
        for ann: symbol = "B"
        for ann: symbol = "C"
        to hub: nothing

    """
  expect run_script(script, "--trace") == CommandResult { stdout }
}

test "a broker that was down takes its consumer's latest conditions" {
  script = """
    broker hub
    broker paris under hub
    broker tokyo under hub
    subscribe ann at paris where price < 10 or price > 100
    settle
    crash paris
    publish lamp at tokyo with price = 5
    publish desk at tokyo with price = 200
    wait 10
    change ann
    change ann where price > 50 or region = "eu"
    restart paris
    settle
    publish vase at tokyo with price = 60
    settle
    tables
    change ann
    """
  stdout = """
    [18] ann receives desk with price = 200
    [22] ann receives vase with price = 60
    [24] tables
      hub
        to paris: price > 50
        to paris: region = "eu"
        to tokyo: nothing
      paris
        for ann: price > 50
        for ann: region = "eu"
        to hub: nothing
      tokyo
        to hub: price > 50
        to hub: region = "eu"
    [28] tables
      hub
        to paris: everything
        to tokyo: nothing
      paris
        for ann: everything
        to hub: nothing
      tokyo
        to hub: everything

    """
  expect run_script(script) == CommandResult { stdout }
}

test "a change keeps the order of deliveries, and a cancel gives its place to the last consumer" {
  script = """
    broker hub
    subscribe ann at hub
    subscribe bo at hub
    subscribe cy at hub
    subscribe di at hub
    publish one at hub
    cancel ann
    change bo where n = 2
    subscribe ann at hub
    publish two at hub with n = 2
    """
  stdout = """
    [0] ann receives one
    [0] bo receives one
    [0] cy receives one
    [0] di receives one
    [0] di receives two with n = 2
    [0] bo receives two with n = 2
    [0] cy receives two with n = 2
    [0] ann receives two with n = 2
    [0] tables
      hub
        for ann: everything
        for bo: n = 2
        for cy: everything
        for di: everything

    """
  expect run_script(script) == CommandResult { stdout }
}
