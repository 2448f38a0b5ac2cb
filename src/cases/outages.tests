// What goes on, and what the tables show, while a broker is down.
import server/scenarios { CommandResult }
import ../main { run_script }

with scenarios

test "the tables show who's down, who's recovering and what's waiting" {
  script = """
    broker a
    broker b under a
    subscribe ann at a
    settle
    crash a
    crash b
    restart b
    publish first at a
    publish second at b
    publish third at b
    """
  stdout = """
    [6] tables, not settled
      a is down, with 1 event waiting
      b
        to a: (still recovering)
        to a: (2 events waiting)

    """
  expect run_script(script) == CommandResult { stdout }
}

test "changes beside a broker that's down lose nothing that its consumers asked for" {
  script = """
    broker hub
    broker edge under hub
    broker dead under edge
    subscribe bo at dead where id = 1
    subscribe ann at edge where id = 0
    settle
    crash dead
    crash edge
    restart edge
    settle
    change ann where id = 1
    settle
    change ann where id = 2
    settle
    change ann where id = 3
    settle
    publish one at hub with id = 1
    publish three at hub with id = 3
    settle
    restart dead
    """
  stdout = """
    [19] ann receives three with id = 3
    [25] bo receives one with id = 1
    [27] tables
      hub
        to edge: id = 1
        to edge: id = 3
      edge
        for ann: id = 3
        to hub: nothing
        to dead: id = 1
      dead
        for bo: id = 1
        to edge: id = 3

    """
  expect run_script(script) == CommandResult { stdout }
}

test "subscriptions work at a hub that has restarted beside a broker that's down" {
  script = """
    broker hub
    broker paris under hub
    broker ny under hub
    broker rome under hub
    subscribe cy at rome where id = 9
    settle
    crash rome
    crash hub
    restart hub
    settle
    subscribe ann at paris where id = 1
    settle
    subscribe bo at ny where id = 2
    settle
    publish one at ny with id = 1
    publish two at paris with id = 2
    publish nine at paris with id = 9
    settle
    tables
    restart rome
    """
  stdout = """
    [18] ann receives one with id = 1
    [18] bo receives two with id = 2
    [20] tables, not settled
      hub
        to paris: id = 1
        to ny: id = 2
        to rome: (still recovering)
        to rome: (3 events waiting)
      paris
        for ann: id = 1
        to hub: id = 2
        to hub: id = 9
      ny
        for bo: id = 2
        to hub: id = 1
        to hub: id = 9
      rome is down, with 0 events waiting
    [24] cy receives nine with id = 9
    [26] tables
      hub
        to paris: id = 1
        to ny: id = 2
        to rome: id = 9
      paris
        for ann: id = 1
        to hub: id = 2
        to hub: id = 9
      ny
        for bo: id = 2
        to hub: id = 1
        to hub: id = 9
      rome
        for cy: id = 9
        to hub: id = 1
        to hub: id = 2

    """
  expect run_script(script) == CommandResult { stdout }
}

test "a broker that's down counts an event once for each link that hasn't acknowledged it" {
  script = """
    broker hub
    broker paris under hub
    broker ny under hub
    subscribe ann at paris
    subscribe bo at ny
    subscribe cy at hub
    pause cy
    settle
    publish lamp at hub
    crash hub
    publish mug at hub
    settle
    tables
    restart hub
    """
  stdout = """
    [4] ann receives lamp
    [4] bo receives lamp
    [6] tables, not settled
      hub is down, with 4 events waiting
      paris
        for ann: everything
        to hub: everything
      ny
        for bo: everything
        to hub: everything
    [9] ann receives mug
    [9] bo receives mug
    [11] tables
      hub
        for cy: everything
        for cy: (paused, 2 events waiting)
        to paris: everything
        to ny: everything
      paris
        for ann: everything
        to hub: everything
      ny
        for bo: everything
        to hub: everything

    """
  expect run_script(script) == CommandResult { stdout }
}
