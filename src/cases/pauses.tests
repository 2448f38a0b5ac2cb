// Consumers who pause, and the events that wait for them.
import server/scenarios { CommandResult }
import ../main { run_script }

with scenarios

test "a paused consumer's events are counted, and delivered when it resumes" {
  script = """
    broker hub
    broker paris under hub
    subscribe ann at paris where price < 20
    subscribe bo at paris where price < 10
    settle
    pause ann
    publish lamp at hub with price = 12
    publish desk at hub with price = 80
    publish mug at hub with price = 5
    settle
    tables
    wait 10
    resume ann
    publish pen at hub with price = 1
    """
  stdout = """
    [4] bo receives mug with price = 5
    [6] tables
      hub
        to paris: price < 20
      paris
        for ann: price < 20
        for ann: (paused, 2 events waiting)
        for bo: price < 10
        to hub: nothing
    [16] ann receives lamp with price = 12
    [16] ann receives mug with price = 5
    [17] ann receives pen with price = 1
    [17] bo receives pen with price = 1
    [19] tables
      hub
        to paris: price < 20
      paris
        for ann: price < 20
        for bo: price < 10
        to hub: nothing

    """
  expect run_script(script) == CommandResult { stdout }
}

test "events that were on their way wait too, in the order in which they arrive" {
  script = """
    broker hub
    broker paris under hub
    broker ny under hub
    subscribe ann at paris
    settle
    publish far at ny
    wait 1
    pause ann
    publish near at paris
    wait 5
    publish late at ny
    wait 1
    resume ann
    publish next at paris
    """
  stdout = """
    [11] ann receives near
    [11] ann receives far
    [11] ann receives next
    [12] ann receives late
    [14] tables
      hub
        to paris: everything
        to ny: nothing
      paris
        for ann: everything
        to hub: nothing
      ny
        to hub: everything

    """
  expect run_script(script) == CommandResult { stdout }
}

test "a script may end with consumers paused" {
  script = """
    broker hub
    broker paris under hub
    subscribe ann at paris where region in ("uk", "ch") or price < 5
    subscribe bo at paris where price > 100
    subscribe cy at paris where region = "ch"
    subscribe di at paris where price > 200
    pause cy
    pause ann
    pause bo
    settle
    publish tea at hub with region = "uk", price = 3
    publish tea at hub with region = "uk", price = 3
    publish clock at paris with region = "ch", price = 90
    """
  stdout = """
    [8] tables
      hub
        to paris: price < 5
        to paris: price > 100
        to paris: region = "ch"
        to paris: region = "uk"
      paris
        for ann: price < 5
        for ann: region = "ch"
        for ann: region = "uk"
        for ann: (paused, 3 events waiting)
        for bo: price > 100
        for bo: (paused, 0 events waiting)
        for cy: region = "ch"
        for cy: (paused, 1 event waiting)
        for di: price > 200
        to hub: nothing

    """
  expect run_script(script) == CommandResult { stdout }
}

test "pausing and resuming print nothing of their own, even in a trace" {
  script = """
    broker hub
    broker paris under hub
    subscribe ann at paris
    subscribe bo at paris
    settle
    pause ann
    publish one at hub
    settle
    resume ann
    pause ann
    resume ann
    publish two at hub
    settle
    pause ann
    publish three at paris
    wait 2
    resume ann
    """
  stdout = """
    [0] paris -> hub: update 1, +1 -0
    [1] hub installs, to paris: everything
    [1] hub -> paris: ack of update 1
    [3] hub -> paris: event 0, one
    [4] bo receives one
    [4] paris -> hub: ack of event 0
    [6] ann receives one
    [6] hub -> paris: event 1, two
    [7] ann receives two
    [7] bo receives two
    [7] paris -> hub: ack of event 1
    [9] bo receives three
    [11] ann receives three
    [11] tables
      hub
        to paris: everything
      paris
        for ann: everything
        for bo: everything
        to hub: nothing

    """
  expect run_script(script, "--trace") == CommandResult { stdout }
}

test "a cancel ends a pause, and drops what was waiting" {
  script = """
    broker hub
    broker paris under hub
    subscribe ann at paris where price < 20
    settle
    pause ann
    publish lamp at hub with price = 12
    settle
    tables
    cancel ann
    subscribe ann at paris where price < 20
    settle
    publish mug at hub with price = 5
    settle
    pause ann
    """
  stdout = """
    [6] tables
      hub
        to paris: price < 20
      paris
        for ann: price < 20
        for ann: (paused, 1 event waiting)
        to hub: nothing
    [12] ann receives mug with price = 5
    [14] tables
      hub
        to paris: price < 20
      paris
        for ann: price < 20
        for ann: (paused, 0 events waiting)
        to hub: nothing

    """
  expect run_script(script) == CommandResult { stdout }
}

test "each count of waiting events follows the changes, and the events, since the last" {
  script = """
    broker hub
    subscribe ann at hub where price < 20
    pause ann
    publish lamp at hub with price = 12
    publish mug at hub with price = 5
    tables
    change ann where price < 10
    tables
    publish pen at hub with price = 1
    publish vase at hub with price = 15
    tables
    change ann where price < 20
    tables
    change ann where price > 2
    resume ann
    pause ann
    """
  stdout = """
    [0] tables
      hub
        for ann: price < 20
        for ann: (paused, 2 events waiting)
    [0] tables
      hub
        for ann: price < 10
        for ann: (paused, 1 event waiting)
    [0] tables
      hub
        for ann: price < 10
        for ann: (paused, 2 events waiting)
    [0] tables
      hub
        for ann: price < 20
        for ann: (paused, 3 events waiting)
    [0] ann receives lamp with price = 12
    [0] ann receives mug with price = 5
    [0] tables
      hub
        for ann: price > 2
        for ann: (paused, 0 events waiting)

    """
  expect run_script(script) == CommandResult { stdout }
}

test "the tables count the waiting events that a resume would deliver, even at a broker that's down" {
  script = """
    broker hub
    subscribe ann at hub where price < 20
    subscribe ann2 at hub where price < 10
    pause ann
    pause ann2
    publish lamp at hub with price = 12
    publish mug at hub with price = 5
    change ann where price > 10
    tables
    crash hub
    resume ann
    tables
    wait 3
    restart hub
    """
  stdout = """
    [0] tables
      hub
        for ann2: price < 10
        for ann2: (paused, 1 event waiting)
        for ann: price > 10
        for ann: (paused, 1 event waiting)
    [0] tables, not settled
      hub is down, with 2 events waiting
    [3] ann receives lamp with price = 12
    [3] tables
      hub
        for ann2: price < 10
        for ann2: (paused, 1 event waiting)
        for ann: price > 10

    """
  expect run_script(script) == CommandResult { stdout }
}

test "a resume at a broker that's down drops nothing until the restart" {
  script = """
    broker hub
    subscribe ann at hub where price < 20
    pause ann
    publish lamp at hub with price = 12
    publish mug at hub with price = 5
    tables
    crash hub
    change ann where price < 10
    resume ann
    tables
    wait 5
    change ann where price > 10
    restart hub
    change ann
    pause ann
    """
  stdout = """
    [0] tables
      hub
        for ann: price < 20
        for ann: (paused, 2 events waiting)
    [0] tables, not settled
      hub is down, with 1 event waiting
    [5] ann receives lamp with price = 12
    [5] tables
      hub
        for ann: everything
        for ann: (paused, 0 events waiting)

    """
  expect run_script(script) == CommandResult { stdout }
}

test "consumers are sorted by their names with the colon, and a pause is each one's last line" {
  script = """
    broker hub
    subscribe ann_b at hub
    subscribe ann at hub where z = 1 or a = "x:y"
    subscribe ann2 at hub where z > 0
    subscribe ann-b at hub where z = 2
    subscribe Bo at hub where z < 0
    subscribe ann.b at hub where z = 1
    pause ann
    pause ann-b
    pause ann_b
    pause Bo
    publish one at hub with z = 1
    publish two at hub with z = 2
    """
  stdout = """
    [0] ann2 receives one with z = 1
    [0] ann.b receives one with z = 1
    [0] ann2 receives two with z = 2
    [0] tables
      hub
        for Bo: z < 0
        for Bo: (paused, 0 events waiting)
        for ann-b: z = 2
        for ann-b: (paused, 1 event waiting)
        for ann.b: z = 1
        for ann2: z > 0
        for ann: a = "x:y"
        for ann: z = 1
        for ann: (paused, 1 event waiting)
        for ann_b: everything
        for ann_b: (paused, 2 events waiting)

    """
  expect run_script(script) == CommandResult { stdout }
}

test "a restart delivers the backlogs of those who resumed, and then what was published to it" {
  script = """
    broker hub
    broker paris under hub
    broker ny under hub
    subscribe ann at hub where price < 20
    subscribe bo at hub where price < 10
    subscribe cy at ny where price > 3
    settle
    pause ann
    pause bo
    publish pen at hub with price = 1
    publish cup at hub with price = 2
    crash hub
    publish lamp at hub with price = 15
    resume bo
    resume ann
    wait 2
    restart hub
    """
  stdout = """
    [0] hub -> paris: update 1, +1 -0
    [0] hub -> ny: update 1, +1 -0
    [0] ny -> hub: update 1, +1 -0
    [1] paris installs, to hub: price < 20
    [1] paris -> hub: ack of update 1
    [1] ny installs, to hub: price < 20
    [1] ny -> hub: ack of update 1
    [1] hub installs, to ny: price > 3
    [1] hub -> ny: ack of update 1
    [2] hub -> paris: update 2, +1 -0
    [3] paris installs, to hub: price > 3
    [3] paris -> hub: ack of update 2
    [5] hub crashes
    [7] hub restarts
    [7] hub -> paris: update 1, +1 -0
    [7] hub -> ny: update 1, +1 -0
    [7] ann receives pen with price = 1
    [7] ann receives cup with price = 2
    [7] bo receives pen with price = 1
    [7] bo receives cup with price = 2
    [7] ann receives lamp with price = 15
    [8] paris -> hub: update 1, a whole table of 0
    [8] paris -> hub: ack of update 1
    [8] ny -> hub: update 1, a whole table of 1
    [8] ny -> hub: ack of update 1
    [9] hub -> paris: ack of update 1
    [9] hub installs, to ny: price > 3
    [9] hub -> paris: update 2, a whole table of 2
    [9] hub -> ny: ack of update 1
    [9] hub -> ny: event 2, lamp
    [9] hub -> ny: update 2, a whole table of 1
    [10] paris -> hub: ack of update 2
    [10] cy receives lamp with price = 15
    [10] ny -> hub: ack of event 2
    [10] ny -> hub: ack of update 2
    [12] tables
      hub
        for ann: price < 20
        for bo: price < 10
        to paris: nothing
        to ny: price > 3
      paris
        to hub: price < 20
        to hub: price > 3
      ny
        for cy: price > 3
        to hub: price < 20

    """
  expect run_script(script, "--trace") == CommandResult { stdout }
}
