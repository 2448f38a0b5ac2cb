// These run the real main on a simulated machine.
import server/scenarios { CommandResult, run_command }

with scenarios

const example: [u8] = embed "../examples/prices.txt"
const example_output: [u8] = embed "../examples/prices.out"

fn with_tool(scene: fn()) {
  scenarios.run(main, autostart: false, files: [("prices.txt", example.utf8_lossy())], scene)
}

// Gives the script to the command as its standard input.
pub fn run_script(script: Str, options: Str = "") -> CommandResult {
  var ran = CommandResult {}
  with_tool(() => { ran = run_command(options, input: script) })
  ran
}

// The last tables without their heading, and all the deliveries without their times.
fn outcome(output: Str) -> (Text, List<Text>) {
  deliveries = output.lines().filter_map(line => {
    if line.contains(" receives ") { Text(try line.cut(' ').1) } else { none }
  })

  ("{output.cut_last(']').1 else ""}", deliveries.sorted())
}

test "plays the example, from a file or standard input" {
  with_tool(() => {
    expected = CommandResult { stdout: example_output.utf8_lossy() }
    expect run_command("prices.txt") == expected
    expect run_command("", input: example.utf8_lossy()) == expected
  })
}

test "faults change when things happen, but not what, and a seed repeats a run" (seed: u8) {
  with_tool(() => {
    arguments = "prices.txt --loss 40 --repeat 40 --delay 9 --seed {seed}"
    faulty = run_command(arguments)
    expect faulty.stdout != example_output.utf8_lossy()
    expect outcome(faulty.stdout) == outcome(example_output.utf8_lossy())
    expect run_command(arguments) == faulty
  })
}

test "the tables show who's down, who's recovering and what's waiting" {
  script = """
    broker a
    broker b under a
    subscribe ann at a
    settle
    crash a
    crash b
    restart b
    publish first at a
    publish second at b
    publish third at b
    """
  stdout = """
    [6] tables, not settled
      a is down, with 1 event waiting
      b
        to a: (still recovering)
        to a: (2 events waiting)

    """
  expect run_script(script) == CommandResult { stdout }
}

test "a mistake anywhere in the script stops it before it starts" {
  with_tool(() => {
    expect run_command("", input: "broker a\ntables\ncrash b\n") == CommandResult {
      exit_code: 1,
      stderr: "brokers: line 3, column 7: there's no broker named b\n",
    }

    expect run_command("", input: "")
      == CommandResult { exit_code: 1, stderr: "brokers: the script declares no broker\n" }

    scenarios.write_file("binary", [u8(255)])
    expect run_command("binary")
      == CommandResult { exit_code: 1, stderr: "brokers: the script isn't UTF-8\n" }
  })
}

test "a missing file or a wrong option exits with 2" {
  with_tool(() => {
    expect run_command("x")
      == CommandResult { exit_code: 2, stderr: "brokers: \"x\": no such file or folder\n" }
    expect run_command("prices.txt --loss 100").exit_code == 2
    expect run_command("prices.txt --delay 0").exit_code == 2
  })
}

test "a trace shows the narrow subscription installed before the broad one is withdrawn" {
  script = """
    broker a
    broker b under a
    subscribe ann at b where x < 9
    subscribe bo at b where x = 1
    settle
    cancel ann
    publish e at a with x = 1
    settle
    crash b
    restart b
    """
  stdout = """
    [0] b -> a: update 1, +1 -0
    [1] a installs, to b: x < 9
    [1] a -> b: ack of update 1
    [3] b -> a: update 2, +1 -1
    [3] a -> b: event 0, e
    [4] a installs, to b: x = 1
    [4] a withdraws, to b: x < 9
    [4] a -> b: ack of update 2
    [4] bo receives e with x = 1
    [4] b -> a: ack of event 0
    [6] b crashes
    [6] b restarts
    [6] b -> a: update 1, a whole table of 1
    [7] a -> b: update 1, a whole table of 0
    [7] a -> b: ack of update 1
    [8] b -> a: ack of update 1
    [10] tables
      a
        to b: x = 1
      b
        for bo: x = 1
        to a: nothing

    """
  expect run_script(script, "--trace") == CommandResult { stdout }
  faulty = run_script(script, "--trace --loss 50 --repeat 100").stdout
  expect faulty.contains(" (lost)\n") and faulty.contains(" (repeated)\n")
}

test "a consumer who moves ahead of an event doesn't receive it again" {
  script = """
    broker hub
    broker paris under hub
    subscribe ann at hub
    subscribe bo at paris
    settle
    publish lamp at hub
    cancel ann
    subscribe ann at paris
    """
  stdout = """
    [3] ann receives lamp
    [4] bo receives lamp
    [6] tables
      hub
        to paris: everything
      paris
        for ann: everything
        for bo: everything
        to hub: nothing

    """
  expect run_script(script) == CommandResult { stdout }
}

test "an event isn't repeated after several moves, with other conditions each time" {
  script = """
    broker hub
    broker paris under hub
    broker lyon under paris
    subscribe ann at hub where price < 20
    subscribe bo at lyon
    settle
    publish lamp at hub with price = 12.5
    cancel ann
    subscribe ann at paris where price < 50
    wait 1
    cancel ann
    subscribe ann at lyon where price > 10
    settle
    publish vase at hub with price = 15
    """
  stdout = """
    [4] ann receives lamp with price = 12.5
    [6] bo receives lamp with price = 12.5
    [11] bo receives vase with price = 15
    [11] ann receives vase with price = 15
    [13] tables
      hub
        to paris: everything
      paris
        to hub: nothing
        to lyon: everything
      lyon
        for ann: price > 10
        for bo: everything
        to paris: nothing

    """
  expect run_script(script) == CommandResult { stdout }
}

test "an event isn't repeated after a long wait and crashes of both brokers" {
  script = """
    broker hub
    broker paris under hub
    subscribe ann at hub
    subscribe bo at paris
    settle
    crash paris
    publish lamp at hub
    wait 100
    crash hub
    cancel ann
    subscribe ann at paris
    restart paris
    wait 100
    restart hub
    """
  stdout = """
    [3] ann receives lamp
    [206] bo receives lamp
    [208] tables
      hub
        to paris: everything
      paris
        for ann: everything
        for bo: everything
        to hub: nothing

    """
  expect run_script(script) == CommandResult { stdout }
}

test "each publish is an event of its own, even if it looks like another" {
  script = """
    broker hub
    broker paris under hub
    subscribe ann at hub
    subscribe bo at paris
    settle
    publish lamp at hub with price = 5
    cancel ann
    subscribe ann at paris
    settle
    publish lamp at paris with price = 5
    settle
    crash hub
    restart hub
    settle
    publish lamp at hub with price = 5
    """
  stdout = """
    [3] ann receives lamp with price = 5
    [4] bo receives lamp with price = 5
    [6] bo receives lamp with price = 5
    [6] ann receives lamp with price = 5
    [11] bo receives lamp with price = 5
    [11] ann receives lamp with price = 5
    [13] tables
      hub
        to paris: everything
      paris
        for ann: everything
        for bo: everything
        to hub: nothing

    """
  expect run_script(script) == CommandResult { stdout }
}

test "a consumer who moves still receives an earlier event that it hasn't had" {
  script = """
    broker hub
    broker paris under hub
    subscribe ann at hub where price > 50
    subscribe bo at paris
    settle
    publish lamp at hub with price = 12
    publish desk at hub with price = 80
    cancel ann
    subscribe ann at paris
    """
  stdout = """
    [3] ann receives desk with price = 80
    [4] bo receives lamp with price = 12
    [4] ann receives lamp with price = 12
    [4] bo receives desk with price = 80
    [6] tables
      hub
        to paris: everything
      paris
        for ann: everything
        for bo: everything
        to hub: nothing

    """
  expect run_script(script) == CommandResult { stdout }
}

test "a move on faulty links drops only the repeats, and the rest keep their ticks" {
  script = """
    broker hub
    broker paris under hub
    subscribe ann at hub
    subscribe bo at paris
    settle
    publish lamp at hub
    publish vase at hub
    cancel ann
    subscribe ann at paris
    publish desk at hub
    """
  stdout = """
    [33] ann receives lamp
    [33] ann receives vase
    [34] bo receives vase
    [38] bo receives desk
    [38] ann receives desk
    [60] bo receives lamp
    [88] tables
      hub
        to paris: everything
      paris
        for ann: everything
        for bo: everything
        to hub: nothing

    """
  expect run_script(script, "--loss 30 --repeat 50 --delay 5 --seed 7") == CommandResult { stdout }
}

test "a consumer receives an event once, however many of its alternatives it meets" {
  script = """
    broker hub
    broker paris under hub
    subscribe ann at paris where price < 20 and (region starts_with "eu" or region in ("uk", "ch"))
    subscribe bo at paris where region = "uk" or price < 5 and region = "eu-west" or kind = "toy"
    settle
    publish lamp at hub with price = 12, region = "eu-west"
    publish desk at hub with price = 80, region = "uk", kind = "toy"
    publish vase at hub with price = 20, region = "ch"
    publish mug at hub with price = 19.5, region = "ch"
    """
  stdout = """
    [6] ann receives lamp with price = 12, region = "eu-west"
    [6] bo receives desk with price = 80, region = "uk", kind = "toy"
    [6] ann receives mug with price = 19.5, region = "ch"
    [8] tables
      hub
        to paris: kind = "toy"
        to paris: price < 20 and region = "ch"
        to paris: price < 20 and region starts_with "eu"
        to paris: region = "uk"
      paris
        for ann: price < 20 and region = "ch"
        for ann: price < 20 and region = "uk"
        for ann: price < 20 and region starts_with "eu"
        for bo: kind = "toy"
        for bo: price < 5 and region = "eu-west"
        for bo: region = "uk"
        to hub: nothing

    """
  expect run_script(script) == CommandResult { stdout }
}

test "only part of a subscription may be withheld, and ranges that touch aren't merged" {
  script = """
    broker hub
    broker paris under hub
    subscribe ann at paris where size in (1, 2, "large")
    subscribe bo at paris where size <= 2 or size >= 2 and size <= 9
    settle
    tables
    cancel bo
    publish lamp at hub with size = 2
    """
  stdout = """
    [0] paris -> hub: update 1, +3 -0
    [1] hub installs, to paris: size = "large"
    [1] hub installs, to paris: size = 1
    [1] hub installs, to paris: size = 2
    [1] hub -> paris: ack of update 1
    [2] paris -> hub: update 2, +2 -2
    [3] hub installs, to paris: size <= 2
    [3] hub installs, to paris: size >= 2 and size <= 9
    [3] hub withdraws, to paris: size = 1
    [3] hub withdraws, to paris: size = 2
    [3] hub -> paris: ack of update 2
    [5] tables
      hub
        to paris: size <= 2
        to paris: size = "large"
        to paris: size >= 2 and size <= 9
      paris
        for ann: size = "large"
        for ann: size = 1
        for ann: size = 2
        for bo: size <= 2
        for bo: size >= 2 and size <= 9
        to hub: nothing
    [5] paris -> hub: update 3, +2 -2
    [5] hub -> paris: event 0, lamp
    [6] hub installs, to paris: size = 1
    [6] hub installs, to paris: size = 2
    [6] hub withdraws, to paris: size <= 2
    [6] hub withdraws, to paris: size >= 2 and size <= 9
    [6] hub -> paris: ack of update 3
    [6] ann receives lamp with size = 2
    [6] paris -> hub: ack of event 0
    [8] tables
      hub
        to paris: size = "large"
        to paris: size = 1
        to paris: size = 2
      paris
        for ann: size = "large"
        for ann: size = 1
        for ann: size = 2
        to hub: nothing

    """
  expect run_script(script, "--trace") == CommandResult { stdout }
}

test "1,000 alternatives are allowed, and `or` and `in` are still names" {
  script = """
    broker hub
    subscribe ann at hub where or in (1, 2, 3, 4, 5, 6, 7, 8, 9, 10) and or in (5, 6, 7, 8, 9, 10, 11, 12, 13, 14) and or in (9, 10, 11, 12, 13, 14, 15, 16, 17, 18)
    subscribe bo at hub where in in (1, 1.0) or in < 3 or (in > 5 and in < 4) or ((or = "x"))
    publish lamp at hub with or = 10
    publish desk at hub with or = 8, in = 1
    """
  stdout = """
    [0] ann receives lamp with or = 10
    [0] bo receives desk with or = 8, in = 1
    [0] tables
      hub
        for ann: or = 10
        for ann: or = 9
        for bo: in < 3
        for bo: or = "x"

    """
  expect run_script(script) == CommandResult { stdout }
}

test "1,001 alternatives are a mistake, even if few would remain" {
  script = """
    broker hub
    publish lamp at hub
    subscribe ann at hub where n in (1, 2, 3, 4, 5, 6, 7, 8, 9, 10) and n in (5, 6, 7, 8, 9, 10, 11, 12, 13, 14) and n in (9, 10, 11, 12, 13, 14, 15, 16, 17, 18) or n = 0
    """
  stderr = "brokers: line 3, column 28: there are more than 1,000 alternatives\n"
  expect run_script(script) == CommandResult { exit_code: 1, stderr }
}

test "a change applies at once to events on their way, and sends only the difference" {
  script = """
    broker hub
    broker paris under hub
    subscribe ann at paris where symbol in ("A", "B")
    settle
    publish a1 at hub with symbol = "A"
    publish b1 at hub with symbol = "B"
    change ann where symbol in ("B", "C")
    wait 1
    publish b2 at hub with symbol = "B"
    settle
    change ann where symbol = "C" or symbol = "B"
    publish a2 at hub with symbol = "A"
    publish c1 at hub with symbol = "C"
    """
  stdout = """
    [0] paris -> hub: update 1, +2 -0
    [1] hub installs, to paris: symbol = "A"
    [1] hub installs, to paris: symbol = "B"
    [1] hub -> paris: ack of update 1
    [3] hub -> paris: event 0, a1
    [3] hub -> paris: event 1, b1
    [3] paris -> hub: update 2, +1 -1
    [4] paris -> hub: ack of event 0
    [4] ann receives b1 with symbol = "B"
    [4] paris -> hub: ack of event 1
    [4] hub installs, to paris: symbol = "C"
    [4] hub withdraws, to paris: symbol = "A"
    [4] hub -> paris: ack of update 2
    [4] hub -> paris: event 2, b2
    [5] ann receives b2 with symbol = "B"
    [5] paris -> hub: ack of event 2
    [7] hub -> paris: event 4, c1
    [8] ann receives c1 with symbol = "C"
    [8] paris -> hub: ack of event 4
    [10] tables
      hub
        to paris: symbol = "B"
        to paris: symbol = "C"
      paris
        for ann: symbol = "B"
        for ann: symbol = "C"
        to hub: nothing

    """
  expect run_script(script, "--trace") == CommandResult { stdout }
}

test "a broker that was down takes its consumer's latest conditions" {
  script = """
    broker hub
    broker paris under hub
    broker tokyo under hub
    subscribe ann at paris where price < 10 or price > 100
    settle
    crash paris
    publish lamp at tokyo with price = 5
    publish desk at tokyo with price = 200
    wait 10
    change ann
    change ann where price > 50 or region = "eu"
    restart paris
    settle
    publish vase at tokyo with price = 60
    settle
    tables
    change ann
    """
  stdout = """
    [18] ann receives desk with price = 200
    [22] ann receives vase with price = 60
    [24] tables
      hub
        to paris: price > 50
        to paris: region = "eu"
        to tokyo: nothing
      paris
        for ann: price > 50
        for ann: region = "eu"
        to hub: nothing
      tokyo
        to hub: price > 50
        to hub: region = "eu"
    [28] tables
      hub
        to paris: everything
        to tokyo: nothing
      paris
        for ann: everything
        to hub: nothing
      tokyo
        to hub: everything

    """
  expect run_script(script) == CommandResult { stdout }
}

test "changing a consumer who has canceled is a mistake" {
  script = """
    broker hub
    subscribe ann at hub
    publish lamp at hub
    cancel ann
    change ann where price < 5
    """
  stderr = "brokers: line 5, column 8: ann has no subscription\n"
  expect run_script(script) == CommandResult { exit_code: 1, stderr }
}

test "a change that no event could meet is a mistake" {
  script = """
    broker hub
    subscribe ann at hub
    change ann where region in ("uk", "ch") and region starts_with "eu"
    """
  stderr = "brokers: line 3, column 45: no event could meet the conditions on region\n"
  expect run_script(script) == CommandResult { exit_code: 1, stderr }
}

test "a paused consumer's events are counted, and delivered when it resumes" {
  script = """
    broker hub
    broker paris under hub
    subscribe ann at paris where price < 20
    subscribe bo at paris where price < 10
    settle
    pause ann
    publish lamp at hub with price = 12
    publish desk at hub with price = 80
    publish mug at hub with price = 5
    settle
    tables
    wait 10
    resume ann
    publish pen at hub with price = 1
    """
  stdout = """
    [4] bo receives mug with price = 5
    [6] tables
      hub
        to paris: price < 20
      paris
        for ann: price < 20
        for ann: (paused, 2 events waiting)
        for bo: price < 10
        to hub: nothing
    [16] ann receives lamp with price = 12
    [16] ann receives mug with price = 5
    [17] ann receives pen with price = 1
    [17] bo receives pen with price = 1
    [19] tables
      hub
        to paris: price < 20
      paris
        for ann: price < 20
        for bo: price < 10
        to hub: nothing

    """
  expect run_script(script) == CommandResult { stdout }
}

test "events that were on their way wait too, in the order in which they arrive" {
  script = """
    broker hub
    broker paris under hub
    broker ny under hub
    subscribe ann at paris
    settle
    publish far at ny
    wait 1
    pause ann
    publish near at paris
    wait 5
    publish late at ny
    wait 1
    resume ann
    publish next at paris
    """
  stdout = """
    [11] ann receives near
    [11] ann receives far
    [11] ann receives next
    [12] ann receives late
    [14] tables
      hub
        to paris: everything
        to ny: nothing
      paris
        for ann: everything
        to hub: nothing
      ny
        to hub: everything

    """
  expect run_script(script) == CommandResult { stdout }
}

test "a script may end with consumers paused" {
  script = """
    broker hub
    broker paris under hub
    subscribe ann at paris where region in ("uk", "ch") or price < 5
    subscribe bo at paris where price > 100
    subscribe cy at paris where region = "ch"
    subscribe di at paris where price > 200
    pause cy
    pause ann
    pause bo
    settle
    publish tea at hub with region = "uk", price = 3
    publish tea at hub with region = "uk", price = 3
    publish clock at paris with region = "ch", price = 90
    """
  stdout = """
    [8] tables
      hub
        to paris: price < 5
        to paris: price > 100
        to paris: region = "ch"
        to paris: region = "uk"
      paris
        for ann: price < 5
        for ann: region = "ch"
        for ann: region = "uk"
        for ann: (paused, 3 events waiting)
        for bo: price > 100
        for bo: (paused, 0 events waiting)
        for cy: region = "ch"
        for cy: (paused, 1 event waiting)
        for di: price > 200
        to hub: nothing

    """
  expect run_script(script) == CommandResult { stdout }
}

test "pausing and resuming print nothing of their own, even in a trace" {
  script = """
    broker hub
    broker paris under hub
    subscribe ann at paris
    subscribe bo at paris
    settle
    pause ann
    publish one at hub
    settle
    resume ann
    pause ann
    resume ann
    publish two at hub
    settle
    pause ann
    publish three at paris
    wait 2
    resume ann
    """
  stdout = """
    [0] paris -> hub: update 1, +1 -0
    [1] hub installs, to paris: everything
    [1] hub -> paris: ack of update 1
    [3] hub -> paris: event 0, one
    [4] bo receives one
    [4] paris -> hub: ack of event 0
    [6] ann receives one
    [6] hub -> paris: event 1, two
    [7] ann receives two
    [7] bo receives two
    [7] paris -> hub: ack of event 1
    [9] bo receives three
    [11] ann receives three
    [11] tables
      hub
        to paris: everything
      paris
        for ann: everything
        for bo: everything
        to hub: nothing

    """
  expect run_script(script, "--trace") == CommandResult { stdout }
}

test "a cancel ends a pause, and drops what was waiting" {
  script = """
    broker hub
    broker paris under hub
    subscribe ann at paris where price < 20
    settle
    pause ann
    publish lamp at hub with price = 12
    settle
    tables
    cancel ann
    subscribe ann at paris where price < 20
    settle
    publish mug at hub with price = 5
    settle
    pause ann
    """
  stdout = """
    [6] tables
      hub
        to paris: price < 20
      paris
        for ann: price < 20
        for ann: (paused, 1 event waiting)
        to hub: nothing
    [12] ann receives mug with price = 5
    [14] tables
      hub
        to paris: price < 20
      paris
        for ann: price < 20
        for ann: (paused, 0 events waiting)
        to hub: nothing

    """
  expect run_script(script) == CommandResult { stdout }
}

test "pausing a consumer twice is a mistake" {
  script = """
    broker hub
    broker paris under hub
    subscribe ann at paris
    pause ann
    pause ann
    """
  stderr = "brokers: line 5, column 7: ann is already paused\n"
  expect run_script(script) == CommandResult { exit_code: 1, stderr }
}

test "a new subscription isn't paused, so resuming it is a mistake" {
  script = """
    broker hub
    broker paris under hub
    subscribe ann at paris
    pause ann
    cancel ann
    subscribe ann at hub
    resume ann
    """
  stderr = "brokers: line 7, column 8: ann isn't paused\n"
  expect run_script(script) == CommandResult { exit_code: 1, stderr }
}

test "pausing a consumer with no subscription is a mistake" {
  script = """
    broker hub
    broker paris under hub
    subscribe ann at paris
    publish lamp at paris
    pause bo
    """
  stderr = "brokers: line 5, column 7: bo has no subscription\n"
  expect run_script(script) == CommandResult { exit_code: 1, stderr }
}

test "the tables count the waiting events that a resume would deliver, even at a broker that's down" {
  script = """
    broker hub
    subscribe ann at hub where price < 20
    subscribe ann2 at hub where price < 10
    pause ann
    pause ann2
    publish lamp at hub with price = 12
    publish mug at hub with price = 5
    change ann where price > 10
    tables
    crash hub
    resume ann
    tables
    wait 3
    restart hub
    """
  stdout = """
    [0] tables
      hub
        for ann2: price < 10
        for ann2: (paused, 1 event waiting)
        for ann: price > 10
        for ann: (paused, 1 event waiting)
    [0] tables, not settled
      hub is down, with 2 events waiting
    [3] ann receives lamp with price = 12
    [3] tables
      hub
        for ann2: price < 10
        for ann2: (paused, 1 event waiting)
        for ann: price > 10

    """
  expect run_script(script) == CommandResult { stdout }
}

test "a thousands comma in a list is a mistake" {
  script = """
    broker hub
    subscribe ann at hub where qty in (1,000, 2,500)
    publish box at hub with qty = 1000
    """
  stderr = "brokers: line 2, column 37: leave the comma out of a number, or put a space after it\n"
  expect run_script(script) == CommandResult { exit_code: 1, stderr }
}

test "a thousands comma is a mistake in a change too, wherever its list is" {
  script = """
    broker hub
    subscribe ann at hub
    publish box at hub
    change ann where kind = "toy" and (qty < 5 or price in (7,8, -12,500.25))
    """
  stderr = "brokers: line 4, column 65: leave the comma out of a number, or put a space after it\n"
  expect run_script(script) == CommandResult { exit_code: 1, stderr }
}

test "other commas still part a list's values, or belong to text or a comment" {
  script = """
    broker hub
    subscribe ann at hub where qty in (1,2,30, 100, 200,2000 ,400) or tag in ("1,000","x",500)  # not (1,000)
    publish box at hub with qty = 2000
    publish bag at hub with qty = 0, tag = "1,000"
    publish cup at hub with qty = 1000
    """
  stdout = """
    [0] ann receives box with qty = 2000
    [0] ann receives bag with qty = 0, tag = "1,000"
    [0] tables
      hub
        for ann: qty = 1
        for ann: qty = 100
        for ann: qty = 2
        for ann: qty = 200
        for ann: qty = 2000
        for ann: qty = 30
        for ann: qty = 400
        for ann: tag = "1,000"
        for ann: tag = "x"
        for ann: tag = 500

    """
  expect run_script(script) == CommandResult { stdout }
}

test "each cancel or change brings just the next broadest to light" {
  script = """
    broker hub
    broker paris under hub
    subscribe ann at hub where price < 10
    subscribe bo at hub where price < 30
    subscribe cy at hub where price < 20
    subscribe di at hub where price < 20
    subscribe ed at hub where price > 22 and price < 25
    settle
    cancel bo
    settle
    cancel cy
    publish lamp at paris with price = 15
    settle
    change di where price < 5
    settle
    publish desk at paris with price = 15
    publish mug at paris with price = 7
    """
  stdout = """
    [0] hub -> paris: update 1, +1 -0
    [1] paris installs, to hub: price < 10
    [1] paris -> hub: ack of update 1
    [2] hub -> paris: update 2, +1 -1
    [3] paris installs, to hub: price < 30
    [3] paris withdraws, to hub: price < 10
    [3] paris -> hub: ack of update 2
    [5] hub -> paris: update 3, +2 -1
    [6] paris installs, to hub: price < 20
    [6] paris installs, to hub: price > 22 and price < 25
    [6] paris withdraws, to hub: price < 30
    [6] paris -> hub: ack of update 3
    [8] paris -> hub: event 0, lamp
    [9] di receives lamp with price = 15
    [9] hub -> paris: ack of event 0
    [11] hub -> paris: update 4, +1 -1
    [12] paris installs, to hub: price < 10
    [12] paris withdraws, to hub: price < 20
    [12] paris -> hub: ack of update 4
    [14] paris -> hub: event 2, mug
    [15] ann receives mug with price = 7
    [15] hub -> paris: ack of event 2
    [17] tables
      hub
        for ann: price < 10
        for di: price < 5
        for ed: price > 22 and price < 25
        to paris: nothing
      paris
        to hub: price < 10
        to hub: price > 22 and price < 25

    """
  expect run_script(script, "--trace") == CommandResult { stdout }
}

test "each count of waiting events follows the changes, and the events, since the last" {
  script = """
    broker hub
    subscribe ann at hub where price < 20
    pause ann
    publish lamp at hub with price = 12
    publish mug at hub with price = 5
    tables
    change ann where price < 10
    tables
    publish pen at hub with price = 1
    publish vase at hub with price = 15
    tables
    change ann where price < 20
    tables
    change ann where price > 2
    resume ann
    pause ann
    """
  stdout = """
    [0] tables
      hub
        for ann: price < 20
        for ann: (paused, 2 events waiting)
    [0] tables
      hub
        for ann: price < 10
        for ann: (paused, 1 event waiting)
    [0] tables
      hub
        for ann: price < 10
        for ann: (paused, 2 events waiting)
    [0] tables
      hub
        for ann: price < 20
        for ann: (paused, 3 events waiting)
    [0] ann receives lamp with price = 12
    [0] ann receives mug with price = 5
    [0] tables
      hub
        for ann: price > 2
        for ann: (paused, 0 events waiting)

    """
  expect run_script(script) == CommandResult { stdout }
}

test "a resume at a broker that's down drops nothing until the restart" {
  script = """
    broker hub
    subscribe ann at hub where price < 20
    pause ann
    publish lamp at hub with price = 12
    publish mug at hub with price = 5
    tables
    crash hub
    change ann where price < 10
    resume ann
    tables
    wait 5
    change ann where price > 10
    restart hub
    change ann
    pause ann
    """
  stdout = """
    [0] tables
      hub
        for ann: price < 20
        for ann: (paused, 2 events waiting)
    [0] tables, not settled
      hub is down, with 1 event waiting
    [5] ann receives lamp with price = 12
    [5] tables
      hub
        for ann: everything
        for ann: (paused, 0 events waiting)

    """
  expect run_script(script) == CommandResult { stdout }
}

test "changes beside a broker that's down lose nothing that its consumers asked for" {
  script = """
    broker hub
    broker edge under hub
    broker dead under edge
    subscribe bo at dead where id = 1
    subscribe ann at edge where id = 0
    settle
    crash dead
    crash edge
    restart edge
    settle
    change ann where id = 1
    settle
    change ann where id = 2
    settle
    change ann where id = 3
    settle
    publish one at hub with id = 1
    publish three at hub with id = 3
    settle
    restart dead
    """
  stdout = """
    [19] ann receives three with id = 3
    [25] bo receives one with id = 1
    [27] tables
      hub
        to edge: id = 1
        to edge: id = 3
      edge
        for ann: id = 3
        to hub: nothing
        to dead: id = 1
      dead
        for bo: id = 1
        to edge: id = 3

    """
  expect run_script(script) == CommandResult { stdout }
}

test "subscriptions work at a hub that has restarted beside a broker that's down" {
  script = """
    broker hub
    broker paris under hub
    broker ny under hub
    broker rome under hub
    subscribe cy at rome where id = 9
    settle
    crash rome
    crash hub
    restart hub
    settle
    subscribe ann at paris where id = 1
    settle
    subscribe bo at ny where id = 2
    settle
    publish one at ny with id = 1
    publish two at paris with id = 2
    publish nine at paris with id = 9
    settle
    tables
    restart rome
    """
  stdout = """
    [18] ann receives one with id = 1
    [18] bo receives two with id = 2
    [20] tables, not settled
      hub
        to paris: id = 1
        to ny: id = 2
        to rome: (still recovering)
        to rome: (3 events waiting)
      paris
        for ann: id = 1
        to hub: id = 2
        to hub: id = 9
      ny
        for bo: id = 2
        to hub: id = 1
        to hub: id = 9
      rome is down, with 0 events waiting
    [24] cy receives nine with id = 9
    [26] tables
      hub
        to paris: id = 1
        to ny: id = 2
        to rome: id = 9
      paris
        for ann: id = 1
        to hub: id = 2
        to hub: id = 9
      ny
        for bo: id = 2
        to hub: id = 1
        to hub: id = 9
      rome
        for cy: id = 9
        to hub: id = 1
        to hub: id = 2

    """
  expect run_script(script) == CommandResult { stdout }
}
