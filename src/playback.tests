// Checks all that's printed when a few consumers keep moving, and many events look alike. The model
// is the same script with a label on each subscription and event, as in `ann_3_` and `lamp_7_`, so
// that no name comes up twice. Its output is right once each consumer's repeats are left out.
import random
import ./conditions { Event }
import ./samples { bad_links }
import ./script { parse }
import ./subscriptions { Subscription }

const consumers: List<Text> = ["ann", "bo", "cy"]

fn draw_labeled_script(seed: Int) -> List<Text> {
  var rng = random.new(seed), lines: List<Text> = ["broker b0"]
  broker_count = 2 + rng.below(4)
  for node in 1..broker_count { lines.push("broker b{node} under b{rng.below(node)}") }

  var labeled_names = Map<Text, Text>(), crashed = Set<Int>()
  for step in 0..220 {
    node = rng.below(broker_count)
    consumer = consumers[rng.below(consumers.size)]
    match rng.below(22) {
      0..=5 => {
        if labeled_names.swap_remove(consumer) is some(name) { lines.push("cancel {name}") }
        if rng.chance(0.2) { continue }
        labeled_names[consumer] = "{consumer}_{step}_"
        lines.push("subscribe {consumer}_{step}_ at b{node} where price <= {rng.below(4)}")
      }
      6..=13 => lines.push("publish lamp_{step}_ at b{node} with price = {rng.below(3)}")
      14 | 15 => if crashed.swap_remove(node) {
        lines.push("restart b{node}")
      } else if rng.chance(0.4) {
        crashed.add(node)
        lines.push("crash b{node}")
      }
      16 => lines.push(if rng.chance(0.5) { "settle" } else { "wait {rng.below(1000)}" })
      17 | 18 => if labeled_names.get(consumer) is some(name) {
        lines.push("change {name} where price < {rng.below(3)} or price in (1, {rng.below(4)})")
      }
      else => lines.push("wait {rng.below(4)}")
    }
  }

  for node in crashed { lines.push("restart b{node}") }
  lines
}

fn without_labels(line: Str) -> Text {
  var text = ""
  for at, piece in line.split('_').list() {
    if at % 2 == 0 { text.add(piece) }
  }

  text
}

fn without_repeats(labeled_output: [Text]) -> List<Text> {
  var received = Set<(Text, Text)>(), kept = List<Text>()
  for line in labeled_output {
    if line.words().list() is [_, consumer, "receives", event, ..] {
      if not received.add((without_labels(consumer), Text(event))) { continue }
    }

    kept.push(line)
  }

  kept
}

fn trace_of(lines: [Text], faults: Faults) -> List<Text> {
  var output = List<Text>()
  play(parse(lines.join("\n")), faults, is_tracing: true, text => {
    for line in text.lines() { output.push(line) }
  })

  output
}

test "a consumer receives each event the first time that it reaches any of its subscriptions" (
  seed: Int,
) {
  faults = each(Faults {}, bad_links(seed))
  labeled = draw_labeled_script(seed)
  expected = without_repeats(trace_of(labeled, faults)).map(line => without_labels(line))
  expect trace_of(labeled.map(line => without_labels(line)), faults) == expected
}

// After some of a labeled script's lines, one of the consumers pauses or resumes.
fn with_pauses(labeled: [Text], seed: Int) -> List<Text> {
  var rng = random.new(seed), lines = List<Text>(), is_paused = Map<Text, Bool>()
  for line in labeled {
    lines.push(line)
    match line.words().list() {
      ["subscribe", name, ..] => is_paused[name] = false
      ["cancel", name] => _ = is_paused.swap_remove(name)
      else => {}
    }

    if rng.chance(0.3) and rng.choice(is_paused.keys()) is some(name) {
      lines.push(if is_paused[name] { "resume {name}" } else { "pause {name}" })
      is_paused[name] = not is_paused[name]
    }
  }

  lines
}

test "a consumer's pauses change no message, and nothing that's printed about anyone else" (
  seed: Int,
) {
  faults = each(Faults {}, bad_links(seed))
  script = with_pauses(draw_labeled_script(seed), seed).map(line => without_labels(line))
  unpaused = script.filter(line => line != "pause ann" and line != "resume ann")
  expect without_ann(trace_of(script, faults)) == without_ann(trace_of(unpaused, faults))
}

fn without_ann(trace: [Text]) -> List<Text> {
  trace.filter(
    line => not line.contains("] ann receives ") and not line.contains("for ann: (paused")
  )
}

// A model of pauses. It plays a script without them, and puts off some of the lines that are
// printed.
data Delayer {
  playback: Playback,
  events: Map<Text, Frozen<Event>> = Map(),
  paused: Set<Text> = Set(),
  put_off: Map<Text, List<Text>> = Map(),  // Each line is without its tick.
  output: List<Text> = [],
}

fn Delayer.run(edit self, command: Command) {
  match command {
    :pause(consumer) => {
      @paused.add(consumer)
      return
    }
    :resume(node, consumer) => {
      @paused.swap_remove(consumer)
      if @playback.network.nodes[node].state is :up(broker) {
        @catch_up(consumer, broker.consumers[consumer])
      }

      return
    }
    :restart(node) => if @playback.network.nodes[node].state is :down(outage) {
      for consumer, subscription in copy outage.consumers {
        if not @paused.has(consumer) { @catch_up(consumer, subscription) }
      }
    }
    :publish(_, event) => @events[event.name] = event
    else => {}
  }

  var lines = List<Text>()
  @playback.run(command, line => lines.push(line))
  for line in lines {
    [_, consumer, "receives", ..] = line.words().list() else panic("only deliveries are printed")
    if @paused.has(consumer) {
      @put_off.get_or_insert(consumer, []).push(line[line.find_or_end(' ')..])
    } else {
      @output.push(line)
    }
  }
}

fn Delayer.catch_up(edit self, consumer: Str, subscription: Subscription) {
  for line in @put_off.swap_remove(consumer) else [] {
    if subscription.matches(@events[line.words().list()[2]]) {
      @output.push("[{@playback.network.now}]{line}")
    }
  }
}

test "a pause puts off what would have been received, through moves, changes and crashes" (
  seed: Int,
) {
  faults = each(Faults {}, bad_links(seed))
  labeled = with_pauses(draw_labeled_script(seed), seed)
  script = parse(labeled.join("\n"))
  network = Network.new(script.parents, faults)
  var model = Delayer { playback: Playback { network, names: script.brokers, is_tracing: false } }
  for command in script.commands { model.run(command) }
  model.run(:settle)

  trace = trace_of(labeled.map(line => without_labels(line)), faults)
  expect trace.filter(line => line.contains(" receives "))
    == without_repeats(model.output).map(line => without_labels(line))
}

type Stopped {}

test "a restarted broker's deliveries are printed before it routes the next event that waited" {
  script = parse("""
    broker a
    broker b under a
    subscribe ann at a
    crash a
    publish first at a
    publish second at a
    """)
  network = Network.new(script.parents, Faults {})
  var playback = Playback { network, names: script.brokers, is_tracing: false }
  for command in script.commands {
    playback.run(command, _ => {})
  }

  expect playback.run(:restart(0), _ => fail Stopped {}) fails Stopped {}
  :up(broker) = playback.network.nodes[0].state else panic("it has restarted")
  expect broker.links[0].outbox.events.size == 1
}
