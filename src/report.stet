// The lines that the command prints. `names` has the name of each node.
import ./broker { Broker }
import ./conditions { Condition, Event }
import ./links { Message }
import ./network { Entry, Fate, Network, Peer }
import ./notation { write_condition, write_fields }

pub fn entry_lines(entry: Entry, names: [Text]) -> List<Text> {
  start = "[{entry.time}] {names[entry.node]}"
  match entry.happening {
    :delivered(delivery) => [
      "[{entry.time}] {delivery.consumer} receives {write_event(delivery.publication.event)}",
    ]
    :sent(to, message, fate) => [
      "{start} -> {names[to]}: {write_message(message)}{write_fate(fate)}",
    ]
    :table_changed(toward, changes) => {
      installs =
        write_sorted(changes.installed).map(text => "{start} installs, to {names[toward]}: {text}")
      installs + write_sorted(changes.withdrawn)
        .map(text => "{start} withdraws, to {names[toward]}: {text}")
    }
    :crashed => ["{start} crashes"]
    :restarted => ["{start} restarts"]
  }
}

fn write_message(message: Message) -> Text {
  match message {
    :update(_, update) if update.is_whole =>
      "update {update.version}, a whole table of {update.install.size}"
    :update(_, update) => "update {update.version}, +{update.install.size} -{update.withdraw.size}"
    :update_received(_, version) => "ack of update {version}"
    :event(parcel) => "event {parcel.number}, {parcel.publication.event.name}"
    :event_received(number) => "ack of event {number}"
  }
}

table write_fate(fate: Fate) -> Str {
  :carried  => ""
  :lost     => " (lost)"
  :repeated => " (repeated)"
}

fn write_event(event: Event) -> Text {
  if event.fields.is_empty() {
    event.name
  } else {
    "{event.name} with {write_fields(event.fields)}"
  }
}

fn write_sorted(conditions: Set<Condition>) -> List<Text> {
  conditions.map(write_condition).sorted()
}

// An item may have several lines, with no line break after the last.
pub fn table_lines(edit network: Network, names: [Text]) -> List<Text> {
  remark = if network.is_settled() { "" } else { ", not settled" }
  var lines: List<Text> = ["[{network.now}] tables{remark}"]
  for at in 0..network.nodes.size {
    backlogs = network.count_waiting(at)
    node = network.nodes[at]
    match node.state {
      :up(broker) => {
        lines.push("  {names[at]}")
        lines.append(consumer_blocks(broker, network.mailboxes.paused, backlogs))
        lines.append(link_lines(broker, node.peers, names))
      }
      :down(outage) => {
        waiting = outage.events.size
          + outage.disk.links.sum(link => link.outbox.events.size)
          + backlogs.values().sum()
        lines.push("  {names[at]} is down, with {write_waiting(waiting)}")
      }
    }
  }

  lines
}

fn write_waiting(count: Int) -> Text { "{count.with_noun("event", "events")} waiting" }

// Each item has all the lines of one consumer. They're sorted as they're printed, colon and all, so
// `for ann2:` comes before `for ann:`.
fn consumer_blocks(broker: Broker, paused: Set<Text>, backlogs: Map<Text, Int>) -> List<Text> {
  var blocks = broker.consumers.map((consumer, subscription) => {
    waiting = if paused.has(consumer) { some(backlogs.get(consumer) else 0) } else { none }
    write_consumer(consumer, subscription.alternatives, waiting)
  })

  blocks.sort()
  blocks
}

// The alternatives come in order, and then the pause. `waiting` is none unless there is one.
fn write_consumer(consumer: Str, alternatives: [Condition], waiting: Int?) -> Text {
  // Most consumers have a single line, which needs no sorting.
  if alternatives is [only] and waiting is none {
    return "    for {consumer}: {write_condition(only)}"
  }

  var entries = alternatives.map(write_condition)
  entries.sort()
  if waiting is some(count) { entries.push("(paused, {write_waiting(count)})") }

  var block = ""
  block.reserve(64 * entries.size)  // Most lines fit, so the text seldom has to grow.
  for at, entry in entries {
    if at > 0 { block.push('\n') }
    block.add("    for {consumer}: {entry}")
  }

  block
}

fn link_lines(broker: Broker, peers: [Peer], names: [Text]) -> List<Text> {
  var lines = List<Text>()
  for at, link in broker.links {
    start = "    to {names[peers[at].node]}:"
    for entry in write_sorted(link.endpoint.table.entries) { lines.push("{start} {entry}") }
    if not link.endpoint.table.is_complete {
      lines.push("{start} (still recovering)")
    } else if link.endpoint.table.entries.is_empty() {
      lines.push("{start} nothing")
    }

    if not link.outbox.events.is_empty() {
      lines.push("{start} ({write_waiting(link.outbox.events.size)})")
    }
  }

  lines
}
