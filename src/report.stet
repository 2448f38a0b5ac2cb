// The lines that the command prints. `names` has the name of each node.
import ./broker { Broker }
import ./conditions { Condition, Event }
import ./links { Message }
import ./network { Entry, Fate, Network, Peer }
import ./notation { write_condition, write_fields }

pub fn entry_lines(entry: Entry, names: [Text]) -> List<Text> {
  start = "[{entry.time}] {names[entry.node]}"
  match entry.happening {
    :delivered(delivery) => [
      "[{entry.time}] {delivery.consumer} receives {write_event(delivery.publication.event)}",
    ]
    :sent(to, message, fate) => [
      "{start} -> {names[to]}: {write_message(message)}{write_fate(fate)}",
    ]
    :table_changed(toward, changes) => {
      installs =
        write_sorted(changes.installed).map(text => "{start} installs, to {names[toward]}: {text}")
      installs + write_sorted(changes.withdrawn)
        .map(text => "{start} withdraws, to {names[toward]}: {text}")
    }
    :crashed => ["{start} crashes"]
    :restarted => ["{start} restarts"]
  }
}

fn write_message(message: Message) -> Text {
  match message {
    :update(_, update) if update.is_whole =>
      "update {update.version}, a whole table of {update.install.size}"
    :update(_, update) => "update {update.version}, +{update.install.size} -{update.withdraw.size}"
    :update_received(_, version) => "ack of update {version}"
    :event(parcel) => "event {parcel.number}, {parcel.publication.event.name}"
    :event_received(number) => "ack of event {number}"
  }
}

table write_fate(fate: Fate) -> Str {
  :carried  => ""
  :lost     => " (lost)"
  :repeated => " (repeated)"
}

fn write_event(event: Event) -> Text {
  if event.fields.is_empty() {
    event.name
  } else {
    "{event.name} with {write_fields(event.fields)}"
  }
}

fn write_sorted(conditions: Set<Condition>) -> List<Text> {
  conditions.map(write_condition).sorted()
}

pub fn table_lines(edit network: Network, names: [Text]) -> List<Text> {
  remark = if network.is_settled() { "" } else { ", not settled" }
  var lines: List<Text> = ["[{network.now}] tables{remark}"]
  for at in 0..network.nodes.size {
    backlogs = network.count_waiting(at)
    node = network.nodes[at]
    match node.state {
      :up(broker) => {
        lines.push("  {names[at]}")
        lines.append(consumer_lines(broker, network.mailboxes.paused, backlogs))
        lines.append(link_lines(broker, node.peers, names))
      }
      :down(outage) => {
        waiting = outage.events.size
          + outage.disk.links.sum(link => link.outbox.events.size)
          + backlogs.values().sum()
        lines.push("  {names[at]} is down, with {write_waiting(waiting)}")
      }
    }
  }

  lines
}

fn write_waiting(count: Int) -> Text { "{count.with_noun("event", "events")} waiting" }

fn consumer_lines(broker: Broker, paused: Set<Text>, backlogs: Map<Text, Int>) -> List<Text> {
  var lines = List<Text>(), pauses = List<Text>()
  for consumer, subscription in broker.consumers {
    for alternative in subscription.alternatives {
      lines.push("    for {consumer}: {write_condition(alternative)}")
    }

    if paused.has(consumer) {
      waiting = backlogs.get(consumer) else 0
      pauses.push("    for {consumer}: (paused, {write_waiting(waiting)})")
    }
  }

  lines.sort()
  if pauses.is_empty() { return lines }

  // This sort is stable, so each pause follows its consumer's other lines. The key keeps its colon,
  // or `ann` would move ahead of `ann2`.
  (lines + pauses).sorted_by(line => line[..line.find_or_end(':') + 1])
}

fn link_lines(broker: Broker, peers: [Peer], names: [Text]) -> List<Text> {
  var lines = List<Text>()
  for at, link in broker.links {
    start = "    to {names[peers[at].node]}:"
    for entry in write_sorted(link.endpoint.table.entries) { lines.push("{start} {entry}") }
    if not link.endpoint.table.is_complete {
      lines.push("{start} (still recovering)")
    } else if link.endpoint.table.entries.is_empty() {
      lines.push("{start} nothing")
    }

    if not link.outbox.events.is_empty() {
      lines.push("{start} ({write_waiting(link.outbox.events.size)})")
    }
  }

  lines
}
