import ./samples { bad_links, for_prices, priced, prices }

// Returns all that happened, once nothing more can. No test here comes near the limit.
fn Network.settle(edit self) -> List<Entry> {
  var steps = 0
  while @step(deadline: none) {
    steps += 1
    expect steps <= 100_000
  }

  @take_log()
}

// Restarts a broker, and then settles.
fn Network.recover(edit self, node: Size) -> List<Entry> {
  var reported = List<Entry>()
  @restart(node, log => reported.extend(log))
  reported + @settle()
}

// Returns what's delivered at once.
fn Network.come_back(edit self, node: Size, consumer: Str) -> List<Text> {
  var reported = List<Entry>()
  @resume(node, consumer, log => reported.extend(log))
  deliveries(reported + @take_log())
}

pub fn waiting_for(network: Network, node: Size, consumer: Str) -> List<Publication> {
  network.mailboxes.waiting_for(consumer, network.nodes[node].subscriptions())
}

fn Network.entries(self, node: Size, link: Size) -> List<Condition> {
  :up(broker) = @nodes[node].state else panic("the broker is down")
  broker.links[link].endpoint.table.entries.keys()
}

fn deliveries(log: [Entry]) -> List<Text> {
  log.filter_map(entry => {
    :delivered(delivery) = entry.happening else return none
    "{delivery.publication.event.name} to {delivery.consumer}"
  })
}

fn crossings(log: [Entry]) -> List<(Size, Size)> {
  log.filter_map(entry => if entry.happening is :sent(to, :event(_), _) {
    (entry.node, to)
  } else {
    none
  })
}

test "an event takes the one path to its consumer" {
  var network = Network.new([0, 0, 1, 1], Faults {})
  network.subscribe(3, "ann", for_prices(0, 2))
  network.subscribe(4, "bo", for_prices(4, 4))
  _ = network.settle()

  network.publish(2, priced(1))
  network.publish(2, priced(3))
  log = network.settle()
  expect crossings(log) == [(2, 0), (0, 1), (1, 3)]
  expect deliveries(log) == ["e1 to ann"]
}

test "links lose and repeat about as often as they're asked to, and each event arrives once" {
  var network = Network.new([0], Faults { loss: 50, repeat: 20, delay: 9 })
  network.subscribe(1, "ann", for_prices(0, 2))
  _ = network.settle()

  for _ in 0..200 { network.publish(0, priced(1)) }
  log = network.settle()
  expect deliveries(log).size == 200

  fates = log.filter_map(entry => if entry.happening is :sent(_, _, fate) { fate } else { none })
  expect 45 <= fates.count(fate => fate == :lost) * 100 / fates.size <= 55
  expect 7 <= fates.count(fate => fate == :repeated) * 100 / fates.size <= 13
}

test "an event crosses each link once, even if every message arrives twice" {
  var network = Network.new([0, 1, 2, 3, 4, 5], Faults { repeat: 100, delay: each(1, 9) })
  network.subscribe(6, "ann", for_prices(0, 2))
  _ = network.settle()

  for _ in 0..20 { network.publish(0, priced(1)) }
  log = network.settle()
  expect crossings(log).size == 20 * 6
  expect deliveries(log).size == 20
}

test "a step stops at its deadline" {
  var network = Network.new([0, 1, 2], Faults {})
  network.subscribe(3, "ann", for_prices(0, 2))
  while network.step(deadline: 2) {}
  expect network.now == 2
  expect network.entries(node: 1, link: 1) == [prices(0, 2)]
  expect network.entries(node: 0, link: 0).is_empty()
}

test "events wait for a crashed broker, and are delivered when it's back" {
  var network = Network.new([0, 1], Faults {})
  network.subscribe(2, "ann", for_prices(0, 2))
  _ = network.settle()

  network.crash(1)
  network.publish(0, priced(1))
  network.publish(1, priced(2))
  expect deliveries(network.settle()).is_empty()

  expect deliveries(network.recover(1)).sorted() == ["e1 to ann", "e2 to ann"]
}

test "nothing is lost from a long queue, whichever end of its link is down" {
  var network = Network.new([0], Faults {})
  network.subscribe(1, "ann", for_prices(0, 2))
  _ = network.settle()

  network.crash(1)
  for _ in 0..6000 { network.publish(0, priced(1)) }
  _ = network.settle()
  if each(false, true) {
    network.crash(0)
    _ = network.recover(0)
  }

  log = network.recover(1)
  expect deliveries(log).size == 6000 and crossings(log).size == 6000
}

test "each link of a broker with many neighbors makes up for its losses" {
  var network = Network.new(List.filled(100, Size(0)), Faults { loss: 50 })
  for node in 1..=100 { network.subscribe(node, "c{node}", for_prices(0, 2)) }
  _ = network.settle()

  network.publish(0, priced(1))
  expect deliveries(network.settle()).size == 100
}

test "a crash ends a broker's timers, so it doesn't repeat an event on two of them" {
  var network = Network.new([0], Faults {})
  network.subscribe(1, "ann", for_prices(0, 2))
  _ = network.settle()

  // The first timer is due just after the restarted broker has sent the event again.
  network.crash(1)
  network.publish(0, priced(1))
  deadline = network.now + 1
  while network.step(deadline) {}
  network.crash(0)
  network.restart(1, _ => {})
  network.restart(0, _ => {})
  expect crossings(network.settle()) == [(0, 1), (0, 1)]
}

test "a consumer who cancels during an outage gets nothing after it" {
  var network = Network.new([0], Faults {})
  network.subscribe(1, "ann", for_prices(0, 2))
  _ = network.settle()

  network.crash(1)
  network.publish(1, priced(1))
  network.cancel(1, "ann")
  network.subscribe(1, "bo", for_prices(1, 1))
  expect deliveries(network.recover(1)) == ["e1 to bo"]
  expect network.entries(node: 0, link: 0) == [prices(1, 1)]
}

test "20 changes during a feed of 1,000 events lose none that meets every version" (seed: Int) {
  faults = each(Faults {}, bad_links(seed))
  var network = Network.new([0, 1, 2], faults)
  network.subscribe(3, "ann", for_prices(0, 2))
  _ = network.settle()

  // Neither version covers the other, so each change withdraws all that the tables have.
  for number in 0..1000 {
    if number % 100 == 25 { network.change(3, "ann", for_prices(2, 4)) }
    if number % 100 == 75 { network.change(3, "ann", for_prices(0, 2)) }
    network.publish(0, priced(2))
    deadline = network.now + 1
    while network.step(deadline) {}
  }

  expect deliveries(network.settle()).size == 1000
}

test "what a change gives up may wait for a broker that's down, but is never delivered" {
  var network = Network.new([0, 1], Faults {})
  network.subscribe(1, "ann", for_prices(0, 1))
  _ = network.settle()

  network.crash(2)
  network.crash(1)
  _ = network.recover(1)
  network.change(1, "ann", for_prices(3, 4))
  _ = network.settle()
  expect network.entries(node: 0, link: 0) == [prices(0, 1), prices(3, 4)]

  network.publish(0, priced(1))
  network.publish(0, priced(3))
  expect deliveries(network.settle()) == ["e3 to ann"]

  _ = network.recover(2)
  expect network.entries(node: 0, link: 0) == [prices(3, 4)]
}

test "a broker that stays down doesn't stop the others from serving new subscriptions" {
  var network = Network.new([0, 1, 2], Faults {})
  for node in 0..3 { network.crash(node) }
  network.restart(1, _ => {})
  network.restart(2, _ => {})
  network.subscribe(1, "ann", for_prices(0, 2))
  _ = network.settle()

  network.publish(3, priced(4))
  network.publish(2, priced(4))
  network.publish(3, priced(1))
  log = network.settle()
  expect deliveries(log) == ["e1 to ann"]
  expect crossings(log) == [(3, 2), (2, 1)]
}

test "each publish has its own id, which it keeps across links and crashes" {
  var network = Network.new([0], Faults {})
  network.subscribe(0, "ann", for_prices(0, 2))
  network.subscribe(1, "bo", for_prices(0, 2))
  _ = network.settle()

  event = priced(1)
  network.publish(0, event)
  network.crash(0)
  network.publish(0, event)
  network.publish(1, event)
  received = network.recover(0).filter_map(entry => {
    :delivered(delivery) = entry.happening else return none
    "{delivery.publication.id} to {delivery.consumer}"
  })

  expect received.sorted() == ["0 to ann", "0 to bo", "1 to ann", "1 to bo", "2 to ann", "2 to bo"]
}

test "a paused consumer's events wait, in the order in which they reached its broker" {
  var network = Network.new([0], Faults {})
  network.subscribe(1, "ann", for_prices(0, 2))
  network.subscribe(1, "bo", for_prices(0, 0))
  _ = network.settle()

  network.publish(0, priced(0))
  network.pause("ann")
  for price in 1..=3 { network.publish(1, priced(price)) }
  expect deliveries(network.settle()) == ["e0 to bo"]
  expect network.come_back(1, "ann") == ["e1 to ann", "e2 to ann", "e0 to ann"]

  network.publish(1, priced(0))
  expect deliveries(network.settle()) == ["e0 to ann", "e0 to bo"]

  network.pause("ann")
  expect network.come_back(1, "ann").is_empty()
}

test "a resume delivers only the waiting events that meet the conditions as they are by then" {
  var network = Network.new([], Faults {})
  network.subscribe(0, "ann", for_prices(0, 2))
  network.pause("ann")
  for price in 0..=4 { network.publish(0, priced(price)) }
  network.change(0, "ann", for_prices(4, 4))
  expect waiting_for(network, 0, "ann").is_empty()

  network.change(0, "ann", for_prices(1, 4))
  expect deliveries(network.settle()).is_empty()
  expect network.come_back(0, "ann") == ["e1 to ann", "e2 to ann"]

  network.pause("ann")
  network.change(0, "ann", for_prices(0, 2))
  expect network.come_back(0, "ann").is_empty()
}

// Bo's subscription brings node 0's events to node 1.
fn with_ann_and_bo_apart() -> Network {
  var network = Network.new([0], Faults {})
  network.subscribe(0, "ann", for_prices(0, 2))
  network.subscribe(1, "bo", for_prices(0, 2))
  _ = network.settle()
  network
}

test "a cancel drops what was waiting, which doesn't count as received" {
  var network = with_ann_and_bo_apart()
  network.pause("ann")
  network.publish(0, priced(1))
  _ = network.settle()

  network.publish(0, priced(2))
  network.cancel(0, "ann")
  network.subscribe(1, "ann", for_prices(0, 2))
  expect deliveries(network.settle()) == ["e2 to bo", "e2 to ann"]

  network.pause("ann")
  expect network.come_back(1, "ann").is_empty()
}

test "an event that was received before a move doesn't wait at the new broker" {
  var network = with_ann_and_bo_apart()
  network.publish(0, priced(1))
  network.cancel(0, "ann")
  network.subscribe(1, "ann", for_prices(0, 2))
  network.pause("ann")
  expect deliveries(network.settle()) == ["e1 to ann", "e1 to bo"]
  expect waiting_for(network, 1, "ann").is_empty()
}

// Ann and Bo are paused at node 1, which is down. Each has e0 waiting, and e1 is published to it.
fn with_a_crash_during_pauses() -> Network {
  var network = Network.new([0], Faults {})
  for consumer in ["ann", "bo"] {
    network.subscribe(1, consumer, for_prices(0, 2))
    network.pause(consumer)
  }

  network.publish(1, priced(0))
  network.crash(1)
  network.publish(1, priced(1))
  network
}

test "a pause, and what's waiting, outlast a crash" {
  var network = with_a_crash_during_pauses()
  expect deliveries(network.recover(1)).is_empty()
  expect network.come_back(1, "ann") == ["e0 to ann", "e1 to ann"]
}

test "those who resume during an outage get what was waiting first, when their broker restarts" {
  var network = with_a_crash_during_pauses()
  expect network.come_back(1, "bo").is_empty() and network.come_back(1, "ann").is_empty()
  expect deliveries(network.recover(1)) == ["e0 to ann", "e0 to bo", "e1 to ann", "e1 to bo"]
}

test "a restarted broker takes its consumers' pauses and subscriptions as they are by then" {
  var network = with_a_crash_during_pauses()
  expect network.come_back(1, "ann").is_empty() and network.come_back(1, "bo").is_empty()
  network.pause("ann")
  network.change(1, "bo", for_prices(1, 2))
  expect deliveries(network.recover(1)) == ["e1 to bo"]
  expect network.come_back(1, "ann") == ["e0 to ann", "e1 to ann"]
}

// A long script gets this far with `--loss 99 --delay 4294967295`.
test "the clock goes on past the largest Int" {
  var network = Network.new([0], Faults {})
  network.now = Int.max_value()
  network.subscribe(1, "ann", for_prices(0, 2))
  _ = network.settle()
  expect network.now - Int.max_value() == 3
}

fn history_from(start: Int, faults: Faults) -> List<Entry> {
  var network = Network.new([0, 1], faults)
  network.now = start
  network.subscribe(2, "ann", for_prices(0, 2))
  var log = network.settle()
  network.crash(1)
  network.publish(0, priced(1))
  log.append(network.settle())
  log.append(network.recover(1))
  log.map(entry => Entry { ..entry, time: entry.time - start })
}

test "a run is the same however late it starts" (ticks_left: u32, delay: Delay, seed: Int) {
  faults = Faults { ..bad_links(seed), delay }
  expect history_from(Int.max_value() - ticks_left, faults) == history_from(0, faults)
}
