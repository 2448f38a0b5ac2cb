// Plays random histories on random trees, and checks the rules in NOTES.md after every message.
import random
import ./links { Link, Parcel }
import ./network { Entry, Faults, Network, Tick, waiting_for }
import ./samples { Offer, Region, RegionWish, Wish, bad_links, broadest }
import ./subscriptions { Subscription }

// Brokers that never fall silent have to fail a test, and not just use up its time. The longest
// stretch in a correct run is under a tenth of this.
const max_steps = 10_000

// `versions` has what the consumer subscribed to, and then each change. `reached` has the latest
// version that has taken effect at each node.
data Consumer {
  node: Size,
  versions: List<List<Wish>>,
  reached: Map<Size, Size>,
  is_paused: Bool = false,
}

fn Consumer.wishes(self) -> [Wish] { @versions[@versions.size - 1] }

fn Consumer.wants(self, offer: Offer) -> Bool { @wishes().any(wish => wish.wants(offer)) }

// The event meets the version that has taken effect where it's published, and every change since.
fn Consumer.is_owed(self, offer: Offer, origin: Size) -> Bool {
  @reached.get(origin) is some(version)
    and @versions[version..].all(wishes => wishes.any(wish => wish.wants(offer)))
}

// A table has to cover the whole of some version, and not a part of one and a part of the next.
fn Consumer.is_covered_since(self, version: Size, link: Link) -> Bool {
  @versions[version..].any(wishes => covers(link, wishes))
}

fn covers(link: Link, wishes: [Wish]) -> Bool {
  wishes.all(wish => {
    condition = wish.condition()
    link.endpoint.table.entries.any(entry => entry.covers(condition))
  })
}

// `numbers` has the event's number on each link that it has been sent on, by the link's two ends.
data Published {
  offer: Offer,
  origin: Size,
  owed_to: List<Text>,
  received_by: Set<Text> = Set(),
  numbers: Map<(Size, Size), Int> = Map(),
}

data Audit {
  parents: List<Size>,
  network: Network,
  consumers: Map<Text, Consumer> = Map(),
  events: Map<Text, Published> = Map(),
}

// The neighbor of `from` that's nearer to `to`.
fn Audit.next_hop(self, from: Size, to: Size) -> Size {
  var node = to
  while node != 0 {
    if @parents[node - 1] == from { return node }
    node = @parents[node - 1]
  }

  @parents[from - 1]
}

fn Audit.wishes_beyond(self, from: Size, neighbor: Size) -> List<Wish> {
  @consumers.values()
    .filter(consumer => consumer.node != from and @next_hop(from, consumer.node) == neighbor)
    .flat_map(consumer => copy consumer.wishes())
}

fn Audit.is_up(self, node: Size) -> Bool { @network.nodes[node].state is :up(_) }

fn Audit.is_path_up(self, from: Size, to: Size) -> Bool {
  @is_up(from) and (from == to or @is_path_up(@next_hop(from, to), to))
}

fn Audit.link(self, from: Size, to: Size) -> read Link? {
  :up(broker) = @network.nodes[from].state else return none
  broker.links[try @network.nodes[from].peers.find_where(peer => peer.node == to)]
}

fn Audit.is_settled(self) -> Bool {
  @network.nodes.all(
    node => node.state is :up(broker)
      and broker.links.all(
        link => link.endpoint.table.is_complete and link.endpoint.announcer.unacknowledged is none
      )
  )
}

fn Audit.check_log(edit self, log: [Entry]) {
  var delivered = Set<Size>()
  for entry in log {
    match entry.happening {
      :delivered(delivery) => {
        delivered.add(delivery.publication.id)
        expect @consumers.has(delivery.consumer)  // Rule 1
        consumer = @consumers[delivery.consumer]
        edit event = @events[delivery.publication.event.name]
        expect consumer.node == entry.node and consumer.wants(event.offer)  // Rule 1
        expect event.received_by.add(delivery.consumer)                     // Rule 6
        expect not consumer.is_paused                                       // Rule 9
      }
      :sent(to, :event(parcel), _) => @check_crossing(entry.node, to, parcel)
      :sent(_, _, _) | :table_changed(_, _) | :crashed | :restarted => {}
    }
  }

  // The log can be emptied after each event, so it never has to hold events times consumers.
  expect delivered.size <= 1
}

// Consumers ignore repeats, so only the links show a broker that routes an event twice. A retry
// keeps the event's number, but routing it again would give it a new one.
fn Audit.check_crossing(edit self, from: Size, to: Size, parcel: Parcel) {
  name = parcel.publication.event.name
  expect to != @events[name].origin and @next_hop(to, @events[name].origin) == from       // Rule 8
  expect @events[name].numbers.get_or_insert((from, to), parcel.number) == parcel.number  // Rule 8
  if @is_settled() {
    expect @wishes_beyond(from, to).any(wish => wish.wants(@events[name].offer))  // Rule 3
  }
}

// A version reaches a node when that node's table covers it, and the neighbor that knows of it
// has nothing more to say. For one that's hidden from the start, that's at once.
fn Audit.check_tables(edit self) {
  for name in @consumers.keys() {
    for node in 0..@network.nodes.size {
      consumer = @consumers[name]
      if node == consumer.node { continue }
      neighbor = @next_hop(node, consumer.node)
      link = @link(node, neighbor) else continue
      if consumer.reached.get(node) is some(version) {
        // Rule 2
        expect consumer.is_covered_since(version, link) or not link.endpoint.table.is_complete
      }

      if consumer.reached.get(neighbor) is some(version)
          and consumer.reached.get(node) != version
          and consumer.is_covered_since(version, link)
          and @link(neighbor, node) is some(back)
          and back.endpoint.announcer.unacknowledged is none {
        @consumers[name].reached[node] = version
      }
    }
  }
}

fn Audit.run_until(edit self, deadline: Tick?) {
  var steps = 0
  loop {
    @check_log(@network.take_log())
    @check_tables()
    if not @network.step(deadline) { return }
    steps += 1
    expect steps <= max_steps  // A run always settles.
  }
}

fn Audit.settle(edit self) {
  @run_until(none)
  for _, consumer in @consumers {
    for node in 0..@network.nodes.size {
      if @is_path_up(node, consumer.node) { @check_reach(consumer, node) }
    }
  }

  for name, consumer in @consumers {
    counts = @network.count_waiting(consumer.node)
    expect (counts.get(name) else 0) == waiting_for(@network, consumer.node, name).size
  }

  if @network.nodes.any(node => node.state is :down(_)) { return }
  expect @is_settled()
  for at, parent in @parents {
    @check_settled_link(at + 1, parent)
    @check_settled_link(parent, at + 1)
  }

  for name, event in @events {
    // Rule 5
    expect event.owed_to.all(
      consumer => event.received_by.has(consumer) or @is_waiting(name, consumer)
    )
  }
}

fn Audit.is_waiting(self, event: Str, name: Str) -> Bool {
  @consumers[name].is_paused
    and waiting_for(@network, @consumers[name].node, name).any(kept => kept.event.name == event)
}

// No outage elsewhere keeps a subscription from the brokers that can hear of it.
fn Audit.check_reach(self, consumer: Consumer, node: Size) {
  if node == consumer.node { return }
  link = @link(node, @next_hop(node, consumer.node)) else panic("the node is up")
  expect covers(link, consumer.wishes())
}

fn Audit.check_settled_link(self, from: Size, to: Size) {
  link = @link(from, to) else panic("every broker is up")
  expect link.endpoint.table.entries == broadest(@wishes_beyond(from, to))  // Rule 4
  expect link.outbox.events.is_empty() and link.held.is_empty()
}

fn draw_region(edit rng: random.Rng) -> Region { Region.all[rng.below(Region.all.size)] }

fn draw_wish(edit rng: random.Rng) -> Wish {
  region: RegionWish = match rng.below(3) {
    0 => :anywhere
    1 => :only(draw_region(edit rng))
    else => :under(draw_region(edit rng))
  }

  Wish { prices: if rng.chance(0.8) { (rng.below(5), rng.below(5)) } else { none }, region }
}

fn draw_wishes(edit rng: random.Rng) -> List<Wish> {
  List.filled_by(1 + rng.below(3), _ => draw_wish(edit rng))
}

fn Audit.subscribe(edit self, node: Size, name: Str, wishes: [Wish]) {
  @consumers[name] = Consumer { node, versions: [wishes], reached: Map.of_pairs([(node, 0)]) }
  @network.subscribe(node, name, Subscription.of(wishes.map(wish => wish.condition())))
}

// An event that's on its way is still owed if it meets the new version too.
fn Audit.change(edit self, name: Str, wishes: [Wish]) {
  edit consumer = @consumers[name]
  consumer.reached[consumer.node] = consumer.versions.size
  consumer.versions.push(wishes)
  @network.change(consumer.node, name, Subscription.of(wishes.map(wish => wish.condition())))
  for _, edit event in @events {
    if not consumer.wants(event.offer) { event.owed_to.retain(other => other != name) }
  }
}

// What a consumer is owed ends with its subscription, but what it has received still counts.
fn Audit.cancel(edit self, name: Str) {
  @network.cancel(@consumers[name].node, name)
  @consumers.swap_remove(name)
  for _, edit event in @events { event.owed_to.retain(other => other != name) }
}

fn Audit.pause(edit self, name: Str) {
  @consumers[name].is_paused = true
  @network.pause(name)
}

fn Audit.resume(edit self, name: Str) {
  @consumers[name].is_paused = false
  var logs = List<List<Entry>>()
  @network.resume(@consumers[name].node, name, log => logs.push(log))
  for log in logs { @check_log(log) }
  @check_log(@network.take_log())
}

fn Audit.paused(self) -> List<Text> {
  @consumers.filter((_, consumer) => consumer.is_paused).keys()
}

fn Audit.restart(edit self, node: Size) {
  var logs = List<List<Entry>>()
  @network.restart(node, log => logs.push(log))
  for log in logs { @check_log(log) }
  @check_log(@network.take_log())
}

fn Audit.take_random_step(edit self, edit rng: random.Rng, name: Str, crash_rate: F64) {
  node = rng.below(@network.nodes.size)
  match rng.below(31) {
    0..=3 => @subscribe(node, name, draw_wishes(edit rng))
    4..=6 => if rng.choice(@consumers.keys()) is some(leaver) { @cancel(leaver) }
    7..=12 => {
      offer = Offer { price: rng.below(5), region: draw_region(edit rng) }
      owed = @consumers.filter((_, consumer) => consumer.is_owed(offer, node))
      @events[name] = Published { offer, origin: node, owed_to: owed.keys() }
      @network.publish(node, Frozen.of(offer.event(name)))
    }
    13..=16 => if not @is_up(node) {
      @restart(node)
    } else if rng.chance(crash_rate) {
      @network.crash(node)
      @run_until(@network.now + rng.below(3))
      if rng.chance(0.6) { @restart(node) }
    }
    17 => @settle()
    18..=21 => if rng.choice(@consumers.keys()) is some(mover) {
      wishes = if rng.chance(0.5) { copy @consumers[mover].wishes() } else { draw_wishes(edit rng) }
      @cancel(mover)
      @run_until(@network.now + rng.below(2))
      @subscribe(node, mover, wishes)
    }
    22..=25 => if rng.choice(@consumers.keys()) is some(editor) {
      kept = @consumers[editor].wishes().filter(_ => rng.chance(0.3))
      @change(editor, kept + draw_wishes(edit rng))
    }
    26 | 27 => if rng.choice(@consumers.keys()) is some(sleeper)
        and not @consumers[sleeper].is_paused {
      @pause(sleeper)
    }
    28 => if rng.choice(@paused()) is some(sleeper) { @resume(sleeper) }
    else => @run_until(@network.now + rng.below(30))
  }

  @run_until(@network.now + rng.below(2))
}

fn play(seed: Int, faults: Faults, crash_rate: F64) {
  var rng = random.new(seed), parents = List<Size>()
  for at in 0..1 + rng.below(5) { parents.push(rng.below(at + 1)) }

  var audit = Audit { parents, network: Network.new(parents, faults) }
  for step in 0..160 { audit.take_random_step(edit rng, "n{step}", crash_rate) }
  for node in 0..=parents.size {
    if not audit.is_up(node) { audit.restart(node) }
  }

  audit.settle()
  for name in audit.paused() { audit.resume(name) }
  audit.settle()
}

test "the rules hold on perfect links" (seed: Int) { play(seed, Faults {}, crash_rate: 0.0) }

test "the rules hold on links that lose, repeat and reorder" (seed: Int) {
  play(seed, bad_links(seed), crash_rate: 0.0)
}

test "the rules hold when brokers crash now and then" (seed: Int) {
  play(seed, bad_links(seed), crash_rate: 0.2)
}

test "the rules hold when messages outlive several crashes" (seed: Int) {
  play(seed, Faults { loss: 10, repeat: 80, delay: 20, seed }, crash_rate: 1.0)
}
