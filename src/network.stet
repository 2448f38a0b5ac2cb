// A simulated tree of brokers. Its links lose, repeat and reorder messages, as a seed decides.
import random
import ./broker { Broker, Delivery, Packet, Reaction }
import ./conditions { Condition, Event }
import ./forwarding { Changes }
import ./links { Message }

pub type Loss = Int where 0 <= it <= 99  // At 100 percent, nothing would ever settle.
pub type Percent = Int where 0 <= it <= 100
pub type Delay = u32 where it >= 1

// A message takes from 1 to `delay` ticks.
pub data Faults { loss: Loss = 0, repeat: Percent = 0, delay: Delay = 1, seed: Int = 0 }

pub table Fate | copies: Int {
  lost         | 0
  carried      | 1
  repeated     | 2
}

pub type Happening =
  | delivered(Delivery)
  | sent(to: Size, Message, Fate)
  | table_changed(toward: Size, Changes)

pub data Entry { time: Int, node: Size, happening: Happening }

// The far end of a link: a node, and that node's own number for the link.
pub data Peer { node: Size, link: Size }

pub data Node { broker: Broker, peers: List<Peer> }

// A timer's packet is one that the node sent, and an arrival's has the link that it came by.
type Task = arrival(Packet) | timer(Packet)
data Appointment { time: Int, order: Int, node: Size, task: Task }

fn is_earlier(a: Appointment, b: Appointment) -> Bool { (a.time, a.order) < (b.time, b.order) }

pub type Network {
  pub readonly nodes: List<Node>,
  pub readonly now: Int = 0,
  faults: Faults,
  rng: random.Rng,
  agenda: Heap<Appointment> = Heap(),
  appointments_made: Int = 0,
  log: List<Entry> = [],
}

// Node 0 is the root, and `parents` has the parent of each node after it.
pub fn Network.new(parents: [Size], faults: Faults) -> Network {
  require every at, parent in parents { parent <= at }

  var peers = List.filled(parents.size + 1, List<Peer>())
  for at, parent in parents {
    peers[at + 1].push(Peer { node: parent, link: peers[parent].size })
    peers[parent].push(Peer { node: at + 1, link: 0 })
  }

  nodes = peers.map(ends => Node { broker: Broker.new(ends.size), peers: ends })
  Network { nodes, faults, rng: random.new(faults.seed) }
}

pub fn Network.subscribe(edit self, node: Size, consumer: Str, condition: Condition) {
  @act(node, broker => broker.subscribe(consumer, condition))
}

pub fn Network.cancel(edit self, node: Size, consumer: Str) {
  @act(node, broker => broker.cancel(consumer))
}

pub fn Network.publish(edit self, node: Size, event: Frozen<Event>) {
  @act(node, broker => broker.publish(event))
}

// Lets the next thing happen. If nothing is due by the deadline, or at all, it returns false, and
// the clock moves on to the deadline.
pub fn Network.step(edit self, deadline: Int?) -> Bool {
  if not (@agenda.peek() is some(next) and next.time <= (deadline else next.time)) {
    if deadline is some(time) { @now = time }
    return false
  }

  due = @agenda.pop(is_earlier) else panic("something is due")
  @now = due.time
  match due.task {
    :arrival(packet) => @act(due.node, broker => broker.receive(packet.link, packet.message))
    :timer(packet) => @act(due.node, broker => broker.retry(packet))
  }

  true
}

// Returns what has happened since the last call.
pub fn Network.take_log(edit self) -> List<Entry> { replace(edit @log, []) }

fn Network.act(edit self, node: Size, rule: fn(edit Broker) -> Reaction) {
  @carry_out(node, rule(edit @nodes[node].broker))
}

fn Network.carry_out(edit self, node: Size, take reaction: Reaction) {
  if reaction.changes is some((link, changes)) {
    @record(node, :table_changed(@nodes[node].peers[link].node, changes))
  }

  for delivery in reaction.deliveries { @record(node, :delivered(delivery)) }
  for packet in reaction.packets { @send(node, packet) }
}

fn Network.send(edit self, node: Size, packet: Packet) {
  peer = @nodes[node].peers[packet.link]
  fate = @draw_fate()
  @record(node, :sent(peer.node, packet.message, fate))
  for _ in 0..fate.copies {
    delay = 1 + @rng.below(@faults.delay)
    @schedule(delay, peer.node, :arrival(Packet { link: peer.link, message: packet.message }))
  }

  // The timer outlasts the slowest round trip, so only a loss causes a retry.
  if packet.message.needs_answer() { @schedule(2 * Int(@faults.delay) + 1, node, :timer(packet)) }
}

fn Network.draw_fate(edit self) -> Fate {
  if @rng.below(100) < @faults.loss { return :lost }
  if @rng.below(100) < @faults.repeat { :repeated } else { :carried }
}

fn Network.schedule(edit self, delay: Int, node: Size, take task: Task) {
  @agenda.push(
    Appointment { time: @now + delay, order: @appointments_made, node, task },
    is_earlier,
  )
  @appointments_made += 1
}

fn Network.record(edit self, node: Size, take happening: Happening) {
  @log.push(Entry { time: @now, node, happening })
}
