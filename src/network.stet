// A simulated tree of brokers. Its links lose, repeat and reorder messages, as a seed decides.
import random
import ./backlogs { count_matching }
import ./broadest { covering_carries_over, is_covered, is_reduced }
import ./broker { Broker, Delivery, Disk, Packet, Reaction, restart }
import ./conditions { Condition, Event, Publication }
import ./forwarding { Changes }
import ./links { Message }
import ./mailboxes { Mailboxes }
import ./queues { Outbox }
import ./sessions {
  Endpoint, are_in_step, quiet_ends_agree, settles_to_the_broadest, start_in_step,
}
import ./subscriptions { Subscription }

part handover, deliveries, whole_tree

pub type Loss = Int where 0 <= it <= 99  // At 100 percent, nothing would ever settle.
pub type Percent = Int where 0 <= it <= 100
pub type Delay = u32 where it >= 1

// On the slowest and lossiest links, a run of a few minutes would overflow an Int.
pub type Tick = i128

// A message takes from 1 to `delay` ticks.
pub data Faults { loss: Loss = 0, repeat: Percent = 0, delay: Delay = 1, seed: Int = 0 }

pub table Fate | copies: Int {
  lost         | 0
  carried      | 1
  repeated     | 2
}

pub type Happening =
  | delivered(Delivery)
  | sent(to: Size, Message, Fate)
  | table_changed(toward: Size, Changes)
  | crashed
  | restarted

pub data Entry { time: Tick, node: Size, happening: Happening }

// The far end of a link: a node, and that node's own number for the link.
pub data Peer { node: Size, link: Size }

pub data Node { state: State, peers: List<Peer> }
pub type State = up(Broker) | down(Outage)

// A crashed broker's disk, and all who are waiting for it to come back.
pub data Outage {
  disk: Disk,
  consumers: Map<Text, Subscription>,
  events: List<Publication> = [],

  // Neighbors would go on retrying in vain. Their timers wait here instead, so that a run can
  // settle.
  timers: List<(Size, Task)> = [],
}

pub fn Node.subscriptions(self) -> read Map<Text, Subscription> {
  match @state {
    :up(broker) => broker.consumers
    :down(outage) => outage.consumers
  }
}

// A timer's packet is one that the node sent, and an arrival's has the link that it came by.
pub type Task = arrival(Packet) | timer(boot: Int, Packet)
data Appointment { time: Tick, order: Int, node: Size, task: Task }

fn is_earlier(a: Appointment, b: Appointment) -> Bool { (a.time, a.order) < (b.time, b.order) }

pub type Network {
  pub readonly nodes: List<Node>,
  pub readonly now: Tick = 0,
  faults: Faults,
  rng: random.Rng,
  agenda: Heap<Appointment> = Heap(),
  appointments_made: Int = 0,
  publications_made: Size = 0,
  published: ProofOnly<List<Frozen<Event>>> = proof_only([]),
  pub readonly mailboxes: Mailboxes = Mailboxes.new(),
  log: List<Entry> = [],
  taken: ProofOnly<List<Entry>> = proof_only([]),  // All that has left the log.
}
  claim is_tree(@nodes)

  // Each link's two ends stay in step, since they only hear what the other has sent.
  claim all_in_step(@nodes)
  claim every due in @agenda.items() { is_genuine(@nodes, due.node, due.task) }
  claim has_genuine_timers(@nodes)

  // Nothing else changes a subscription, not even a crash.
  claim every method except [subscribe, change, cancel] { keeps_consumers(old @nodes, @nodes) }

  // Nothing that waits for a crashed broker is lost before it restarts.
  claim every method except [restart] { keeps_outages(old @nodes, @nodes) }

  // Rule 2
  claim every method { uncovers_nothing(old @nodes, @nodes) }

  // Only `publish` gives out an id. Wherever an event waits, travels or is delivered, it has the id
  // of the `publish` that it came from.
  claim @publications_made == @published.size
  claim every method except [publish] { identical(@published, old @published) }
  claim every node in @nodes { node.holds_only(@published) }
  claim every due in @agenda.items() {
    if due.task is :arrival(packet) { carries_only(packet, @published) }
  }
  claim every _, backlog in @mailboxes.backlogs {
    every publication in backlog.events { was_published(publication, @published) }
  }
  claim delivers_only(@taken, @published) and delivers_only(@log, @published)

  // In a whole run, no consumer receives an event twice, and it has a receipt for just those that
  // it has received.
  claim every consumer: Text, id: Size {
    times_received(@taken, consumer, id) + times_received(@log, consumer, id)
      == if @mailboxes.receipts.has(consumer, id) { 1 } else { 0 }
  }

  // Nothing else begins or ends a pause, not even a change or a crash.
  claim every method except [pause, resume, cancel] {
    identical(@mailboxes.paused, old @mailboxes.paused)
  }

  claim every method { keeps_receipts(old @mailboxes, @mailboxes) }
  claim every method { keeps_pauses(old @mailboxes, @mailboxes) }  // Rule 9
  claim every method except [cancel, resume, restart, deliver_backlog, deliver_backlogs] {
    keeps_other_backlogs(old @mailboxes, @mailboxes)
  }

// Node 0 is the root, and `parents` has the parent of each node after it.
pub fn Network.new(parents: [Size], faults: Faults) -> Network {
  require every at, parent in parents { parent <= at }

  var peers = List.filled(parents.size + 1, List<Peer>())
  proof start_in_step()
  for at, parent in parents {
    invariant peers.size == parents.size + 1
    invariant every node in at + 1..peers.size { peers[node].is_empty() }
    invariant every node in 1..at + 1 { not peers[node].is_empty() }
    invariant every node, ends in peers {
      every link, peer in ends {
        peer.node <= at
          and peers[peer.node].get(peer.link) == Peer { node, link }
          and peer.node != node
          and (peer.node < node) == (node > 0 and link == 0)
      }
    }

    peers[at + 1].push(Peer { node: parent, link: peers[parent].size })
    peers[parent].push(Peer { node: at + 1, link: 0 })
  }

  nodes = peers.map(ends => Node { state: :up(Broker.new(ends.size)), peers: ends })
  Network { nodes, faults, rng: random.new(faults.seed) }
}

pub fn Network.subscribe(edit self, node: Size, consumer: Str, subscription: Subscription) {
  claim resubscribes(old @nodes, @nodes, node, consumer, subscription)

  match edit @nodes[node].state {
    :up(broker) => @carry_out(node, broker.subscribe(consumer, subscription))
    :down(outage) => outage.consumers[consumer] = subscription
  }
}

pub fn Network.change(edit self, node: Size, consumer: Str, subscription: Subscription) {
  claim resubscribes(old @nodes, @nodes, node, consumer, subscription)

  match edit @nodes[node].state {
    :up(broker) => @carry_out(node, broker.change(consumer, subscription))
    :down(outage) => outage.consumers[consumer] = subscription
  }
}

pub fn Network.cancel(edit self, node: Size, consumer: Str) {
  claim resubscribes(old @nodes, @nodes, node, consumer, none)
  claim sets_pause(old @mailboxes.paused, @mailboxes.paused, consumer, false)
    and @backlog(consumer).is_empty()

  @mailboxes.cancel(consumer)
  match edit @nodes[node].state {
    :up(broker) => @carry_out(node, broker.cancel(consumer))
    :down(outage) => _ = outage.consumers.swap_remove(consumer)
  }
}

pub fn Network.publish(edit self, node: Size, event: Frozen<Event>) {
  claim identical(@published, old @published + [event])

  // Its id is its own, so nobody can take it for a repeat.
  claim before Network.submit(_, _, publication) { publication.id == old @published.size }
  claim every consumer: Text {
    not (old @mailboxes.receipts).has(consumer, old @publications_made)
  }

  claim @has_taken(node, Publication { id: old @publications_made, event })

  publication = Publication { id: @publications_made, event }
  @publications_made += 1
  @published = proof_only(@published + [event])
  @submit(node, publication)
}

fn Network.submit(edit self, node: Size, publication: Publication) {
  proved require was_published(publication, @published)
  claim @has_taken(node, publication)
  claim (@nodes[node].state is :up(_)) == ((old @nodes)[node].state is :up(_))
  claim every at: Size, link: Size {
    identical(endpoint_at(@nodes, at, link), endpoint_at(old @nodes, at, link))
  }

  match edit @nodes[node].state {
    :up(broker) => @carry_out(node, broker.publish(publication))
    :down(outage) => outage.events.push(publication)
  }
}

pub fn Network.crash(edit self, node: Size) {
  :up(broker) = @nodes[node].state else panic("only a running broker can crash")
  @nodes[node].state = :down(Outage { disk: broker.disk(), consumers: copy broker.consumers })
  @record(node, :crashed)
}

// Many events may have waited, each for many consumers, so `report` is given the log after each
// one. If it fails, the restart is left half done, and the run can't go on.
pub fn Network.restart<E>(edit self, node: Size, report: fn([Entry]) fails E) {
  claim if succeeds and (old @nodes)[node].state is :down(was) {
    every publication in was.events { @has_served(node, publication) }
  }

  // Those who resumed during the outage get what was waiting for them.
  claim if succeeds {
    every consumer, _ in @nodes[node].consumers() {
      @mailboxes.paused.has(consumer)
        or @has_caught_up(node, consumer, (old self).backlog(consumer))
    }
  }

  :down(outage) = copy @nodes[node].state else panic("only a crashed broker can restart")
  spec timers = outage.timers
  spec events = outage.events
  resumed = @mailboxes.resumed(outage.consumers)
  (broker, reaction) = restart(outage.disk, outage.consumers)
  @nodes[node].state = :up(broker)
  @record(node, :restarted)
  @carry_out(node, reaction)
  prove every consumer, _ in @nodes[node].consumers() {
    @mailboxes.paused.has(consumer)
      or not (old @mailboxes.backlogs).has(consumer)
      or resumed.has(consumer)
  }

  @deliver_backlogs(node, resumed, report)
  for at, publication in outage.events {
    invariant @nodes[node].state is :up(_) and keeps_consumers(old @nodes, @nodes)
    invariant every timer in timers { is_genuine(@nodes, timer.0, timer.1) }
    invariant uncovers_nothing(old @nodes, @nodes)
    invariant every earlier in 0..at { @has_served(node, events[earlier]) }

    // These events don't wait for those who have resumed, so they stay caught up.
    invariant every consumer, _ in @nodes[node].consumers() {
      @mailboxes.paused.has(consumer)
        or @has_caught_up(node, consumer, (old self).backlog(consumer))
    }

    @submit(node, publication)
    report(@take_log())
  }

  for (neighbor, timer) in outage.timers { @schedule(@timeout(), neighbor, timer) }
}

// Lets the next thing happen. If nothing is due by the deadline, or at all, it returns false, and
// the clock moves on to the deadline.
pub fn Network.step(edit self, deadline: Tick?) -> Bool {
  if not (@agenda.peek() is some(next) and next.time <= (deadline else next.time)) {
    if deadline is some(time) { @now = time }
    return false
  }

  due = @agenda.pop(is_earlier) else panic("something is due")
  @now = due.time
  @run(due.node, due.task)
  true
}

// Whether every broker is up, and every table is as it will stay. Events may still be on their way.
pub fn Network.is_settled(self) -> Bool {
  claim result == have_settled(@nodes)

  @nodes.all(node => node.state is :up(broker) and broker.is_settled())
}

// Returns what has happened since the last call.
pub fn Network.take_log(edit self) -> List<Entry> {
  claim identical(@taken, old @taken + result) and @log.is_empty()

  @taken = proof_only(@taken + @log)
  replace(edit @log, [])
}

// A crashed broker hears nothing, and its timers are gone for good.
fn Network.run(edit self, node: Size, task: Task) {
  proved require is_genuine(@nodes, node, task)
  proved require if task is :arrival(packet) { carries_only(packet, @published) }

  // An event that's new to a running broker reaches all of its consumers who asked for it.
  claim if task is :arrival(Packet { link, message: :event(parcel) })
      and (old @nodes)[node].state is :up(was)
      and not was.links[link].inbox.is_done_with(parcel.number) {
    @has_served(node, parcel.publication)
  }

  if task is :timer(_, packet) {
    neighbor = @nodes[node].peers[packet.link].node
    if edit @nodes[neighbor].state is :down(outage) {
      outage.timers.push((node, task))
      return
    }
  }

  match edit @nodes[node].state {
    :up(broker) => match task {
      :arrival(packet) => {
        reaction = broker.receive(packet.link, packet.message)
        prove if packet.message is :event(parcel)
            and (old @nodes)[node].state is :up(was)
            and not was.links[packet.link].inbox.is_done_with(parcel.number) {
          every consumer, subscription in broker.consumers {
            if subscription.matches(parcel.publication.event) {
              any delivery in reaction.deliveries {
                delivery.consumer == consumer
                  and identical(delivery.publication, parcel.publication)
              }
            }
          }
        }

        @carry_out(node, reaction)
      }
      :timer(boot, packet) => if boot == broker.boot { @carry_out(node, broker.retry(packet)) }
    }
    :down(_) => {}
  }
}

fn Network.carry_out(edit self, node: Size, take reaction: Reaction) {
  proved require passes_on_only(reaction, @published)
  proved require every delivery in reaction.deliveries { is_asked_for(delivery, @nodes, node) }
  proved require every packet in reaction.packets { may_send(@nodes, node, packet) }
  claim every delivery in old reaction.deliveries {
    @has_reached(delivery.consumer, delivery.publication)
  }

  if reaction.changes is some((link, changes)) {
    @record(node, :table_changed(@nodes[node].peers[link].node, changes))
  }

  for delivery in reaction.deliveries { @deliver(node, delivery) }
  for packet in reaction.packets { @send(node, packet) }
}

fn Network.send(edit self, node: Size, packet: Packet) {
  proved require may_send(@nodes, node, packet) and carries_only(packet, @published)

  // Rule 3
  claim if have_settled(@nodes) and packet.message is :event(parcel) {
    is_awaited_beyond(@nodes, node, packet.link, parcel.publication.event)
  } by {
    if packet.message is :event(parcel) {
      settled_tables_route_rightly(self, node, packet.link, parcel.publication.event)
    }
  }

  peer = @nodes[node].peers[packet.link]
  fate = @draw_fate()
  @record(node, :sent(peer.node, packet.message, fate))
  for _ in 0..fate.copies {
    delay = 1 + @rng.below(@faults.delay)
    @schedule(delay, peer.node, :arrival(Packet { link: peer.link, message: packet.message }))
  }

  :up(broker) = @nodes[node].state else panic("only a running broker sends")
  if packet.message.needs_answer() { @schedule(@timeout(), node, :timer(broker.boot, packet)) }
}

// It outlasts the slowest round trip, so only a loss causes a retry.
fn Network.timeout(self) -> Int { 2 * Int(@faults.delay) + 1 }

fn Network.draw_fate(edit self) -> Fate {
  if @rng.below(100) < @faults.loss { return :lost }
  if @rng.below(100) < @faults.repeat { :repeated } else { :carried }
}

fn Network.schedule(edit self, delay: Int, node: Size, take task: Task) {
  proved require is_genuine(@nodes, node, task)
  proved require if task is :arrival(packet) { carries_only(packet, @published) }

  @agenda.push(
    Appointment { time: @now + delay, order: @appointments_made, node, task },
    is_earlier,
  )
  @appointments_made += 1
}

// Deliveries are logged by `deliver_unless_repeat`.
fn Network.record(edit self, node: Size, take happening: Happening) {
  proved require happening is not :delivered(_)
  claim identical(@log, old @log + [Entry { time: @now, node, happening }])

  @log.push(Entry { time: @now, node, happening })
}
