// The rules that each broker follows. A broker knows its neighbors only by the numbers of its
// links, and has no clock. Each call is one step, and returns what the broker does in that step.
import ./conditions { Condition, Publication }
import ./forwarding { Changes }
import ./links { Link, Message, Saved, goes_on }
import ./sessions { Endpoint }
import ./subscriptions { Subscription }

part one_broker

pub data Delivery { consumer: Text, publication: Publication }
pub data Packet { link: Size, message: Message }

// For each packet that needs an answer, the caller has to call `retry` after a while.
pub data Reaction {
  deliveries: List<Delivery> = [],
  packets: List<Packet> = [],
  changes: (Size, Changes)? = none,  // A link, and what changed in its table.
}

pub type Broker {
  pub readonly boot: Int,
  pub readonly consumers: Map<Text, Subscription>,
  pub readonly links: List<Link>,
}
  claim every link in @links { link.endpoint.session.sender_boot == @boot }

  // Each link speaks for just this broker's consumers and its other neighbors.
  claim every link in @links {
    every condition: Condition {
      link.demand(condition) == subscribers(@consumers, condition) + tables_with(@links, condition)
    }
  }

  // No update is ever left unsent, and none withdraws anything until all is known.
  claim every at in 0..@links.size { is_up_to_date(@links, at) and waits_to_know_all(@links, at) }

  // No event stays held once a table asks for it.
  claim every link in @links { link.holds_back_nothing() }

  // A number that a link is done with never becomes new again.
  claim every method {
    @links.size == old @links.size and every at, link in @links {
      every number: Int {
        if (old @links)[at].inbox.is_done_with(number) { link.inbox.is_done_with(number) }
      }
    }
  }

  // And it's only done with one because of a message.
  claim every method except [receive] {
    every at, link in @links { identical(link.inbox, (old @links)[at].inbox) }
  }

pub fn Broker.new(link_count: Size) -> Broker {
  claim result.links.size == link_count
  claim every link in result.links {
    identical(link.endpoint, Endpoint.new()) and link.outbox.events.is_empty()
  }

  // Every number that a neighbor will give out is new.
  claim every link in result.links {
    link.outbox.next == 0 and every number: Int { link.inbox.is_done_with(number) == (number < 0) }
  }

  Broker { boot: 0, consumers: Map(), links: List.filled(link_count, Link {}) }
}

// All that survives a crash. A step's changes to it are saved before its packets are sent.
pub type Disk { pub readonly boot: Int, pub readonly links: List<Saved> }
  claim every saved in @links { saved.endpoint.session.sender_boot == @boot }

pub fn Broker.disk(self) -> Disk {
  claim result.boot == @boot and has_queues_of(@links, result)
  claim every at, link in @links { identical(result.links[at].endpoint, link.endpoint) }

  Disk { boot: @boot, links: @links.map(link => link.saved()) }
}

// The consumers reconnect before anything is announced, or their subscriptions would be withdrawn.
pub fn restart(disk: Disk, take consumers: Map<Text, Subscription>) -> (Broker, Reaction) {
  claim result.1.deliveries.is_empty() and identical(result.0.consumers, old consumers)
  claim sends_rightly(result.0.links, result.1.packets)
  claim has_queues_of(result.0.links, disk)
  claim speaks_truly(result.0.links, result.1.packets)
  claim every at, link in result.0.links { link.endpoint.keeps_step(disk.links[at].endpoint) }

  boot = disk.boot + 1
  var links = disk.links.map(saved => Link.restored(saved, boot))
  for _, subscription in consumers {
    invariant every link in links {
      every other: Condition {
        link.demand(other) + _rest.entry_list().count(entry => entry.value.alternatives.has(other))
          == subscribers(consumers, other)
      }
    }

    invariant every other: Condition { tables_with(links, other) == 0 }

    replace_in_all(edit links, [], subscription.alternatives)
  }

  packets = announce_all(edit links)
  (Broker { boot, consumers, links }, Reaction { packets })
}

pub fn Broker.subscribe(edit self, consumer: Str, subscription: Subscription) -> Reaction {
  require not @consumers.has(consumer)
  claim @has_resubscribed(old self, consumer, subscription, result)

  @consumers[consumer] = subscription
  announce_replacement(edit @links, [], subscription.alternatives)
}

pub fn Broker.change(edit self, consumer: Str, subscription: Subscription) -> Reaction {
  require @consumers.has(consumer)
  claim @has_resubscribed(old self, consumer, subscription, result)

  before = replace(edit @consumers[consumer], subscription)
  announce_replacement(edit @links, before.alternatives, subscription.alternatives)
}

// The last consumer takes this one's place in the order of deliveries.
pub fn Broker.cancel(edit self, consumer: Str) -> Reaction {
  require @consumers.has(consumer)
  claim @has_resubscribed(old self, consumer, none, result)

  before = @consumers.swap_remove(consumer) else panic("the consumer has subscribed")
  announce_replacement(edit @links, before.alternatives, [])
}

pub fn Broker.publish(edit self, publication: Publication) -> Reaction {
  claim @delivers_rightly(result.deliveries) and identical(@consumers, old @consumers)
  claim sends_rightly(@links, result.packets)
  claim @has_routed(old @links, none, publication, result)
  claim every at, link in @links { identical(link.endpoint, (old @links)[at].endpoint) }
  claim keeps_step(old @links, @links) and speaks_truly(@links, result.packets)

  @route(publication, source: none)
}

pub fn Broker.receive(edit self, source: Size, message: Message) -> Reaction {
  require source < @links.size
  claim @delivers_rightly(result.deliveries) and identical(@consumers, old @consumers)
  claim sends_rightly(@links, result.packets)
  claim speaks_truly(@links, result.packets)
  claim every at, link in @links {
    goes_on(
      (old @links)[at].endpoint,
      link.endpoint,
      heard: if at == source { message } else { none },
    )
  }

  // An event is routed if its number is new on that link, and otherwise only acknowledged.
  claim match message {
    :event(parcel) if not (old @links)[source].inbox.is_done_with(parcel.number) =>
      @has_routed(old @links, source, parcel.publication, result)
    :event(_) =>
      result.deliveries.is_empty() and result.packets.size == 1 and keeps_events(old @links, @links)
    :event_received(number) => result.deliveries.is_empty()
      and result.packets.is_empty()
      and not @links[source].outbox.events.has(number)
      and every at, link in @links {
        link.keeps_events(
          (old @links)[at].outbox,
          added: none,
          acknowledged: if at == source { number } else { none },
        )
      }
    :update(_, _) | :update_received(_, _) =>
      result.deliveries.is_empty() and keeps_events(old @links, @links)
  }

  // No event is taken for a repeat unless it has come before, or its sender has given it up.
  claim every at, link in @links {
    every number: Int {
      if link.inbox.is_done_with(number) and not (old @links)[at].inbox.is_done_with(number) {
        at == source
          and message is :event(parcel)
          and (number == parcel.number or number < parcel.floor)
      }
    }
  }

  // Whatever the message, no outbox gains any event but the one that it carries.
  claim every at, link in @links {
    every number, publication in link.outbox.events {
      (old @links)[at].outbox.holds(number, publication)
        or (message is :event(parcel) and identical(parcel.publication, publication))
    }
  }

  claim if message is :event(parcel) {
    @links[source].inbox.is_done_with(parcel.number)
      and result.packets.last() == Packet { link: source, message: :event_received(parcel.number) }
  }

  match message {
    :update(session, update) => {
      if @links[source].endpoint.take_update(session, update) is some(changes) {
        return pass_on(edit @links, source, update.version, changes)
      }

      Reaction { packets: announce(edit @links, source, count_incomplete(@links)) }
    }
    :update_received(session, version) => {
      @links[source].endpoint.take_acknowledgment(session, version)
      Reaction { packets: announce(edit @links, source, count_incomplete(@links)) }
    }
    :event(parcel) => {
      is_new = @links[source].inbox.accept(parcel.number, parcel.floor)
      var reaction = if is_new { @route(parcel.publication, source) } else { Reaction {} }
      reaction.packets.push(Packet { link: source, message: :event_received(parcel.number) })
      reaction
    }
    :event_received(number) => {
      @links[source].outbox.remove(number)
      Reaction {}
    }
  }
}

pub fn Broker.retry(edit self, packet: Packet) -> Reaction {
  require packet.link < @links.size
  claim if (old @links)[packet.link].has_to_repeat(packet.message) {
    result.packets is [again]
      and again.link == packet.link
      and again.message.repeats(packet.message)
  } else {
    result.packets.is_empty()
  }

  claim result.deliveries.is_empty()
  claim sends_rightly(@links, result.packets)
  claim keeps_events(old @links, @links)
  claim keeps_step(old @links, @links)
  claim if speaks_truly(old @links, [packet]) { speaks_truly(@links, result.packets) }

  message = @links[packet.link].retry(packet.message) else return Reaction {}
  Reaction { packets: [Packet { link: packet.link, message }] }
}

pub fn Broker.is_settled(self) -> Bool {
  @links.all(
    link => link.endpoint.table.is_complete and link.endpoint.announcer.unacknowledged is none
  )
}

fn Broker.route(edit self, publication: Publication, source: Size?) -> Reaction {
  claim @delivers_rightly(result.deliveries) and identical(@consumers, old @consumers)
  claim sends_rightly(@links, result.packets)
  claim @has_routed(old @links, source, publication, result)
  claim every at, link in @links { identical(link.endpoint, (old @links)[at].endpoint) }
  claim keeps_step(old @links, @links) and speaks_truly(@links, result.packets)

  var reaction = Reaction {}
  for consumer, subscription in @consumers {
    if subscription.matches(publication.event) {
      reaction.deliveries.push(Delivery { consumer, publication })
    }
  }

  for at, edit link in @links {
    invariant every packet in reaction.packets { packet.link < at }
    invariant every other in at..@links.size { identical(@links[other], (old @links)[other]) }
    invariant every other in at..@links.size { events_on(other, reaction.packets) == 0 }
    invariant every other in 0..at {
      events_on(other, reaction.packets)
        == if source != other and (old @links)[other].endpoint.table.asks_for(publication.event) {
          1
        } else {
          0
        }
    }

    if at != source and link.forward(publication) is some(parcel) {
      reaction.packets.push(Packet { link: at, message: :event(parcel) })
    }
  }

  reaction
}

// The links hear only of the outcome, so no table is ever without what both versions ask for.
fn announce_replacement(edit links: [Link], before: [Condition], after: [Condition]) -> Reaction {
  replace_in_all(edit links, before, after)
  Reaction { packets: announce_all(edit links) }
}

// One consumer's alternatives were `before`, and are now `after`.
fn replace_in_all(edit links: [Link], before: [Condition], after: [Condition]) {
  claim every condition: Condition {
    tables_with(links, condition) == tables_with(old links, condition) and every at, link in links {
      link.demand(condition) + (if before.has(condition) { 1 } else { 0 })
        == (old links)[at].demand(condition) + if after.has(condition) { 1 } else { 0 }
    }
  }

  claim keeps_step(old links, links)

  (had, has) = (Set.of(before), Set.of(after))
  changes = Changes { installed: has.difference(had), withdrawn: had.difference(has) }
  for edit link in links { link.endpoint.follow(changes) }
}

// What one neighbor wants is wanted on this side of every other link.
fn pass_on(edit links: [Link], source: Size, version: Int, changes: Changes) -> Reaction {
  proved require source < links.size
    and links[source].endpoint.may_have_acknowledged(links[source].endpoint.session, version)
  proved require links[source].holds_back_only(changes.installed)
  proved require every at, link in links { at == source or link.holds_back_nothing() }
  claim every link in links { link.holds_back_nothing() }
  claim keeps_step(old links, links) and speaks_truly(links, result.packets)
  claim result.deliveries.is_empty() and sends_rightly(links, result.packets)
  claim keeps_events(old links, links) and catches_up(old links, links)
  claim every condition: Condition {
    tables_with(links, condition) == tables_with(old links, condition)
  }

  claim every at, link in links {
    every condition: Condition {
      link.demand(condition)
        == (old links)[at].demand(condition)
          + if at == source { 0 } else { changes.gain(condition) }
    }
  }

  for at, edit link in links {
    invariant every other, each in links {
      every condition: Condition {
        each.demand(condition)
          == (old links)[other].demand(condition)
            + if other >= at or other == source { 0 } else { changes.gain(condition) }
      }
    }

    if at != source { link.endpoint.follow(changes) }
  }

  var packets = announce_all(edit links)
  packets.push(Packet {
    link: source,
    message: :update_received(links[source].endpoint.session, version),
  })

  for parcel in links[source].release(changes.installed) {
    packets.push(Packet { link: source, message: :event(parcel) })
  }

  Reaction { packets, changes: (source, changes) }
}

fn count_incomplete(links: [Link]) -> Int {
  links.count(link => not link.endpoint.table.is_complete)
}

// A link may only withdraw entries after a crash once all the other tables are complete. The caller
// counts those that aren't, so that `announce_all` needn't go through every link for each link.
fn announce(edit links: [Link], at: Size, incomplete: Int) -> List<Packet> {
  proved require incomplete == links.count(link => not link.endpoint.table.is_complete)
  claim is_up_to_date(links, at)
  claim result.size <= 1 and every packet in result { packet.link == at }
  claim if waits_to_know_all(old links, at) { waits_to_know_all(links, at) }
  claim keeps_step(old links, links) and speaks_truly(links, result)

  others_incomplete = incomplete - if links[at].endpoint.table.is_complete { 0 } else { 1 }
  message = links[at].announce(knows_all: others_incomplete == 0) else return []
  [Packet { link: at, message }]
}

fn announce_all(edit links: [Link]) -> List<Packet> {
  claim updates_once(result)
  claim catches_up(old links, links)
  claim every at, link in links {
    identical(link.endpoint.table, (old links)[at].endpoint.table)
      and identical(
        link.endpoint.announcer.interest.wanted,
        (old links)[at].endpoint.announcer.interest.wanted,
      )
  }

  claim keeps_step(old links, links) and speaks_truly(links, result)

  claim every condition: Condition {
    tables_with(links, condition) == tables_with(old links, condition)
  }

  incomplete = count_incomplete(links)
  var packets = List<Packet>()
  for at in 0..links.size {
    invariant every link: Size {
      packets.count(packet => packet.link == link) <= if link < at { 1 } else { 0 }
    }

    packets.append(announce(edit links, at, incomplete))
  }

  packets
}
