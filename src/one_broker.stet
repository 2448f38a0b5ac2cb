// What's true of one broker, and of each step that it takes. Only proofs use this.
part of broker

pub spec fn subscribers(consumers: Map<Text, Subscription>, condition: Condition) -> Int {
  consumers.entry_list().count(entry => entry.value.alternatives.has(condition))
}

pub spec fn tables_with(links: [Link], condition: Condition) -> Int {
  links.count(link => link.endpoint.table.entries.has(condition))
}

// A broker knows all that's wanted on its own side of a link once its other tables are complete.
spec fn knows_all(links: [Link], at: Int) -> Bool {
  every other, link in links { other == at or link.endpoint.table.is_complete }
}

spec fn is_up_to_date(links: [Link], at: Int) -> Bool {
  links.get(at) is some(link) and link.endpoint.announcer.has_said_all(knows_all(links, at))
}

spec fn waits_to_know_all(links: [Link], at: Int) -> Bool {
  links.get(at) is some(link) and (knows_all(links, at) or not link.endpoint.announcer.is_exact)
}

spec fn catches_up(before: [Link], links: [Link]) -> Bool {
  every at in 0..links.size {
    is_up_to_date(links, at) and if waits_to_know_all(before, at) { waits_to_know_all(links, at) }
  }
}

pub spec fn has_queues_of(links: [Link], disk: Disk) -> Bool {
  links.size == disk.links.size and every at, link in links {
    identical(link.outbox, disk.links[at].outbox) and identical(link.inbox, disk.links[at].inbox)
  }
}

// Every delivery is to a present consumer, and meets that consumer's conditions.
pub spec fn Broker.delivers_rightly(self, deliveries: [Delivery]) -> Bool {
  every delivery in deliveries {
    @consumers.get(delivery.consumer) is some(subscription)
      and subscription.matches(delivery.publication.event)
  }
}

// An event is only sent on a link whose table asks for it, and just as it waits in that outbox. One
// is only acknowledged on a link that's done with it, since its sender then lets it go.
pub spec fn sends_rightly(links: [Link], packets: [Packet]) -> Bool {
  every packet in packets {
    if packet.message is :event(parcel) {
      packet.link < links.size and links[packet.link].may_send(parcel)
    } else if packet.message is :event_received(number) {
      packet.link < links.size and links[packet.link].inbox.is_done_with(number)
    }
  }
}

// Each update and acknowledgment goes on the link whose endpoint made it.
pub spec fn speaks_truly(links: [Link], packets: [Packet]) -> Bool {
  every packet in packets {
    links.get(packet.link) is some(link) and packet.message.may_be_from(link.endpoint)
  }
}

// No table or session changes, and every endpoint stays in step with its neighbor.
pub spec fn keeps_step(before: [Link], links: [Link]) -> Bool {
  links.size == before.size and every at, link in links {
    link.endpoint.keeps_step(before[at].endpoint)
      and identical(link.endpoint.table, before[at].endpoint.table)
      and link.endpoint.session == before[at].endpoint.session
  }
}

// No link takes on an event, or gives one up that may be wanted.
pub spec fn keeps_events(before: [Link], links: [Link]) -> Bool {
  links.size == before.size and every at, link in links {
    link.keeps_events(before[at].outbox, added: none, acknowledged: none)
  }
}

// The same, but every link except the source takes on this event.
pub spec fn takes_on(
  before: [Link],
  links: [Link],
  source: Size?,
  publication: Publication,
) -> Bool {
  links.size == before.size and every at, link in links {
    link.keeps_events(
      before[at].outbox,
      added: if source == at { none } else { publication },
      acknowledged: none,
    )
  }
}

// Each consumer whose subscription matches gets the event once, and nobody gets anything else.
pub spec fn Broker.delivers_once(self, publication: Publication, deliveries: [Delivery]) -> Bool {
  (every delivery in deliveries { identical(delivery.publication, publication) })
    and every consumer: Text {
      is_owed =
        @consumers.get(consumer) is some(subscription) and subscription.matches(publication.event)
      deliveries.count(delivery => delivery.consumer == consumer) == if is_owed { 1 } else { 0 }
    }
}

pub spec fn events_on(link: Int, packets: [Packet]) -> Int {
  packets.count(packet => packet.link == link and packet.message is :event(_))
}

// The event goes once on each link that asks for it, but never back. No other event is sent.
pub spec fn forwards_once(
  links: [Link],
  source: Size?,
  publication: Publication,
  packets: [Packet],
) -> Bool {
  (every packet in packets {
    if packet.message is :event(parcel) { identical(parcel.publication, publication) }
  })
    and every at, link in links {
      is_owed = source != at and link.endpoint.table.asks_for(publication.event)
      events_on(at, packets) == if is_owed { 1 } else { 0 }
    }
}

// All that routing an event has to do. `before` has the links as they were.
pub spec fn Broker.has_routed(
  self,
  before: [Link],
  source: Size?,
  publication: Publication,
  reaction: Reaction,
) -> Bool {
  @delivers_once(publication, reaction.deliveries)
    and forwards_once(before, source, publication, reaction.packets)
    and takes_on(before, @links, source, publication)
}

// There are only updates, and no link has two.
spec fn updates_once(packets: [Packet]) -> Bool {
  (every packet in packets { packet.message is :update(_, _) })
    and every link: Size { packets.count(packet => packet.link == link) <= 1 }
}

// The consumer's subscription is now `subscription`, and no other has changed. All that the broker
// has done about it is to send at most one update on each link.
pub spec fn Broker.has_resubscribed(
  self,
  before: Broker,
  consumer: Str,
  subscription: Subscription?,
  reaction: Reaction,
) -> Bool {
  identical(@consumers.get(consumer), subscription)
    and (every other: Text {
      other == consumer or identical(@consumers.get(other), before.consumers.get(other))
    })
    and reaction.deliveries.is_empty()
    and updates_once(reaction.packets)
    and sends_rightly(@links, reaction.packets)
    and speaks_truly(@links, reaction.packets)
    and keeps_events(before.links, @links)
    and keeps_step(before.links, @links)
}

pub proof fn Broker.is_quiet_once_settled(self, at: Size) {
  require at < @links.size and @links[at].endpoint.announcer.unacknowledged is none
  require every link in @links { link.endpoint.table.is_complete }
  claim @links[at].endpoint.is_quiet()
}

// The claim about demand, without the counting.
pub proof fn Broker.speaks_for_its_side(self, at: Size) {
  require at < @links.size
  claim every condition: Condition {
    @links[at].endpoint.announcer.interest.wanted.has(condition)
      == ((any _, theirs in @consumers { theirs.alternatives.has(condition) })
        or any other, link in @links { other != at and link.endpoint.table.entries.has(condition) })
  }
}
