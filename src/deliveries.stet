// Follows each event from `publish` to its consumers. Only proofs use this.
part of network

// `published` has the event of each `publish` so far, in order, so an id is a position in it.
spec fn was_published(publication: Publication, published: [Frozen<Event>]) -> Bool {
  published.get(publication.id) is some(event) and identical(event, publication.event)
}

spec fn are_published(outbox: Outbox, published: [Frozen<Event>]) -> Bool {
  every _, publication in outbox.events { was_published(publication, published) }
}

spec fn Node.holds_only(self, published: [Frozen<Event>]) -> Bool {
  match @state {
    :up(broker) => every link in broker.links { are_published(link.outbox, published) }
    :down(outage) => (every saved in outage.disk.links { are_published(saved.outbox, published) })
      and every publication in outage.events { was_published(publication, published) }
  }
}

spec fn carries_only(packet: Packet, published: [Frozen<Event>]) -> Bool {
  if packet.message is :event(parcel) { was_published(parcel.publication, published) }
}

spec fn passes_on_only(reaction: Reaction, published: [Frozen<Event>]) -> Bool {
  (every delivery in reaction.deliveries { was_published(delivery.publication, published) })
    and every packet in reaction.packets { carries_only(packet, published) }
}

spec fn delivers_only(entries: [Entry], published: [Frozen<Event>]) -> Bool {
  every entry in entries {
    if entry.happening is :delivered(delivery) { was_published(delivery.publication, published) }
  }
}

// The consumer's subscription at this node is now `subscription`, and no other has changed.
spec fn resubscribes(
  before: [Node],
  nodes: [Node],
  node: Size,
  consumer: Str,
  subscription: Subscription?,
) -> Bool {
  nodes.size == before.size and every at, each in nodes {
    every name: Text {
      identical(
        each.consumers().get(name),
        if at == node and name == consumer {
          subscription
        } else {
          before[at].consumers().get(name)
        },
      )
    }
  }
}

spec fn keeps_consumers(before: [Node], nodes: [Node]) -> Bool {
  nodes.size == before.size
    and every at, node in nodes { identical(node.consumers(), before[at].consumers()) }
}

// Each broker that was down still is, with the same disk, and the events published to it so far.
spec fn keeps_outages(before: [Node], nodes: [Node]) -> Bool {
  nodes.size == before.size and every at, node in nodes {
    if before[at].state is :down(was) {
      node.state is :down(outage)
        and identical(outage.disk, was.disk)
        and outage.events.size >= was.events.size
        and every place, publication in was.events { identical(outage.events[place], publication) }
    }
  }
}

spec fn is_asked_for(delivery: Delivery, nodes: [Node], node: Size) -> Bool {
  nodes.get(node) is some(home)
    and home.consumers().get(delivery.consumer) is some(subscription)
    and subscription.matches(delivery.publication.event)
}

spec fn times_received(entries: [Entry], consumer: Str, id: Size) -> Int {
  entries.count(
    entry => entry.happening is :delivered(delivery)
      and delivery.consumer == consumer
      and delivery.publication.id == id
  )
}

spec fn Network.backlog(self, consumer: Str) -> [Publication] { @mailboxes.backlog(consumer) }

// The consumer has received the event, now or before, or else it's paused and the event is waiting.
spec fn Network.has_reached(self, consumer: Str, publication: Publication) -> Bool {
  @mailboxes.receipts.has(consumer, publication.id)
    or (@mailboxes.paused.has(consumer)
      and any kept in @backlog(consumer) { identical(kept, publication) })
}

spec fn Network.has_served(self, node: Size, publication: Publication) -> Bool {
  every consumer, subscription in @nodes[node].consumers() {
    if subscription.matches(publication.event) { @has_reached(consumer, publication) }
  }
}

// A crashed broker's clients wait for it.
spec fn Network.has_taken(self, node: Size, publication: Publication) -> Bool {
  match @nodes[node].state {
    :up(_) => @has_served(node, publication)
    :down(outage) => outage.events.last() is some(last) and identical(last, publication)
  }
}

// The consumer is now paused or not, as `is_paused` says, and everyone else is as they were.
spec fn sets_pause(before: Set<Text>, paused: Set<Text>, consumer: Str, is_paused: Bool) -> Bool {
  every name: Text {
    paused.has(name) == if name == consumer { is_paused } else { before.has(name) }
  }
}

spec fn keeps_backlog(before: [Publication], backlog: [Publication]) -> Bool {
  backlog.size >= before.size
    and every place, publication in before { identical(backlog[place], publication) }
}

// No receipt is dropped.
spec fn keeps_receipts(before: Mailboxes, mailboxes: Mailboxes) -> Bool {
  every consumer: Text, id: Size {
    if before.receipts.has(consumer, id) { mailboxes.receipts.has(consumer, id) }
  }
}

// A consumer who stays paused receives nothing, and nothing that waits for it is lost or reordered.
spec fn keeps_pauses(before: Mailboxes, mailboxes: Mailboxes) -> Bool {
  every consumer: Text {
    if before.paused.has(consumer) and mailboxes.paused.has(consumer) {
      keeps_backlog(before.backlog(consumer), mailboxes.backlog(consumer)) and every id: Size {
        mailboxes.receipts.has(consumer, id) == before.receipts.has(consumer, id)
      }
    }
  }
}

// The backlog of a consumer who wasn't paused neither grows nor shrinks.
spec fn keeps_other_backlogs(before: Mailboxes, mailboxes: Mailboxes) -> Bool {
  every consumer: Text {
    before.paused.has(consumer) or identical(mailboxes.backlog(consumer), before.backlog(consumer))
  }
}

// The consumer has received each event of its old backlog that it still asks for, and none is left.
spec fn Network.has_caught_up(self, node: Size, consumer: Str, backlog: [Publication]) -> Bool {
  @backlog(consumer).is_empty() and every publication in backlog {
    if is_asked_for(Delivery { consumer, publication }, @nodes, node) {
      @mailboxes.receipts.has(consumer, publication.id)
    }
  }
}

// No time has passed, no broker has changed, nothing was sent or drawn, and every other consumer
// has the same receipts and backlog.
spec fn Network.affects_only(self, consumer: Str, before: Network) -> Bool {
  @now == before.now
    and identical(@nodes, before.nodes)
    and identical(@agenda, before.agenda)
    and @appointments_made == before.appointments_made
    and identical(@rng, before.rng)
    and (every other: Text {
      other == consumer
        or identical(@mailboxes.backlogs.get(other), before.mailboxes.backlogs.get(other))
    })
    and every other: Text, id: Size {
      other == consumer
        or @mailboxes.receipts.has(other, id) == before.mailboxes.receipts.has(other, id)
    }
}
