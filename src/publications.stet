// Follows each event from `publish` to the log. Only proofs use this.
part of network

// `published` has the event of each `publish` so far, in order, so an id is a position in it.
spec fn was_published(publication: Publication, published: [Frozen<Event>]) -> Bool {
  published.get(publication.id) is some(event) and identical(event, publication.event)
}

spec fn are_published(outbox: Outbox, published: [Frozen<Event>]) -> Bool {
  every _, publication in outbox.events { was_published(publication, published) }
}

spec fn Node.holds_only(self, published: [Frozen<Event>]) -> Bool {
  match @state {
    :up(broker) => every link in broker.links { are_published(link.outbox, published) }
    :down(outage) => (every saved in outage.disk.links { are_published(saved.outbox, published) })
      and every publication in outage.events { was_published(publication, published) }
  }
}

spec fn carries_only(packet: Packet, published: [Frozen<Event>]) -> Bool {
  if packet.message is :event(parcel) { was_published(parcel.publication, published) }
}

spec fn passes_on_only(reaction: Reaction, published: [Frozen<Event>]) -> Bool {
  (every delivery in reaction.deliveries { was_published(delivery.publication, published) })
    and every packet in reaction.packets { carries_only(packet, published) }
}

spec fn delivers_only(entries: [Entry], published: [Frozen<Event>]) -> Bool {
  every entry in entries {
    if entry.happening is :delivered(delivery) { was_published(delivery.publication, published) }
  }
}
