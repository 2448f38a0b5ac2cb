// What's true of all the nodes together. Only proofs use this.
part of network

// A link is known at each end by the node and its number there. For a crashed broker, this is the
// endpoint that it had.
spec fn endpoint_at(nodes: [Node], node: Int, link: Int) -> Endpoint? {
  match (try nodes.get(node)).state {
    :up(broker) => (try broker.links.get(link)).endpoint
    :down(outage) => (try outage.disk.links.get(link)).endpoint
  }
}

spec fn peer_of(nodes: [Node], node: Int, link: Int) -> Peer? {
  (try nodes.get(node)).peers.get(link)
}

spec fn Node.link_count(self) -> Int {
  match @state {
    :up(broker) => broker.links.size
    :down(outage) => outage.disk.links.size
  }
}

// A link's two ends name each other. Every node but the root has one link to an earlier node, which
// is its first.
spec fn is_tree(nodes: [Node]) -> Bool {
  (every node in nodes { node.link_count() == node.peers.size }) and every node: Size, link: Size {
    if peer_of(nodes, node, link) is some(peer) {
      peer_of(nodes, peer.node, peer.link) == Peer { node, link }
        and peer.node != node
        and (peer.node < node) == (node > 0 and link == 0)
    }
  }
}

spec fn far_end(nodes: [Node], node: Int, link: Int) -> Endpoint? {
  peer = try peer_of(nodes, node, link)
  endpoint_at(nodes, peer.node, peer.link)
}

spec fn all_in_step(nodes: [Node]) -> Bool {
  every node: Size, link: Size {
    if endpoint_at(nodes, node, link) is some(near) and far_end(nodes, node, link) is some(far) {
      are_in_step(near, far)
    }
  }
}

// The network makes up no message, and takes none to the wrong link.
spec fn is_genuine(nodes: [Node], node: Int, task: Task) -> Bool {
  match task {
    :arrival(packet) =>
      far_end(nodes, node, packet.link) is some(far) and packet.message.may_be_from(far)
    :timer(_, packet) => is_from(nodes, node, packet)
  }
}

spec fn is_from(nodes: [Node], node: Int, packet: Packet) -> Bool {
  endpoint_at(nodes, node, packet.link) is some(near) and packet.message.may_be_from(near)
}

spec fn has_genuine_timers(nodes: [Node]) -> Bool {
  every node in nodes {
    if node.state is :down(outage) {
      every timer in outage.timers {
        timer.1 is :timer(_, _) and is_genuine(nodes, timer.0, timer.1)
      }
    }
  }
}

// Whenever a running broker's table changes, it's left covering all that the neighbor wanted when
// it made the update, hidden or not.
spec fn uncovers_nothing(before: [Node], nodes: [Node]) -> Bool {
  every node: Size, link: Size {
    if endpoint_at(before, node, link) is some(was) and before[node].state is :up(_) {
      endpoint_at(nodes, node, link) is some(near)
        and far_end(nodes, node, link) is some(far)
        and (identical(near.table.entries, was.table.entries) or near.covers_announced(far))
    }
  }
}

pub spec fn have_settled(nodes: [Node]) -> Bool {
  every node in nodes {
    node.state is :up(broker) and every link in broker.links {
      link.endpoint.table.is_complete and link.endpoint.announcer.unacknowledged is none
    }
  }
}

spec fn Node.consumers(self) -> Map<Text, Subscription> {
  match @state {
    :up(broker) => broker.consumers
    :down(outage) => outage.consumers
  }
}

spec fn Node.has_subscriber(self, condition: Condition) -> Bool {
  any _, theirs in @consumers() { theirs.alternatives.has(condition) }
}

// A walk that never turns back climbs toward the root and then descends, so this shrinks.
spec fn steps_left(nodes: [Node], node: Size, link: Size) -> Int {
  if node > 0 and link == 0 { nodes.size + node } else { max(nodes.size - node, 0) }
}

// Whether a consumer anywhere beyond the link has this very alternative. It looks at no table.
pub spec fn is_wanted_beyond(nodes: [Node], node: Size, link: Size, condition: Condition) -> Bool {
  decreases steps_left(nodes, node, link)

  if not is_tree(nodes) { return false }
  peer = peer_of(nodes, node, link) else return false
  nodes[peer.node].has_subscriber(condition) or any onward: Size {
    onward != peer.link and is_wanted_beyond(nodes, peer.node, onward, condition)
  }
}

// The table has only conditions that consumers beyond the link have, it covers all of those, and
// none of its entries covers another.
pub spec fn has_just_the_broadest(nodes: [Node], node: Size, link: Size) -> Bool {
  endpoint_at(nodes, node, link) is some(near)
    and (every entry in near.table.entries { is_wanted_beyond(nodes, node, link, entry) })
    and (every condition: Condition {
      if is_wanted_beyond(nodes, node, link, condition) {
        is_covered(condition, near.table.entries)
      }
    })
    and is_reduced(near.table.entries)
}

// Rule 4
pub proof fn settled_tables_are_right(network: Network, node: Size, link: Size) {
  require have_settled(network.nodes), peer_of(network.nodes, node, link) is not none
  decreases steps_left(network.nodes, node, link)
  claim has_just_the_broadest(network.nodes, node, link)

  nodes = network.nodes
  if peer_of(nodes, node, link) is some(peer)
      and nodes[node].state is :up(here)
      and nodes[peer.node].state is :up(there) {
    near = here.links[link].endpoint
    far = there.links[peer.link].endpoint
    prove are_in_step(near, far)
    prove near.is_quiet() by { here.is_quiet_once_settled(link) }
    prove far.is_quiet() by { there.is_quiet_once_settled(peer.link) }
    quiet_ends_agree(near, far)
    settles_to_the_broadest(near, far)
    prove every onward in 0..there.links.size {
      if onward != peer.link { has_just_the_broadest(nodes, peer.node, onward) }
    } by {
      settled_tables_are_right(network, peer.node, onward)
    }

    there.speaks_for_its_side(peer.link)
    prove every entry in near.table.entries { is_wanted_beyond(nodes, node, link, entry) }
    prove is_reduced(near.table.entries)
    prove every condition, _ in far.announcer.interest.wanted {
      is_covered(condition, near.table.entries)
    }

    prove every onward in 0..there.links.size {
      if onward != peer.link {
        every condition: Condition {
          if is_wanted_beyond(nodes, peer.node, onward, condition) {
            is_covered(condition, near.table.entries)
          }
        }
      }
    } by {
      covering_carries_over(there.links[onward].endpoint.table.entries, near.table.entries)
    }
  }
}

pub spec fn is_awaited_beyond(nodes: [Node], node: Size, link: Size, event: Event) -> Bool {
  any condition: Condition {
    is_wanted_beyond(nodes, node, link, condition) and condition.matches(event)
  }
}

// Rule 3, and its converse, which rule 5 needs.
pub proof fn settled_tables_route_rightly(network: Network, node: Size, link: Size, event: Event) {
  require have_settled(network.nodes), peer_of(network.nodes, node, link) is not none
  claim asks_for(network.nodes, node, link, event)
    == is_awaited_beyond(network.nodes, node, link, event)

  settled_tables_are_right(network, node, link)
}

spec fn asks_for(nodes: [Node], node: Size, link: Size, event: Event) -> Bool {
  endpoint_at(nodes, node, link) is some(near) and near.table.asks_for(event)
}

spec fn may_send(nodes: [Node], node: Size, packet: Packet) -> Bool {
  is_from(nodes, node, packet)
    and if packet.message is :event(parcel) {
      asks_for(nodes, node, packet.link, parcel.publication.event)
    }
}
