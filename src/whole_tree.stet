// What's true of all the nodes together. Only proofs use this.
part of network

// A link is known at each end by the node and its number there. For a crashed broker, this is the
// endpoint that it had.
spec fn endpoint_at(nodes: [Node], node: Int, link: Int) -> Endpoint? {
  match (try nodes.get(node)).state {
    :up(broker) => (try broker.links.get(link)).endpoint
    :down(outage) => (try outage.disk.links.get(link)).endpoint
  }
}

spec fn peer_of(nodes: [Node], node: Int, link: Int) -> Peer? {
  (try nodes.get(node)).peers.get(link)
}

spec fn Node.link_count(self) -> Int {
  match @state {
    :up(broker) => broker.links.size
    :down(outage) => outage.disk.links.size
  }
}

// A link's two ends name each other. Every node but the root has one link to an earlier node, which
// is its first.
spec fn is_tree(nodes: [Node]) -> Bool {
  (every node in nodes { node.link_count() == node.peers.size }) and every node: Size, link: Size {
    if peer_of(nodes, node, link) is some(peer) {
      peer_of(nodes, peer.node, peer.link) == Peer { node, link }
        and peer.node != node
        and (peer.node < node) == (node > 0 and link == 0)
    }
  }
}

spec fn far_end(nodes: [Node], node: Int, link: Int) -> Endpoint? {
  peer = try peer_of(nodes, node, link)
  endpoint_at(nodes, peer.node, peer.link)
}

spec fn all_in_step(nodes: [Node]) -> Bool {
  every node: Size, link: Size {
    if endpoint_at(nodes, node, link) is some(near) and far_end(nodes, node, link) is some(far) {
      are_in_step(near, far)
    }
  }
}

// The network makes up no message, and takes none to the wrong link.
spec fn is_genuine(nodes: [Node], node: Int, task: Task) -> Bool {
  match task {
    :arrival(packet) =>
      far_end(nodes, node, packet.link) is some(far) and packet.message.may_be_from(far)
    :timer(_, packet) => is_from(nodes, node, packet)
  }
}

spec fn is_from(nodes: [Node], node: Int, packet: Packet) -> Bool {
  endpoint_at(nodes, node, packet.link) is some(near) and packet.message.may_be_from(near)
}

spec fn has_genuine_timers(nodes: [Node]) -> Bool {
  every node in nodes {
    if node.state is :down(outage) {
      every timer in outage.timers { is_genuine(nodes, timer.0, timer.1) }
    }
  }
}

// Whenever a running broker's table changes, it's left covering all that the neighbor wanted when
// it made the update, hidden or not.
spec fn uncovers_nothing(before: [Node], nodes: [Node]) -> Bool {
  every node: Size, link: Size {
    if endpoint_at(before, node, link) is some(was) and before[node].state is :up(_) {
      endpoint_at(nodes, node, link) is some(near)
        and far_end(nodes, node, link) is some(far)
        and (identical(near.table.entries, was.table.entries) or near.covers_announced(far))
    }
  }
}
