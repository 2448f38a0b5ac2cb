// Hands what the brokers deliver to the consumers' mailboxes, and logs what's received. Most of
// this is claims, which say that the rest of the network is left alone.
part of network

fn Network.deliver(edit self, node: Size, take delivery: Delivery) {
  proved require is_asked_for(delivery, @nodes, node)
  proved require was_published(delivery.publication, @published)
  claim @affects_only(delivery.consumer, old self)  // Rule 10

  // Only a paused consumer's event waits, behind the earlier ones.
  claim identical(
    @backlog(delivery.consumer),
    if @mailboxes.paused.has(delivery.consumer)
        and not (old @mailboxes.receipts).has(delivery.consumer, delivery.publication.id) {
      (old self).backlog(delivery.consumer) + [delivery.publication]
    } else {
      (old self).backlog(delivery.consumer)
    },
  )

  if @mailboxes.paused.has(delivery.consumer) {
    @mailboxes.keep(delivery)
  } else {
    @deliver_unless_repeat(node, delivery)
  }
}

// This is the only way for a delivery to get into the log.
fn Network.deliver_unless_repeat(edit self, node: Size, take delivery: Delivery) {
  proved require is_asked_for(delivery, @nodes, node)          // Rule 1
  proved require not @mailboxes.paused.has(delivery.consumer)  // Rule 9
  proved require was_published(delivery.publication, @published)
  claim identical(
    @log,
    if times_received(old @taken + old @log, delivery.consumer, delivery.publication.id) > 0 {
      old @log
    } else {
      old @log + [Entry { time: @now, node, happening: :delivered(delivery) }]
    },
  )

  if @mailboxes.accept(delivery) {
    @log.push(Entry { time: @now, node, happening: :delivered(delivery) })
  }
}

pub fn Network.pause(edit self, consumer: Str) {
  claim sets_pause(old @mailboxes.paused, @mailboxes.paused, consumer, true)

  // Rule 10
  claim identical(self, Network { ..old self, mailboxes: @mailboxes })
  claim identical(@mailboxes.receipts, old @mailboxes.receipts)
    and identical(@mailboxes.backlogs, old @mailboxes.backlogs)

  @mailboxes.pause(consumer)
}

pub fn Network.count_waiting(edit self, node: Size) -> Map<Text, Int> {
  claim every consumer, subscription in @nodes[node].consumers() {
    (result.get(consumer) else 0) == count_matching(@backlog(consumer), subscription)
  }

  claim every consumer, _ in result { @nodes[node].consumers().has(consumer) }

  // Counting changes nothing but the backlogs' tallies.
  claim identical(self, Network { ..old self, mailboxes: @mailboxes })
  claim identical(@mailboxes.receipts, old @mailboxes.receipts)
  claim every consumer: Text { identical(@backlog(consumer), (old self).backlog(consumer)) }

  @mailboxes.count_waiting(@nodes[node].subscriptions())
}

// Any number of events may be waiting, so `report` is given the log after each one. If it fails,
// the rest are lost, and the run can't go on.
pub fn Network.resume<E>(edit self, node: Size, consumer: Str, report: fn([Entry]) fails E) {
  claim sets_pause(old @mailboxes.paused, @mailboxes.paused, consumer, false)
  claim @affects_only(consumer, old self)  // Rule 10
  claim if @nodes[node].state is :up(_) {
    if succeeds { @has_caught_up(node, consumer, (old self).backlog(consumer)) }
  } else {
    identical(@mailboxes.backlogs, old @mailboxes.backlogs)
  }

  @mailboxes.resume(consumer)

  // A broker that's down delivers the backlog when it restarts.
  if @nodes[node].state is :up(_) { @deliver_backlog(node, consumer, report) }
}

fn Network.deliver_backlog<E>(edit self, node: Size, consumer: Str, report: fn([Entry]) fails E) {
  proved require not @mailboxes.paused.has(consumer)
  claim @affects_only(consumer, old self)
  claim if succeeds { @has_caught_up(node, consumer, (old self).backlog(consumer)) }

  waiting = @mailboxes.take_backlog(consumer, @nodes[node].subscriptions())
  for publication in waiting {
    @deliver_unless_repeat(node, Delivery { consumer, publication })
    report(@take_log())
  }
}

fn Network.deliver_backlogs<E>(
  edit self,
  node: Size,
  consumers: [Text],
  report: fn([Entry]) fails E,
) {
  proved require every consumer in consumers { not @mailboxes.paused.has(consumer) }
  claim identical(@nodes, old @nodes)
  claim every name: Text {
    consumers.has(name)
      or identical(@mailboxes.backlogs.get(name), (old @mailboxes.backlogs).get(name))
  }

  claim if succeeds {
    every consumer in consumers { @has_caught_up(node, consumer, (old self).backlog(consumer)) }
  }

  for at, consumer in consumers {
    invariant every name: Text {
      if consumers[..at].has(name) {
        @has_caught_up(node, name, (old self).backlog(name))
      } else {
        identical(@mailboxes.backlogs.get(name), (old @mailboxes.backlogs).get(name))
      }
    }

    @deliver_backlog(node, consumer, report)
  }
}
