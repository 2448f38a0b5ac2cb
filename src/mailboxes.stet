// What becomes of an event once a broker has routed it to a consumer. It's accepted, unless it's a
// repeat. During a pause it's kept in a backlog, where it's counted, until that's taken after the
// resume or dropped by a cancel. The methods come in that order.
import ./backlogs { Backlog, count_matching }
import ./broker { Delivery }
import ./conditions { Publication }
import ./receipts { Receipts }
import ./subscriptions { Subscription }

// A backlog counts as being on its broker's disk, so a crash changes none of this. But no broker
// can see it, so a pause can't affect routing.
pub type Mailboxes {
  pub readonly receipts: Receipts = Receipts.new(),
  pub readonly paused: Set<Text> = Set(),
  pub readonly backlogs: Map<Text, Backlog> = Map(),
}

// One broker's consumers, by name.
pub type Subscriptions = Map<Text, Subscription>

pub spec fn Mailboxes.backlog(self, consumer: Str) -> [Publication] {
  if @backlogs.get(consumer) is some(backlog) { backlog.events } else { [] }
}

pub fn Mailboxes.new() -> Mailboxes { Mailboxes {} }

// Returns false for a repeat, which the consumer ignores. One who moves can meet an event again at
// another broker, which can't know that it's had it.
pub fn Mailboxes.accept(edit self, delivery: Delivery) -> Bool {
  proved require not @paused.has(delivery.consumer)  // Rule 9

  @receipts.accept(delivery.consumer, delivery.publication.id)
}

pub fn Mailboxes.pause(edit self, consumer: Str) {
  require not @paused.has(consumer)

  @paused.add(consumer)
}

// An event that waits gets no receipt, since it may yet be dropped. A repeat doesn't wait, since
// the consumer would have ignored it.
pub fn Mailboxes.keep(edit self, take delivery: Delivery) {
  proved require @paused.has(delivery.consumer)

  if @receipts.has(delivery.consumer, delivery.publication.id) { return }
  @backlogs.get_or_insert(delivery.consumer, Backlog.new()).push(delivery.publication)
}

// Leaves out the events that a change has since ruled out, as rule 1 requires.
pub fn Mailboxes.waiting_for(
  self,
  consumer: Str,
  subscriptions: Subscriptions,
) -> List<Publication> {
  backlog = @backlogs.get(consumer) else return []
  subscription = subscriptions.get(consumer) else panic("the consumer has subscribed")
  backlog.events.filter(publication => subscription.matches(publication.event))
}

// Returns how many events `waiting_for` would, for each of the broker's consumers who has a
// backlog.
pub fn Mailboxes.count_waiting(edit self, subscriptions: Subscriptions) -> Map<Text, Int> {
  claim every consumer, subscription in subscriptions {
    (result.get(consumer) else 0) == count_matching(@backlog(consumer), subscription)
  }

  claim every consumer, _ in result { subscriptions.has(consumer) }

  // Counting changes nothing but the backlogs' tallies.
  claim identical(self, Mailboxes { ..old self, backlogs: @backlogs })
  claim every consumer: Text { identical(@backlog(consumer), (old self).backlog(consumer)) }

  var counts = Map<Text, Int>()
  for consumer, subscription in subscriptions {
    if edit @backlogs.get(consumer) is some(backlog) {
      counts[consumer] = backlog.count(subscription)
    }
  }

  counts
}

// The backlog stays until it's taken, which has to wait if the consumer's broker is down.
pub fn Mailboxes.resume(edit self, consumer: Str) {
  require @paused.has(consumer)

  @paused.swap_remove(consumer)
}

// Returns the broker's consumers who have resumed and still have a backlog, in its own order.
pub fn Mailboxes.resumed(self, subscriptions: Subscriptions) -> List<Text> {
  subscriptions.filter((name, _) => @backlogs.has(name) and not @paused.has(name)).keys()
}

// Empties the backlog, and returns the events that are still to be delivered, oldest first.
pub fn Mailboxes.take_backlog(
  edit self,
  consumer: Str,
  subscriptions: Subscriptions,
) -> List<Publication> {
  waiting = @waiting_for(consumer, subscriptions)
  @backlogs.swap_remove(consumer)
  waiting
}

// It ends a pause and drops what was waiting, but the receipts stay.
pub fn Mailboxes.cancel(edit self, consumer: Str) {
  @paused.swap_remove(consumer)
  @backlogs.swap_remove(consumer)
}
