// What a broker has kept for a paused consumer.
import ./conditions { Publication }
import ./subscriptions { Subscription }

// The events are oldest first. `tally` saves going through them all each time they're counted.
pub type Backlog { pub readonly events: List<Publication> = [], tally: Tally? = none }
  claim if @tally is some(tally) {
    tally.seen <= @events.size
      and tally.matching == count_matching(@events[..tally.seen], tally.subscription)
  }

// How many of the first `seen` events meet the subscription.
data Tally { subscription: Subscription, seen: Size = 0, matching: Int = 0 }

pub spec fn count_matching(events: [Publication], subscription: Subscription) -> Int {
  events.count(publication => subscription.matches(publication.event))
}

pub fn Backlog.new() -> Backlog { Backlog {} }

pub fn Backlog.push(edit self, take publication: Publication) { @events.push(publication) }

// Returns how many of the events meet the subscription. Unless that has changed since the last
// call, only the events that have come since are looked at.
pub fn Backlog.count(edit self, subscription: Subscription) -> Int {
  claim result == count_matching(@events, subscription) and identical(@events, old @events)

  var tally = if @tally.take() is some(last) and last.subscription == subscription {
    last
  } else {
    Tally { subscription }
  }

  tally.matching += @events[tally.seen..].count(
    publication => subscription.matches(publication.event)
  )
  tally.seen = @events.size
  matching = tally.matching
  @tally = tally
  matching
}
