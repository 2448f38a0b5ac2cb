// The two ends of a link's events. The sender numbers each event and keeps it until it's
// acknowledged or no longer wanted. The receiver takes each number once. Both ends are on disk.
import ./conditions { Condition, Publication }

// `floor` tells the receiver that it will never need a lower number, so that it can forget those.
pub type Outbox {
  pub readonly events: Map<Int, Publication> = Map(),
  pub readonly floor: Int = 0,
  pub readonly next: Int = 0,
}
  claim @floor <= @next
  claim every number, _ in @events { @floor <= number < @next }

pub spec fn Outbox.holds(self, number: Int, publication: Publication) -> Bool {
  @events.get(number) is some(held) and identical(held, publication)
}

pub fn Outbox.new() -> Outbox { Outbox {} }

// Returns whether an event waits under this number, and meets one of the conditions.
pub fn Outbox.meets_any(self, number: Int, wanted: Set<Condition>) -> Bool {
  @events.get(number) is some(waiting) and wanted.any(condition => condition.matches(waiting.event))
}

// Returns the event's number, which no other event has had.
pub fn Outbox.add(edit self, take publication: Publication) -> Int {
  claim result == old @next and @next > result and @events.has(result)

  number = @next
  @next += 1
  @events[number] = publication
  number
}

pub fn Outbox.remove(edit self, number: Int) {
  claim every other: Int {
    @events.has(other) == (other != number and (old @events).has(other))
  }

  claim @next == old @next and @floor >= old @floor
  claim every other, publication in @events { (old self).holds(other, publication) }

  @events.swap_remove(number)
  while @floor < @next and not @events.has(@floor) { @floor += 1 }
}

pub type Inbox { floor: Int = 0, seen: Set<Int> = Set() }

pub fn Inbox.new() -> Inbox { Inbox {} }

pub spec fn Inbox.is_done_with(self, number: Int) -> Bool { number < @floor or @seen.has(number) }

// Returns whether the event with this number is new. `floor` is its sender's.
pub fn Inbox.accept(edit self, number: Int, floor: Int) -> Bool {
  claim result == not (old self).is_done_with(number)
  claim every other: Int {
    @is_done_with(other) == ((old self).is_done_with(other) or other == number or other < floor)
  }

  is_new = number >= @floor and @seen.add(number)
  while @floor < floor {
    @seen.swap_remove(@floor)
    @floor += 1
  }

  is_new
}
