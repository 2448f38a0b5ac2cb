// One broker's end of one link, and the messages that cross it.
import ./conditions { Condition, Publication }
import ./forwarding { Update }
import ./queues { Inbox, Outbox }
import ./sessions { Endpoint, Session, are_in_step }

pub data Parcel { number: Int, floor: Int, publication: Publication }

pub type Message =
  | update(Session, Update)
  | update_received(Session, version: Int)
  | event(Parcel)
  | event_received(number: Int)

// Whether the sender has to repeat it until it's acknowledged.
pub fn Message.needs_answer(self) -> Bool {
  match self {
    :update(_, _) | :event(_) => true
    :update_received(_, _) | :event_received(_) => false
  }
}

// An event's floor may have risen since it was first sent.
pub spec fn Message.repeats(self, first: Message) -> Bool {
  if first is :event(parcel) {
    self is :event(again) and again.number == parcel.number
  } else {
    identical(self, first)
  }
}

pub spec fn Message.may_be_from(self, sender: Endpoint) -> Bool {
  match self {
    :update(session, update) => sender.may_have_announced(session, update)
    :update_received(session, version) => sender.may_have_acknowledged(session, version)
    :event(_) | :event_received(_) => true
  }
}

// The endpoint is still in step with the far end, if that's who sent what it heard. And if its
// table has changed, it covers all that the far end wanted (rule 2).
pub spec fn goes_on(before: Endpoint, after: Endpoint, heard: Message?) -> Bool {
  after.stands_by(before) and every far: Endpoint {
    if are_in_step(before, far) and (if heard is some(message) { message.may_be_from(far) }) {
      are_in_step(after, far)
        and (identical(after.table.entries, before.table.entries) or after.covers_announced(far))
    }
  }
}

// What's left of a link after a crash. Only proofs remember what its endpoint was.
pub data Saved { outbox: Outbox, inbox: Inbox, endpoint: ProofOnly<Endpoint> }

pub data Link {
  endpoint: Endpoint = Endpoint.new(),
  outbox: Outbox = Outbox.new(),
  inbox: Inbox = Inbox.new(),
  held: List<Int> = [],  // The events in the outbox that wait for the table to ask for them.
}

// How many ask for this very condition: those on this side, and the neighbor.
pub spec fn Link.demand(self, condition: Condition) -> Int {
  @endpoint.count(condition) + if @endpoint.table.entries.has(condition) { 1 } else { 0 }
}

// A table that isn't complete may yet ask for anything.
pub spec fn Link.may_want(self, publication: Publication) -> Bool {
  @endpoint.table.asks_for(publication.event) or not @endpoint.table.is_complete
}

pub spec fn Link.is_asked_for(self, number: Int) -> Bool {
  @outbox.events.get(number) is some(waiting) and @endpoint.table.asks_for(waiting.event)
}

// The table asks for none of the held events.
pub spec fn Link.holds_back_nothing(self) -> Bool {
  every number in @held { number < @outbox.next and not @is_asked_for(number) }
}

// The same, except for those that meet one of these conditions.
pub spec fn Link.holds_back_only(self, installed: Set<Condition>) -> Bool {
  every number in @held {
    number < @outbox.next and (not @is_asked_for(number) or @outbox.meets_any(number, installed))
  }
}

// An update of this session that's still unanswered, or an event that still waits and is wanted.
pub spec fn Link.has_to_repeat(self, message: Message) -> Bool {
  match message {
    :update(session, update) => session == @endpoint.session
      and update.version == @endpoint.announcer.version
      and @endpoint.announcer.unacknowledged is not none
    :event(parcel) => @is_asked_for(parcel.number)
    :update_received(_, _) | :event_received(_) => false
  }
}

// The parcel has the event that waits under its number, and its floor passes over none that waits.
pub spec fn Link.may_send(self, parcel: Parcel) -> Bool {
  @endpoint.table.asks_for(parcel.publication.event)
    and @outbox.holds(parcel.number, parcel.publication)
    and parcel.floor <= @outbox.floor
}

// Each event that was waiting still is, under the same number, unless it's been acknowledged or a
// complete table doesn't ask for it. Only `added` has joined them, under a number of its own.
pub spec fn Link.keeps_events(
  self,
  before: Outbox,
  added: Publication?,
  acknowledged: Int?,
) -> Bool {
  @outbox.next == before.next + (if added is none { 0 } else { 1 })
    and (every number, publication in before.events {
      @outbox.events.has(number) or acknowledged == number or not @may_want(publication)
    })
    and (if added is some(publication) {
      @outbox.events.has(before.next) or not @may_want(publication)
    })
    and every number, publication in @outbox.events {
      before.holds(number, publication)
        or (number == before.next and identical(added, some(publication)))
    }
}

pub fn Link.saved(self) -> Saved {
  Saved { outbox: @outbox, inbox: @inbox, endpoint: proof_only(@endpoint) }
}

pub fn Link.restored(take saved: Saved, boot: Int) -> Link {
  proved require boot == saved.endpoint.session.sender_boot + 1
  claim every number, _ in result.outbox.events { result.held.has(number) }

  Link {
    endpoint: Endpoint.restarted(boot, saved.endpoint),
    held: saved.outbox.events.keys().sorted(),
    outbox: saved.outbox,
    inbox: saved.inbox,
  }
}

pub fn Link.announce(edit self, knows_all: Bool) -> Message? {
  update = try @endpoint.announce(knows_all)
  :update(@endpoint.session, update)
}

// Takes on an event for the far side, and returns it if it's to be sent.
pub fn Link.forward(edit self, publication: Publication) -> Parcel? {
  claim (result is not none) == @endpoint.table.asks_for(publication.event)
  claim if result is some(parcel) {
    identical(parcel.publication, publication) and @may_send(parcel)
  }

  claim @keeps_events(old @outbox, added: publication, acknowledged: none)
  claim if result is none and @outbox.events.has(old @outbox.next) { @held.has(old @outbox.next) }

  @offer(@outbox.add(publication))
}

// Every event leaves by way of this function. It asks the table again for each repeat, so an event
// stops crossing when its last consumer cancels.
fn Link.offer(edit self, number: Int) -> Parcel? {
  claim if result is some(parcel) { @may_send(parcel) and parcel.number == number }
  claim (result is not none) == (old self).is_asked_for(number)
  claim @keeps_events(old @outbox, added: none, acknowledged: none)
  claim @outbox.floor >= old @outbox.floor
  claim @held
    == if result is none and @outbox.events.has(number) { old @held + [number] } else { old @held }

  publication = copy (try @outbox.events.get(number))
  if @endpoint.table.asks_for(publication.event) {
    return Parcel { number, floor: @outbox.floor, publication }
  }

  if @endpoint.table.is_complete { @outbox.remove(number) } else { @held.push(number) }
  none
}

// Returns the held events that the table asks for, now that it has gained `installed`. They can
// wait through many updates, so until the table is complete they're only compared with what's new
// in it.
pub fn Link.release(edit self, installed: Set<Condition>) -> List<Parcel> {
  proved require @holds_back_only(installed)
  claim @holds_back_nothing()
  claim every parcel in result { @may_send(parcel) }
  claim @keeps_events(old @outbox, added: none, acknowledged: none)

  // None is left behind.
  claim every number in old @held {
    if @outbox.events.has(number) {
      if @is_asked_for(number) {
        any parcel in result { parcel.number == number }
      } else {
        @held.has(number)
      }
    }
  }

  var parcels = List<Parcel>()
  for number in replace(edit @held, []) {
    if not @endpoint.table.is_complete and not @outbox.meets_any(number, installed) {
      @held.push(number)
    } else if @offer(number) is some(parcel) {
      parcels.push(parcel)
    }
  }

  parcels
}

// Returns what to send in place of a message whose answer is overdue, if it still matters.
pub fn Link.retry(edit self, message: Message) -> Message? {
  claim (result is not none) == (old self).has_to_repeat(message)
  claim if result is some(:event(parcel)) { @may_send(parcel) }
  claim @keeps_events(old @outbox, added: none, acknowledged: none)

  match message {
    :update(session, update) => {
      if @endpoint.is_waiting_for(session, update.version) { message } else { none }
    }
    :event(parcel) => :event(try @offer(parcel.number))
    :update_received(_, _) | :event_received(_) => none
  }
}
