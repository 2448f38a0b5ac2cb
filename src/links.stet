// One broker's end of one link, and the messages that cross it.
import ./conditions { Event }
import ./forwarding { Announcer, Table, Update }
import ./interest { Interest }
import ./queues { Inbox, Outbox }

pub data Parcel { number: Int, floor: Int, event: Frozen<Event> }

pub type Message =
  | update(Update)
  | update_received(version: Int)
  | event(Parcel)
  | event_received(number: Int)

// Whether the sender has to repeat it until it's acknowledged.
pub fn Message.needs_answer(self) -> Bool {
  match self {
    :update(_) | :event(_) => true
    :update_received(_) | :event_received(_) => false
  }
}

pub data Link {
  interest: Interest = Interest.new(),  // What's wanted on this side.
  announcer: Announcer = Announcer.new(),
  table: Table = Table.new(),  // What's wanted on the far side.
  outbox: Outbox = Outbox.new(),
  inbox: Inbox = Inbox.new(),
}

pub fn Link.announce(edit self, is_complete: Bool) -> Message? {
  :update(try @announcer.announce(@interest, is_complete))
}

// Takes on an event for the far side, and returns it if it's to be sent.
pub fn Link.forward(edit self, event: Frozen<Event>) -> Parcel? {
  claim (result is not none) == @table.asks_for(event)
  claim if result is some(parcel) { identical(parcel.event, event) }

  @offer(@outbox.add(event))
}

// Every event leaves by way of this function. It asks the table again for each repeat, so an event
// stops crossing when its last consumer cancels.
fn Link.offer(edit self, number: Int) -> Parcel? {
  event = copy (try @outbox.events.get(number))
  if @table.asks_for(event) { return Parcel { number, floor: @outbox.floor, event } }
  @outbox.remove(number)
  none
}

// Returns what to send in place of a message whose answer is overdue, if it still matters.
pub fn Link.retry(edit self, message: Message) -> Message? {
  claim if result is some(:event(parcel)) { @table.asks_for(parcel.event) }

  match message {
    :update(update) => if @announcer.is_waiting_for(update.version) { message } else { none }
    :event(parcel) => :event(try @offer(parcel.number))
    :update_received(_) | :event_received(_) => none
  }
}
