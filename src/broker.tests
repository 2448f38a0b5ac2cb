import ./forwarding { Update }
import ./links { Parcel }
import ./samples { for_prices, prices, published }
import ./sessions { Session }

const first_session = Session { sender_boot: 0, receiver_boot: 0 }

fn install(version: Int, condition: Condition) -> Message {
  :update(first_session, Update {
    version,
    is_whole: false,
    install: Set.of([condition]),
    withdraw: Set(),
  })
}

fn withdraw(version: Int, condition: Condition) -> Message {
  :update(first_session, Update {
    version,
    is_whole: false,
    install: Set(),
    withdraw: Set.of([condition]),
  })
}

fn Reaction.links_with_events(self) -> List<Size> {
  @packets.filter(packet => packet.message is :event(_)).map(packet => packet.link)
}

test "an event goes to the consumers whose conditions it meets, until they cancel" {
  var broker = Broker.new(0)
  _ = broker.subscribe("ann", for_prices(0, 2))
  _ = broker.subscribe("bo", for_prices(2, 4))
  expect broker.publish(published(2)).deliveries.map(delivery => delivery.consumer) == ["ann", "bo"]
  expect broker.publish(published(3)).deliveries.map(delivery => delivery.consumer) == ["bo"]
  _ = broker.cancel("bo")
  expect broker.publish(published(3)).deliveries.is_empty()
}

test "an event that meets several of a consumer's alternatives is delivered once" {
  var broker = Broker.new(0)
  _ = broker.subscribe("ann", Subscription.of([prices(0, 2), prices(2, 3)]))
  price = each(0..=4)
  expect broker.publish(published(price)).deliveries.size == if price <= 3 { 1 } else { 0 }
}

test "only the alternatives that nothing covers are passed on, in one update" {
  var broker = Broker.new(1)
  _ = broker.subscribe("ann", for_prices(0, 2))
  _ = broker.receive(0, :update_received(first_session, 1))
  expect broker.subscribe("bo", Subscription.of([prices(1, 1), prices(2, 3)])).packets
    == [Packet { link: 0, message: install(2, prices(2, 3)) }]
}

test "a change sends each link one update, with just the difference in its broadest conditions" {
  var broker = Broker.new(2)
  _ = broker.subscribe("ann", Subscription.of([prices(0, 1), prices(2, 5)]))
  _ = broker.subscribe("bo", for_prices(3, 3))
  for link in 0..2 { _ = broker.receive(link, :update_received(first_session, 1)) }

  expect broker.change("bo", for_prices(4, 4)).packets.is_empty()
  expect broker.change("ann", Subscription.of([prices(2, 5), prices(0, 1)])).packets.is_empty()

  message = Message.update(first_session, Update {
    version: 2,
    is_whole: false,
    install: Set.of([prices(4, 4), prices(7, 8)]),
    withdraw: Set.of([prices(2, 5)]),
  })

  expect broker.change("ann", Subscription.of([prices(0, 1), prices(7, 8)])).packets
    == [Packet { link: 0, message }, Packet { link: 1, message }]
}

test "a change that's undone while an update is unanswered is never sent" {
  var broker = Broker.new(1)
  _ = broker.subscribe("ann", for_prices(0, 1))
  expect broker.change("ann", for_prices(2, 3)).packets.is_empty()
  expect broker.change("ann", for_prices(0, 1)).packets.is_empty()
  expect broker.receive(0, :update_received(first_session, 1)).packets.is_empty()
}

test "a consumer who changes keeps its place in the order of deliveries" {
  var broker = Broker.new(0)
  for name in ["ann", "bo", "cy"] { _ = broker.subscribe(name, for_prices(0, 2)) }
  _ = broker.change("ann", for_prices(2, 4))
  expect broker.publish(published(2)).deliveries.map(delivery => delivery.consumer)
    == ["ann", "bo", "cy"]
}

test "a neighbor's subscription is passed to the others, and not back" {
  var broker = Broker.new(3)
  expect broker.receive(1, install(1, prices(0, 2))).packets == [
    Packet { link: 0, message: install(1, prices(0, 2)) },
    Packet { link: 2, message: install(1, prices(0, 2)) },
    Packet { link: 1, message: :update_received(first_session, 1) },
  ]
}

test "an event goes to the neighbors that asked for it, once, and never back" {
  var broker = Broker.new(3)
  _ = broker.receive(0, install(1, prices(0, 4)))
  _ = broker.receive(1, install(1, prices(0, 2)))
  expect broker.publish(published(1)).links_with_events() == [0, 1]
  expect broker.publish(published(3)).links_with_events() == [0]

  message = Message.event(Parcel { number: 0, floor: 0, publication: published(1) })
  expect broker.receive(0, message).links_with_events() == [1]
  expect broker.receive(0, message).packets == [Packet { link: 0, message: :event_received(0) }]
}

test "an event is repeated until it's acknowledged, or no longer wanted" {
  var broker = Broker.new(1)
  _ = broker.receive(0, install(1, prices(0, 4)))
  first = broker.publish(published(1)).packets[0]
  second = broker.publish(published(2)).packets[0]
  expect broker.retry(first).packets == [first]

  _ = broker.receive(0, :event_received(0))
  expect broker.retry(first).packets.is_empty()
  expect broker.retry(second).links_with_events() == [0]

  _ = broker.receive(0, withdraw(2, prices(0, 4)))
  expect broker.retry(second).packets.is_empty()
  expect broker.links[0].outbox.events.is_empty()
}

// What a neighbor says once it has heard of the first restart.
fn whole_table(conditions: [Condition]) -> Message {
  update = Update { version: 1, is_whole: true, install: Set.of(conditions), withdraw: Set() }
  :update(Session { sender_boot: 0, receiver_boot: 1 }, update)
}

test "a restarted broker holds events until it knows who wants them" {
  var before = Broker.new(1)
  _ = before.receive(0, install(1, prices(0, 4)))
  _ = before.publish(published(1))

  var broker = restart(before.disk(), Map()).0
  expect broker.publish(published(2)).packets.is_empty()
  expect broker.publish(published(3)).packets.is_empty()
  expect broker.receive(0, whole_table([prices(0, 2)])).links_with_events() == [0, 0]
  expect broker.links[0].outbox.events.keys().sorted() == [0, 1]
}

test "a restarted broker remembers the events it has seen" {
  var before = Broker.new(1)
  _ = before.subscribe("ann", for_prices(0, 4))
  message = Message.event(Parcel { number: 0, floor: 0, publication: published(1) })
  expect before.receive(0, message).deliveries.size == 1

  var broker = restart(before.disk(), before.consumers).0
  expect broker.receive(0, message).deliveries.is_empty()
}

type Step = arrival(number: Recent, lag: Recent) | crash
type Recent = Int where 0 <= it <= 9

// This looks at the broker's own deliveries, before a consumer can ignore a repeat. A sender that
// has raised its floor past a number has given that event up.
test "a broker routes each event once, in any order and across crashes" (steps: List<Step>) {
  var broker = Broker.new(1), arrived = Set<Int>(), highest_floor = 0
  _ = broker.subscribe("ann", for_prices(0, 4))
  for step in steps {
    match step {
      :arrival(number, lag) => {
        parcel = Parcel { number, floor: max(number - lag, 0), publication: published(1) }
        is_new = arrived.add(number) and number >= highest_floor
        highest_floor = max(highest_floor, parcel.floor)
        reaction = broker.receive(0, :event(parcel))
        expect reaction.deliveries.size == if is_new { 1 } else { 0 }
        expect reaction.packets == [Packet { link: 0, message: :event_received(number) }]
      }
      :crash => broker = restart(broker.disk(), broker.consumers).0
    }
  }
}

test "an update from before a crash, at either end, is ignored" {
  var broker = restart(Broker.new(1).disk(), Map()).0
  expect broker.receive(0, install(1, prices(0, 4))).changes is none

  _ = broker.receive(0, :update_received(Session { sender_boot: 1, receiver_boot: 1 }, 1))
  expect broker.receive(0, whole_table([prices(0, 4)])).changes is none
}

test "a restarted broker replaces a neighbor's table once it has heard from all the others" {
  var broker = restart(Broker.new(3).disk(), Map()).0
  _ = broker.receive(2, :update_received(Session { sender_boot: 0, receiver_boot: 1 }, 1))
  expect broker.receive(0, whole_table([])).packets.all(packet => packet.link != 2)
  expect broker.receive(1, whole_table([])).packets
    .any(packet => packet is Packet { link: 2, message: :update(_, Update { is_whole: true, .. }) })
}
