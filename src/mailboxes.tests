import ./samples { Price, for_prices, priced }

// Each price is an event of its own.
fn to(consumer: Str, price: Price) -> Delivery {
  Delivery { consumer, publication: Publication { id: price, event: priced(price) } }
}

test "an event is received, dropped as a repeat, or kept until it's taken after a pause" {
  subscriptions = Map.of_pairs([(Text("ann"), for_prices(0, 2)), (Text("bo"), for_prices(0, 2))])
  var mailboxes = Mailboxes.new()
  expect mailboxes.accept(to("ann", 0)) and not mailboxes.accept(to("ann", 0))

  mailboxes.pause("ann")
  for price in 0..=3 { mailboxes.keep(to("ann", price)) }
  expect mailboxes.accept(to("bo", 1))
  expect mailboxes.count_waiting(subscriptions) == Map.of_pairs([(Text("ann"), 2)])
  expect mailboxes.resumed(subscriptions).is_empty()

  mailboxes.resume("ann")
  expect mailboxes.resumed(subscriptions) == ["ann"]
  expect mailboxes.take_backlog("ann", subscriptions).map(kept => kept.event.name) == ["e1", "e2"]
  expect mailboxes.resumed(subscriptions).is_empty() and mailboxes.accept(to("ann", 1))
}
