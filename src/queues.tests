import ./samples { published }

test "the floor stays at the oldest event that's still waiting" {
  var outbox = Outbox.new()
  for number in 0..3 { expect outbox.add(published(1)) == number }
  outbox.remove(1)
  expect outbox.floor == 0
  outbox.remove(0)
  expect outbox.floor == 2
  outbox.remove(2)
  outbox.remove(2)
  expect outbox.floor == 3 and outbox.add(published(1)) == 3
}

test "events are accepted in any order, but only once" {
  var inbox = Inbox.new()
  expect inbox.accept(2, floor: 0) and inbox.accept(0, floor: 0)
  expect not inbox.accept(2, floor: 0)
  expect inbox.accept(1, floor: 1)
  expect not inbox.accept(0, floor: 0)
}

test "an inbox forgets the numbers below its sender's floor" {
  var inbox = Inbox.new()
  for number in 0..100 { expect inbox.accept(number, floor: number) }
  expect inbox.seen == Set.of([99])
}
