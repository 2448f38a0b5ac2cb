import ./samples { prices }

fn interest_in(conditions: [Condition]) -> Interest {
  var interest = Interest.new()
  for condition in conditions { interest.add(condition) }
  interest
}

fn Announcer.tell(
  edit self,
  edit table: Table,
  conditions: [Condition],
  is_complete: Bool,
) -> Update {
  update = @announce(interest_in(conditions), is_complete) else panic("an update is due")
  _ = table.apply(update)
  @acknowledge(update.version)
  update
}

test "the update that withdraws a broad condition installs the ones it hid" {
  var announcer = Announcer.new(), table = Table.new()
  _ = announcer.tell(edit table, [prices(1, 2), prices(0, 9), prices(4, 5)], true)
  expect table.entries == Set.of([prices(0, 9)])

  update = announcer.tell(edit table, [prices(1, 2), prices(4, 5)], true)
  expect update.install == Set.of([prices(1, 2), prices(4, 5)])
  expect update.withdraw == Set.of([prices(0, 9)])
  expect table.entries == update.install
}

test "a covered condition isn't announced" {
  var announcer = Announcer.new(), table = Table.new()
  _ = announcer.tell(edit table, [prices(0, 9)], true)
  expect announcer.announce(interest_in([prices(0, 9), prices(1, 2)]), true) is none
}

test "a late repeat of an old update changes nothing" {
  var announcer = Announcer.new(), table = Table.new()
  first = announcer.tell(edit table, [prices(0, 9)], true)
  _ = announcer.tell(edit table, [prices(1, 2)], true)
  expect table.apply(first) == Changes { installed: Set(), withdrawn: Set() }
  expect table.entries == Set.of([prices(1, 2)])
}

test "the next update waits until the last one is acknowledged" {
  var announcer = Announcer.new()
  expect announcer.announce(interest_in([prices(1, 2)]), true) is not none
  announcer.acknowledge(0)
  expect announcer.announce(interest_in([]), true) is none
  announcer.acknowledge(1)
  expect announcer.announce(interest_in([]), true) is some(Update { version: 2, .. })
}

test "after a crash, nothing is withdrawn until all that's wanted is known" {
  var announcer = Announcer.new(), table = Table.new()
  _ = announcer.tell(edit table, [prices(1, 2), prices(4, 5)], true)
  announcer = Announcer.after_crash()
  table.start_over()

  _ = announcer.tell(edit table, [prices(7, 8)], false)
  expect table.entries == Set.of([prices(1, 2), prices(4, 5), prices(7, 8)])
  _ = announcer.tell(edit table, [prices(4, 5)], true)
  expect table.entries == Set.of([prices(4, 5)])
}

test "a lost table is complete again only after a whole update" {
  var announcer = Announcer.after_crash(), table = Table.lost()
  _ = announcer.tell(edit table, [], false)
  expect not table.is_complete
  _ = announcer.tell(edit table, [], true)
  expect table.is_complete
}
