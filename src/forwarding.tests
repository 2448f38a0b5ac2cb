import ./samples { prices }

fn Announcer.want_only(edit self, conditions: [Condition]) {
  @remove(Set.of(@interest.wanted.keys()))
  for condition in conditions { @add(condition) }
}

fn Announcer.tell(
  edit self,
  edit table: Table,
  conditions: [Condition],
  knows_all: Bool,
) -> Update {
  @want_only(conditions)
  update = @announce(knows_all) else panic("an update is due")
  _ = table.apply(update)
  @acknowledge(update.version)
  update
}

test "the update that withdraws a broad condition installs the ones it hid" {
  var announcer = Announcer.new(), table = Table.new()
  _ = announcer.tell(edit table, [prices(1, 2), prices(0, 9), prices(4, 5)], true)
  expect table.entries == Set.of([prices(0, 9)])

  update = announcer.tell(edit table, [prices(1, 2), prices(4, 5)], true)
  expect update.install == Set.of([prices(1, 2), prices(4, 5)])
  expect update.withdraw == Set.of([prices(0, 9)])
  expect table.entries == update.install
}

test "a covered condition isn't announced" {
  var announcer = Announcer.new(), table = Table.new()
  _ = announcer.tell(edit table, [prices(0, 9)], true)
  announcer.add(prices(1, 2))
  expect announcer.announce(true) is none
}

test "a late repeat of an old update changes nothing" {
  var announcer = Announcer.new(), table = Table.new()
  first = announcer.tell(edit table, [prices(0, 9)], true)
  _ = announcer.tell(edit table, [prices(1, 2)], true)
  expect table.apply(first) == Changes { installed: Set(), withdrawn: Set() }
  expect table.entries == Set.of([prices(1, 2)])
}

test "the next update waits until the last one is acknowledged" {
  var announcer = Announcer.new()
  announcer.add(prices(1, 2))
  expect announcer.announce(true) is not none
  announcer.remove(Set.of([prices(1, 2)]))
  announcer.acknowledge(0)
  expect announcer.announce(true) is none
  announcer.acknowledge(1)
  expect announcer.announce(true) is some(Update { version: 2, .. })
}

test "after a crash, nothing is withdrawn until all that's wanted is known" {
  var announcer = Announcer.new(), table = Table.new()
  _ = announcer.tell(edit table, [prices(1, 2), prices(4, 5)], true)
  announcer.start_over()
  table.start_over()

  _ = announcer.tell(edit table, [prices(7, 8)], false)
  expect table.entries == Set.of([prices(1, 2), prices(4, 5), prices(7, 8)])
  _ = announcer.tell(edit table, [prices(4, 5)], true)
  expect table.entries == Set.of([prices(4, 5)])
}

test "a lost table is complete again only after a whole update" {
  var announcer = Announcer.new(), table = Table.lost()
  announcer.start_over()
  _ = announcer.tell(edit table, [], false)
  expect not table.is_complete
  _ = announcer.tell(edit table, [], true)
  expect table.is_complete
}
