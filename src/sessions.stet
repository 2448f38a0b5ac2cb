// One end of a link's subscriptions, in both directions. Versions start again after a crash at
// either end, so each update and acknowledgment says which session it belongs to.
import ./conditions { Condition }
import ./forwarding { Announcer, Changes, Table, Update }

// How often each end has restarted, as far as the sender knows.
pub data Session { sender_boot: Int, receiver_boot: Int }

pub type Endpoint {
  pub readonly session: Session,
  pub readonly announcer: Announcer,  // What's wanted on this side.
  pub readonly table: Table,          // What's wanted on the far side.
}

pub fn Endpoint.new() -> Endpoint {
  Endpoint {
    session: Session { sender_boot: 0, receiver_boot: 0 },
    announcer: Announcer.new(),
    table: Table.new(),
  }
}

pub fn Endpoint.restarted(boot: Int) -> Endpoint {
  var announcer = Announcer.new()
  announcer.start_over()
  Endpoint {
    session: Session { sender_boot: boot, receiver_boot: 0 },
    announcer,
    table: Table.lost(),
  }
}

// How many on this side ask for this very condition.
pub spec fn Endpoint.count(self, condition: Condition) -> Int {
  @announcer.interest.count(condition)
}

pub fn Endpoint.add(edit self, condition: Condition) {
  claim every other: Condition {
    @count(other) == (old self).count(other) + if other == condition { 1 } else { 0 }
  }

  @announcer.add(condition)
}

pub fn Endpoint.remove(edit self, condition: Condition) {
  require @announcer.interest.wanted.has(condition)
  claim every other: Condition {
    @count(other) == (old self).count(other) - if other == condition { 1 } else { 0 }
  }

  @announcer.remove(condition)
}

// Takes on what changed in another link's table.
pub fn Endpoint.follow(edit self, changes: Changes) {
  claim every condition: Condition {
    @count(condition) == (old self).count(condition) + changes.gain(condition)
  }

  for condition in changes.installed {
    invariant every other: Condition {
      @count(other)
        == (old self).count(other)
          + if changes.installed.has(other) and not _rest.has(other) { 1 } else { 0 }
    }

    @add(condition)
  }

  for condition in changes.withdrawn {
    invariant every other: Condition {
      @count(other)
        == (old self).count(other) + changes.gain(other) + if _rest.has(other) { 1 } else { 0 }
    }

    @remove(condition)
  }
}

pub fn Endpoint.announce(edit self, knows_all: Bool) -> Update? { @announcer.announce(knows_all) }

// Returns what changed in the table, or none if the update is of another session.
pub fn Endpoint.take_update(edit self, theirs: Session, update: Update) -> Changes? {
  if @hear(theirs) { @table.apply(update) } else { none }
}

pub fn Endpoint.take_acknowledgment(edit self, theirs: Session, version: Int) {
  if @hear(theirs) { @announcer.acknowledge(version) }
}

pub fn Endpoint.is_waiting_for(self, session: Session, version: Int) -> Bool {
  session == @session and @announcer.is_waiting_for(version)
}

// Notes whether the neighbor has restarted, and returns whether its message is of the present
// session. If it has yet to hear of a restart here, the first update of the session will tell it.
fn Endpoint.hear(edit self, theirs: Session) -> Bool {
  if theirs.sender_boot > @session.receiver_boot {
    @session.receiver_boot = theirs.sender_boot
    @announcer.start_over()
    @table.start_over()
  }

  theirs.sender_boot == @session.receiver_boot and theirs.receiver_boot == @session.sender_boot
}
