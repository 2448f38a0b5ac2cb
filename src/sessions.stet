// One end of a link's subscriptions, in both directions. Versions start again after a crash at
// either end, so each update and acknowledgment says which session it belongs to.
import ./broadest { is_covered }
import ./conditions { Condition }
import ./forwarding { Announcer, Changes, Table, Update }

part in_step

// How often each end has restarted, as far as the sender knows.
pub data Session { sender_boot: Int, receiver_boot: Int }

pub type Endpoint {
  pub readonly session: Session,
  pub readonly announcer: Announcer,  // What's wanted on this side.
  pub readonly table: Table,          // What's wanted on the far side.
  pub readonly history: ProofOnly<History>,
}
  claim @session.sender_boot >= 0 and @session.receiver_boot >= 0
  claim is_as_announced(@announcer, @session, @history)
  claim every session: Session {
    if @history.latest.get(session) is some(last) {
      not @session.is_before(session) and last.is_sound(session)
    }
  }

// The table covers all that the far end wanted when it made its last update in this session.
pub spec fn Endpoint.covers_announced(self, far: Endpoint) -> Bool {
  far.history.latest.get(@session.mirrored()) is some(last)
    and every condition, _ in last.wanted { is_covered(condition, @table.entries) }
}

pub fn Endpoint.new() -> Endpoint {
  Endpoint {
    session: Session { sender_boot: 0, receiver_boot: 0 },
    announcer: Announcer.new(),
    table: Table.new(),
    history: proof_only(History { latest: SpecMap(), heard_before: -1 }),
  }
}

pub fn Endpoint.restarted(boot: Int, before: ProofOnly<Endpoint>) -> Endpoint {
  proved require boot == before.session.sender_boot + 1
  claim result.keeps_step(before)
  claim result.session.sender_boot == boot and not result.table.is_complete

  var announcer = Announcer.new()
  announcer.start_over()
  Endpoint {
    session: Session { sender_boot: boot, receiver_boot: 0 },
    announcer,
    table: Table.lost(),
    history: proof_only(
      History {
        latest: before.history.latest,
        heard_before: max(before.history.heard_before, before.session.receiver_boot),
      }
    ),
  }
}

// How many on this side ask for this very condition.
pub spec fn Endpoint.count(self, condition: Condition) -> Int {
  @announcer.interest.count(condition)
}

fn Endpoint.add(edit self, condition: Condition) {
  claim every other: Condition {
    @count(other) == (old self).count(other) + if other == condition { 1 } else { 0 }
  }

  claim @keeps_step(old self)

  @announcer.add(condition)
}

fn Endpoint.remove(edit self, conditions: Set<Condition>) {
  claim every other: Condition {
    @count(other) == (old self).count(other) - if conditions.has(other) { 1 } else { 0 }
  }

  claim @keeps_step(old self)

  @announcer.remove(conditions)
}

// Takes on what changed in another link's table, or in a consumer's subscription.
pub fn Endpoint.follow(edit self, changes: Changes) {
  claim every condition: Condition {
    @count(condition) == (old self).count(condition) + changes.gain(condition)
  }

  claim @keeps_step(old self)

  for condition in changes.installed {
    invariant every other: Condition {
      @count(other)
        == (old self).count(other)
          + if changes.installed.has(other) and not _rest.has(other) { 1 } else { 0 }
    }

    @add(condition)
  }

  @remove(changes.withdrawn)
}

pub fn Endpoint.announce(edit self, knows_all: Bool) -> Update? {
  claim @keeps_step(old self)
  claim if result is some(update) {
    @history.latest.get(@session) is some(last)
      and identical(last.update, update)
      and identical(last.wanted, @announcer.interest.wanted)
  }

  update = try @announcer.announce(knows_all)
  @history = proof_only(
    History {
      ..@history,
      latest: @history.latest.with_entry(@session, Announcement {
        update,
        wanted: @announcer.interest.wanted,
        told: @announcer.told,
        is_exact: @announcer.is_exact,
      }),
    }
  )
  update
}

// Returns what changed in the table, or none if the update is of another session.
pub fn Endpoint.take_update(edit self, theirs: Session, update: Update) -> Changes? {
  claim @stands_by(old self)
  claim if result is not none { @may_have_acknowledged(@session, update.version) }
  claim every far: Endpoint {
    if are_in_step(old self, far) and far.may_have_announced(theirs, update) {
      are_in_step(self, far)
    }
  }

  // Rule 2. Whenever the table changes, it's left covering all that was wanted, hidden or not.
  claim every far: Endpoint {
    if are_in_step(old self, far) and far.may_have_announced(theirs, update) {
      identical(@table.entries, old @table.entries) or @covers_announced(far)
    }
  }

  if @hear(theirs) { @table.apply(update) } else { none }
}

pub fn Endpoint.take_acknowledgment(edit self, theirs: Session, version: Int) {
  claim if theirs == @session.mirrored() and version == @announcer.version {
    @announcer.unacknowledged is none
  }

  claim @stands_by(old self)
  claim every far: Endpoint {
    if are_in_step(old self, far) and far.may_have_acknowledged(theirs, version) {
      are_in_step(self, far)
    }
  }

  if @hear(theirs) { @announcer.acknowledge(version) }
}

pub fn Endpoint.is_waiting_for(self, session: Session, version: Int) -> Bool {
  session == @session and @announcer.is_waiting_for(version)
}

// Notes whether the neighbor has restarted, and returns whether its message is of the present
// session. If it has yet to hear of a restart here, the first update of the session will tell it.
fn Endpoint.hear(edit self, theirs: Session) -> Bool {
  claim result == (theirs == @session.mirrored())
  claim @stands_by(old self)
  claim every far: Endpoint {
    if are_in_step(old self, far) and theirs.sender_boot <= far.session.sender_boot {
      are_in_step(self, far)
    }
  }

  if theirs.sender_boot > @session.receiver_boot {
    @session.receiver_boot = theirs.sender_boot
    @announcer.start_over()
    @table.start_over()
  }

  theirs.sender_boot == @session.receiver_boot and theirs.receiver_boot == @session.sender_boot
}
