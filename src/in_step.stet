// What's true of a link's two endpoints together, whatever the link loses, repeats or reorders, and
// however often either end crashes. Only proofs use this.
part of sessions

// An update, what was wanted when it was made, and what the table should have once it's applied.
pub data Announcement {
  update: Update,
  wanted: Map<Condition, Int>,
  told: Set<Condition>,
  is_exact: Bool,
}

// What an endpoint has done in all its boots.
pub spec data History {
  latest: SpecMap<Session, Announcement>,  // The last update that it made in each session.
  heard_before: Int,  // The neighbor's last boot that an earlier boot here heard of, or else -1.
}

spec fn Session.is_first(self) -> Bool { @sender_boot == 0 and @receiver_boot == 0 }

spec fn Session.is_before(self, other: Session) -> Bool {
  @sender_boot < other.sender_boot
    or (@sender_boot == other.sender_boot and @receiver_boot < other.receiver_boot)
}

// The same session, as the other end names it.
pub spec fn Session.mirrored(self) -> Session {
  Session { sender_boot: @receiver_boot, receiver_boot: @sender_boot }
}

spec fn Announcement.allows(self, entry: Condition, is_in_table: Bool) -> Bool {
  if @told.has(entry) { is_in_table } else { not (is_in_table and @is_exact) }
}

// The first update after a crash is right whatever the table had.
spec fn Announcement.is_sound(self, session: Session) -> Bool {
  @update.version >= 1
    and (every condition, _ in @wanted { is_covered(condition, @told) })
    and if @update.version == 1 and not session.is_first() {
      @update.is_whole == @is_exact
        and every entry: Condition { @update.install.has(entry) == @told.has(entry) }
    }
}

// The announcer is as its last update in this session left it.
spec fn is_as_announced(announcer: Announcer, session: Session, history: History) -> Bool {
  if history.latest.get(session) is some(last) {
    announcer.version == last.update.version
      and identical(announcer.told, last.told)
      and announcer.is_exact == last.is_exact
      and if announcer.unacknowledged is some(update) { identical(update, last.update) }
  } else {
    announcer.version == 0
      and announcer.told.is_empty()
      and announcer.is_exact == session.is_first()
      and announcer.unacknowledged is none
  }
}

// These two are true of every message that the endpoint has ever sent, in any of its boots.
pub spec fn Endpoint.may_have_announced(self, session: Session, update: Update) -> Bool {
  @history.latest.get(session) is some(last)
    and (update.version < last.update.version or identical(update, last.update))
}

pub spec fn Endpoint.may_have_acknowledged(self, session: Session, version: Int) -> Bool {
  if session.sender_boot < @session.sender_boot {
    session.receiver_boot <= @history.heard_before
  } else {
    session.is_before(@session) or (session == @session and version <= @table.version)
  }
}

// In a session that the receiver is in, or has yet to hear of, its table has what the last update
// told it, or will have when that arrives. Until then, the sender goes on waiting.
spec fn is_followed(
  session: Session,
  last: Announcement,
  sender: Endpoint,
  receiver: Endpoint,
) -> Bool {
  table = receiver.table
  is_awaited = session != sender.session or sender.announcer.unacknowledged is not none
  if session.receiver_boot != receiver.session.sender_boot {
    session.receiver_boot < receiver.session.sender_boot
  } else if session.sender_boot != receiver.session.receiver_boot {
    session.sender_boot < receiver.session.receiver_boot
      or (last.update.version == 1 and is_awaited)
  } else if last.update.version == table.version {
    every entry: Condition { last.allows(entry, table.entries.has(entry)) }
  } else {
    last.update.version == table.version + 1
      and is_awaited
      and every entry: Condition { last.allows(entry, last.update.leaves(entry, table.entries)) }
  }
}

spec fn feeds(sender: Endpoint, receiver: Endpoint) -> Bool {
  sender.session.receiver_boot <= receiver.session.sender_boot
    and sender.history.heard_before <= receiver.session.sender_boot
    and (every session: Session {
      if sender.history.latest.get(session) is some(last) {
        is_followed(session, last, sender, receiver)
      }
    })
    and (sender.history.latest.has(receiver.session.mirrored())
      or (receiver.table.version == 0
        and (receiver.table.entries.is_empty() or not receiver.session.is_first())))
    and if is_misled(sender, receiver) { knew_before(receiver, sender) }
}

// The sender has had its answer from a boot that has since crashed.
spec fn is_misled(sender: Endpoint, receiver: Endpoint) -> Bool {
  sender.session.receiver_boot < receiver.session.sender_boot
    and sender.announcer.unacknowledged is none
    and (sender.announcer.version > 0 or sender.announcer.is_exact)
}

// An earlier boot of this end heard of the far end's present boot, so this end restarted later.
spec fn knew_before(near: Endpoint, far: Endpoint) -> Bool {
  near.history.heard_before >= far.session.sender_boot
}

pub spec fn are_in_step(a: Endpoint, b: Endpoint) -> Bool {
  opaque
  feeds(a, b) and feeds(b, a) and not (knew_before(a, b) and knew_before(b, a))
}

pub proof fn in_step_both_ways(a: Endpoint, b: Endpoint) {
  about are_in_step(a, b)
  claim are_in_step(a, b) == are_in_step(b, a)
}

pub proof fn start_in_step() { claim are_in_step(Endpoint.new(), Endpoint.new()) }

// All that the endpoint may have sent before, it still may have.
pub spec fn Endpoint.stands_by(self, before: Endpoint) -> Bool {
  (every session: Session, update: Update {
    if before.may_have_announced(session, update) { @may_have_announced(session, update) }
  })
    and every session: Session, version: Int {
      if before.may_have_acknowledged(session, version) { @may_have_acknowledged(session, version) }
    }
}

pub spec fn Endpoint.keeps_step(self, before: Endpoint) -> Bool {
  @stands_by(before) and every far: Endpoint {
    if are_in_step(before, far) { are_in_step(self, far) }
  }
}

pub spec fn Endpoint.is_quiet(self) -> Bool {
  @announcer.has_said_all(knows_all: true) and @announcer.unacknowledged is none
}

// Two ends can't both fall quiet while one has yet to hear of the other's restart.
pub proof fn quiet_ends_agree(near: Endpoint, far: Endpoint) {
  require are_in_step(near, far), near.is_quiet(), far.is_quiet()
  claim near.session == far.session.mirrored()
}

// Rule 4, for one link.
pub proof fn settles_to_the_broadest(near: Endpoint, far: Endpoint) {
  require are_in_step(near, far),
    far.is_quiet(),
    far.session.receiver_boot == near.session.sender_boot
  claim every entry: Condition {
    near.table.entries.has(entry) == far.announcer.interest.broadest.has(entry)
  }
}
