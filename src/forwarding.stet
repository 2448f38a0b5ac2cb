// The two ends of a link's subscriptions. An Announcer says what its side of the tree wants, and
// the neighbor keeps that in a Table. Only one update is on its way at a time, and it's repeated
// until it's acknowledged, so the table goes through the announcer's versions in order.
import ./conditions { Condition, Event, discard }
import ./interest { Interest }

// A withdrawal travels in the same update as the conditions that it brings to light, so no loss or
// delay can part them. An update that `is_whole` withdraws all that it doesn't install.
pub data Update { version: Int, is_whole: Bool, install: Set<Condition>, withdraw: Set<Condition> }

// Whether a table has the condition once this update is applied to it.
pub spec fn Update.leaves(self, condition: Condition, before: Set<Condition>) -> Bool {
  @install.has(condition)
    or (before.has(condition) and not @is_whole and not @withdraw.has(condition))
}

// What a neighbor has asked for. After a crash it isn't complete until a whole update arrives.
pub type Table {
  pub readonly entries: Set<Condition>,
  pub readonly is_complete: Bool,
  pub readonly version: Int,
}

pub data Changes { installed: Set<Condition>, withdrawn: Set<Condition> }

pub spec fn Changes.gain(self, condition: Condition) -> Int {
  (if @installed.has(condition) { 1 } else { 0 }) - if @withdrawn.has(condition) { 1 } else { 0 }
}

// When the tree first starts, nobody wants anything.
pub fn Table.new() -> Table { Table { entries: Set(), is_complete: true, version: 0 } }

pub fn Table.lost() -> Table { Table { entries: Set(), is_complete: false, version: 0 } }

// The announcer has restarted. Its entries stay in force until it knows enough to replace them.
pub fn Table.start_over(edit self) { @version = 0 }

pub fn Table.asks_for(self, event: Event) -> Bool {
  claim result == any entry in @entries { entry.matches(event) }

  @entries.any(entry => entry.matches(event))
}

// Applies an update, unless it's a repeat, and returns what changed.
pub fn Table.apply(edit self, update: Update) -> Changes {
  claim if update.version <= old @version { identical(self, old self) }
  claim if update.version > old @version {
    @version == update.version
      and @is_complete == (old @is_complete or update.is_whole)
      and every entry: Condition { @entries.has(entry) == update.leaves(entry, old @entries) }
  }

  claim every entry: Condition {
    result.installed.has(entry) == (@entries.has(entry) and not (old @entries).has(entry))
      and result.withdrawn.has(entry) == ((old @entries).has(entry) and not @entries.has(entry))
  }

  if update.version <= @version { return Changes { installed: Set(), withdrawn: Set() } }
  installed = update.install.difference(@entries)
  withdrawn = if update.is_whole {
    @entries.difference(update.install)
  } else {
    update.withdraw.filter(entry => @entries.has(entry) and not update.install.has(entry))
  }

  @entries.add_all(installed)
  discard(edit @entries, withdrawn)
  @version = update.version
  if update.is_whole { @is_complete = true }
  Changes { installed, withdrawn }
}

// `told` is what the table has once it's at `version`. After a crash at either end, the table may
// have more than that until a whole update is sent, and `is_exact` is false.
pub type Announcer {
  pub readonly interest: Interest = Interest.new(),
  pub readonly told: Set<Condition> = Set(),
  pub readonly is_exact: Bool = true,
  pub readonly version: Int = 0,
  pub readonly unacknowledged: Update? = none,
}
  claim @version >= 0

  // So an ordinary update only has to look at what was touched.
  claim if @is_exact {
    every entry: Condition {
      @interest.broadest.touched.has(entry) or @told.has(entry) == @interest.broadest.has(entry)
    }
  }

  // And after a crash, only the first update and the whole one have to look at more.
  claim if not @is_exact {
    if @version == 0 {
      @told.is_empty()
    } else {
      every entry in @interest.broadest.conditions {
        @interest.broadest.touched.has(entry) or @told.has(entry)
      }
    }
  }

// Nothing is due, unless it has to wait for an acknowledgment.
pub spec fn Announcer.has_said_all(self, knows_all: Bool) -> Bool {
  @unacknowledged is not none
    or ((@is_exact or (not knows_all and @version != 0)) and every entry: Condition {
      if @interest.broadest.has(entry) {
        @told.has(entry)
      } else {
        not (@told.has(entry) and @is_exact)
      }
    })
}

pub fn Announcer.new() -> Announcer { Announcer {} }

// After a crash at either end, nobody knows what the table has.
pub fn Announcer.start_over(edit self) {
  @is_exact = false
  @told = Set()
  @version = 0
  @unacknowledged = none
}

pub fn Announcer.add(edit self, condition: Condition) { @interest.add(condition) }

pub fn Announcer.remove(edit self, conditions: Set<Condition>) { @interest.remove(conditions) }

// Returns the next update to send, if one is due. After a crash, `knows_all` says whether the
// interest has all that this side wants. Until it does, nothing is withdrawn, since an entry may be
// someone else's.
pub fn Announcer.announce(edit self, knows_all: Bool) -> Update? {
  // Only the broadest conditions are ever sent.
  claim if result is some(update) { @interest.broadest.conditions.has_all(update.install) }

  // The neighbor has been told all of them, unless this has to wait for an acknowledgment.
  claim if old @unacknowledged is none {
    every entry: Condition {
      @told.has(entry)
        == (@interest.broadest.has(entry) or (not @is_exact and (old @told).has(entry)))
    }
  }

  // Except after a crash, an update has just the difference, and there's none without one.
  claim if old @is_exact and old @unacknowledged is none {
    every entry: Condition {
      (result is some(update) and update.install.has(entry))
          == (@interest.broadest.has(entry) and not (old @told).has(entry))
        and (result is some(update) and update.withdraw.has(entry))
          == ((old @told).has(entry) and not @interest.broadest.has(entry))
    }
  }

  claim if old @is_exact and result is some(update) {
    not (update.install.is_empty() and update.withdraw.is_empty())
  }

  // Until all is known after a crash, nothing is withdrawn.
  claim @is_exact == (old @is_exact or (knows_all and old @unacknowledged is none))
  claim if result is some(update) {
    @is_exact or (update.withdraw.is_empty() and not update.is_whole)
  }

  claim @has_said_all(knows_all)

  if @unacknowledged is not none { return none }
  touched = @interest.take_touched()
  is_whole = knows_all and not @is_exact
  if is_whole { @told = Set() }

  // The first update after a crash goes even if it's empty, so that the neighbor hears of the
  // crash.
  is_greeting = @version == 0 and not @is_exact
  install = if is_whole or is_greeting {
    copy @interest.broadest.conditions
  } else {
    touched.filter(entry => @interest.broadest.has(entry) and not @told.has(entry))
  }

  withdraw =
    touched.filter(entry => @is_exact and @told.has(entry) and not @interest.broadest.has(entry))
  if install.is_empty() and withdraw.is_empty() and not is_whole and not is_greeting { return none }

  @told.add_all(install)
  discard(edit @told, withdraw)
  @version += 1
  if is_whole { @is_exact = true }
  update = Update { version: @version, is_whole, install, withdraw }
  @unacknowledged = update
  update
}

pub fn Announcer.acknowledge(edit self, version: Int) {
  if version == @version { @unacknowledged = none }
}

pub fn Announcer.is_waiting_for(self, version: Int) -> Bool {
  version == @version and @unacknowledged is not none
}
