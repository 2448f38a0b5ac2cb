// A proof about an Announcer and a Table together, which the program never runs. It joins the real
// ones by a link that may deliver any message ever sent, at any time, as often as it likes, or
// never. A crash at either end begins a new LossyLink, with whatever the table had.
import ./conditions { Condition }
import ./forwarding { Announcer, Table, Update }
import ./interest { Interest, is_covered }

pub type LossyLink {
  announcer: Announcer,
  table: Table,
  updates: List<Update> = [],
  acknowledgments: List<Int> = [],
  announced: Interest = Interest.new(),  // What was wanted when the latest update was made.
}
  claim every condition, _ in @announced.wanted { is_covered(condition, @announcer.told) }
  claim every version in @acknowledgments { version <= @table.version }
  claim @table.version <= @announcer.version

  // Of all the updates ever sent, only the unacknowledged one can be news to the table.
  claim every update in @updates {
    update.version <= @table.version
      or (update.version == @announcer.version
        and identical(@announcer.unacknowledged, some(update)))
  }

  // The table has what it was told, or will have when that update arrives.
  claim if @table.version == @announcer.version {
    every entry: Condition { agrees(@announcer, entry, @table.entries.has(entry)) }
  } else {
    @announcer.unacknowledged is some(update)
      and update.version == @announcer.version
      and every entry: Condition {
        agrees(@announcer, entry, update.leaves(entry, @table.entries))
      }
  }

spec fn agrees(announcer: Announcer, entry: Condition, is_in_table: Bool) -> Bool {
  if announcer.told.has(entry) { is_in_table } else { not (is_in_table and announcer.is_exact) }
}

pub fn LossyLink.new() -> LossyLink { LossyLink { announcer: Announcer.new(), table: Table.new() } }

pub fn LossyLink.after_crash(take announcer: Announcer, take table: Table) -> LossyLink {
  announcer.start_over()
  table.start_over()
  LossyLink { announcer, table }
}

pub fn LossyLink.add(edit self, condition: Condition) { @announcer.add(condition) }

pub fn LossyLink.remove(edit self, condition: Condition) {
  require @announcer.interest.wanted.has(condition)

  @announcer.remove(condition)
}

pub fn LossyLink.announce(edit self, knows_all: Bool) {
  // Once there's nothing more to say, the table holds the broadest conditions and no others.
  claim if knows_all and @announcer.unacknowledged is none {
    every entry: Condition {
      @table.entries.has(entry) == @announcer.interest.broadest.has(entry)
    }
  }

  update = @announcer.announce(knows_all) else return
  @updates.push(update)
  @announced = @announcer.interest
}

pub fn LossyLink.deliver_update(edit self, which: Size) {
  require which < @updates.size

  // Whenever the table changes, it's left covering all that was wanted, hidden or not.
  claim identical(@table, old @table)
    or every condition, _ in @announced.wanted { is_covered(condition, @table.entries) }

  update = @updates[which]
  _ = @table.apply(update)
  @acknowledgments.push(update.version)
}

pub fn LossyLink.deliver_acknowledgment(edit self, which: Size) {
  require which < @acknowledgments.size

  @announcer.acknowledge(@acknowledgments[which])
}
