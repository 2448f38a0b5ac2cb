// The conditions that are wanted on one side of a link, and the broadest of them.
import ./broadest { Broadest, is_covered }
import ./conditions { Condition }
import ./index { LazyIndex }

// `wanted` counts the consumers and neighbors that ask for each condition.
pub type Interest {
  pub readonly wanted: Map<Condition, Int> = Map(),
  pub readonly broadest: Broadest = Broadest.new(),
  wanted_index: LazyIndex = LazyIndex.new(),
}
  claim every _, count in @wanted { count >= 1 }
  claim every condition, _ in @wanted { is_covered(condition, @broadest.conditions) }
  claim every condition in @broadest.conditions { @wanted.has(condition) }
  claim indexes_wanted(@wanted_index, @wanted)

spec fn indexes_wanted(index: LazyIndex, wanted: Map<Condition, Int>) -> Bool {
  every condition: Condition {
    index.count(condition) == if wanted.has(condition) { 1 } else { 0 }
  }
}

pub fn Interest.new() -> Interest { Interest {} }

pub spec fn Interest.count(self, condition: Condition) -> Int { @wanted.get(condition) else 0 }

pub fn Interest.add(edit self, condition: Condition) {
  claim every other: Condition {
    @count(other) == (old self).count(other) + if other == condition { 1 } else { 0 }
  }

  claim @broadest.notes_changes(old @broadest)

  edit count = @wanted.get_or_insert(condition, 0)
  count += 1
  if count > 1 { return }
  @wanted_index.add(condition)
  @broadest.include(condition)
}

// They go together, so that what several of them hid is only looked at once.
// allow(slow-guard): it goes through the same conditions anyway.
pub fn Interest.remove(edit self, conditions: Set<Condition>) {
  require conditions.all(condition => @wanted.has(condition))
  claim every other: Condition {
    @count(other) == (old self).count(other) - if conditions.has(other) { 1 } else { 0 }
  }

  claim @broadest.notes_changes(old @broadest)

  gone = conditions.filter(condition => @wanted[condition] == 1 and @broadest.has(condition))
  count_down(edit @wanted, edit @wanted_index, conditions)
  if not gone.is_empty() { @broadest.withdraw(gone, edit @wanted_index) }
}

fn count_down(edit wanted: Map<Condition, Int>, edit index: LazyIndex, conditions: Set<Condition>) {
  proved require (every _, count in wanted { count >= 1 }) and indexes_wanted(index, wanted)
  claim (every _, count in wanted { count >= 1 }) and indexes_wanted(index, wanted)
  claim every other: Condition {
    (wanted.get(other) else 0)
      == ((old wanted).get(other) else 0) - if conditions.has(other) { 1 } else { 0 }
  }

  for condition in conditions {
    invariant (every _, count in wanted { count >= 1 }) and indexes_wanted(index, wanted)

    if wanted[condition] > 1 {
      wanted[condition] -= 1
    } else {
      wanted.swap_remove(condition)
      index.remove(condition)
    }
  }
}

pub fn Interest.take_touched(edit self) -> Set<Condition> { @broadest.take_touched() }
