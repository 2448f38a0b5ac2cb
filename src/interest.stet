// The conditions that are wanted on one side of a link, and the broadest of them.
import ./conditions { Condition, Outline, covering_is_transitive, covers_itself }
import ./index { Index, LazyIndex }

// `wanted` counts the consumers and neighbors that ask for each condition. `touched` has every
// condition that has joined or left the broadest since it was last taken.
pub type Interest {
  pub readonly wanted: Map<Condition, Int>,
  pub readonly broadest: Set<Condition>,
  pub readonly touched: Set<Condition>,
  wanted_index: LazyIndex = LazyIndex.new(),
  broadest_index: Index = Index.new(),
}
  claim every _, count in @wanted { count >= 1 }
  claim every condition, _ in @wanted { is_covered(condition, @broadest) }
  claim every condition in @broadest { @wanted.has(condition) }
  claim is_reduced(@broadest)
  claim indexes_wanted(@wanted_index, @wanted)
  claim indexes(@broadest_index, @broadest)

spec fn indexes_wanted(index: LazyIndex, wanted: Map<Condition, Int>) -> Bool {
  every condition: Condition {
    index.count(condition) == if wanted.has(condition) { 1 } else { 0 }
  }
}

spec fn indexes(index: Index, set: Set<Condition>) -> Bool {
  every condition: Condition {
    index.count(condition) == if set.has(condition) { 1 } else { 0 }
  }
}

pub spec fn is_covered(condition: Condition, by: Set<Condition>) -> Bool {
  any broad in by { broad.covers(condition) }
}

// No condition in the set covers another.
pub spec fn is_reduced(set: Set<Condition>) -> Bool {
  every a in set {
    every b in set { a == b or not a.covers(b) }
  }
}

// Whatever isn't touched now wasn't touched before, and has neither joined nor left the set.
pub spec fn notes_changes(
  set_before: Set<Condition>,
  touched_before: Set<Condition>,
  set: Set<Condition>,
  touched: Set<Condition>,
) -> Bool {
  every condition: Condition {
    touched.has(condition)
      or (not touched_before.has(condition) and set.has(condition) == set_before.has(condition))
  }
}

pub fn Interest.new() -> Interest { Interest { wanted: Map(), broadest: Set(), touched: Set() } }

pub spec fn Interest.count(self, condition: Condition) -> Int { @wanted.get(condition) else 0 }

pub fn Interest.add(edit self, condition: Condition) {
  claim every other: Condition {
    @count(other) == (old self).count(other) + if other == condition { 1 } else { 0 }
  }

  claim notes_changes(old @broadest, old @touched, @broadest, @touched)

  edit count = @wanted.get_or_insert(condition, 0)
  count += 1
  if count > 1 { return }
  @wanted_index.add(condition)
  include(edit @broadest, edit @broadest_index, edit @touched, condition)
}

// They go together, so that what several of them hid is only looked at once.
// allow(slow-guard): it goes through the same conditions anyway.
pub fn Interest.remove(edit self, conditions: Set<Condition>) {
  require conditions.all(condition => @wanted.has(condition))
  claim every other: Condition {
    @count(other) == (old self).count(other) - if conditions.has(other) { 1 } else { 0 }
  }

  claim notes_changes(old @broadest, old @touched, @broadest, @touched)

  gone = conditions.filter(condition => @wanted[condition] == 1 and @broadest.has(condition))
  count_down(edit @wanted, edit @wanted_index, conditions)
  if gone.is_empty() { return }
  retire(edit @broadest, edit @broadest_index, edit @touched, gone)

  prove every condition, _ in @wanted { is_covered(condition, old @broadest) }
  prove every condition, _ in @wanted {
    is_covered(condition, @broadest) or is_covered(condition, gone)
  }

  // What they hid comes to light, unless something else hides that too. Of those that aren't yet
  // indexed, the broadest often hides the rest, and then they needn't be.
  hidden = covered_by(gone, @wanted_index.pending)
  if hidden.first() is some(first) {
    include(edit @broadest, edit @broadest_index, edit @touched, first)
  }

  exposed = hidden.filter(condition => not @broadest_index.covers(condition))
  prove every condition in hidden { is_covered(condition, @broadest) or exposed.has(condition) }
  prove every broad in @broadest { @wanted.has(broad) }
  @wanted_index.catch_up(exposed)
  prove every condition: Condition {
    if @wanted_index.indexed.has(condition) { @wanted.has(condition) }
  }

  prove every condition, _ in @wanted {
    is_covered(condition, @broadest)
      or (@wanted_index.indexed.has(condition) and is_covered(condition, gone))
  }

  uncover(edit @broadest, edit @broadest_index, edit @touched, gone, @wanted_index.indexed)
}

fn count_down(edit wanted: Map<Condition, Int>, edit index: LazyIndex, conditions: Set<Condition>) {
  proved require (every _, count in wanted { count >= 1 }) and indexes_wanted(index, wanted)
  claim (every _, count in wanted { count >= 1 }) and indexes_wanted(index, wanted)
  claim every other: Condition {
    (wanted.get(other) else 0)
      == ((old wanted).get(other) else 0) - if conditions.has(other) { 1 } else { 0 }
  }

  for condition in conditions {
    invariant (every _, count in wanted { count >= 1 }) and indexes_wanted(index, wanted)

    if wanted[condition] > 1 {
      wanted[condition] -= 1
    } else {
      wanted.swap_remove(condition)
      index.remove(condition)
    }
  }
}

// Returns the conditions that any of `gone` covers, beginning with one that no other of them does.
fn covered_by(gone: Set<Condition>, conditions: Set<Condition>) -> List<Condition> {
  claim every condition: Condition {
    result.has(condition) == (conditions.has(condition) and is_covered(condition, gone))
  }

  var found = List<Condition>()
  for condition in conditions {
    if not gone.any(broad => broad.covers(condition)) { continue }
    found.push(condition)
    if condition.precedes(found[0]) { found.swap(0, found.size - 1) }
  }

  found
}

// Makes the broadest cover all that `gone` did of `wanted`. That has the broadest first, so none
// comes to light only to be hidden again, and whole sections are soon seen to be covered.
fn uncover(
  edit broadest: Set<Condition>,
  edit index: Index,
  edit touched: Set<Condition>,
  gone: Set<Condition>,
  wanted: Index,
) {
  proved require is_reduced(broadest) and indexes(index, broadest)
  claim is_reduced(broadest) and indexes(index, broadest)
  claim notes_changes(old broadest, old touched, broadest, touched)
  claim every broad in broadest { wanted.has(broad) or (old broadest).has(broad) }
  claim every other: Condition {
    if is_covered(other, old broadest) or (wanted.has(other) and is_covered(other, gone)) {
      is_covered(other, broadest)
    }
  }

  match wanted {
    :leaf(conditions) => for at, condition in conditions {
      invariant every other: Condition {
        if is_covered(other, old broadest)
            or (conditions[..at].has(other) and is_covered(other, gone)) {
          is_covered(other, broadest)
        }
      }

      if gone.any(broad => broad.covers(condition)) {
        include(edit broadest, edit index, edit touched, condition)
      }
    }
    :branch(sections) => for at, section in sections {
      invariant every done in 0..at {
        every other: Condition {
          if sections[done].index.has(other) and is_covered(other, gone) {
            is_covered(other, broadest)
          }
        }
      }

      if section.outline is some(outline)
          and (not gone.any(broad => outline.may_be_covered_by(broad))
            or index.covers(outline.hull)) {
        proof covering_the_hull_is_enough(outline, broadest)
        continue
      }

      uncover(edit broadest, edit index, edit touched, gone, section.index)
    }
  }
}

pub fn Interest.take_touched(edit self) -> Set<Condition> { replace(edit @touched, Set()) }

// Makes a reduced set cover one more condition.
fn include(
  edit broadest: Set<Condition>,
  edit index: Index,
  edit touched: Set<Condition>,
  condition: Condition,
) {
  proved require is_reduced(broadest) and indexes(index, broadest)
  claim is_reduced(broadest) and indexes(index, broadest)
  claim is_covered(condition, broadest)
  claim notes_changes(old broadest, old touched, broadest, touched)
  claim every other: Condition {
    if is_covered(other, old broadest) { is_covered(other, broadest) }
  } by {
    prove every broad in old broadest {
      if condition.covers(broad) and broad.covers(other) { condition.covers(other) }
    } by {
      if condition.covers(broad) and broad.covers(other) {
        covering_is_transitive(condition, broad, other)
      }
    }
  }

  claim every broad in broadest { broad == condition or (old broadest).has(broad) }

  proof covers_itself(condition)
  if index.covers(condition) { return }
  var hidden = Set<Condition>()
  index.find_covered(condition, edit hidden)
  retire(edit broadest, edit index, edit touched, hidden)
  broadest.add(condition)
  index.add(condition)
  touched.add(condition)
}

// Takes some conditions out of the broadest.
fn retire(
  edit broadest: Set<Condition>,
  edit index: Index,
  edit touched: Set<Condition>,
  conditions: Set<Condition>,
) {
  claim every condition: Condition {
    broadest.has(condition) == ((old broadest).has(condition) and not conditions.has(condition))
      and index.count(condition)
        == (old index).count(condition) - (if conditions.has(condition) { 1 } else { 0 })
  }

  claim notes_changes(old broadest, old touched, broadest, touched)

  discard(edit broadest, conditions)
  for condition in conditions { index.remove(condition) }
  touched.add_all(conditions)
}

// Like `remove_all`, but it only visits the conditions that go, which are usually few.
pub fn discard(edit set: Set<Condition>, unwanted: Set<Condition>) {
  claim every condition: Condition {
    set.has(condition) == ((old set).has(condition) and not unwanted.has(condition))
  }

  for condition in unwanted { set.swap_remove(condition) }
}

pub proof fn covering_carries_over(inner: Set<Condition>, outer: Set<Condition>) {
  require every entry in inner { is_covered(entry, outer) }
  claim every condition: Condition {
    if is_covered(condition, inner) { is_covered(condition, outer) }
  }
}

proof fn covering_the_hull_is_enough(outline: Outline, by: Set<Condition>) {
  claim if is_covered(outline.hull, by) {
    every condition: Condition {
      if outline.fits(condition) { is_covered(condition, by) }
    }
  }
}
