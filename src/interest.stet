// The conditions that are wanted on one side of a link, and the broadest of them.
import ./conditions { Condition, covering_is_transitive, covers_itself }

// `wanted` counts the consumers and neighbors that ask for each condition. `touched` has every
// condition that has joined or left the broadest since it was last taken.
pub type Interest {
  pub readonly wanted: Map<Condition, Int>,
  pub readonly broadest: Set<Condition>,
  pub readonly touched: Set<Condition>,
}
  claim every _, count in @wanted { count >= 1 }
  claim every condition, _ in @wanted { is_covered(condition, @broadest) }
  claim every condition in @broadest { @wanted.has(condition) }
  claim is_reduced(@broadest)

pub spec fn is_covered(condition: Condition, by: Set<Condition>) -> Bool {
  any broad in by { broad.covers(condition) }
}

// No condition in the set covers another.
pub spec fn is_reduced(set: Set<Condition>) -> Bool {
  every a in set {
    every b in set { a == b or not a.covers(b) }
  }
}

// Whatever isn't touched now wasn't touched before, and has neither joined nor left the set.
pub spec fn notes_changes(
  set_before: Set<Condition>,
  touched_before: Set<Condition>,
  set: Set<Condition>,
  touched: Set<Condition>,
) -> Bool {
  every condition: Condition {
    touched.has(condition)
      or (not touched_before.has(condition) and set.has(condition) == set_before.has(condition))
  }
}

pub fn Interest.new() -> Interest { Interest { wanted: Map(), broadest: Set(), touched: Set() } }

pub spec fn Interest.count(self, condition: Condition) -> Int { @wanted.get(condition) else 0 }

pub fn Interest.add(edit self, condition: Condition) {
  claim every other: Condition {
    @count(other) == (old self).count(other) + if other == condition { 1 } else { 0 }
  }

  claim notes_changes(old @broadest, old @touched, @broadest, @touched)

  @wanted.get_or_insert(condition, 0) += 1
  include(edit @broadest, edit @touched, condition)
}

// They go together, so that what several of them hid is only looked at once.
pub fn Interest.remove(edit self, conditions: Set<Condition>) {
  require conditions.all(condition => @wanted.has(condition))
  claim every other: Condition {
    @count(other) == (old self).count(other) - if conditions.has(other) { 1 } else { 0 }
  }

  claim notes_changes(old @broadest, old @touched, @broadest, @touched)

  gone = conditions.filter(condition => @wanted[condition] == 1 and @broadest.has(condition))
  count_down(edit @wanted, conditions)
  if gone.is_empty() { return }
  discard(edit @broadest, gone)
  @touched.add_all(gone)

  // What they hid comes to light, unless something else hides that too. The broadest go first,
  // so that none comes to light only to be hidden again.
  prove every condition, _ in @wanted { is_covered(condition, old @broadest) }
  prove every condition, _ in @wanted {
    is_covered(condition, @broadest) or is_covered(condition, gone)
  }

  hidden = covered_by(gone, @wanted)
  for done, at in hidden {
    invariant is_reduced(@broadest)
    invariant notes_changes(old @broadest, old @touched, @broadest, @touched)
    invariant every broad in @broadest { @wanted.has(broad) }
    invariant every other in 0..@wanted.size {
      is_covered(@wanted.key_at(other), @broadest) or hidden[done..].has(other)
    }

    include(edit @broadest, edit @touched, @wanted.key_at(at))
  }
}

fn count_down(edit wanted: Map<Condition, Int>, conditions: Set<Condition>) {
  proved require every _, count in wanted { count >= 1 }
  claim every _, count in wanted { count >= 1 }
  claim every other: Condition {
    (wanted.get(other) else 0)
      == ((old wanted).get(other) else 0) - if conditions.has(other) { 1 } else { 0 }
  }

  for condition in conditions {
    invariant every _, count in wanted { count >= 1 }

    if wanted[condition] > 1 { wanted[condition] -= 1 } else { wanted.swap_remove(condition) }
  }
}

// Returns the positions in `wanted` of the conditions that any of `broad` covers, broadest first.
fn covered_by(broad: Set<Condition>, wanted: Map<Condition, Int>) -> List<Size> {
  claim every at in result { at < wanted.size }
  claim every at in 0..wanted.size { result.has(at) == is_covered(wanted.key_at(at), broad) }

  var positions = List<Size>()
  for at in 0..wanted.size {
    invariant every other: Size {
      positions.has(other) == (other < at and is_covered(wanted.key_at(other), broad))
    }

    if broad.any(condition => condition.covers(wanted.key_at(at))) { positions.push(at) }
  }

  positions.sort_with((a, b) => wanted.key_at(a).precedes(wanted.key_at(b)))
  positions
}

pub fn Interest.take_touched(edit self) -> Set<Condition> { replace(edit @touched, Set()) }

// Makes a reduced set cover one more condition.
fn include(edit broadest: Set<Condition>, edit touched: Set<Condition>, condition: Condition) {
  proved require is_reduced(broadest)
  claim is_reduced(broadest)
  claim is_covered(condition, broadest)
  claim notes_changes(old broadest, old touched, broadest, touched)
  claim every other: Condition {
    if is_covered(other, old broadest) { is_covered(other, broadest) }
  } by {
    prove every broad in old broadest {
      if condition.covers(broad) and broad.covers(other) { condition.covers(other) }
    } by {
      if condition.covers(broad) and broad.covers(other) {
        covering_is_transitive(condition, broad, other)
      }
    }
  }

  claim every broad in broadest { broad == condition or (old broadest).has(broad) }

  proof covers_itself(condition)
  if broadest.any(broad => broad.covers(condition)) { return }
  hidden = broadest.filter(narrow => condition.covers(narrow))
  discard(edit broadest, hidden)
  broadest.add(condition)
  touched.add_all(hidden)
  touched.add(condition)
}

// Like `remove_all`, but it only visits the conditions that go, which are usually few.
pub fn discard(edit set: Set<Condition>, unwanted: Set<Condition>) {
  claim every condition: Condition {
    set.has(condition) == ((old set).has(condition) and not unwanted.has(condition))
  }

  for condition in unwanted { set.swap_remove(condition) }
}

pub proof fn covering_carries_over(inner: Set<Condition>, outer: Set<Condition>) {
  require every entry in inner { is_covered(entry, outer) }
  claim every condition: Condition {
    if is_covered(condition, inner) { is_covered(condition, outer) }
  }
}
