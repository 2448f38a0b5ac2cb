// The conditions that are wanted on one side of a link, and the broadest of them.
import ./conditions { Condition, covering_is_transitive, covers_itself }

// `wanted` counts the consumers and neighbors that ask for each condition.
pub type Interest {
  pub readonly wanted: Map<Condition, Int>,
  pub readonly broadest: Set<Condition>,
}
  claim every _, count in @wanted { count >= 1 }
  claim every condition, _ in @wanted { is_covered(condition, @broadest) }
  claim every condition in @broadest { @wanted.has(condition) }
  claim is_reduced(@broadest)

pub spec fn is_covered(condition: Condition, by: Set<Condition>) -> Bool {
  any broad in by { broad.covers(condition) }
}

// No condition in the set covers another.
pub spec fn is_reduced(set: Set<Condition>) -> Bool {
  every a in set {
    every b in set { a == b or not a.covers(b) }
  }
}

pub fn Interest.new() -> Interest { Interest { wanted: Map(), broadest: Set() } }

pub spec fn Interest.count(self, condition: Condition) -> Int { @wanted.get(condition) else 0 }

pub fn Interest.add(edit self, condition: Condition) {
  claim every other: Condition {
    @count(other) == (old self).count(other) + if other == condition { 1 } else { 0 }
  }

  @wanted.get_or_insert(condition, 0) += 1
  include(edit @broadest, condition)
}

pub fn Interest.remove(edit self, condition: Condition) {
  require @wanted.has(condition)
  claim every other: Condition {
    @count(other) == (old self).count(other) - if other == condition { 1 } else { 0 }
  }

  if @wanted[condition] > 1 {
    @wanted[condition] -= 1
    return
  }

  @wanted.swap_remove(condition)
  if not @broadest.swap_remove(condition) { return }

  // What it hid comes to light, unless something else hides that too.
  for narrow, _ in @wanted {
    invariant is_reduced(@broadest)
    invariant every broad in @broadest { @wanted.has(broad) }
    invariant every other, _ in @wanted {
      is_covered(other, @broadest) or (_rest.has(other) and condition.covers(other))
    }

    if condition.covers(narrow) { include(edit @broadest, narrow) }
  }
}

// Makes a reduced set cover one more condition.
fn include(edit broadest: Set<Condition>, condition: Condition) {
  proved require is_reduced(broadest)
  claim is_reduced(broadest)
  claim is_covered(condition, broadest)
  claim every other: Condition {
    if is_covered(other, old broadest) { is_covered(other, broadest) }
  } by {
    prove every broad in old broadest {
      if condition.covers(broad) and broad.covers(other) { condition.covers(other) }
    } by {
      if condition.covers(broad) and broad.covers(other) {
        covering_is_transitive(condition, broad, other)
      }
    }
  }

  claim every broad in broadest { broad == condition or (old broadest).has(broad) }

  proof covers_itself(condition)
  if broadest.any(broad => broad.covers(condition)) { return }
  broadest.retain(narrow => not condition.covers(narrow))
  broadest.add(condition)
}
