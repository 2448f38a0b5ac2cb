// The broadest of some conditions, which between them cover all the rest.
import ./conditions { Condition, covering_is_transitive, covers_itself, discard }
import ./index { Index, LazyIndex }

// `touched` has every condition that has joined or left since it was last taken.
pub type Broadest {
  pub readonly conditions: Set<Condition> = Set(),
  pub readonly touched: Set<Condition> = Set(),
  index: Index = Index.new(),
}
  claim is_reduced(@conditions)
  claim every condition: Condition {
    @index.count(condition) == if @conditions.has(condition) { 1 } else { 0 }
  }

pub spec fn is_covered(condition: Condition, by: Set<Condition>) -> Bool {
  any broad in by { broad.covers(condition) }
}

// No condition in the set covers another.
pub spec fn is_reduced(set: Set<Condition>) -> Bool {
  every a in set {
    every b in set { a == b or not a.covers(b) }
  }
}

// Whatever isn't touched now wasn't touched before, and has neither joined nor left.
pub spec fn Broadest.notes_changes(self, before: Broadest) -> Bool {
  every condition: Condition {
    @touched.has(condition)
      or (not before.touched.has(condition)
        and @conditions.has(condition) == before.conditions.has(condition))
  }
}

pub fn Broadest.new() -> Broadest { Broadest {} }

pub fn Broadest.has(self, condition: Condition) -> Bool { @conditions.has(condition) }

pub fn Broadest.covers(self, condition: Condition) -> Bool {
  claim result == is_covered(condition, @conditions)

  @index.covers(condition)
}

pub fn Broadest.take_touched(edit self) -> Set<Condition> { replace(edit @touched, Set()) }

// Covers one more condition.
pub fn Broadest.include(edit self, condition: Condition) {
  claim is_covered(condition, @conditions)
  claim @notes_changes(old self)
  claim every other: Condition {
    if is_covered(other, old @conditions) { is_covered(other, @conditions) }
  } by {
    prove every broad in old @conditions {
      if condition.covers(broad) and broad.covers(other) { condition.covers(other) }
    } by {
      if condition.covers(broad) and broad.covers(other) {
        covering_is_transitive(condition, broad, other)
      }
    }
  }

  claim every broad in @conditions { broad == condition or (old @conditions).has(broad) }

  proof covers_itself(condition)
  if @covers(condition) { return }
  var hidden = Set<Condition>()
  @index.find_covered(condition, edit hidden)
  @retire(hidden)
  @conditions.add(condition)
  @index.add(condition)
  @touched.add(condition)
}

// Gives up some of the broadest. What they hid of `wanted` comes to light, unless something else
// hides that too.
pub fn Broadest.withdraw(edit self, gone: Set<Condition>, edit wanted: LazyIndex) {
  claim every condition: Condition { wanted.count(condition) == (old wanted).count(condition) }
  claim @notes_changes(old self)
  claim every broad in @conditions {
    wanted.count(broad) > 0 or ((old @conditions).has(broad) and not gone.has(broad))
  }

  claim every condition: Condition {
    if wanted.count(condition) > 0 and is_covered(condition, old @conditions) {
      is_covered(condition, @conditions)
    }
  }

  @retire(gone)
  exposed = @narrow_down(gone, wanted.pending)
  wanted.catch_up(urgent: exposed)
  wanted.indexed.uncover(gone, edit self)
}

// Returns those of `pending` that `gone` hid and that are still uncovered, which are the only ones
// worth indexing. The broadest of them often hides the rest, so that one is included first.
fn Broadest.narrow_down(
  edit self,
  gone: Set<Condition>,
  pending: Set<Condition>,
) -> List<Condition> {
  claim @notes_changes(old self)
  claim every broad in @conditions { pending.has(broad) or (old @conditions).has(broad) }
  claim every condition: Condition {
    if is_covered(condition, old @conditions) { is_covered(condition, @conditions) }
  }

  claim every condition in pending {
    if is_covered(condition, gone) { is_covered(condition, @conditions) or result.has(condition) }
  }

  hidden = covered_by(gone, pending)
  if hidden.first() is some(first) { @include(first) }
  hidden.filter(condition => not @covers(condition))
}

// Returns the conditions that any of `gone` covers, beginning with one that no other of them does.
fn covered_by(gone: Set<Condition>, conditions: Set<Condition>) -> List<Condition> {
  claim every condition: Condition {
    result.has(condition) == (conditions.has(condition) and is_covered(condition, gone))
  }

  var found = List<Condition>()
  for condition in conditions {
    if not gone.any(broad => broad.covers(condition)) { continue }
    found.push(condition)
    if condition.precedes(found[0]) { found.swap(0, found.size - 1) }
  }

  found
}

// Takes some conditions out, and brings nothing to light.
fn Broadest.retire(edit self, gone: Set<Condition>) {
  claim every condition: Condition {
    @conditions.has(condition) == ((old @conditions).has(condition) and not gone.has(condition))
  }

  claim @notes_changes(old self)

  discard(edit @conditions, gone)
  for condition in gone { @index.remove(condition) }
  @touched.add_all(gone)
}

pub proof fn covering_carries_over(inner: Set<Condition>, outer: Set<Condition>) {
  require every entry in inner { is_covered(entry, outer) }
  claim every condition: Condition {
    if is_covered(condition, inner) { is_covered(condition, outer) }
  }
}
