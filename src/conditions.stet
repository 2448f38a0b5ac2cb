// Events, the conditions that consumers put on them, and when one condition covers another.

part outlines

pub type Number = Decimal(6)
pub type Value = number(Number) | text(Text)
pub data Event { name: Text, fields: Map<Text, Value> }

// One publishing of an event. Only its id, which is the same at every broker, tells it from another
// that looks alike.
pub data Publication { id: Size, event: Frozen<Event> }

// Both ends are included. Numbers are exact, so "below 10" ends at 9.999999.
pub data Range { low: Number, high: Number } where low <= high

// What a condition asks of one field. Some value passes every test.
pub type Test = between(Range) | exactly(Text) | prefix(Text)

// What README.md and NOTES.md say that a test means. It shares no code with `accepts`.
pub spec fn passes(value: Value, test: Test) -> Bool {
  match test {
    :between(range) => value is :number(n) and range.low.units <= n.units <= range.high.units
    :exactly(wanted) => value is :text(text) and text.bytes == wanted.bytes
    :prefix(start) => value is :text(text) and start.bytes.is_prefix_of(text.bytes)
  }
}

pub fn Test.accepts(self, value: Value) -> Bool {
  claim result == passes(value, self)

  match (self, value) {
    (:between(range), :number(number)) => range.low <= number <= range.high
    (:exactly(wanted), :text(text)) => text == wanted
    (:prefix(start), :text(text)) => text.starts_with(start)
    else => false
  }
}

fn Test.includes(self, other: Test) -> Bool {
  claim if result {
    every value: Value {
      if other.accepts(value) { @accepts(value) }
    }
  }

  match (self, other) {
    (:between(outer), :between(inner)) => outer.low <= inner.low and inner.high <= outer.high
    (:exactly(wanted), :exactly(text)) => text == wanted
    (:prefix(start), :exactly(text) | :prefix(text)) => text.starts_with(start)
    else => false
  }
}

// Returns the test that asks for both, or none if no value passes both.
fn Test.intersection(self, other: Test) -> Test? {
  claim every value: Value {
    (result is some(both) and both.accepts(value)) == (@accepts(value) and other.accepts(value))
  }

  if (self, other) is (:between(a), :between(b)) {
    low = max(a.low, b.low)
    high = min(a.high, b.high)
    return if low <= high { :between(Range { low, high }) } else { none }
  }

  if @includes(other) { other } else if other.includes(self) { self } else { none }
}

pub type Comparison = below | at_most | equal_to | at_least | above

pub const lowest = Number.units(Int.min_value())
pub const highest = Number.units(Int.max_value())
pub const smallest_step = Number.units(1)

spec fn Comparison.holds(self, number: Number, limit: Number) -> Bool {
  match self {
    :below => number < limit
    :at_most => number <= limit
    :equal_to => number == limit
    :at_least => number >= limit
    :above => number > limit
  }
}

// Returns the test that compares a number with the limit, or none if no number would pass.
pub fn Comparison.test(self, limit: Number) -> Test? {
  claim every value: Value {
    (result is some(test) and passes(value, test))
      == (value is :number(number) and @holds(number, limit))
  }

  :between(match self {
    :below => Range { low: lowest, high: try limit.checked_sub(smallest_step) }
    :at_most => Range { low: lowest, high: limit }
    :equal_to => Range { low: limit, high: limit }
    :at_least => Range { low: limit, high: highest }
    :above => Range { low: try limit.checked_add(smallest_step), high: highest }
  })
}

pub data Clause { field: Text, test: Test }

pub fn Clause.holds_for(self, event: Event) -> Bool {
  claim result == (event.fields.has(@field) and passes(event.fields[@field], @test))

  event.fields.get(@field) is some(value) and @test.accepts(value)
}

fn Clause.includes(self, other: Clause) -> Bool {
  @field == other.field and @test.includes(other.test)
}

// An event has to meet every clause. There's one clause for each field, in the order of their
// names, so two conditions that mean the same are equal. Every link has its own copies of a
// condition, and they share its clauses.
pub type Condition { pub readonly clauses: Frozen<List<Clause>> }

pub fn Condition.everything() -> Condition {
  claim every event: Event { result.matches(event) }

  Condition { clauses: Frozen.of([]) }
}

pub fn Condition.matches(self, event: Event) -> Bool {
  // The event has each field that's tested, and its value passes.
  claim result == every clause in @clauses {
    event.fields.has(clause.field) and passes(event.fields[clause.field], clause.test)
  }

  @clauses.all(clause => clause.holds_for(event))
}

// Returns the condition that asks for the clause as well, or none if no event could meet that.
pub fn Condition.narrowed(self, clause: Clause) -> Condition? {
  claim every event: Event {
    (result is some(both) and both.matches(event)) == (@matches(event) and clause.holds_for(event))
  }

  var clauses = @clauses.value
  at = clauses.find_where(other => other.field >= clause.field) else clauses.size
  if at < clauses.size and clauses[at].field == clause.field {
    clauses[at].test = try clauses[at].test.intersection(clause.test)
  } else {
    clauses.insert(at, clause)
  }

  Condition { clauses: Frozen.of(clauses) }
}

// Returns whether every event that meets `other` meets this condition too.
pub fn Condition.covers(self, other: Condition) -> Bool {
  @clauses.all(broad => other.clauses.any(narrow => broad.includes(narrow)))
}

// A test only covers those of the same rank or a higher one.
fn Test.rank(self) -> Int {
  match self {
    :between(range) if range.low == range.high => 3
    :between(range) if range.low == lowest or range.high == highest => 0
    :between(_) => 1
    :prefix(_) => 2
    :exactly(_) => 4
  }
}

// Orders two tests of one rank.
fn Test.precedes(self, other: Test) -> Bool {
  match (self, other) {
    (:between(a), :between(b)) => a.low < b.low or (a.low == b.low and a.high > b.high)
    (:prefix(a), :prefix(b)) | (:exactly(a), :exactly(b)) => a < b
    else => false
  }
}

// An order that puts a condition before those that it covers, and near those that are like it. They
// go by their fields, and then by the highest-ranking test in which they differ, so that all the
// limits on one stock's price are together. No two conditions tie.
pub fn Condition.precedes(self, other: Condition) -> Bool {
  if @clauses.size != other.clauses.size { return @clauses.size < other.clauses.size }
  var deciding_rank = -1, is_earlier = false
  for at, mine in @clauses {
    theirs = other.clauses[at]
    if mine.field != theirs.field { return mine.field < theirs.field }
    rank = mine.test.rank()
    if rank != theirs.test.rank() { return rank < theirs.test.rank() }
    if rank > deciding_rank and mine.test != theirs.test {
      deciding_rank = rank
      is_earlier = mine.test.precedes(theirs.test)
    }
  }

  is_earlier
}

// Like `remove_all`, but it only visits the conditions that go, which are usually few.
pub fn discard(edit set: Set<Condition>, unwanted: Set<Condition>) {
  claim every condition: Condition {
    set.has(condition) == ((old set).has(condition) and not unwanted.has(condition))
  }

  for condition in unwanted { set.swap_remove(condition) }
}

// Withholding a covered condition costs its consumer no event.
pub proof fn covering_loses_nothing(broad: Condition, narrow: Condition, event: Event) {
  require broad.covers(narrow), narrow.matches(event)
  claim broad.matches(event)
}

pub proof fn covers_itself(condition: Condition) { claim condition.covers(condition) }

pub proof fn covering_is_transitive(a: Condition, b: Condition, c: Condition) {
  require a.covers(b), b.covers(c)
  claim a.covers(c)
}
