// Sums up many conditions that test the same fields, so that a search can pass over them all.
part of conditions

// `hull` covers all of the conditions, and there's a spread for each of its clauses.
pub type Outline { pub readonly hull: Condition, spreads: List<Spread> }
  claim @spreads.size == @hull.clauses.size

// What's known of the tests on one field, beyond the hull's.
type Spread =
  | ranges(highest_low: Number, lowest_high: Number)
  | texts(first: Text, last: Text)
  | prefixes

// The condition could be one of those that are summed up.
pub spec fn Outline.fits(self, condition: Condition) -> Bool {
  opaque
  condition.clauses.size == @hull.clauses.size and every at, clause in condition.clauses {
    @hull.clauses[at].includes(clause) and @spreads[at].fits(clause.test)
  }
}

fn Spread.fits(self, test: Test) -> Bool {
  match (self, test) {
    (:ranges(low, high), :between(range)) => range.low <= low and high <= range.high
    (:texts(first, last), :exactly(text)) => first <= text <= last
    (:prefixes, :prefix(_)) => true
    else => false
  }
}

pub fn Outline.of(condition: Condition) -> Outline {
  claim result.fits(condition)

  spreads: List<Spread> = condition.clauses.map(clause => match clause.test {
    :between(range) => :ranges(range.low, range.high)
    :exactly(text) => :texts(text, text)
    :prefix(_) => :prefixes
  })

  Outline { hull: condition, spreads }
}

// Takes in the other's conditions. Returns false if they have other fields or other kinds of test,
// and the outline is then of no use.
pub fn Outline.widen(edit self, other: Outline) -> Bool {
  claim if result {
    every condition: Condition {
      if (old self).fits(condition) or other.fits(condition) { @fits(condition) }
    }
  }

  if @spreads.size != other.spreads.size { return false }
  for at, edit spread in @spreads {
    invariant every done in 0..at {
      every test: Test {
        if (old @spreads)[done].fits(test) or other.spreads[done].fits(test) {
          @spreads[done].fits(test)
        }
      }
    }

    if not spread.widen(other.spreads[at]) { return false }
  }

  @hull.clauses.edit_value(clauses => widen_all(edit clauses, other.hull.clauses))
}

fn widen_all(edit clauses: [Clause], others: [Clause]) -> Bool {
  claim if result {
    every at, wide in clauses {
      every clause: Clause {
        if (old clauses)[at].includes(clause) or others[at].includes(clause) {
          wide.includes(clause)
        }
      }
    }
  }

  for at, edit clause in clauses {
    if clause.field != others[at].field or not clause.test.widen(others[at].test) { return false }
  }

  true
}

fn Spread.widen(edit self, other: Spread) -> Bool {
  claim if result {
    every test: Test {
      if (old self).fits(test) or other.fits(test) { @fits(test) }
    }
  }

  match edit self {
    :ranges(highest_low, lowest_high) => {
      :ranges(low, high) = other else return false
      highest_low = max(highest_low, low)
      lowest_high = min(lowest_high, high)
    }
    :texts(first, last) => {
      :texts(other_first, other_last) = other else return false
      if other_first < first { first = other_first }
      if other_last > last { last = other_last }
    }
    :prefixes => return other is :prefixes
  }

  true
}

fn Test.widen(edit self, other: Test) -> Bool {
  claim if result {
    every test: Test {
      if (old self).includes(test) or other.includes(test) { @includes(test) }
    }
  }

  if @includes(other) { return true }
  self = match (self, other) {
    (:between(a), :between(b)) =>
      :between(Range { low: min(a.low, b.low), high: max(a.high, b.high) })
    (:exactly(a) | :prefix(a), :exactly(b) | :prefix(b)) => :prefix(a.common_prefix(b))
    else => return false
  }

  true
}

// Returns false only if none of the conditions covers `narrow`.
pub fn Outline.may_cover(self, narrow: Condition) -> Bool {
  claim every broad: Condition {
    if @fits(broad) and broad.covers(narrow) { result }
  }

  for at, hull in @hull.clauses {
    spread = @spreads[at]
    if not narrow.clauses.any(clause => hull.includes(clause) and spread.may_include(clause.test)) {
      return false
    }
  }

  true
}

// The hull of some texts is only what they all begin with, which rules out too little.
fn Spread.may_include(self, test: Test) -> Bool { self is not :texts(_, _) or @fits(test) }

// Returns false only if `broad` covers none of the conditions.
pub fn Outline.may_be_covered_by(self, broad: Condition) -> Bool {
  claim every narrow: Condition {
    if @fits(narrow) and broad.covers(narrow) { result }
  }

  broad.clauses.all(clause => @may_be_included_by(clause))
}

fn Outline.may_be_included_by(self, broad: Clause) -> Bool {
  for at, hull in @hull.clauses {
    if hull.field != broad.field { continue }
    may_be_included = match broad.test {
      :prefix(_) => broad.test.includes(hull.test) or hull.test.includes(broad.test)
      :between(_) | :exactly(_) => @spreads[at].fits(broad.test)
    }

    if may_be_included { return true }
  }

  false
}
