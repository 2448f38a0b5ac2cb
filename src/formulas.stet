// A consumer's conditions as they're written, with `and`, `or` and `in`, and how they're multiplied
// out into alternatives.
import ./conditions { Clause, Condition, Event, Test, passes }
import ./subscriptions { Subscription }

pub const max_alternatives = 1000

// The field has to pass one of the tests. A list has one for each value, and a comparison that no
// number passes has none. `offset` is where the term begins in its line.
pub data Term { field: Text, tests: List<Test>, offset: Size }

pub type Formula = term(Term) | all_of(List<Formula>) | any_of(List<Formula>)

spec fn Term.is_met_by(self, event: Event) -> Bool {
  event.fields.has(@field) and any test in @tests { passes(event.fields[@field], test) }
}

// What the conditions mean as they're written. It multiplies nothing out.
pub spec fn Formula.is_met_by(self, event: Event) -> Bool {
  match self {
    :term(term) => term.is_met_by(event)
    :all_of(parts) => every part in parts { part.is_met_by(event) }
    :any_of(parts) => any part in parts { part.is_met_by(event) }
  }
}

spec fn meets_any(event: Event, conditions: [Condition]) -> Bool {
  any condition in conditions { condition.matches(event) }
}

// Returns how many alternatives there are before any is dropped, or none if that's too many.
pub fn Formula.count(self) -> Int? {
  match self {
    :term(term) => within_limit(max(term.tests.size, 1))
    :all_of(parts) => {
      var product = 1
      for part in parts { product = try within_limit(product * try part.count()) }
      product
    }
    :any_of(parts) => {
      var sum = 0
      for part in parts { sum = try within_limit(sum + try part.count()) }
      sum
    }
  }
}

fn within_limit(count: Int) -> Int? {
  if count <= max_alternatives { count } else { none }
}

// Returns none if no event could meet the formula. `culprit` is then the term that ruled out the
// last alternative.
pub fn Formula.multiply_out(self, edit culprit: Term?) -> Subscription? {
  claim every event: Event {
    (result is some(subscription) and subscription.matches(event)) == @is_met_by(event)
  }

  alternatives = @narrow([Condition.everything()], edit culprit)
  if alternatives.is_empty() { none } else { Subscription.of(alternatives) }
}

// Joins each of the conditions with each of the formula's alternatives.
fn Formula.narrow(self, conditions: [Condition], edit culprit: Term?) -> List<Condition> {
  claim every event: Event {
    meets_any(event, result) == (meets_any(event, conditions) and @is_met_by(event))
  }

  match self {
    :term(term) => {
      narrowed = term.narrow(conditions)
      if narrowed.is_empty() and not conditions.is_empty() { culprit = term }
      narrowed
    }
    :all_of(parts) => {
      var narrowed = copy conditions
      for part in parts { narrowed = part.narrow(narrowed, edit culprit) }
      narrowed
    }
    :any_of(parts) => {
      var narrowed = List<Condition>()
      for part in parts { narrowed.append(part.narrow(conditions, edit culprit)) }
      narrowed
    }
  }
}

fn Term.narrow(self, conditions: [Condition]) -> List<Condition> {
  claim every event: Event {
    meets_any(event, result) == (meets_any(event, conditions) and @is_met_by(event))
  }

  var narrowed = List<Condition>()
  for test in @tests {
    clause = Clause { field: @field, test }
    narrowed.append(conditions.filter_map(condition => condition.narrowed(clause)))
  }

  narrowed
}
