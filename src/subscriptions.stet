// What one consumer asks for.
import ./broadest { Broadest, is_covered }
import ./conditions { Condition, Event }

// An event has to meet any one of the alternatives. Each event is matched against every consumer's,
// and a list is quicker to go through than a set.
pub type Subscription { pub readonly alternatives: List<Condition> }
  // None covers another, so none is there twice.
  claim every at, broad in @alternatives {
    every other, narrow in @alternatives { at == other or not broad.covers(narrow) }
  }

// Keeps the broadest of the conditions, just as they are.
pub fn Subscription.of(conditions: [Condition]) -> Subscription {
  claim every alternative in result.alternatives { conditions.has(alternative) }
  claim every condition in conditions {
    any alternative in result.alternatives { alternative.covers(condition) }
  }

  claim every event: Event {
    result.matches(event) == any condition in conditions { condition.matches(event) }
  }

  // The set drops repeats more quickly than a search of the broadest would.
  distinct = Set.of(conditions)
  var broadest = Broadest.new()
  for condition in distinct {
    invariant every broad in broadest.conditions { distinct.has(broad) }
    invariant every done in distinct { _rest.has(done) or is_covered(done, broadest.conditions) }

    broadest.include(condition)
  }

  Subscription { alternatives: broadest.conditions.keys() }
}

pub fn Subscription.everything() -> Subscription {
  claim every event: Event { result.matches(event) }

  Subscription.of([Condition.everything()])
}

pub fn Subscription.matches(self, event: Event) -> Bool {
  claim result == any alternative in @alternatives { alternative.matches(event) }

  @alternatives.any(alternative => alternative.matches(event))
}
