// What one consumer asks for.
import ./conditions { Condition, Event }
import ./interest { Interest, is_covered, is_reduced }

// An event has to meet any one of the alternatives.
pub type Subscription { pub readonly alternatives: Set<Condition> }
  claim is_reduced(@alternatives)

// Keeps the broadest of the conditions, just as they are.
pub fn Subscription.of(conditions: [Condition]) -> Subscription {
  claim every alternative in result.alternatives { conditions.has(alternative) }
  claim every condition in conditions { is_covered(condition, result.alternatives) }
  claim every event: Event {
    result.matches(event) == any condition in conditions { condition.matches(event) }
  }

  var interest = Interest.new()
  for condition in conditions { interest.add(condition) }
  Subscription { alternatives: interest.broadest }
}

pub fn Subscription.everything() -> Subscription {
  claim every event: Event { result.matches(event) }

  Subscription.of([Condition.everything()])
}

pub fn Subscription.matches(self, event: Event) -> Bool {
  claim result == any alternative in @alternatives { alternative.matches(event) }

  @alternatives.any(alternative => alternative.matches(event))
}
