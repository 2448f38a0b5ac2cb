import random
import ./samples { Wish, broadest, draw_condition, prices }

test "a broad condition hides narrow ones until the last who wants it leaves" {
  var interest = Interest.new()
  for condition in [prices(1, 2), prices(0, 9), prices(4, 6), prices(5, 5), prices(0, 9)] {
    interest.add(condition)
  }

  expect interest.broadest.conditions == Set.of([prices(0, 9)])
  interest.remove(Set.of([prices(0, 9)]))
  expect interest.broadest.conditions == Set.of([prices(0, 9)])
  interest.remove(Set.of([prices(0, 9)]))
  expect interest.broadest.conditions == Set.of([prices(1, 2), prices(4, 6)])
}

type Step = add(Wish) | remove(u8)

fn is_broader(a: Wish, b: Wish) -> Bool { a.includes(b) and not b.includes(a) }

// Comparing wishes is slow, so each keeps a count of those that are broader.
data Counted { wish: Wish, broader: Int }

test "the broadest are those that no other wish strictly includes" (steps: List<Step>) {
  var interest = Interest.new(), model = List<Counted>()
  for step in steps {
    match step {
      :add(wish) => {
        for edit other in model {
          if is_broader(wish, other.wish) { other.broader += 1 }
        }

        model.push(Counted { wish, broader: model.count(other => is_broader(other.wish, wish)) })
        interest.add(wish.condition())
      }
      :remove(pick) => if not model.is_empty() {
        wish = model.remove(Int(pick) % model.size).wish
        for edit other in model {
          if is_broader(wish, other.wish) { other.broader -= 1 }
        }

        interest.remove(Set.of([wish.condition()]))
      }
    }

    unhidden = model.filter(counted => counted.broader == 0)
    expect interest.broadest.conditions == Set.of(unhidden.map(counted => counted.wish.condition()))
  }
}

test "when several go at once, the broadest of the rest come to light" (
  wishes: List<(Wish, Bool)>,
) {
  var interest = Interest.new(), going = Set<Condition>(), staying = List<Wish>()
  for (wish, is_going) in wishes {
    interest.add(wish.condition())
    if not (is_going and going.add(wish.condition())) { staying.push(wish) }
  }

  interest.remove(going)
  expect interest.broadest.conditions == broadest(staying)
}

// Wishes are too few to fill an index.
test "the broadest of hundreds of conditions are those that no other covers" (seed: Int) {
  var rng = random.new(seed), interest = Interest.new(), model = List<Condition>()
  for _ in 0..4 {
    for _ in 0..100 {
      condition = if rng.chance(0.02) { Condition.everything() } else { draw_condition(edit rng) }
      model.push(condition)
      interest.add(condition)
    }

    for _ in 0..15 {
      var going = interest.broadest.conditions.filter(_ => rng.chance(0.1))
      if rng.choice(model) is some(condition) { going.add(condition) }
      for condition in going {
        _ = model.remove(model.find(condition) else panic("it's wanted"))
      }

      interest.remove(going)
    }

    expect interest.broadest.conditions
      == Set.of(model.filter(a => not model.any(b => b != a and b.covers(a))))
  }
}
