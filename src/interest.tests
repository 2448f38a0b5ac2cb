import ./samples { Wish, broadest, prices }

test "a broad condition hides narrow ones until the last who wants it leaves" {
  var interest = Interest.new()
  for condition in [prices(1, 2), prices(0, 9), prices(4, 6), prices(5, 5), prices(0, 9)] {
    interest.add(condition)
  }

  expect interest.broadest == Set.of([prices(0, 9)])
  interest.remove(Set.of([prices(0, 9)]))
  expect interest.broadest == Set.of([prices(0, 9)])
  interest.remove(Set.of([prices(0, 9)]))
  expect interest.broadest == Set.of([prices(1, 2), prices(4, 6)])
}

type Step = add(Wish) | remove(u8)

fn is_broader(a: Wish, b: Wish) -> Bool { a.includes(b) and not b.includes(a) }

// Comparing wishes is slow, so each keeps a count of those that are broader.
data Counted { wish: Wish, broader: Int }

test "the broadest are those that no other wish strictly includes" (steps: List<Step>) {
  var interest = Interest.new(), model = List<Counted>()
  for step in steps {
    match step {
      :add(wish) => {
        for edit other in model {
          if is_broader(wish, other.wish) { other.broader += 1 }
        }

        model.push(Counted { wish, broader: model.count(other => is_broader(other.wish, wish)) })
        interest.add(wish.condition())
      }
      :remove(pick) => if not model.is_empty() {
        wish = model.remove(Int(pick) % model.size).wish
        for edit other in model {
          if is_broader(wish, other.wish) { other.broader -= 1 }
        }

        interest.remove(Set.of([wish.condition()]))
      }
    }

    unhidden = model.filter(counted => counted.broader == 0)
    expect interest.broadest == Set.of(unhidden.map(counted => counted.wish.condition()))
  }
}

test "when several go at once, the broadest of the rest come to light" (
  wishes: List<(Wish, Bool)>,
) {
  var interest = Interest.new(), going = Set<Condition>(), staying = List<Wish>()
  for (wish, is_going) in wishes {
    interest.add(wish.condition())
    if not (is_going and going.add(wish.condition())) { staying.push(wish) }
  }

  interest.remove(going)
  expect interest.broadest == broadest(staying)
}
