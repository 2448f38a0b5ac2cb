import ./samples { Wish, prices }

test "a broad condition hides narrow ones until the last who wants it leaves" {
  var interest = Interest.new()
  for condition in [prices(1, 2), prices(0, 9), prices(4, 6), prices(5, 5), prices(0, 9)] {
    interest.add(condition)
  }

  expect interest.broadest == Set.of([prices(0, 9)])
  interest.remove(prices(0, 9))
  expect interest.broadest == Set.of([prices(0, 9)])
  interest.remove(prices(0, 9))
  expect interest.broadest == Set.of([prices(1, 2), prices(4, 6)])
}

type Step = add(Wish) | remove(u8)

test "the broadest are those that no other wish strictly includes" (steps: List<Step>) {
  var interest = Interest.new(), wishes = List<Wish>()
  for step in steps {
    match step {
      :add(wish) => {
        wishes.push(wish)
        interest.add(wish.condition())
      }
      :remove(pick) => if not wishes.is_empty() {
        interest.remove(wishes.remove(Int(pick) % wishes.size).condition())
      }
    }

    broadest = wishes.filter(a => not wishes.any(b => b.includes(a) and not a.includes(b)))
    expect interest.broadest == Set.of(broadest.map(wish => wish.condition()))
  }
}
