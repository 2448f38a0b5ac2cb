import ./samples { Offer, Wish, and_also, number, prices }

test "a condition matches just the events that the model wants" (wish: Wish, offer: Offer) {
  expect wish.condition().matches(offer.event("e")) == wish.wants(offer)
}

test "a condition covers another just when no event tells against it" (a: Wish, b: Wish) {
  expect a.condition().covers(b.condition()) == a.includes(b)
  expect (a.condition() == b.condition()) == (a.includes(b) and b.includes(a))
}

test "a number never passes a test on text, or text a test on numbers" {
  expect not Test.prefix("").accepts(:number(number(1)))
  expect not prices(0, 9)
    .matches(Event { name: "e", fields: Map.of_pairs([("price", Value.text("1"))]) })
}

test "the order of the clauses makes no difference" {
  area_first =
    and_also(and_also(Condition.everything(), "area", :prefix("eu")), "zone", :exactly("a"))
  zone_first =
    and_also(and_also(Condition.everything(), "zone", :exactly("a")), "area", :prefix("eu"))
  expect area_first == zone_first
}

test "two tests on a field become one, unless they contradict each other" {
  expect prices(0, 5).narrowed(prices(5, 9).clauses[0]) == prices(5, 5)
  expect prices(0, 4).narrowed(prices(5, 9).clauses[0]) is none
  expect Test.prefix("eu").intersection(:prefix("eu-w")) == :prefix("eu-w")
  expect Test.exactly("eu-w").intersection(:prefix("eu")) == :exactly("eu-w")
  expect Test.prefix("eu").intersection(:prefix("us")) is none
}

test "conditions that test the same fields are in one order too" (wishes: List<Wish>) {
  var conditions = Set.of(wishes.map(wish => wish.condition())).keys()
  conditions.sort_with((a, b) => a.precedes(b))
  for at, a in conditions {
    for other, b in conditions { expect a.precedes(b) == (at < other) }
  }
}

fn outline_of(conditions: [Condition]) -> Outline? {
  var outline = Outline.of(conditions[0])
  for condition in conditions[1..] {
    if not outline.widen(Outline.of(condition)) { return none }
  }

  outline
}

fn in_region(text: Str) -> Condition { and_also(Condition.everything(), "region", :exactly(text)) }

test "an outline of ranges rules out one that's too narrow or too far off to cover any" {
  outline = outline_of([prices(0, 5), prices(2, 7)]) else panic("they're alike")
  expect outline.hull == prices(0, 7)
  expect outline.may_be_covered_by(prices(0, 5)) and outline.may_be_covered_by(prices(2, 9))
  expect not outline.may_be_covered_by(each(prices(0, 4), prices(3, 9), in_region("eu")))
}

test "an outline of texts rules out those before the first or after the last" {
  outline = outline_of([in_region("eu-m"), in_region("eu-f")]) else panic("they're alike")
  expect outline.hull == and_also(Condition.everything(), "region", :prefix("eu-"))
  expect outline.may_be_covered_by(in_region("eu-f")) and outline.may_be_covered_by(outline.hull)
  expect outline.may_cover(in_region("eu-m"))

  outside = in_region(each("eu-e", "eu-n"))
  expect not outline.may_be_covered_by(outside) and not outline.may_cover(outside)
}

test "conditions with other fields, or other kinds of test, have no outline" {
  expect outline_of([
    in_region("eu"),
    each(
      prices(0, 1),
      Condition.everything(),
      and_also(Condition.everything(), "region", :prefix("eu")),
    ),
  ]) is none
}
