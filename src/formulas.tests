import ./conditions { Range }
import ./samples { number, prices }

fn price_in(ranges: [(Int, Int)], offset: Size = 0) -> Formula {
  tests = ranges.map(((low, high)) => Test.between(Range { low: number(low), high: number(high) }))
  :term(Term { field: "price", tests, offset })
}

fn list_of(size: Size) -> Formula { price_in(List.filled(size, (1, 1))) }

test "`or` adds, `and` multiplies, and a list counts its values, up to 1,000" {
  expect Formula.all_of([list_of(2), :any_of([list_of(3), list_of(4)])]).count() == 14
  expect list_of(1000).count() == 1000
  expect list_of(1001).count() is none
  expect Formula.any_of([list_of(999), list_of(1)]).count() == 1000
  expect Formula.any_of([list_of(999), list_of(2)]).count() is none
  expect Formula.all_of([list_of(8), list_of(125)]).count() == 1000
  expect Formula.all_of([list_of(7), list_of(143)]).count() is none
  expect Formula.all_of(List.filled(64, list_of(2))).count() is none
}

test "a comparison that no number passes still counts as one" {
  expect Formula.all_of([price_in([]), list_of(1001)]).count() is none
  expect Formula.any_of([price_in([]), list_of(1000)]).count() is none
}

test "multiplying out drops the alternatives that can't be met, or are covered" {
  formula = Formula.all_of([
    price_in([(0, 3), (5, 9)]),
    :any_of([price_in([(2, 6)]), price_in([(3, 3)]), price_in([])]),
  ])
  var culprit: Term? = none
  expect formula.multiply_out(edit culprit)?.alternatives == [prices(2, 3), prices(5, 6)]
}

test "if nothing is left, the culprit is the term that ruled out the last alternative" {
  formula = Formula.all_of([
    price_in([(0, 1), (3, 4)], offset: 1),
    price_in([(2, 9)], offset: 2),
    price_in([(5, 9)], offset: 3),
    price_in([], offset: 4),
  ])
  var culprit: Term? = none
  expect formula.multiply_out(edit culprit) is none
  expect culprit?.offset == 3
}
