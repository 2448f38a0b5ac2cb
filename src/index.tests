import random
import ./samples { draw_condition, prices }

fn Index.list(self) -> List<Condition> {
  match self {
    :leaf(conditions) => conditions
    :branch(sections) => sections.flat_map(section => section.index.list())
  }
}

// Speed depends on these.
fn Index.is_tidy(self) -> Bool {
  @width() <= max_width and match self {
    :leaf(_) => true
    :branch(sections) => sections.all(
      section => section.index.width() > 0
        and section.outline == section.index.outline()
        and section.index.is_tidy()
    )
  }
}

// It grows to three levels, shrinks to nothing, and grows again.
fn with_changing_index(seed: Int, check: fn(Index, Set<Condition>)) {
  var rng = random.new(seed), index = Index.new(), model = Set<Condition>()
  for size in [300, 100, 200, 0, 30] {
    while model.size != size {
      if model.size < size {
        condition = draw_condition(edit rng)
        if model.add(condition) { index.add(condition) }
      } else {
        condition = copy model.key_at(rng.below(model.size))
        model.swap_remove(condition)
        index.remove(condition)
      }
    }

    check(index, model)
  }
}

test "an index has just its conditions, in order, in small sections with close outlines" (
  seed: Int,
) {
  with_changing_index(seed, (index, model) => {
    var expected = model.keys()
    expected.sort_with((a, b) => a.precedes(b))
    expect index.list() == expected and index.is_tidy()
  })
}

test "a search finds just what comparing with every condition does" (seed: Int) {
  var rng = random.new(~seed)
  with_changing_index(seed, (index, model) => {
    for _ in 0..10 {
      condition = draw_condition(edit rng)
      expect index.covers(condition) == model.any(broad => broad.covers(condition))

      var found = Set<Condition>()
      index.find_covered(condition, edit found)
      expect found == model.filter(narrow => condition.covers(narrow))
    }
  })
}

test "conditions may come and go in order, from either end" {
  ladder = List.filled_by(1000, high => prices(0, high))
  var index = Index.new()
  for condition in each(ladder, ladder.reversed()) { index.add(condition) }
  expect index.list() == ladder.reversed() and index.is_tidy()

  for condition in each(ladder, ladder.reversed()) { index.remove(condition) }
  expect index == Index.new()
}

test "a lazy index takes in what's urgent at once, and the rest a share at a time" {
  var index = LazyIndex.new()
  for high in 0..640 { index.add(prices(0, high)) }
  index.catch_up([prices(0, 1)])
  expect index.pending.size == 629 and not index.pending.has(prices(0, 1))

  for _ in 0..300 { index.catch_up([]) }
  expect index.pending.size < searches_to_pay_off
  for high in 0..640 { index.remove(prices(0, high)) }
  expect index == LazyIndex.new()
}
