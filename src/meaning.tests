// Compares conditions, as a script would write them, with a plain model of what README.md says they
// mean. They have several fields, several tests on a field, and values of both kinds in any field.
import random
import scan
import ./conditions { Condition, Event }
import ./notation { read_fields, read_subscription, write_condition }
import ./subscriptions { Subscription }

type Datum = millionths(Int) | text(Text)
data Term { field: Text, operator: Text, datum: Datum }

// Some names differ only in case, or begin with another.
const fields: List<Text> = ["a", "ab", "A", "b"]
const number_operators: List<Text> = ["<", "<=", "=", ">=", ">"]
const text_operators: List<Text> = ["=", "starts_with"]
const largest = 999_999_999_999_999_999
const numbers: List<Int> = [-largest, -2_500_000, -1, 0, 1, 9_999_999, 10_000_000, largest]
const texts: List<Text> = ["", "eu", "EU", "eu-west", "west", "é", "è", "éa", "0", `"\`]

fn Datum.written(self) -> Text {
  match self {
    :millionths(n) => {
      sign = if n < 0 { "-" } else { "" }
      "{sign}{n.abs() / 1_000_000}.{(n.abs() % 1_000_000).zero_pad(6)}"
    }
    :text(text) => `"` + text.replace(`\`, `\\`).replace(`"`, `\"`) + `"`
  }
}

fn Term.allows(self, datum: Datum?) -> Bool {
  match (datum, @operator[..], @datum) {
    (some(:millionths(n)), "<", :millionths(limit)) => n < limit
    (some(:millionths(n)), "<=", :millionths(limit)) => n <= limit
    (some(:millionths(n)), "=", :millionths(limit)) => n == limit
    (some(:millionths(n)), ">=", :millionths(limit)) => n >= limit
    (some(:millionths(n)), ">", :millionths(limit)) => n > limit
    (some(:text(text)), "=", :text(wanted)) => text == wanted
    (some(:text(text)), "starts_with", :text(start)) => text.find_bytes(start) == 0
    else => false
  }
}

fn allows(terms: [Term], field: Str, datum: Datum?) -> Bool {
  terms.all(term => term.field != field or term.allows(datum))
}

// Every value that could tell two of the conditions apart, and none for a missing field.
fn list_witnesses() -> List<Datum?> {
  var all: List<Datum?> = [none]
  for n in numbers {
    for gap in -1..=1 { all.push(Datum.millionths(n + gap)) }
  }

  for text in texts {
    for ending in ["", "!"] { all.push(Datum.text("{text}{ending}")) }
  }

  all
}

const witnesses = list_witnesses()

fn can_be_met(terms: [Term]) -> Bool {
  fields.all(field => witnesses.any(datum => allows(terms, field, datum)))
}

fn includes(broad: [Term], narrow: [Term]) -> Bool {
  fields.all(
    field => witnesses.all(datum => allows(broad, field, datum) or not allows(narrow, field, datum))
  )
}

fn pick(edit rng: random.Rng, choices: [Text]) -> Text { choices[rng.below(choices.size)] }

fn draw_term(edit rng: random.Rng, field: Str, is_number: Bool) -> Term {
  if is_number {
    operator = pick(edit rng, number_operators)
    Term { field, operator, datum: :millionths(numbers[rng.below(numbers.size)]) }
  } else {
    operator = pick(edit rng, text_operators)
    Term { field, operator, datum: :text(pick(edit rng, texts)) }
  }
}

// A field is usually tested for the same kind of value each time, or few conditions could be met.
fn draw_terms(edit rng: random.Rng, most: Size) -> List<Term> {
  var terms = List<Term>()
  for _ in 0..rng.below(most + 1) {
    at = rng.below(fields.size)
    is_number = (at % 2 == 0) == rng.chance(0.85)
    terms.push(draw_term(edit rng, fields[at], is_number))
  }

  terms
}

fn subscription_in(text: Str) -> Subscription? {
  var scanner = scan.new(text)
  subscription = read_subscription(edit scanner) catch e {
    expect e.message.starts_with("no event could meet")
    return none
  }

  scanner.expect_end()
  subscription
}

fn condition_in(text: Str) -> Condition? {
  if text == "" or text == "everything" { return Condition.everything() }
  alternatives = (try subscription_in(text)).alternatives
  expect alternatives.size == 1
  alternatives[0]
}

fn Term.written(self) -> Text { "{@field} {@operator} {@datum.written()}" }

fn condition_of(terms: [Term]) -> Condition? {
  condition_in(terms.map(term => term.written()).join(" and "))
}

// Most fields get a value that the terms allow, so that an event often passes, or only just fails.
fn draw_data(edit rng: random.Rng, terms: [Term]) -> Map<Text, Datum> {
  var data = Map<Text, Datum>()
  for field in fields {
    is_fitting = rng.chance(0.8)
    choices = witnesses.filter(datum => not is_fitting or allows(terms, field, datum))
    if choices[rng.below(choices.size)] is some(datum) { data[field] = datum }
  }

  data
}

fn event_of(data: Map<Text, Datum>) -> Event {
  if data.is_empty() { return Event { name: "e", fields: Map() } }
  text = data.map((field, datum) => "{field} = {datum.written()}").join(", ")
  var scanner = scan.new(text)
  Event { name: "e", fields: read_fields(edit scanner) }
}

fn every_term() -> List<Term> {
  var terms = List<Term>()
  for n in numbers {
    for operator in number_operators {
      terms.push(Term { field: "a", operator, datum: :millionths(n) })
    }
  }

  for text in texts {
    for operator in text_operators {
      terms.push(Term { field: "a", operator, datum: :text(text) })
    }
  }

  terms
}

test "each single test accepts, and covers, just what the model says" {
  terms = every_term()
  conditions = terms.map(term => condition_of([term]) else panic("one test can be met"))
  for at, term in terms {
    for datum in witnesses.filter_map(witness => witness) {
      expect conditions[at].matches(event_of(Map.of_pairs([("a", datum)]))) == term.allows(datum)
    }

    for other in 0..terms.size {
      expect conditions[at].covers(conditions[other]) == includes([term], [terms[other]])
      if conditions[at].covers(conditions[other]) and conditions[at] != conditions[other] {
        expect conditions[at].precedes(conditions[other])
      }
    }
  }
}

test "a condition is refused just when no event could meet it, or else reads back" (seed: Int) {
  var rng = random.new(seed)
  for _ in 0..20 {
    terms = draw_terms(edit rng, most: 6)
    expect (condition_of(terms) is not none) == can_be_met(terms)
    if condition_of(terms) is some(condition) {
      expect condition_in(write_condition(condition)) == condition
    }
  }
}

test "an event matches just when it passes every test" (seed: Int) {
  var rng = random.new(seed)
  for _ in 0..20 {
    terms = draw_terms(edit rng, most: 6)
    condition = condition_of(terms) else continue
    data = draw_data(edit rng, terms)
    expect condition.matches(event_of(data)) == terms.all(term => term.allows(data.get(term.field)))
  }
}

test "a condition covers another just when no event tells against it" (seed: Int) {
  var rng = random.new(seed)
  for _ in 0..20 {
    // They share some terms, in different orders, so that one often covers the other.
    common = draw_terms(edit rng, most: 3)
    first = common + draw_terms(edit rng, most: 1)
    second = draw_terms(edit rng, most: 3) + common.reversed()
    a = condition_of(first) else continue
    b = condition_of(second) else continue
    expect a.covers(b) == includes(first, second)
    expect b.covers(a) == includes(second, first)
    if a.covers(b) and a != b { expect a.precedes(b) }
    expect (a == b) == (includes(first, second) and includes(second, first))
  }
}

// An index relies on this to find a condition where it put it.
test "conditions are in one order, with no ties" (seed: Int) {
  var rng = random.new(seed), conditions = List<Condition>()
  for _ in 0..40 {
    if condition_of(draw_terms(edit rng, most: 4)) is some(condition) {
      conditions.push_unique(condition)
    }
  }

  conditions.sort_with((a, b) => a.precedes(b))
  for at, a in conditions {
    for other, b in conditions { expect a.precedes(b) == (at < other) }
  }
}

// Some text with `and`, `or` and `in`, and the alternatives that it stands for, with none dropped.
data Sample { text: Text, alternatives: List<List<Term>>, is_choice: Bool = false }

// It only has the parentheses that it needs, so that `and` has to bind tighter than `or`.
fn Sample.as_factor(self) -> Text {
  if @is_choice { "({@text})" } else { @text }
}

fn draw_sample(edit rng: random.Rng, depth: Int) -> Sample {
  if depth == 0 or rng.chance(0.2) {
    if draw_terms(edit rng, most: 3) is [term, ..] {
      return Sample { text: term.written(), alternatives: [[term]] }
    }

    field = pick(edit rng, fields)
    terms = List.filled_by(1 + rng.below(2), _ => Term {
      ..draw_term(edit rng, field, rng.chance(0.5)),
      operator: "=",
    })

    values = terms.map(term => term.datum.written()).join(", ")
    return Sample { text: "{field} in ({values})", alternatives: terms.map(term => [term]) }
  }

  left = draw_sample(edit rng, depth - 1)
  right = draw_sample(edit rng, depth - 1)
  if rng.chance(0.5) {
    alternatives = left.alternatives + right.alternatives
    Sample { text: "{left.text} or {right.text}", alternatives, is_choice: true }
  } else {
    alternatives = left.alternatives.flat_map(a => right.alternatives.map(b => a + b))
    Sample { text: "{left.as_factor()} and {right.as_factor()}", alternatives }
  }
}

test "a subscription has just the broadest alternatives that can be met, and matches by any" (
  seed: Int,
) {
  var rng = random.new(seed)
  for _ in 0..5 {
    sample = draw_sample(edit rng, depth: 3)
    possible = sample.alternatives.filter(terms => can_be_met(terms))
    expect (subscription_in(sample.text) is none) == possible.is_empty()
    subscription = subscription_in(sample.text) else continue

    broadest = possible.filter(a => not possible.any(b => includes(b, a) and not includes(a, b)))
    expect Set.of(subscription.alternatives)
      == Set.of(broadest.filter_map(terms => condition_of(terms)))
    for near in possible {
      data = draw_data(edit rng, near)
      expect subscription.matches(event_of(data))
        == sample.alternatives.any(terms => terms.all(term => term.allows(data.get(term.field))))
    }
  }
}
