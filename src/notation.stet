// Reads and writes conditions, such as `price < 20 and region in ("uk", "ch")`, and events' fields.
import scan { Scanner }
import ./conditions {
  Clause, Comparison, Condition, Number, Range, Test, Value, highest, lowest, smallest_step,
}
import ./formulas { Formula, Term, max_alternatives }
import ./subscriptions { Subscription }

const max_nesting = 50

pub const name_bytes = ascii_set_where(c => c.is_letter() or c.is_digit() or c is '_' | '-' | '.')

const number_bytes =
  ascii_set_where(c => c.is_letter() or c.is_digit() or c is '_' | '-' | '.' | '+')

const digits = ascii_set("0123456789")
const quote_or_escape = ascii_set("\"\\")

// `what` is for the error, as in "a field's name".
pub fn read_name(edit scanner: Scanner, what: Str) -> Text {
  name: Text = scanner.eat_word(name_bytes)
  if name.is_empty() { fail scanner.error("expected {what}") }
  name
}

fn read_number(edit scanner: Scanner) -> Number {
  _ = scanner.skip_to_token()
  start = scanner.offset()
  Number.read(scanner.eat_word(number_bytes)) else fail scanner.error_at(
    start,
    "expected a number, with up to 12 digits before the point and 6 after",
  )
}

fn read_text(edit scanner: Scanner) -> Text {
  if not scanner.eat_token("\"") { fail scanner.error("expected text in double quotes") }
  var text = ""
  loop {
    start = scanner.offset()
    piece = scanner.eat_until_one_of(quote_or_escape)
    if piece.char_list().any(c => c.is_unsafe_to_print()) {
      fail scanner.error_at(start, "text can't have control characters")
    }

    text.add(piece)
    if scanner.eat("\"") { return text }
    if scanner.eat(`\"`) {
      text.push('"')
    } else if scanner.eat(`\\`) {
      text.push('\\')
    } else {
      fail scanner.error(`expected a closing quote, \" or \\`)
    }
  }
}

fn read_value(edit scanner: Scanner) -> Value {
  if scanner.skip_to_token() == '"' {
    :text(read_text(edit scanner))
  } else {
    :number(read_number(edit scanner))
  }
}

// Returns none for a test that no number passes.
fn read_test(edit scanner: Scanner) -> Test? {
  if scanner.eat_keyword("starts_with", name_bytes) { return :prefix(read_text(edit scanner)) }
  if scanner.eat_token("<=") { return Comparison.at_most.test(read_number(edit scanner)) }
  if scanner.eat_token(">=") { return Comparison.at_least.test(read_number(edit scanner)) }
  if scanner.eat_token("<") { return Comparison.below.test(read_number(edit scanner)) }
  if scanner.eat_token(">") { return Comparison.above.test(read_number(edit scanner)) }
  if not scanner.eat_token("=") {
    fail scanner.error("expected =, <, <=, >, >=, in or starts_with")
  }

  equal_to(read_value(edit scanner))
}

fn equal_to(value: Value) -> Test? {
  match value {
    :number(number) => Comparison.equal_to.test(number)
    :text(text) => :exactly(text)
  }
}

// Nobody can tell whether `100,200` is one number or two.
fn is_at_thousands_comma(scanner: Scanner) -> Bool {
  scanner.rest.starts_with(",")
    and scanner.text_since(0).bytes.last() is some('0'..='9')
    and scanner.rest.bytes[1..].skip(0, digits) == 3
}

fn read_list(edit scanner: Scanner) -> List<Value> {
  scanner.expect_token("(")
  if scanner.skip_to_token() == ')' { fail scanner.error("a list needs at least one value") }
  var values = List<Value>()
  loop {
    values.push(read_value(edit scanner))
    if is_at_thousands_comma(scanner) {
      fail scanner.error("leave the comma out of a number, or put a space after it")
    }

    if scanner.eat_token(")") { return values }
    if not scanner.eat_token(",") {
      fail scanner.error("expected a comma or a closing parenthesis")
    }
  }
}

fn read_term(edit scanner: Scanner) -> Term {
  _ = scanner.skip_to_token()
  offset = scanner.offset()
  field = read_name(edit scanner, "a field's name")
  tests: List<Test> = if scanner.eat_keyword("in", name_bytes) {
    read_list(edit scanner).filter_map(equal_to)
  } else if read_test(edit scanner) is some(test) {
    [test]
  } else {
    []
  }

  Term { field, tests, offset }
}

// `depth` is the number of groups around it.
fn read_term_or_group(edit scanner: Scanner, depth: Int) -> Formula {
  if scanner.skip_to_token() != '(' { return :term(read_term(edit scanner)) }
  if depth == max_nesting {
    fail scanner.error("groups can't be nested more than {max_nesting} deep")
  }

  scanner.expect_token("(")
  group = read_formula(edit scanner, depth + 1)
  if not scanner.eat_token(")") { fail scanner.error("expected a closing parenthesis") }
  group
}

fn read_formula(edit scanner: Scanner, depth: Int) -> Formula {
  var choices = List<Formula>()
  loop {
    var parts: List<Formula> = [read_term_or_group(edit scanner, depth)]
    while scanner.eat_keyword("and", name_bytes) {
      parts.push(read_term_or_group(edit scanner, depth))
    }

    choices.push(:all_of(parts))
    if not scanner.eat_keyword("or", name_bytes) { return :any_of(choices) }
  }
}

// The alternatives are counted first, since a short line can have too many to work out.
pub fn read_subscription(edit scanner: Scanner) -> Subscription {
  _ = scanner.skip_to_token()
  start = scanner.offset()
  formula = read_formula(edit scanner, depth: 0)
  if formula.count() is none {
    fail scanner.error_at(
      start,
      "there are more than {max_alternatives.with_commas()} alternatives",
    )
  }

  var culprit: Term? = none
  if formula.multiply_out(edit culprit) is some(subscription) { return subscription }
  term = culprit else panic("some term ruled out the last alternative")
  fail scanner.error_at(term.offset, "no event could meet the conditions on {term.field}")
}

pub fn read_fields(edit scanner: Scanner) -> Map<Text, Value> {
  var fields = Map<Text, Value>()
  loop {
    _ = scanner.skip_to_token()
    start = scanner.offset()
    field = read_name(edit scanner, "a field's name")
    if fields.has(field) {
      fail scanner.error_at(start, "the event already has {field}")
    }

    scanner.expect_token("=")
    fields[field] = read_value(edit scanner)
    if not scanner.eat_token(",") { return fields }
  }
}

fn write_number(number: Number) -> Text { number.text().without_trailing_zeros() }

fn write_text(text: Str) -> Text { `"` + text.replace(`\`, `\\`).replace(`"`, `\"`) + `"` }

// Each end is written in the shorter of its two ways, so it's `< 10` and not `<= 9.999999`.
fn write_range(field: Str, range: Range) -> Text {
  Range { low, high } = range
  if low == high { return "{field} = {write_number(low)}" }
  from = if low.units.floor_mod(10) == 1 {
    "> {write_number(low - smallest_step)}"
  } else {
    ">= {write_number(low)}"
  }

  to = if high.units.floor_mod(10) == 9 {
    "< {write_number(high + smallest_step)}"
  } else {
    "<= {write_number(high)}"
  }

  if high == highest { return "{field} {from}" }
  if low == lowest { "{field} {to}" } else { "{field} {from} and {field} {to}" }
}

fn write_clause(clause: Clause) -> Text {
  match clause.test {
    :between(range) => write_range(clause.field, range)
    :exactly(text) => "{clause.field} = {write_text(text)}"
    :prefix(text) => "{clause.field} starts_with {write_text(text)}"
  }
}

pub fn write_condition(condition: Condition) -> Text {
  if condition.clauses.is_empty() {
    "everything"
  } else {
    condition.clauses.map(write_clause).join(" and ")
  }
}

pub fn write_fields(fields: Map<Text, Value>) -> Text {
  pairs = fields.map((field, value) => match value {
    :number(number) => "{field} = {write_number(number)}"
    :text(text) => "{field} = {write_text(text)}"
  })

  pairs.join(", ")
}
