// Reads and writes conditions, such as `price < 20 and region starts_with "eu-"`, and events'
// fields.
import scan { Scanner }
import ./conditions {
  Clause, Comparison, Condition, Number, Range, Test, Value, highest, lowest, smallest_step,
}

pub const name_bytes = ascii_set_where(c => c.is_letter() or c.is_digit() or c is '_' | '-' | '.')

const number_bytes =
  ascii_set_where(c => c.is_letter() or c.is_digit() or c is '_' | '-' | '.' | '+')

const quote_or_escape = ascii_set("\"\\")

// `what` is for the error, as in "a field's name".
pub fn read_name(edit scanner: Scanner, what: Str) -> Text {
  name: Text = scanner.eat_word(name_bytes)
  if name.is_empty() { fail scanner.error("expected {what}") }
  name
}

fn read_number(edit scanner: Scanner) -> Number {
  _ = scanner.skip_to_token()
  start = scanner.offset()
  Number.read(scanner.eat_word(number_bytes)) else fail scanner.error_at(
    start,
    "expected a number, with up to 12 digits before the point and 6 after",
  )
}

fn read_text(edit scanner: Scanner) -> Text {
  if not scanner.eat_token("\"") { fail scanner.error("expected text in double quotes") }
  var text = ""
  loop {
    start = scanner.offset()
    piece = scanner.eat_until_one_of(quote_or_escape)
    if piece.char_list().any(c => c.is_unsafe_to_print()) {
      fail scanner.error_at(start, "text can't have control characters")
    }

    text.add(piece)
    if scanner.eat("\"") { return text }
    if scanner.eat(`\"`) {
      text.push('"')
    } else if scanner.eat(`\\`) {
      text.push('\\')
    } else {
      fail scanner.error(`expected a closing quote, \" or \\`)
    }
  }
}

fn read_value(edit scanner: Scanner) -> Value {
  if scanner.skip_to_token() == '"' {
    :text(read_text(edit scanner))
  } else {
    :number(read_number(edit scanner))
  }
}

// Returns none for a test that no number passes.
fn read_test(edit scanner: Scanner) -> Test? {
  if scanner.eat_keyword("starts_with", name_bytes) { return :prefix(read_text(edit scanner)) }
  if scanner.eat_token("<=") { return Comparison.at_most.test(read_number(edit scanner)) }
  if scanner.eat_token(">=") { return Comparison.at_least.test(read_number(edit scanner)) }
  if scanner.eat_token("<") { return Comparison.below.test(read_number(edit scanner)) }
  if scanner.eat_token(">") { return Comparison.above.test(read_number(edit scanner)) }
  if not scanner.eat_token("=") {
    fail scanner.error("expected =, <, <=, >, >= or starts_with")
  }

  match read_value(edit scanner) {
    :number(number) => Comparison.equal_to.test(number)
    :text(text) => :exactly(text)
  }
}

pub fn read_condition(edit scanner: Scanner) -> Condition {
  var condition = Condition.everything()
  loop {
    _ = scanner.skip_to_token()
    start = scanner.offset()
    field = read_name(edit scanner, "a field's name")
    narrowed = if read_test(edit scanner) is some(test) {
      condition.narrowed(Clause { field, test })
    } else {
      none
    }

    condition =
      narrowed else fail scanner.error_at(start, "no event could meet the conditions on {field}")
    if not scanner.eat_keyword("and", name_bytes) { return condition }
  }
}

pub fn read_fields(edit scanner: Scanner) -> Map<Text, Value> {
  var fields = Map<Text, Value>()
  loop {
    _ = scanner.skip_to_token()
    start = scanner.offset()
    field = read_name(edit scanner, "a field's name")
    if fields.has(field) {
      fail scanner.error_at(start, "the event already has {field}")
    }

    scanner.expect_token("=")
    fields[field] = read_value(edit scanner)
    if not scanner.eat_token(",") { return fields }
  }
}

fn write_number(number: Number) -> Text { number.text().without_trailing_zeros() }

fn write_text(text: Str) -> Text { `"` + text.replace(`\`, `\\`).replace(`"`, `\"`) + `"` }

// Each end is written in the shorter of its two ways, so it's `< 10` and not `<= 9.999999`.
fn write_range(field: Str, range: Range) -> Text {
  Range { low, high } = range
  if low == high { return "{field} = {write_number(low)}" }
  from = if low.units.floor_mod(10) == 1 {
    "> {write_number(low - smallest_step)}"
  } else {
    ">= {write_number(low)}"
  }

  to = if high.units.floor_mod(10) == 9 {
    "< {write_number(high + smallest_step)}"
  } else {
    "<= {write_number(high)}"
  }

  if high == highest { return "{field} {from}" }
  if low == lowest { "{field} {to}" } else { "{field} {from} and {field} {to}" }
}

fn write_clause(clause: Clause) -> Text {
  match clause.test {
    :between(range) => write_range(clause.field, range)
    :exactly(text) => "{clause.field} = {write_text(text)}"
    :prefix(text) => "{clause.field} starts_with {write_text(text)}"
  }
}

pub fn write_condition(condition: Condition) -> Text {
  if condition.clauses.is_empty() {
    "everything"
  } else {
    condition.clauses.map(write_clause).join(" and ")
  }
}

pub fn write_fields(fields: Map<Text, Value>) -> Text {
  pairs = fields.map((field, value) => match value {
    :number(number) => "{field} = {write_number(number)}"
    :text(text) => "{field} = {write_text(text)}"
  })

  pairs.join(", ")
}
