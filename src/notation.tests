import ./conditions { Event }

fn condition_of(text: Str) -> Condition {
  var scanner = scan.new(text)
  condition = read_condition(edit scanner)
  scanner.expect_end()
  condition
}

fn fields_of(text: Str) -> Map<Text, Value> {
  var scanner = scan.new(text)
  read_fields(edit scanner)
}

fn rewritten(text: Str) -> Text {
  write_condition(condition_of(text)) catch e { "{e.column}: {e.message}" }
}

test rewritten {
  `region starts_with "eu" and price<20 and price>=9.50` => `price >= 9.5 and price < 20 and region starts_with "eu"`
  `a > -1 and a <= 100 and a <= 200`       => `a > -1 and a <= 100`
  `a >= 5 and a <= 5`                      => `a = 5`
  `a < 0`                                  => `a < 0`
  `a starts_with "é" and a = "é \"b\" \\"` => `a = "é \"b\" \\"`
  `a < 5 and a >= 5`                       => `11: no event could meet the conditions on a`
  `a = 5 and a = "5"`                      => `11: no event could meet the conditions on a`
  `a > 9223372036854.775807`               => `1: no event could meet the conditions on a`
  `a < -9223372036854.775808`              => `1: no event could meet the conditions on a`
  `a < 0.0000001`                          => `5: expected a number, with up to 12 digits before the point and 6 after`
  `a < 9999999999999`                      => `5: expected a number, with up to 12 digits before the point and 6 after`
  `a ~ 1`                                  => `3: expected =, <, <=, >, >= or starts_with`
  `a starts_with eu`                       => `15: expected text in double quotes`
  `a = "eu`                                => `8: expected a closing quote, \" or \\`
  "a = \"e\tu\""                           => `6: text can't have control characters`
  `a = 1 and`                              => `10: expected a field's name`
}

test "each comparison means what it says, right at its boundary" {
  limit = each("-7", "0", "9.99")
  gap = each(-1, 0, 1)
  number = (Number.read(limit) else panic("it's a number")) + Number.units(gap)
  event = Event { name: "e", fields: fields_of("a = {number.text()}") }
  expect condition_of("a < {limit}").matches(event) == (gap < 0)
  expect condition_of("a <= {limit}").matches(event) == (gap <= 0)
  expect condition_of("a = {limit}").matches(event) == (gap == 0)
  expect condition_of("a >= {limit}").matches(event) == (gap >= 0)
  expect condition_of("a > {limit}").matches(event) == (gap > 0)
}

test "a range reads back as it was written" (a: Int, b: Int) {
  test = Test.between(Range { low: Number.units(min(a, b)), high: Number.units(max(a, b)) })
  condition =
    Condition.everything().narrowed(Clause { field: "a", test }) else panic("it can be met")
  expect condition_of(write_condition(condition)) == condition
}

test "an event's fields keep their order, and can't be given twice" {
  expect write_fields(fields_of(`z=1.50,a = "x, y"`)) == `z = 1.5, a = "x, y"`
  expect fields_of("a = 1, a = 2") fails scan.ParseError { column: 8, .. }
}
