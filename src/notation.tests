import ./conditions { Event }

fn subscription_of(text: Str) -> Subscription {
  var scanner = scan.new(text)
  subscription = read_subscription(edit scanner)
  scanner.expect_end()
  subscription
}

fn condition_of(text: Str) -> Condition {
  [condition] = subscription_of(text).alternatives else panic("there's one alternative")
  condition
}

fn fields_of(text: Str) -> Map<Text, Value> {
  var scanner = scan.new(text)
  read_fields(edit scanner)
}

fn rewritten(text: Str) -> Text {
  subscription = subscription_of(text) catch e { return "{e.column}: {e.message}" }
  subscription.alternatives.map(write_condition).sorted().join(" | ")
}

test rewritten {
  `region starts_with "eu" and price<20 and price>=9.50` => `price >= 9.5 and price < 20 and region starts_with "eu"`
  `a > -1 and a <= 100 and a <= 200`       => `a > -1 and a <= 100`
  `a >= 5 and a <= 5`                      => `a = 5`
  `a < 0`                                  => `a < 0`
  `a starts_with "é" and a = "é \"b\" \\"` => `a = "é \"b\" \\"`
  `a < 5 and a >= 5`                       => `11: no event could meet the conditions on a`
  `a = 5 and a = "5"`                      => `11: no event could meet the conditions on a`
  `a > 9223372036854.775807`               => `1: no event could meet the conditions on a`
  `a < -9223372036854.775808`              => `1: no event could meet the conditions on a`
  `a < 0.0000001`                          => `5: expected a number, with up to 12 digits before the point and 6 after`
  `a < 9999999999999`                      => `5: expected a number, with up to 12 digits before the point and 6 after`
  `a ~ 1`                                  => `3: expected =, <, <=, >, >=, in or starts_with`
  `a starts_with eu`                       => `15: expected text in double quotes`
  `a = "eu`                                => `8: expected a closing quote, \" or \\`
  "a = \"e\tu\""                           => `6: text can't have control characters`
  `a = 1 and`                              => `10: expected a field's name`
  `a = 1 or b = 2 and c = 3`               => `a = 1 | b = 2 and c = 3`
  `(a=1 or b=2)and(c=3)`                   => `a = 1 and c = 3 | b = 2 and c = 3`
  `a in(1,"1",1.0, "x,)")`                 => `a = "1" | a = "x,)" | a = 1`
  `or in (1) or in = 2 and and = 3`        => `and = 3 and in = 2 | or = 1`
  `a = 1 or order = 2 or index = 3`        => `a = 1 | index = 3 | order = 2`
  `a <= 2 or a >= 2 or a = 2`              => `a <= 2 | a >= 2`
  `a > 9223372036854.775807 or b = 1`      => `b = 1`
  `a in (1, 2) and a > 1 and a > 2`        => `27: no event could meet the conditions on a`
  `a < 1 and a > 1 or b = 1 and b = 2`     => `30: no event could meet the conditions on b`
  `a in ( )`                               => `8: a list needs at least one value`
  `a in (1 2)`                             => `9: expected a comma or a closing parenthesis`
  `a in (1`                                => `8: expected a comma or a closing parenthesis`
  `a in (1,)`                              => `9: expected a number, with up to 12 digits before the point and 6 after`
  `a in 1`                                 => "6: expected `(`"
  `a = 1 and ()`                           => `12: expected a field's name`
  `((a = 1)`                               => `9: expected a closing parenthesis`
  `a = 1 or`                               => `9: expected a field's name`
}

fn nested(depth: Size) -> Text { "(".repeat(depth) + "a in (1)" + ")".repeat(depth) }

test "groups nest 50 deep and no more, and a list isn't a group" {
  expect rewritten("{nested(50)} and {nested(50)}") == "a = 1"
  expect rewritten(nested(each(51, 10_000))) == "51: groups can't be nested more than 50 deep"
}

test "alternatives are counted before any is dropped or worked out" {
  thousand = "a = 1" + " or a = 1".repeat(999)
  too_many = "1: there are more than 1,000 alternatives"
  expect rewritten(thousand) == "a = 1"
  expect rewritten("{thousand} or a > 9223372036854.775807") == too_many
  expect rewritten("a = 1 and a = 2 and ({thousand} or a = 1)") == too_many
  expect rewritten(List.filled_by(200, n => "f{n} in (1, 2)").join(" and ")) == too_many
  expect rewritten("a = 1" + " and a = 1".repeat(2000)) == "a = 1"
}

test "each comparison means what it says, right at its boundary" {
  limit = each("-7", "0", "9.99")
  gap = each(-1, 0, 1)
  number = (Number.read(limit) else panic("it's a number")) + Number.units(gap)
  event = Event { name: "e", fields: fields_of("a = {number.text()}") }
  expect condition_of("a < {limit}").matches(event) == (gap < 0)
  expect condition_of("a <= {limit}").matches(event) == (gap <= 0)
  expect condition_of("a = {limit}").matches(event) == (gap == 0)
  expect condition_of("a >= {limit}").matches(event) == (gap >= 0)
  expect condition_of("a > {limit}").matches(event) == (gap > 0)
}

test "a range reads back as it was written" (a: Int, b: Int) {
  test = Test.between(Range { low: Number.units(min(a, b)), high: Number.units(max(a, b)) })
  condition =
    Condition.everything().narrowed(Clause { field: "a", test }) else panic("it can be met")
  expect condition_of(write_condition(condition)) == condition
}

test "an event's fields keep their order, and can't be given twice" {
  expect write_fields(fields_of(`z=1.50,a = "x, y"`)) == `z = 1.5, a = "x, y"`
  expect fields_of("a = 1, a = 2") fails scan.ParseError { column: 8, .. }
}

// Each is a value as it might be written in a list, and the last four end with no digit.
const values: List<Text> = [
  "0",
  "7",
  "25",
  "100",
  "007",
  "2500",
  "250.5",
  "25.5",
  "1.125",
  "125e2",
  "-100",
  "+100",
  ".125",
  "100.",
  "7.",
  `"100"`,
  `"1,000"`,
]

test "a number with thousands commas is never read as several values" (
  whole: u32,
  is_negative: Bool,
) {
  grouped = (1000 + Int(whole)).with_commas()
  number = (if is_negative { "-" } else { "" }) + grouped + each("", ".5", "e1")
  before = "a in (" + each("", "7,", "7, ", `"x",`)
  after = each("", ",7", ", 100", `,"x"`)
  expect subscription_of("{before}{number}{after})") fails scan.ParseError { .. }
}

test "two values are read as written, unless together they look like a number with a comma" {
  for first in values {
    for second in values {
      for comma in [",", ", ", " ,"] {
        could_be_one = comma == ","
          and not ["100.", "7.", `"100"`, `"1,000"`].has(first)
          and ["100", "007", "250.5", "125e2", "100."].has(second)
        expect rewritten("a in ({first}{comma}{second})")
          == if could_be_one {
            "{7 + first.size}: leave the comma out of a number, or put a space after it"
          } else {
            rewritten("a = {first} or a = {second}")
          }
      }
    }
  }
}
