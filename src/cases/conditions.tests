// How conditions are written, and what their alternatives match.
import server/scenarios { CommandResult }
import ../main { run_script }

with scenarios

test "a consumer receives an event once, however many of its alternatives it meets" {
  script = """
    broker hub
    broker paris under hub
    subscribe ann at paris where price < 20 and (region starts_with "eu" or region in ("uk", "ch"))
    subscribe bo at paris where region = "uk" or price < 5 and region = "eu-west" or kind = "toy"
    settle
    publish lamp at hub with price = 12, region = "eu-west"
    publish desk at hub with price = 80, region = "uk", kind = "toy"
    publish vase at hub with price = 20, region = "ch"
    publish mug at hub with price = 19.5, region = "ch"
    """
  stdout = """
    [6] ann receives lamp with price = 12, region = "eu-west"
    [6] bo receives desk with price = 80, region = "uk", kind = "toy"
    [6] ann receives mug with price = 19.5, region = "ch"
    [8] tables
      hub
        to paris: kind = "toy"
        to paris: price < 20 and region = "ch"
        to paris: price < 20 and region starts_with "eu"
        to paris: region = "uk"
      paris
        for ann: price < 20 and region = "ch"
        for ann: price < 20 and region = "uk"
        for ann: price < 20 and region starts_with "eu"
        for bo: kind = "toy"
        for bo: price < 5 and region = "eu-west"
        for bo: region = "uk"
        to hub: nothing

    """
  expect run_script(script) == CommandResult { stdout }
}

test "1,000 alternatives are allowed, and `or` and `in` are still names" {
  script = """
    broker hub
    subscribe ann at hub where or in (1, 2, 3, 4, 5, 6, 7, 8, 9, 10) and or in (5, 6, 7, 8, 9, 10, 11, 12, 13, 14) and or in (9, 10, 11, 12, 13, 14, 15, 16, 17, 18)
    subscribe bo at hub where in in (1, 1.0) or in < 3 or (in > 5 and in < 4) or ((or = "x"))
    publish lamp at hub with or = 10
    publish desk at hub with or = 8, in = 1
    """
  stdout = """
    [0] ann receives lamp with or = 10
    [0] bo receives desk with or = 8, in = 1
    [0] tables
      hub
        for ann: or = 10
        for ann: or = 9
        for bo: in < 3
        for bo: or = "x"

    """
  expect run_script(script) == CommandResult { stdout }
}

test "other commas still part a list's values, or belong to text or a comment" {
  script = """
    broker hub
    subscribe ann at hub where qty in (1,2,30, 100, 200,2000 ,400) or tag in ("1,000","x",500)  # not (1,000)
    publish box at hub with qty = 2000
    publish bag at hub with qty = 0, tag = "1,000"
    publish cup at hub with qty = 1000
    """
  stdout = """
    [0] ann receives box with qty = 2000
    [0] ann receives bag with qty = 0, tag = "1,000"
    [0] tables
      hub
        for ann: qty = 1
        for ann: qty = 100
        for ann: qty = 2
        for ann: qty = 200
        for ann: qty = 2000
        for ann: qty = 30
        for ann: qty = 400
        for ann: tag = "1,000"
        for ann: tag = "x"
        for ann: tag = 500

    """
  expect run_script(script) == CommandResult { stdout }
}
