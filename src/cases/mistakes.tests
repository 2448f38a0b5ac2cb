// Scripts that are refused, and what's said about them.
import server/scenarios { CommandResult }
import ../main { run_script }

with scenarios

test "a mistake anywhere in the script stops it before it starts" {
  expect run_script("broker a\ntables\ncrash b\n") == CommandResult {
    exit_code: 1,
    stderr: "brokers: line 3, column 7: there's no broker named b\n",
  }

  expect run_script("")
    == CommandResult { exit_code: 1, stderr: "brokers: the script declares no broker\n" }
}

test "1,001 alternatives are a mistake, even if few would remain" {
  script = """
    broker hub
    publish lamp at hub
    subscribe ann at hub where n in (1, 2, 3, 4, 5, 6, 7, 8, 9, 10) and n in (5, 6, 7, 8, 9, 10, 11, 12, 13, 14) and n in (9, 10, 11, 12, 13, 14, 15, 16, 17, 18) or n = 0
    """
  stderr = "brokers: line 3, column 28: there are more than 1,000 alternatives\n"
  expect run_script(script) == CommandResult { exit_code: 1, stderr }
}

test "a change that no event could meet is a mistake" {
  script = """
    broker hub
    subscribe ann at hub
    change ann where region in ("uk", "ch") and region starts_with "eu"
    """
  stderr = "brokers: line 3, column 45: no event could meet the conditions on region\n"
  expect run_script(script) == CommandResult { exit_code: 1, stderr }
}

test "a thousands comma in a list is a mistake" {
  script = """
    broker hub
    subscribe ann at hub where qty in (1,000, 2,500)
    publish box at hub with qty = 1000
    """
  stderr = "brokers: line 2, column 37: leave the comma out of a number, or put a space after it\n"
  expect run_script(script) == CommandResult { exit_code: 1, stderr }
}

test "a thousands comma is a mistake in a change too, wherever its list is" {
  script = """
    broker hub
    subscribe ann at hub
    publish box at hub
    change ann where kind = "toy" and (qty < 5 or price in (7,8, -12,500.25))
    """
  stderr = "brokers: line 4, column 65: leave the comma out of a number, or put a space after it\n"
  expect run_script(script) == CommandResult { exit_code: 1, stderr }
}

test "changing a consumer who has canceled is a mistake" {
  script = """
    broker hub
    subscribe ann at hub
    publish lamp at hub
    cancel ann
    change ann where price < 5
    """
  stderr = "brokers: line 5, column 8: ann has no subscription\n"
  expect run_script(script) == CommandResult { exit_code: 1, stderr }
}

test "pausing a consumer with no subscription is a mistake" {
  script = """
    broker hub
    broker paris under hub
    subscribe ann at paris
    publish lamp at paris
    pause bo
    """
  stderr = "brokers: line 5, column 7: bo has no subscription\n"
  expect run_script(script) == CommandResult { exit_code: 1, stderr }
}

test "pausing a consumer twice is a mistake" {
  script = """
    broker hub
    broker paris under hub
    subscribe ann at paris
    pause ann
    pause ann
    """
  stderr = "brokers: line 5, column 7: ann is already paused\n"
  expect run_script(script) == CommandResult { exit_code: 1, stderr }
}

test "a new subscription isn't paused, so resuming it is a mistake" {
  script = """
    broker hub
    broker paris under hub
    subscribe ann at paris
    pause ann
    cancel ann
    subscribe ann at hub
    resume ann
    """
  stderr = "brokers: line 7, column 8: ann isn't paused\n"
  expect run_script(script) == CommandResult { exit_code: 1, stderr }
}
