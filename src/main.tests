// These run the real main on a simulated machine, to test its files and options. What scripts print
// is tested in cases/, which has a file for each subject.
import server/scenarios { CommandResult, run_command }

with scenarios

const example: [u8] = embed "../examples/prices.txt"
const example_output: [u8] = embed "../examples/prices.out"
const readme: [u8] = embed "../README.md"

fn with_tool(scene: fn()) {
  scenarios.run(main, autostart: false, files: [("prices.txt", example.utf8_lossy())], scene)
}

// Gives the script to the command as its standard input.
pub fn run_script(script: Str, options: Str = "") -> CommandResult {
  var ran = CommandResult {}
  with_tool(() => { ran = run_command(options, input: script) })
  ran
}

// The last tables without their heading, and all the deliveries without their times.
fn outcome(output: Str) -> (Text, List<Text>) {
  deliveries = output.lines().filter_map(line => {
    if line.contains(" receives ") { Text(try line.cut(' ').1) } else { none }
  })

  ("{output.cut_last(']').1 else ""}", deliveries.sorted())
}

test "plays the example, from a file or standard input" {
  with_tool(() => {
    expected = CommandResult { stdout: example_output.utf8_lossy() }
    expect run_command("prices.txt") == expected
    expect run_command("", input: example.utf8_lossy()) == expected
  })
}

fn between(text: Str, start: Str, end: Str) -> Text {
  rest = text.cut_text(start).1 else panic("the start is there")
  rest.cut_text(end).0
}

test "README.md's first run prints what it shows" {
  page = readme.utf8_lossy()
  expect run_script(between(page, "<<'END'\n", "END\n"))
    == CommandResult { stdout: between(page, "```text\n", "```") }
}

test "faults change when things happen, but not what, and a seed repeats a run" (seed: u8) {
  with_tool(() => {
    arguments = "prices.txt --loss 40 --repeat 40 --delay 9 --seed {seed}"
    faulty = run_command(arguments)
    expect faulty.stdout != example_output.utf8_lossy()
    expect outcome(faulty.stdout) == outcome(example_output.utf8_lossy())
    expect run_command(arguments) == faulty
  })
}

test "messages that arrive twice are acknowledged twice, and take effect once" {
  script = """
    broker hub
    broker paris under hub
    subscribe ann at paris where price < 20
    settle
    publish lamp at hub with price = 12
    """
  stdout = """
    [0] paris -> hub: update 1, +1 -0 (repeated)
    [1] hub installs, to paris: price < 20
    [1] hub -> paris: ack of update 1 (repeated)
    [1] hub -> paris: ack of update 1 (repeated)
    [3] hub -> paris: event 0, lamp (repeated)
    [4] ann receives lamp with price = 12
    [4] paris -> hub: ack of event 0 (repeated)
    [4] paris -> hub: ack of event 0 (repeated)
    [6] tables
      hub
        to paris: price < 20
      paris
        for ann: price < 20
        to hub: nothing

    """
  expect run_script(script, "--repeat 100 --trace") == CommandResult { stdout }
}

test "a file may have CR LF, escapes in its text, and numbers in any form" {
  script = [
    `broker hub`,
    `subscribe ann at hub where n >= .5 and n <= 1e3`,
    `subscribe bo at hub where n in (+5, "7") or tag starts_with "a\"#\\"  # not a test`,
    `publish one at hub with n = 5.`,
    `publish two at hub with n = "5", tag = "a\"#\\b"`,
    `publish three at hub with n = 1000.000001, tag = "A\"#\\"`,
    `publish four at hub with n = 7`,
  ]

  output = [
    `[0] ann receives one with n = 5`,
    `[0] bo receives one with n = 5`,
    `[0] bo receives two with n = "5", tag = "a\"#\\b"`,
    `[0] ann receives four with n = 7`,
    `[0] tables`,
    `  hub`,
    `    for ann: n >= 0.5 and n <= 1000`,
    `    for bo: n = "7"`,
    `    for bo: n = 5`,
    `    for bo: tag starts_with "a\"#\\"`,
  ]

  with_tool(() => {
    scenarios.write_file("feed.txt", script.join("\r\n") + "\r\n")
    expect run_command("feed.txt") == CommandResult { stdout: output.join("\n") + "\n" }
  })
}

test "a file that isn't UTF-8 is a mistake" {
  with_tool(() => {
    scenarios.write_file("binary", [u8(255)])
    expect run_command("binary")
      == CommandResult { exit_code: 1, stderr: "brokers: the script isn't UTF-8\n" }
  })
}

test "a missing file or a wrong option exits with 2" {
  with_tool(() => {
    expect run_command("x")
      == CommandResult { exit_code: 2, stderr: "brokers: \"x\": no such file or folder\n" }
    expect run_command("prices.txt --loss 100").exit_code == 2
    expect run_command("prices.txt --delay 0").exit_code == 2
  })
}

test "a wrong option is named, and nothing is played" {
  refused = run_script("broker hub\n", "--loss 100")
  expect refused.exit_code == 2 and refused.stdout.is_empty() and refused.stderr.contains("loss")
}
