// These run the real main on a simulated machine, to test its files and options. What scripts print
// is tested in cases/, which has a file for each subject.
import server/scenarios { CommandResult, run_command }

with scenarios

const example: [u8] = embed "../examples/prices.txt"
const example_output: [u8] = embed "../examples/prices.out"

fn with_tool(scene: fn()) {
  scenarios.run(main, autostart: false, files: [("prices.txt", example.utf8_lossy())], scene)
}

// Gives the script to the command as its standard input.
pub fn run_script(script: Str, options: Str = "") -> CommandResult {
  var ran = CommandResult {}
  with_tool(() => { ran = run_command(options, input: script) })
  ran
}

// The last tables without their heading, and all the deliveries without their times.
fn outcome(output: Str) -> (Text, List<Text>) {
  deliveries = output.lines().filter_map(line => {
    if line.contains(" receives ") { Text(try line.cut(' ').1) } else { none }
  })

  ("{output.cut_last(']').1 else ""}", deliveries.sorted())
}

test "plays the example, from a file or standard input" {
  with_tool(() => {
    expected = CommandResult { stdout: example_output.utf8_lossy() }
    expect run_command("prices.txt") == expected
    expect run_command("", input: example.utf8_lossy()) == expected
  })
}

test "faults change when things happen, but not what, and a seed repeats a run" (seed: u8) {
  with_tool(() => {
    arguments = "prices.txt --loss 40 --repeat 40 --delay 9 --seed {seed}"
    faulty = run_command(arguments)
    expect faulty.stdout != example_output.utf8_lossy()
    expect outcome(faulty.stdout) == outcome(example_output.utf8_lossy())
    expect run_command(arguments) == faulty
  })
}

test "a file that isn't UTF-8 is a mistake" {
  with_tool(() => {
    scenarios.write_file("binary", [u8(255)])
    expect run_command("binary")
      == CommandResult { exit_code: 1, stderr: "brokers: the script isn't UTF-8\n" }
  })
}

test "a missing file or a wrong option exits with 2" {
  with_tool(() => {
    expect run_command("x")
      == CommandResult { exit_code: 2, stderr: "brokers: \"x\": no such file or folder\n" }
    expect run_command("prices.txt --loss 100").exit_code == 2
    expect run_command("prices.txt --delay 0").exit_code == 2
  })
}
