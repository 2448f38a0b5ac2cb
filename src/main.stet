import cli
import io
import system
import ./network { Delay, Faults, Loss, Percent }
import ./playback { play }
import ./script { Mistake, Script, parse }

// Plays a script on a simulated tree of brokers, and prints the deliveries and forwarding tables.
data Options {
  file: cli.FileOrDash?,  // the script (default: standard input)
  loss: Loss = 0,         // percent of messages that are lost
  repeat: Percent = 0,    // percent of the others that arrive twice
  delay: Delay = 1,       // a message takes from 1 to this many ticks
  seed: Int = 0,          // chooses the losses, repeats and delays
  trace: Bool,            // also print every message, crash and change to a table
}

Options is cli.Cli { file as "SCRIPT" }

fn read_script(file: cli.FileOrDash?) -> Script {
  reader = io.reader_or_stdin(file?.path())
  bytes = reader.read_all()
  parse(bytes.utf8() else fail Mistake.not_utf8)
}

fn main() -> u8 {
  options = cli.read<Options>("brokers") catch e { return cli.report(e) }
  script = read_script(options.file) catch e {
    return match e {
      Mistake(mistake) => io.report(1, "brokers: {system.unquoted_line(mistake.describe())}")
      io.Error(reason) => io.report(2, "brokers: {reason}")
    }
  }

  faults = Faults {
    loss: options.loss,
    repeat: options.repeat,
    delay: options.delay,
    seed: options.seed,
  }

  io.with_stdout(add => play(script, faults, options.trace, line => add("{line}\n"))) catch e {
    return io.report(3, "brokers: output was lost: {e}")
  }

  0
}
