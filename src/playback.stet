// Plays a script on the simulated network, and prints what happens as it goes.
import ./network { Entry, Faults, Network, Tick }
import ./report { entry_lines, table_lines }
import ./script { Command, Script }

data Playback { network: Network, names: List<Text>, is_tracing: Bool }

// Every script ends as if with `settle` and `tables`.
pub fn play<E>(script: Script, faults: Faults, is_tracing: Bool, print: fn(Str) fails E) {
  var playback = Playback {
    network: Network.new(script.parents, faults),
    names: script.brokers,
    is_tracing,
  }

  for command in script.commands { playback.run(command, print) }
  playback.run(:settle, print)
  playback.run(:tables, print)
}

fn Playback.run<E>(edit self, command: Command, print: fn(Str) fails E) {
  match command {
    :subscribe(node, consumer, subscription) => @network.subscribe(node, consumer, subscription)
    :change(node, consumer, subscription) => @network.change(node, consumer, subscription)
    :cancel(node, consumer) => @network.cancel(node, consumer)
    :pause(consumer) => @network.pause(consumer)
    :resume(node, consumer) =>
      @network.resume(node, consumer, log => print_entries(log, @names, @is_tracing, print))
    :publish(node, event) => @network.publish(node, event)
    :crash(node) => @network.crash(node)
    :restart(node) => @network.restart(node, log => print_entries(log, @names, @is_tracing, print))
    :wait(ticks) => @advance(@network.now + ticks, print)
    :settle => @advance(none, print)
    :tables => for line in table_lines(edit @network, @names) { print(line) }
  }

  @print_log(print)
}

fn Playback.advance<E>(edit self, deadline: Tick?, print: fn(Str) fails E) {
  while @network.step(deadline) { @print_log(print) }
}

fn Playback.print_log<E>(edit self, print: fn(Str) fails E) {
  print_entries(@network.take_log(), @names, @is_tracing, print)
}

fn print_entries<E>(log: [Entry], names: [Text], is_tracing: Bool, print: fn(Str) fails E) {
  for entry in log {
    if not is_tracing and entry.happening is not :delivered(_) { continue }
    for line in entry_lines(entry, names) { print(line) }
  }
}
