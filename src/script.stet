// Reads a script, which has one command on each line. All of it is checked before any of it is run.
import scan { Scanner }
import ./conditions { Event }
import ./notation { name_bytes, read_fields, read_name, read_subscription }
import ./subscriptions { Subscription }

// A node is a broker's position in the script's `brokers`.
pub type Command =
  | subscribe(node: Size, consumer: Text, Subscription)
  | change(node: Size, consumer: Text, Subscription)
  | cancel(node: Size, consumer: Text)
  | pause(consumer: Text)
  | resume(node: Size, consumer: Text)
  | publish(node: Size, Frozen<Event>)
  | crash(node: Size)
  | restart(node: Size)
  | wait(ticks: u32)
  | settle
  | tables

// `parents` has the parent of each broker after the first.
pub data Script { brokers: List<Text>, parents: List<Size>, commands: List<Command> }

pub type Mistake = on_line(line: Int, column: Int, message: Text) | no_brokers | not_utf8

pub fn Mistake.describe(self) -> Text {
  match self {
    :on_line(line, column, message) => "line {line}, column {column}: {message}"
    :no_brokers => "the script declares no broker"
    :not_utf8 => "the script isn't UTF-8"
  }
}

type Reader {
  nodes: Map<Text, Size> = Map(),
  parents: List<Size> = [],
  commands: List<Command> = [],
  homes: Map<Text, Size> = Map(),  // The node of each consumer who has a subscription.
  paused: Set<Text> = Set(),
  crashed: Set<Size> = Set(),
}

pub fn parse(text: Str) -> Script {
  var reader = Reader {}
  for index, line in text.lines() {
    reader.read_line(line) catch e { fail Mistake.on_line(index + 1, e.column, e.message) }
  }

  if reader.nodes.is_empty() { fail Mistake.no_brokers }
  Script { brokers: reader.nodes.keys(), parents: reader.parents, commands: reader.commands }
}

fn Reader.read_line(edit self, line: Str) {
  var scanner = scan.new(line, scan.Comments { line: "#" })
  if scanner.skip_to_token() is none { return }
  if scanner.eat_keyword("broker", name_bytes) {
    @read_broker(edit scanner)
  } else {
    @commands.push(@read_command(edit scanner))
  }

  if scanner.skip_to_token() is not none { fail scanner.error("expected the end of the line") }
}

// Every broker but the first hangs under an earlier one, so the links can only form a tree.
fn Reader.read_broker(edit self, edit scanner: Scanner) {
  name = read_name(edit scanner, "a broker's name")
  if @nodes.has(name) {
    fail error_about(scanner, name, "there's already a broker named {name}")
  }

  if scanner.eat_keyword("under", name_bytes) {
    @parents.push(@read_node(edit scanner))
  } else if not @nodes.is_empty() {
    fail scanner.error("expected `under` and an earlier broker")
  }

  @nodes[name] = @nodes.size
}

fn Reader.read_command(edit self, edit scanner: Scanner) -> Command {
  word = read_name(edit scanner, "a command")
  match word {
    "subscribe" => @read_subscribe(edit scanner)
    "change" => {
      (consumer, node) = @read_subscriber(edit scanner)
      :change(node, consumer, read_where(edit scanner))
    }
    "cancel" => {
      (consumer, node) = @read_subscriber(edit scanner)
      @homes.swap_remove(consumer)
      @paused.swap_remove(consumer)
      :cancel(node, consumer)
    }
    "pause" => {
      (consumer, _) = @read_subscriber(edit scanner)
      if not @paused.add(consumer) {
        fail error_about(scanner, consumer, "{consumer} is already paused")
      }

      :pause(consumer)
    }
    "resume" => {
      (consumer, node) = @read_subscriber(edit scanner)
      if not @paused.swap_remove(consumer) {
        fail error_about(scanner, consumer, "{consumer} isn't paused")
      }

      :resume(node, consumer)
    }
    "publish" => {
      name = read_name(edit scanner, "an event's name")
      node = @read_place(edit scanner)
      fields = if scanner.eat_keyword("with", name_bytes) {
        read_fields(edit scanner)
      } else {
        Map()
      }

      :publish(node, Frozen.of(Event { name, fields }))
    }
    "crash" => {
      node = @read_node(edit scanner)
      name = @nodes.key_at(node)
      if not @crashed.add(node) { fail error_about(scanner, name, "{name} is already down") }
      :crash(node)
    }
    "restart" => {
      node = @read_node(edit scanner)
      name = @nodes.key_at(node)
      if not @crashed.swap_remove(node) { fail error_about(scanner, name, "{name} isn't down") }
      :restart(node)
    }
    "wait" => :wait(read_ticks(edit scanner))
    "settle" => :settle
    "tables" => :tables
    else => fail error_about(scanner, word, "there's no command named {word}")
  }
}

fn Reader.read_subscribe(edit self, edit scanner: Scanner) -> Command {
  consumer = read_name(edit scanner, "a consumer's name")
  if @homes.has(consumer) {
    fail error_about(scanner, consumer, "{consumer} already has a subscription")
  }

  node = @read_place(edit scanner)
  @homes[consumer] = node
  :subscribe(node, consumer, read_where(edit scanner))
}

// Returns a consumer who has a subscription, and its node.
fn Reader.read_subscriber(self, edit scanner: Scanner) -> (Text, Size) {
  consumer = read_name(edit scanner, "a consumer's name")
  node =
    @homes.get(consumer) else fail error_about(scanner, consumer, "{consumer} has no subscription")
  (consumer, node)
}

fn read_where(edit scanner: Scanner) -> Subscription {
  if scanner.eat_keyword("where", name_bytes) {
    read_subscription(edit scanner)
  } else {
    Subscription.everything()
  }
}

fn Reader.read_place(self, edit scanner: Scanner) -> Size {
  if not scanner.eat_keyword("at", name_bytes) { fail scanner.error("expected `at` and a broker") }
  @read_node(edit scanner)
}

fn Reader.read_node(self, edit scanner: Scanner) -> Size {
  name = read_name(edit scanner, "a broker's name")
  @nodes.get(name) else fail error_about(scanner, name, "there's no broker named {name}")
}

fn read_ticks(edit scanner: Scanner) -> u32 {
  word = read_name(edit scanner, "a number of ticks")
  if word.to_int() is some(number) and u32.of(number) is some(ticks) { return ticks }
  fail error_about(scanner, word, "expected a number of ticks from 0 to {u32.max_value()}")
}

// Points at the word that was just read.
fn error_about(scanner: Scanner, word: Str, message: Str) -> scan.ParseError {
  scanner.error_at(scanner.offset() - word.size, message)
}
