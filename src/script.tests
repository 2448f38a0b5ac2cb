import ./samples { Offer, for_prices }

test "reads every command" {
  text = """
    # A comment, and then a blank line.

    broker hub
    broker paris under hub  # Another comment.
    broker lyon under paris
    subscribe ann at lyon where price >= 1 and price <= 2
    publish e at hub with price = 1, region = "eu"
    change ann
    change ann where price = 3
    pause ann
    resume ann
    cancel ann
    subscribe ann at hub
    crash paris
    wait 7
    restart paris
    settle
    tables
    """
  expect parse(text) == Script {
    brokers: ["hub", "paris", "lyon"],
    parents: [0, 1],
    commands: [
      :subscribe(2, "ann", for_prices(1, 2)),
      :publish(0, Frozen.of(Offer { price: 1, region: :eu }.event("e"))),
      :change(2, "ann", Subscription.everything()),
      :change(2, "ann", for_prices(3, 3)),
      :pause("ann"),
      :resume(2, "ann"),
      :cancel(2, "ann"),
      :subscribe(0, "ann", Subscription.everything()),
      :crash(1),
      :wait(7),
      :restart(1),
      :settle,
      :tables,
    ],
  }
}

expect parse("# nothing\n") fails Mistake.no_brokers
expect parse("broker a under a") fails Mistake.on_line(1, 16, "there's no broker named a")
expect parse("broker a\npublish e at a with tag = \"#1\"").commands.size == 1

fn mistake_in(lines: Str) -> Text {
  _ = parse("broker a\n{lines}") catch :on_line(line, column, message) {
    return "{line}:{column}: {message}"
  }

  "none"
}

test mistake_in {
  "broker b"                                   => "2:9: expected `under` and an earlier broker"
  "broker a under a"                           => "2:8: there's already a broker named a"
  "subscribe ann at b"                         => "2:18: there's no broker named b"
  "subscribe ann a"                            => "2:15: expected `at` and a broker"
  "subscribe ann at a\nsubscribe ann at a"     => "3:11: ann already has a subscription"
  "subscribe ann at a where x = 1 xor x = 2"   => "2:32: expected the end of the line"
  "subscribe ann at a where (x = 1))"          => "2:33: expected the end of the line"
  "subscribe ann at a\ncancel ann\ncancel ann" => "4:8: ann has no subscription"
  "change ann"                                 => "2:8: ann has no subscription"
  "subscribe ann at a\nchange ann at a"        => "3:12: expected the end of the line"
  "pause ann"                                  => "2:7: ann has no subscription"
  "resume ann"                                 => "2:8: ann has no subscription"
  "subscribe ann at a\nresume ann"             => "3:8: ann isn't paused"
  "subscribe ann at a\npause ann\npause ann"   => "4:7: ann is already paused"
  "crash a\ncrash a"                           => "3:7: a is already down"
  "restart a"                                  => "2:9: a isn't down"
  "wait -1"                                    => "2:6: expected a number of ticks from 0 to 4294967295"
  "explode a"                                  => "2:1: there's no command named explode"
}
