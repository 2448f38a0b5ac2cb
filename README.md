# brokers

This program simulates a tree of message brokers, to show how events can travel only toward the
consumers who asked for them. Consumers subscribe with conditions on an event's fields. Each broker
tells its neighbors only the broadest of those, over links that may lose, repeat and reorder messages.
You write a script of subscriptions, events and crashes, and the program prints who receives what,
and each broker's forwarding table.

## A first run
Build the program, and give it a script:

```sh
stet build
tmp/main <<'END'
broker hub
broker paris under hub
subscribe ann at paris where price < 100
subscribe bo at paris where price < 20
settle
publish lamp at hub with price = 50
settle
crash hub
restart hub
tables
END
```

It prints this:

```text
[4] ann receives lamp with price = 50
[6] tables, not settled
  hub
    to paris: (still recovering)
  paris
    for ann: price < 100
    for bo: price < 20
    to hub: nothing
[10] tables
  hub
    to paris: price < 100
  paris
    for ann: price < 100
    for bo: price < 20
    to hub: nothing
```

- The number in brackets is the *tick*, which is the simulated time. Here a message takes one tick.
- A `for` line is a condition of one of that broker's own consumers.
- A `to` line says which events the broker forwards to that neighbor. Ann's condition covers Bo's, so
  the hub only has hers.
- `nothing` means that the neighbor has asked for no events. Nobody has subscribed at the hub.
- `not settled` means that the tables may still change. The network has *settled* when every broker is
  up, every table has recovered from any crash, and every update to a table is acknowledged.
- `(still recovering)` means that the broker lost this table in a crash, and has yet to get all of it
  back from the neighbor.

The tables come twice, because every script ends as if with `settle` and `tables`.

## Running it
The script is read from standard input, unless you name a file:

    tmp/main examples/prices.txt
    tmp/main examples/prices.txt --loss 30 --repeat 20 --delay 5 --seed 7 --trace

The first run prints [examples/prices.out](examples/prices.out). In the second, 30% of messages are
lost, 20% of the rest arrive twice, and each takes 1 to 5 ticks, as the seed decides. `--trace` also
prints every message, crash and change to a table.

The exit code is 1 for a mistake in the script, 2 for a wrong option or a file that can't be read, and
3 if the output can't be written. A closed pipe ends the program quietly, with 141.

## Scripts
There's one command on each line, and `#` begins a comment. [NOTES.md](NOTES.md) has the finer rules.

| Command | What it does |
|-|-|
| `broker hub` | Declares the first broker |
| `broker paris under hub` | Declares another, linked to an earlier one |
| `subscribe ann at paris where price < 20 and region starts_with "eu"` | Without `where`, it asks for everything |
| `publish lamp at hub with price = 12.5, region = "eu-west"` | `with` is optional |
| `change ann where region in ("uk", "ch") or price < 5` | Replaces all of Ann's conditions in one step. Without `where`, she asks for everything |
| `pause ann` | She receives nothing, and her events wait at her broker |
| `resume ann` | Delivers what's waiting, in the order in which it reached her broker |
| `cancel ann` | Ends Ann's subscription. It ends a pause too, and drops what was waiting |
| `crash hub` | It loses its tables, but not the events on its disk |
| `restart hub` | It rebuilds its tables from its neighbors |
| `wait 10` | Lets 10 ticks pass |
| `settle` | Lets time pass until nothing more can happen |
| `tables` | Prints the tables as they are now |

Only `wait` and `settle` take time, so put `settle` after subscriptions that have to be in force for
the next event. While a broker is down, even `settle` can't make the network settle.

### Conditions
Numbers are compared by `=`, `<`, `<=`, `>` and `>=`, and text by `=` and `starts_with`. Numbers are
exact, with up to 6 digits after the point, and up to about 9.2 trillion in size. In text,
write `\"` and `\\`.

Tests are joined by `and` and `or`. `and` binds tighter, and parentheses group, up to 50 deep.
`size in (1, "large")` means `size = 1 or size = "large"`. Multiplied out, a subscription is up to
1,000 *alternatives*, each with only `and`. Those that can't be met, or that repeat or are covered by
another of them, are dropped, and the tables have a `for` line for each of the rest. An event that
meets any of them is received once.

Numbers are written without commas. In a list, a comma with a digit right before it and exactly three
digits right after it is a mistake, since `(100,200)` could be one number or two. Write `(100200)` or
`(100, 200)`. Any other comma parts two values, so `(1,5)` is still 1 and 5, and not one and a half.

### Changes, cancellations and moves
After a `change`, the consumer receives only events that meet the new conditions, even of those that
were on their way. Once its subscription has settled, it misses no later event that meets that and
every change since.

A consumer moves to another broker by `cancel` and `subscribe`. That can lose events that are on their
way, and so can a `cancel` and a `subscribe` at the same broker.

A `cancel` can change the order in which a broker serves its other consumers. They're served in the
order in which they subscribed, but when one cancels, the last takes its place.

### Events that wait
A paused consumer keeps its subscription, and its place in the order of deliveries. Pausing and
resuming take no time and send no message. Any number of events may wait, even past the end of the
script, and the tables count them, as in `for ann: (paused, 2 events waiting)`. They outlast a crash,
and if the broker is down at the `resume`, they're delivered when it restarts. A `change` doesn't end
a pause, and an event that it has ruled out isn't counted or delivered.

A broker that's down shows only a count, as in `hub is down, with 4 events waiting`. That has the
events published to it since the crash, and those kept for each of its consumers. It also has an event
once for each link that hasn't acknowledged it, so consumers may already have some of those.

## What's proved
The compiler proves these for any tree, whatever is lost, repeated or reordered, and whoever moves,
changes or crashes. The proofs begin once a script has been read, and end at the log that the output
is printed from. They say that nothing wrong happens, and not that a run ends or never panics, or
that a message ever arrives. The rules are numbered as in [NOTES.md](NOTES.md).

Of conditions:
- An event matches a subscription just when it meets the comparisons, `and`s, `or`s and lists that
  were read. A subscription is only refused as impossible if no event could meet it.
- A condition that covers another matches every event that the other does. Searching an index finds
  the same conditions as comparing with each would.

Of a whole run:
- A consumer only receives events that match its subscription at that moment (rule 1), and none while
  it's paused (rule 9). Only commands that name it change its subscription.
- Once the network has settled, each table has just the broadest alternatives beyond its link (rule
  4), and an event is only sent on a link if someone beyond it wants it (rule 3).
- No consumer receives an event twice (rule 6). A delivery is only held back if that consumer is
  paused, or has already received that very event (rule 7).
- During a pause, no waiting event is lost or reordered, even in a crash. The consumer's count is of
  just those that meet its present conditions.

Of one step, at one broker or on one link:
- Whenever a running broker's table changes, it's left covering all that the neighbor wanted when it
  made the update. A restarted broker withdraws nothing from a link until its other tables have
  recovered (rule 2).
- A `subscribe`, `change` or `cancel` sends at most one update on each link. Unless the link is
  recovering, that has just the difference in its broadest conditions.
- An event that's new to a running broker reaches each matching consumer there, or waits for one who's
  paused. The broker keeps it for each other neighbor, even through a crash, until that neighbor
  acknowledges it or is known not to ask for it (rule 5).
- A broker routes an event only if its number on that link is new. It then sends it once on each other
  link that asks for it, and never back (rule 8).
- A `resume` at a running broker delivers each waiting event that still matches, and a restart does the
  same for its consumers who aren't paused. A `cancel` leaves none waiting.
- Pausing, resuming and making an event wait take no time, send nothing, and change nothing for any
  broker or any other consumer (rule 10).

Positions in lists, counters and `require` lines that the compiler can't prove are checked as the
program runs. So is that a condition which is taken out of an index is where it was put.

## What's only tested
`stet test --scripts` runs the tests, and `stet prove --thorough` checks the proofs.

| What | Where |
|-|-|
| A run settles, and the single steps add up, so that subscriptions stay covered along a path, and each wanted event arrives and is routed once (rules 2, 5 and 8) | `src/rules.tests`, on random histories, and `test/large.py` |
| The network carries what brokers send, and times their retries. A restart sends the events that were held, and leaves alone those at other brokers that are down | `src/network.tests` and `src/rules.tests` |
| A pause leaves a whole run the same for everyone else (rule 10). A `resume` delivers in order, and loses nothing if it has to wait for a restart | `src/playback.tests` and `test/pauses.py` |
| Every condition that includes another is seen to cover it. Every impossible subscription is refused, and every impossible alternative dropped. No alternatives are merged | `src/meaning.tests`, against a plain model |
| The limits on alternatives and on nesting hold | `src/formulas.tests`, `src/notation.tests` and `test/limits.py` |
| No number with a thousands comma is read as several values (rule 11) | `src/notation.tests` |
| Scripts are read, faults are drawn, and the log and the tables are printed as they should be | `src/cases/`, `src/main.tests` and `src/playback.tests` |
| Nested subscriptions, long backlogs and outages don't make a run crawl | `test/nesting.py`, `test/backlogs.py` and `test/outage_*.py` |

## What it costs
- Each alternative takes a few microseconds for each link that it reaches, so long as the conditions
  test a few sets of fields. If they each test other fields, or limit many fields at once, the work may
  grow with the square of their number.
- Comparing two alternatives can take the square of their number of fields. On three brokers, 1,000
  that share 100 fields take under a second.
- Each event is compared with a broker's consumers and table entries one by one. 100 brokers with
  10,000 subscriptions and 10,000 events take 8 to 18 seconds.
- A `cancel` takes time for each subscription that it brings to light, so making and canceling one that
  hides 1,000 others, 1,000 times over, takes about 3 seconds.
- What each consumer has received is remembered for the whole run. That takes under a byte for each
  delivery to one who receives every event, and about 50 bytes for one who receives few.
- A waiting event takes about 20 bytes for each consumer. `tables` only goes through those that are new
  since the last, or through all of a consumer's if its conditions have changed since then.

## The modules
- `conditions` works out what matches and what covers what. `formulas` multiplies conditions out, and
  `subscriptions` keeps a consumer's alternatives.
- `interest` counts who wants each condition, and `broadest` keeps those that nothing covers. They
  search an `index`, a tree whose `outlines` let a search pass over many conditions at once.
- `forwarding` sends changes to a neighbor's table in numbered updates. A withdrawal travels in the
  same update as the narrower conditions that it hid. `sessions` ignores updates from before a crash.
- `queues` repeats an event until it's acknowledged or no longer wanted, and takes each one once.
- `links` and `broker` are the rules that each node follows.
- `mailboxes` decides what becomes of an event that's routed to a consumer. Its `receipts` show whether
  it's a repeat, and its `backlogs` keep it during a pause.
- `network` simulates links, faults and time. Its part `handover` passes deliveries to the mailboxes.
- `script` and `notation` read a script, `playback` plays it, and `report` writes the output.
- `in_step`, `one_broker`, `whole_tree` and `deliveries` have only proofs, and the terms that claims use.
