# brokers

A simulated tree of message brokers. Consumers subscribe with conditions on an event's fields. Each
broker tells its neighbors only the broadest of them, over links that lose, repeat and reorder
messages, and forwards an event only toward those who asked for it. The command plays a script, and
prints the deliveries and each broker's reduced forwarding table.

    stet build
    tmp/main examples/prices.txt
    tmp/main examples/prices.txt --loss 30 --repeat 20 --delay 5 --seed 7 --trace

The first run prints [examples/prices.out](examples/prices.out). In the second, 30% of messages are
lost, 20% of the rest arrive twice, each takes 1 to 5 ticks, and every message and change to a table
is printed. With no file, the script is read from standard input. The exit code is 1 for a mistake in
the script, 2 for a wrong option or a file that can't be read, and 3 if the output can't be written.
A closed pipe ends it quietly, with 141.

## Scripts
There's one command on each line, and `#` begins a comment.

| Command | What it does |
|-|-|
| `broker hub` | Declares the first broker |
| `broker paris under hub` | Declares another, linked to an earlier one |
| `subscribe ann at paris where price < 20 and region starts_with "eu"` | Without `where`, it asks for everything |
| `publish lamp at hub with price = 12.5, region = "eu-west"` | `with` is optional |
| `change ann where region in ("uk", "ch") or price < 5` | Replaces all of Ann's conditions in one step. Without `where`, she asks for everything |
| `pause ann` | She receives nothing, and her events wait at her broker |
| `resume ann` | Delivers what's waiting, in the order in which it reached her broker |
| `cancel ann` | Ends Ann's subscription. It ends a pause too, and drops what was waiting |
| `crash hub` | It loses its tables, but not the events on its disk |
| `restart hub` | It rebuilds its tables from its neighbors |
| `wait 10` | Lets 10 ticks pass |
| `settle` | Lets time pass until nothing more can happen |
| `tables` | Prints the tables as they are now |

Only `wait` and `settle` take time, so put `settle` after subscriptions that have to be in force for
the next event. Every script ends as if with `settle` and `tables`.

Numbers are compared by `=`, `<`, `<=`, `>` and `>=`, and text by `=` and `starts_with`. Numbers are
exact, with up to 6 digits after the point, and up to about 9.2 trillion in size. In text,
write `\"` and `\\`.

Tests are joined by `and` and `or`. `and` binds tighter, and parentheses group, up to 50 deep.
`size in (1, "large")` means `size = 1 or size = "large"`. Multiplied out, a subscription is up to
1,000 alternatives, each with only `and`. Those that can't be met, or that another of them covers,
are dropped, and the tables have a `for` line for each of the rest. An event that meets any of them
is received once.

Numbers are written without commas. In a list, a comma with a digit right before it and exactly three
digits right after it is a mistake, since `(100,200)` could be one number or two. Write `(100200)` or
`(100, 200)`. Any other comma parts two values, so `(1,5)` is still 1 and 5, and not one and a half.

After a `change`, the consumer receives only events that meet the new conditions. Once its
subscription has settled, it misses no later event that meets that and every change since. With a
`cancel` and a `subscribe`, it might.

A paused consumer keeps its subscription, and its place in the order of deliveries. Pausing and
resuming take no time and send no message. Any number of events may wait, even past the end of the
script, and the tables count them, as in `for ann: (paused, 2 events waiting)`. They outlast a crash,
and if the broker is down at the `resume`, they're delivered when it restarts. One that a `change` has
since ruled out isn't counted or delivered.

## How it works
- `conditions` works out what covers what. `interest` counts who wants each, and keeps the `broadest`.
  They search an `index`, a tree whose `outlines` let a search pass over many conditions at once.
- `formulas` counts the alternatives of conditions as they're written, and multiplies them out.
  `subscriptions` keeps a consumer's broadest. On links, each alternative stands by itself.
- `forwarding` sends changes in numbered updates, one at a time. A withdrawal travels in the same
  update as the narrower conditions it hid, and those are installed first.
- `sessions` is one end of a link's subscriptions. It ignores messages from before a crash.
- `queues` repeats an event until it's acknowledged or no longer wanted, and takes each one once.
- `links` and `broker` are the rules that each node follows. A restarted broker withdraws nothing
  from one neighbor until it has heard from all the others, and holds the events that it can't route.
- `receipts` is each consumer's own memory of what it has received. One that moves can meet an event
  again at another broker, and knows it by the id that it was given when it was published.
- `mailboxes` has the consumers' receipts, pauses and `backlogs`, where routing can't see them.
- `network` is the simulation, and its part `handover` passes deliveries to the mailboxes. `script`,
  `notation`, `playback` and `report` are the command.
- `in_step`, `one_broker`, `whole_tree` and `deliveries` have only proofs, and the terms that claims use.

Each alternative takes a few microseconds for each link that it reaches, so long as the conditions
test a few sets of fields. Those that each test other fields, or limit many fields at once, may still
be compared with each other, and then the work grows with the square of their number.
Each event is compared with a broker's consumers and table entries one by one. 100 brokers with 10,000
subscriptions and 10,000 events take 8 to 18 seconds.
A cancel takes time for each subscription that it brings to light, so making and canceling one that
hides 1,000 others, 1,000 times over, takes about 3 seconds.
Comparing two alternatives can take the square of their number of fields. On three brokers, 1,000 that
share 100 fields take under a second.
Receipts are kept for the whole run. They take under a byte for each delivery to a consumer who
receives every event, and about 50 bytes for one who receives few.
A waiting event takes about 20 bytes for each consumer. `tables` only goes through those that are new
since the last, or through all of a consumer's if its conditions have changed since then.

## What's proved
The rules are numbered as in [NOTES.md](NOTES.md). The proofs hold for any tree, whatever is lost,
repeated or reordered, and whoever moves, changes or crashes. They begin once a script has been read,
and end at the log that the output is printed from. They say that nothing wrong happens, and not that
a run ends or never panics, or that a message which a broker sends ever arrives.

The network has *settled* when every broker is up, every table has recovered from any crash, and every
update is acknowledged. The `settle` command doesn't get it there while a broker is down.

- **Matching.** An event matches a condition just when it has every field that's tested, with a value
  of the right kind that passes. Each of the five comparisons means what it says for every number,
  text is compared byte by byte, and `and` asks for both tests. If one condition covers another, it
  matches every event that the other does.
- **Alternatives.** An event meets one of a subscription's alternatives just when it meets the `and`s,
  `or`s and lists as they were read. A subscription is only refused as impossible if no event could
  meet it. None of its alternatives covers another.
- **Searching.** An index finds just the conditions that comparing with each of them would. That a
  condition which is taken out of one is where it was put is checked on every call.
- **One update for each change.** For a `subscribe`, `change` or `cancel`, a broker sends at most one
  update on each link, and nothing else. Unless the link is recovering from a crash, the update has
  just the difference between its broadest conditions and what the neighbor was told, and there's
  none without a difference.
- **Only what was asked for (rule 1).** A consumer only receives an event at its own broker, and only
  if its subscription matches at that moment. Nothing but `subscribe`, `change` and `cancel` changes a
  subscription, and each sets just that consumer's, even while its broker is down.
- **Nothing hidden is left uncovered (rule 2), one link at a time.** Whenever a running broker's table
  changes, it's left covering all that the neighbor wanted when it made the update, hidden or not. A
  broker wants just what its consumers and its other tables do. After a crash, it withdraws nothing
  from a link until its other tables have recovered.
- **No needless traffic (rule 3).** Once the network has settled, an event is only sent on a link if
  some consumer beyond it, however far, wants it.
- **Only the broadest (rule 4).** Once the network has settled, each table has only alternatives of
  consumers beyond its link, it covers all of theirs, and none of its entries covers another.
- **No event is lost (rule 5), one step at a time.**
  - A settled table asks for every event that someone beyond it wants.
  - An event that's published at a running broker, or first arrives at one, reaches each matching
    consumer there, or waits for one who's paused.
  - The broker keeps it for each other neighbor, even through a crash, and each retry sends it again.
    It lets go only when that neighbor acknowledges it, or the table doesn't ask for it and isn't
    recovering.
  - A broker only acknowledges an event, or takes it for a repeat, if it has come on that link or the
    sender has given it up.
  - A broker that's down keeps the events that it had yet to pass on, and those published to it.
- **No event twice, and none mistaken for another (rules 6 and 7).** Each `publish` has an id of its
  own, which stays with its event. In a whole run no consumer receives an id twice. A broker's
  delivery is only held back if the consumer has already received that id, or is paused.
- **Routed once (rule 8), for one broker.** Events are numbered on each link. A broker routes one only
  if its number is new, and never forgets a number, even in a crash. It then sends the event once on
  each other link whose table asks for it, and never back. A retry has the same number and event.
- **Pauses (rule 9).** A paused consumer receives nothing. Nothing but `pause`, `resume` and `cancel`
  begins or ends a pause, and each sets just that consumer's. While it lasts, each event waits behind
  the earlier ones, and none is lost or reordered, even in a crash. After a `resume` at a running
  broker, the consumer has received each one that meets its present conditions, and none is left. A
  restart does the same for its consumers who aren't paused. A `cancel` leaves none waiting. A
  consumer's count of waiting events is just those that meet its present conditions, whatever was
  counted before, and counting loses none.
- **A pause affects nobody else (rule 10), one step at a time.** Pausing, resuming and making an event
  wait take no time, send nothing, and change no broker and none of the seed's faults. They change
  nothing that another consumer has received or has waiting.

## What's only tested
- That a run settles, and that the steps of rule 5 add up, so that the event does arrive, also across
  changes. That needs the simulated network to carry what brokers send and to time their retries, and
  a restarted broker to send the events that it held. It also needs one broker's restart to leave
  alone the events at another that's still down.
- That rule 2 adds up along a path, so that a subscription, or a later change of it, stays covered
  at every broker it has reached while others crash and recover, and that rule 8 does, so that an
  event has one number on each link. `src/rules.tests` checks rules 1 to 6, 8 and 9 as it plays random
  histories with faults, crashes, moves, changes and pauses, message by message, and fails one that
  doesn't settle. `test/large.py` checks a large run of the built program.
- That the steps of rule 10 add up, so that a whole run is the same for everyone else. That a `resume`
  delivers in order, and that nothing is lost between one at a broker that's down and its restart.
  `src/playback.tests` compares the traces of random scripts with and without a consumer's pauses, and
  their deliveries with a model's. `test/pauses.py` has 300,000 events wait, and 50,000 consumers pause.
- That every condition which includes another is seen to cover it. If one weren't, a table would have
  a needless entry (rule 4). `src/meaning.tests` compares conditions with a plain model, from their
  text to what they match and cover.
- That every subscription which no event could meet is refused, and every such alternative dropped.
  `src/meaning.tests` compares both with a model.
- That the alternatives are just those of multiplying out, with none merged, and the limits on their
  number and on nesting. `src/meaning.tests` has a model of the first, and `test/limits.py` runs the
  largest subscriptions, and ones far too large, through the built program.
- That no number with a thousands comma is read as several values (rule 11), and that no other comma
  between a list's values is refused. `src/notation.tests` draws such numbers, and tries pairs of values.
- Reading scripts, building the tree that a script declares, handing each command to the right broker,
  drawing faults, and printing the log and the tables, which add up a down broker's waiting events.
  `src/playback.tests` compares the whole trace of random scripts, where consumers move and events
  look alike, with a model's.
- Time and memory. `test/outage_held_events.py` limits how much outages slow a run, and `src/rules.tests` checks that the log only has to hold one event's
  deliveries at a time. `test/nesting.py`, `test/backlogs.py` and `test/outage_old_entries.py` check that the work
  stays in step with the script's length while nested subscriptions are given up, a backlog is watched
  or old entries pile up. `test/outage_subscriptions.py` checks that no outage makes the same steps much slower.

Positions in lists, counters and `require` lines that the compiler can't prove are checked at run time.
