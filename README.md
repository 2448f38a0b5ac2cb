# brokers

A simulated tree of message brokers. Consumers subscribe with conditions on an event's fields. Each
broker tells its neighbors only the broadest of them, over links that lose, repeat and reorder
messages, and forwards an event only toward those who asked for it. The command plays a script, and
prints the deliveries and each broker's reduced forwarding table.

    stet build
    tmp/main examples/prices.txt
    tmp/main examples/prices.txt --loss 30 --repeat 20 --delay 5 --seed 7 --trace

The first run prints [examples/prices.out](examples/prices.out). In the second, 30% of messages are
lost, 20% of the rest arrive twice, each takes 1 to 5 ticks, and every message and change to a table
is printed. With no file, the script is read from standard input. The exit code is 1 for a mistake in
the script, and 2 for a wrong option or a file that can't be read.

## Scripts
There's one command on each line, and `#` begins a comment.

| Command | What it does |
|-|-|
| `broker hub` | Declares the first broker |
| `broker paris under hub` | Declares another, linked to an earlier one |
| `subscribe ann at paris where price < 20 and region starts_with "eu"` | Without `where`, it asks for everything |
| `publish lamp at hub with price = 12.5, region = "eu-west"` | `with` is optional |
| `cancel ann` | Ends Ann's subscription |
| `crash hub` | It loses its tables, but not the events on its disk |
| `restart hub` | It rebuilds its tables from its neighbors |
| `wait 10` | Lets 10 ticks pass |
| `settle` | Lets time pass until nothing more can happen |
| `tables` | Prints the tables as they are now |

Only `wait` and `settle` take time, so put `settle` after subscriptions that have to be in force for
the next event. Every script ends as if with `settle` and `tables`.

Numbers are compared by `=`, `<`, `<=`, `>` and `>=`, and text by `=` and `starts_with`. Numbers are
exact, with up to 12 digits before the point and 6 after. In text, write `\"` and `\\`.

## How it works
- `conditions` and `interest` work out what covers what, and keep the broadest.
- `forwarding` sends changes in numbered updates, one at a time. A withdrawal travels in the same
  update as the narrower conditions it hid, and those are installed first.
- `queues` repeats an event until it's acknowledged or no longer wanted, and takes each one once.
- `links` and `broker` are the rules that each node follows. A restarted broker withdraws nothing
  from one neighbor until it has heard from all the others, and holds the events that it can't route.
- `receipts` is each consumer's own memory of what it has received. One that moves can meet an event
  again at another broker, and knows it by the id that it was given when it was published.
- `network` is the simulation, and `script`, `notation`, `playback` and `report` are the command.

Work grows with the number of brokers times the square of the number of subscriptions that don't
cover each other. 100 brokers with 10,000 subscriptions and 10,000 events take 15 to 35 seconds.
Receipts are kept for the whole run. They take under a byte for each delivery to a consumer who
receives every event, and about 50 bytes for one who receives few.

## What's proved
The rules are numbered as in [NOTES.md](NOTES.md).

- A broker delivers an event only to a consumer who's subscribed there, and whose condition matches
  it (rule 1). When it routes an event, it skips no such consumer of its own.
- If one condition covers another, it matches every event that the other does.
- Whatever a link loses, repeats or reorders, each update that changes a table leaves it covering all
  that the sender wanted when it made the update, hidden or not (rule 2, for one link, from one crash
  to the next).
- A broker sends an event only on a link whose table matches it. Once a sender that isn't recovering
  has nothing more to say, that table holds just conditions that it wants, and none of them covers
  another (rules 3 and 4, for one link).
- A link's receiver accepts each event's number at most once.
- In a whole run, no consumer receives the same event id twice, whoever moves or crashes (rule 6). A
  delivery that reaches the simulation's log is left out only if that consumer has already received
  that id (rule 7).

## What's only tested
- That the links add up to rules 2 to 5 for a whole tree: that a broker wants just what its consumers
  and other neighbors do, that messages from before a crash are ignored, and that a run settles.
  `src/rules.tests` checks rules 1 to 6 as it plays random histories with faults, crashes and moves,
  message by message, and `test/large.py` checks a large run of the built program.
- That each `publish` has its own id and keeps it on its way, and that every delivery that a broker
  makes reaches the log, which rules 6 and 7 rest on. `src/playback.tests` compares the whole trace of
  random scripts, where consumers move and events look alike, with a model's.
- That matching means what this page says, and that every condition which includes another is seen
  to cover it. Both are compared with a plain model.
- Reading scripts, the simulation, and what's printed.
