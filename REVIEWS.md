# Reviews

## 2027-01-07, at fc4993a (after pauses)

I found no wrong delivery, wrong table or panic, and one bug of speed.

### Bug: `tables` takes minutes while many events wait for paused consumers
This script has 100 paused consumers and 100,000 events, with `tables` after every 100 of them:

    print("broker hub")
    for c in range(100): print(f"subscribe c{c} at hub where price < 20\npause c{c}")
    for i in range(100_000):
        print("publish lamp at hub with price = 5")
        if i % 100 == 99: print("tables")

It should take seconds. Any number of events may wait, and `tables` is the only way to watch a
backlog grow. The script takes 1.4 s without its `tables` lines, and 4.5 s without its pauses, when it
prints 10 million deliveries.

It took 2 minutes. One paused consumer is enough, if it has a long list: with `s in (…)` of 1,000
texts, 50,000 events that go through those in turn, and 500 `tables`, a run took 54 s, and 0.5 s
without the pause. README.md says that each `tables` goes through all waiting events, but not that it
can cost this much.

### For the owner to decide
README.md or NOTES.md names each of these gaps, except where noted. I saw each one. In the scripts,
`;` stands for a new line.
- **A pause can lose events, with no word of it.** In `broker h; subscribe a at h where p < 9;
  pause a; publish e at h with p = 1; change a where p > 5; resume a`, `e` is never delivered, though
  it would have been without the pause. This is the first open question in NOTES.md.
- **So can a `cancel` after a `resume`, if the broker is down.** `broker h; subscribe a at h; pause a;
  publish e at h; crash h; resume a; cancel a; restart h` delivers nothing. This follows from the
  second open question.
- **`settle` doesn't put a subscription in force while a broker on the way is down,** and doesn't say
  so. In `broker hub; broker paris under hub; crash paris; subscribe ann at paris; settle;
  publish lamp at hub; restart paris`, Ann never gets the lamp, and the last tables look healthy.
- **A broker that stays down can keep a cancellation from others that can reach each other.** In
  `broker a; broker b under a; broker c under b; subscribe ann at b; settle; crash c; crash b;
  restart b; settle; cancel ann; settle; publish lamp at a`, the lamp crosses to `b`, and is kept
  for `c`, though nobody has a subscription.
- **A later event can overtake an earlier one from the same broker,** which matters if it's an update
  to it. `broker h; broker p under h; subscribe ann at p; settle; publish v1 at h; publish v2 at h`,
  with `--delay 5 --seed 2`, delivers `v2` first.
- **One consumer's `cancel` can reorder the others' deliveries.** If Ann, Bo and Cy subscribe at one
  broker in that order, and Ann cancels, Cy is then served before Bo. No page says what the order is,
  though README.md speaks of keeping one's place in it. A pause makes no difference to this.
- **A script whose lines end in CR alone can run as just its first line,** with exit code 0, if that
  line has a comment.
- **Large runs are slow.** 100 brokers with 10,000 subscriptions that don't cover each other, 10,000
  events and 3,000 cancellations took 2 min 12 s. 1,000 alternatives that share 100 fields took 41 s on
  three brokers. README.md doesn't give this one: 10,000 changes took 26 s while a recovering link
  held up to 100,000 events.

### What I tried
- 24,000 random scripts against a model of my own, on up to 7 brokers, with up to 85% loss, repeats,
  delays, crashes, moves, changes and pauses. It checked rules 1, 4, 5, 6, 9 and 10 on whole runs, and
  that a pause keeps the order of deliveries. Half also checked that a subscription made during an
  outage works among the brokers that can reach each other.
- About 100 odd inputs: numbers at their limits, exponents, `#` and escapes in text, emoji and
  joiners, a byte-order mark, CR LF, keywords as names, 50 and 51 groups, names that begin with each
  other in the tables, and the largest options.
- A script through a link and a pipe, a folder as the script, a full disk, and the output as input.
- A chain of 100,000 brokers, a star of 10,000, and 1,000 restarts with a long queue.

### What's called proved
In a scratch copy, `Formula.multiply_out` still proved when it refused no impossible subscription, and
`Network.carry_out` still proved when it sent no event. The claims about outages leave out `restart`,
even another broker's. README.md now lists all three as only tested.

## 2027-01-07, at fdf3630 (a second look)

I found no wrong delivery, wrong table or panic, and three more bugs of speed. The code hasn't changed
since the review above, so its bug stands too. Times are from a machine that was running up to three
of these at once.

### Bug 1: one consumer's changes take minutes, once its broker has restarted beside one that's down

    print("broker hub\nbroker edge under hub\nbroker dead under edge")
    for b in range(50): print(f"broker b{b} under hub")
    print("subscribe ann at edge where id = 0\ncrash dead\ncrash edge\nrestart edge")
    for i in range(10_000): print(f"change ann where id = {i}\nsettle")

It should take seconds. There's only ever one subscription, with one alternative, and README.md says
that work grows with the alternatives that don't cover each other. Without the crash and restart of
`edge`, it takes 1.6 s.

It took 4 min 22 s, and with 20,000 changes I stopped it after 9 minutes. The last tables have all
10,000 of Ann's versions, at each of 51 brokers. NOTES.md allows those entries to stay, but no page
says that they cost this much.

### Bug 2: canceling nested subscriptions from the broadest down still takes minutes
These are price alerts, each canceled as the price falls past it:

    print("broker hub")
    for b in range(30): print(f"broker b{b} under hub")
    for c in range(10_000): print(f"subscribe c{c} at hub where price < {c}")
    print("settle")
    for c in reversed(range(10_000)): print(f"cancel c{c}")

It should take seconds. No link ever has more than one entry, and each cancel brings just one
subscription to light, so neither of README.md's warnings applies. Without `reversed`, it takes 0.7 s.

It took 3 min 47 s. `change` does it too. On a hub with 10 neighbors, 5,000 consumers with `seq > 0`
to `seq > 4999`, who take turns to move on to the next unused number, took 94 s for 20,000 changes.

### Bug 3: new subscriptions are nine times slower at a hub that has restarted while a neighbor is down

    print("broker hub")
    for b in range(50): print(f"broker b{b} under hub")
    print("crash b0\ncrash hub\nrestart hub")
    for c in range(3000): print(f"subscribe c{c} at b{1 + c % 49} where id = {c}\nsettle")

It should take about as long as it does without the crash and restart of `hub`, which is 17 s. Nothing
is withdrawn and no event is held, and the tables are as long either way.

It took 2 min 37 s. With 5,000 subscriptions it took 7 min 22 s, against 52 s.

### For the owner to decide
I saw each of these, and the review above has none of them. In the scripts, `;` stands for a new line.
- **Commas in a list's numbers give a different subscription, with no warning.** `qty in (1,000, 2,500)`
  means 1, 0, 2 or 500, so the consumer misses `qty = 1000` and receives `qty = 0`. Elsewhere `1,000`
  is a mistake, and the program writes its own counts that way.
- **A move loses events that are on their way.** `broker h; broker p under h; broker q under h;
  subscribe ann at p; settle; publish e at h; cancel ann; subscribe ann at q` delivers nothing. README.md
  offers `change` in place of `cancel` and `subscribe`, but that can't move a consumer.
- **A change that's undone at once can lose a later event.** `broker h; broker p under h;
  subscribe ann at p where n = 1; settle; change ann where n = 2; change ann where n = 1; wait 1;
  publish e at h with n = 1` delivers nothing. Rule 5 allows it.
- **A new consumer can receive an event from long before it subscribed,** with nothing to show its
  age: `broker h; crash h; publish old at h; wait 1000000; subscribe ann at h; restart h`. NOTES.md
  allows it.
- **A down broker's count can be read as more lost work than there is.** `broker h; broker a under h;
  broker b under h; subscribe x at a; subscribe y at b; settle; publish e at h; crash h` ends with
  `h is down, with 2 events waiting`, though there's one event, and both consumers have received it.
  No page says that it counts once for each link, until it's acknowledged.
- **Text that looks the same may not match.** `"Zürich"` with `ü` as one character doesn't match it
  with `u` and a separate accent. NOTES.md says that text is compared byte by byte.

### What I tried
- 30,000 random scripts of subscriptions and events, over half with a mistake, against a reader of my
  own. It checked each mistake's line and column, each delivery and its printed values, and that every
  printed condition reads back as the right one.
- Every Unicode character in text. Beyond what NOTES.md lists, only the private ones from U+10FE80 to
  U+10FEFF are refused.
- 4,000 long histories on up to 14 brokers, with up to 93% loss, neighbors that keep crashing while
  their messages are on the way, and all brokers down at once. I replayed `--trace`, and checked that
  it adds up to the printed tables, that no event is sent unless a table asks for it, that `--trace`
  changes no other line, and that a run repeats exactly. I also checked rules 5, 6 and 8, and rule 4
  whenever the tables didn't say "not settled", even in the middle of a run.
- That losses, repeats and delays come at the rates asked for, over 100,000 events.
- Odd and repeated options, closed standard input and output, and UTF-16.
- A million events, an event with 200,000 fields, a text of 2 million characters, 10,000 brokers that
  all crash and restart, and whole tables at 99% loss. None took over 10 s, but the million events,
  with no `wait` between them, took 1.2 GB.
