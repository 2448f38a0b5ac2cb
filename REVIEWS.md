# Reviews

## 2027-01-07, at fc4993a (after pauses)

I found no wrong delivery, wrong table or panic, and one bug of speed.

### Bug: `tables` takes minutes while many events wait for paused consumers
This script has 100 paused consumers and 100,000 events, with `tables` after every 100 of them:

    print("broker hub")
    for c in range(100): print(f"subscribe c{c} at hub where price < 20\npause c{c}")
    for i in range(100_000):
        print("publish lamp at hub with price = 5")
        if i % 100 == 99: print("tables")

It should take seconds. Any number of events may wait, and `tables` is the only way to watch a
backlog grow. The script takes 1.4 s without its `tables` lines, and 4.5 s without its pauses, when it
prints 10 million deliveries.

It took 2 minutes. One paused consumer is enough, if it has a long list: with `s in (…)` of 1,000
texts, 50,000 events that go through those in turn, and 500 `tables`, a run took 54 s, and 0.5 s
without the pause. README.md says that each `tables` goes through all waiting events, but not that it
can cost this much.

### For the owner to decide
README.md or NOTES.md names each of these gaps, except where noted. I saw each one. In the scripts,
`;` stands for a new line.
- **A pause can lose events, with no word of it.** In `broker h; subscribe a at h where p < 9;
  pause a; publish e at h with p = 1; change a where p > 5; resume a`, `e` is never delivered, though
  it would have been without the pause. This is the first open question in NOTES.md.
- **So can a `cancel` after a `resume`, if the broker is down.** `broker h; subscribe a at h; pause a;
  publish e at h; crash h; resume a; cancel a; restart h` delivers nothing. This follows from the
  second open question.
- **`settle` doesn't put a subscription in force while a broker on the way is down,** and doesn't say
  so. In `broker hub; broker paris under hub; crash paris; subscribe ann at paris; settle;
  publish lamp at hub; restart paris`, Ann never gets the lamp, and the last tables look healthy.
- **A broker that stays down can keep a cancellation from others that can reach each other.** In
  `broker a; broker b under a; broker c under b; subscribe ann at b; settle; crash c; crash b;
  restart b; settle; cancel ann; settle; publish lamp at a`, the lamp crosses to `b`, and is kept
  for `c`, though nobody has a subscription.
- **A later event can overtake an earlier one from the same broker,** which matters if it's an update
  to it. `broker h; broker p under h; subscribe ann at p; settle; publish v1 at h; publish v2 at h`,
  with `--delay 5 --seed 2`, delivers `v2` first.
- **One consumer's `cancel` can reorder the others' deliveries.** If Ann, Bo and Cy subscribe at one
  broker in that order, and Ann cancels, Cy is then served before Bo. No page says what the order is,
  though README.md speaks of keeping one's place in it. A pause makes no difference to this.
- **A script whose lines end in CR alone can run as just its first line,** with exit code 0, if that
  line has a comment.
- **Large runs are slow.** 100 brokers with 10,000 subscriptions that don't cover each other, 10,000
  events and 3,000 cancellations took 2 min 12 s. 1,000 alternatives that share 100 fields took 41 s on
  three brokers. README.md doesn't give this one: 10,000 changes took 26 s while a recovering link
  held up to 100,000 events.

### What I tried
- 24,000 random scripts against a model of my own, on up to 7 brokers, with up to 85% loss, repeats,
  delays, crashes, moves, changes and pauses. It checked rules 1, 4, 5, 6, 9 and 10 on whole runs, and
  that a pause keeps the order of deliveries. Half also checked that a subscription made during an
  outage works among the brokers that can reach each other.
- About 100 odd inputs: numbers at their limits, exponents, `#` and escapes in text, emoji and
  joiners, a byte-order mark, CR LF, keywords as names, 50 and 51 groups, names that begin with each
  other in the tables, and the largest options.
- A script through a link and a pipe, a folder as the script, a full disk, and the output as input.
- A chain of 100,000 brokers, a star of 10,000, and 1,000 restarts with a long queue.

### What's called proved
In a scratch copy, `Formula.multiply_out` still proved when it refused no impossible subscription, and
`Network.carry_out` still proved when it sent no event. The claims about outages leave out `restart`,
even another broker's. README.md now lists all three as only tested.
