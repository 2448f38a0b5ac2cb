# Notes

## Open questions
None.

## Rules that must always hold
1. A consumer receives only events that meet its conditions, as written, at that moment, and none
   while it has no subscription.
2. Before a broad subscription is withdrawn from a link, the narrower ones it hid are installed
   there.
3. Once subscriptions have settled, no event crosses a link with nobody interested beyond it.
4. Once subscriptions have settled, each link holds just the broadest alternatives beyond it,
   whatever was changed or canceled before.
5. Once a consumer's subscription has settled, it misses no later event that meets both that
   subscription and every change made since, whatever is lost and whoever crashes, as long as the
   brokers between come back. A pause only delays such an event, unless a `cancel` drops it.
6. No consumer receives an event twice, even across its subscriptions, however many alternatives it
   meets, however long it's on its way and whichever brokers crash. The first delivery is the one
   that stands.
7. A consumer is never denied an event because it received a different one, earlier or later, or
   because another consumer received this one.
8. A broker routes each event once, whatever is repeated and whoever crashes, and never sends it back
   the way that it came. It sends an event again only to retry one that wasn't acknowledged.
9. A consumer receives nothing while it's paused.
10. A pause changes nothing that any other consumer receives, and no message between brokers, for
    any seed.
11. A number with a thousands comma is never read as several values.

## Other rules
- A crash destroys a broker's forwarding tables, and all that it has told its neighbors. Its disk
  keeps the events that it has yet to pass on, to neighbors or to consumers who paused, which ones it
  has seen, and how often it has restarted.
- A subscription is multiplied out into alternatives, each a condition with only `and`. Those that no
  event could meet, or that another of them covers, are dropped, and equal ones count once.
- Only a single alternative covers another, whoever they belong to, so part of a subscription may be
  withheld. Alternatives are never merged: prices 0 to 10 and 10 to 20 don't hide prices 5 to 15.
- A `subscribe`, `change` or `cancel` is one step, and sends at most one update on each link, with
  only the difference in the link's broadest conditions. If an earlier update is unacknowledged, it
  waits for that, and goes together with whatever else has changed by then.
- A change replaces all of a consumer's conditions at once, even for events that are on their way.
  The consumer keeps its broker, and its place in the order of that broker's deliveries. An event
  that only the new conditions ask for may be missed until the change has settled.
- Events may arrive out of order: a later one may overtake an earlier one.
- Subscriptions haven't settled while a broker is down. A cancellation may wait for it, and so may
  what a change gives up: they can't get past it, and a neighbor that restarts meanwhile can't tell
  which entries were for it, so withdraws none. An unwanted event may then cross a link, since the
  only other choice is to lose a wanted one. New subscriptions, and what a change adds, still work
  among the brokers that can reach each other.
- A narrow subscription may be installed in the same step that withdraws the broad one. They travel
  in one message, and no event is routed between the two.
- A consumer is known by its name. It has one subscription at a time, and may subscribe again,
  anywhere, after it cancels.
- Each `publish` is an event of its own, even if another has the same name, fields and broker.
- A consumer ignores an event that it has already received. That prints nothing, even under
  `--trace`, and changes no message between brokers.
- An event waits for a paused consumer if it meets the conditions when it reaches the broker, and the
  consumer hasn't already received it. Waiting isn't receiving, so one that's dropped may still be
  received at another broker, after a move.
- A `change` doesn't end a pause. A waiting event that a `change` has ruled out isn't delivered, or
  counted in the tables. It's dropped when the `resume` takes effect, and not before, so a change
  that's undone by then loses none that were waiting.
- A consumer may pause or resume while its broker is down. Such a `resume` takes effect at the restart.
  Only then is what's waiting delivered, or dropped as ruled out.
- A broker that's down has no `for` lines, so its own count of waiting events includes its consumers',
  once for each consumer.
- A count of waiting events has commas, as in `1,200 events`.
- An event fails a test on a field that it lacks, or that has the other kind of value.
- Text is compared byte by byte, so case matters. It can't have control characters, line or paragraph
  separators, or marks that change its direction.
- A number may also be written as `+5`, `.5`, `5.` or `1e3`. It's never rounded.
- Any number from -9223372036854.775808 to 9223372036854.775807 is accepted, though the message for a
  bad one says 12 digits before the point. So `p <= 999999999999.999999` doesn't cover `p > 5`.
- A line ends with LF or CR LF. A CR alone doesn't end one, so it doesn't end a comment.
- Names are made of ASCII letters, digits, `_`, `-` and `.`. No word is reserved, not even `or` or `in`.
- A subscription or change with no alternative that an event could meet is a mistake in the script,
  which is reported at the test that ruled out the last of them. So is changing, canceling, pausing
  or resuming a consumer who has no subscription, pausing one who's paused, resuming one who isn't,
  crashing a broker that's down, or restarting one that's up. A script with a mistake isn't run at all.
- More than 1,000 alternatives are a mistake, which is reported where the conditions begin, before
  any is worked out. They're counted before any is dropped: `or` adds, `and` multiplies, and a list
  counts its values.
- An empty list, empty or unmatched parentheses, and groups nested more than 50 deep are mistakes. A
  list's parentheses aren't a group.
- Every declared broker is running from tick 0, wherever in the script it's declared.
- An event that's published before a subscription has settled, or is still on its way when the
  subscription is made, may or may not be delivered to it.
- Clients wait for a broker that's down. When it restarts, it first takes its consumers'
  subscriptions and pauses as they are by then. Next it delivers what's waiting for those who have
  resumed, one consumer at a time in its order of deliveries, and then it takes the events that were
  published to it meanwhile.
- The same script, options and seed always give the same output.
