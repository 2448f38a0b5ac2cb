# Notes

## Open questions
None.

## Rules that must always hold
1. A consumer receives only events that meet its conditions, as written, at that moment, and none
   while it has no subscription.
2. Before a broad subscription is withdrawn from a link, the narrower ones it hid are installed
   there.
3. Once subscriptions have settled, no event crosses a link with nobody interested beyond it.
4. Once subscriptions have settled, each link holds just the broadest alternatives beyond it,
   whatever was changed or canceled before.
5. Once a consumer's subscription has settled, it misses no later event that meets both that
   subscription and every change made since, whatever is lost and whoever crashes, as long as the
   brokers between come back. A pause only delays such an event, unless a `cancel` drops it.
6. No consumer receives an event twice, even across its subscriptions, however many alternatives it
   meets, however long it's on its way and whichever brokers crash. The first delivery is the one
   that stands.
7. A consumer is never denied an event because it received a different one, earlier or later, or
   because another consumer received this one.
8. A broker routes each event once, whatever is repeated and whoever crashes, and never sends it back
   the way that it came. It sends an event again only to retry one that wasn't acknowledged.
9. A consumer receives nothing while it's paused.
10. A pause changes nothing that any other consumer receives, and no message between brokers, for
    any seed.
11. A number with a thousands comma is never read as several values.

## Other rules
These are the ones that neither SPEC.md nor README.md gives.

### Tables and updates
- Only a single alternative covers another, whoever they belong to, so part of a subscription may be
  withheld. Alternatives are never merged: prices 0 to 10 and 10 to 20 don't hide prices 5 to 15.
- Each end of a link has one update on its way at a time. Whatever changes before that's acknowledged
  goes together in the next. No event is routed between an update's installs and its withdrawals.
- A count of waiting events has commas, as in `1,200 events`.

### Deliveries
- A consumer is known by its name. It has one subscription at a time, and may subscribe again,
  anywhere, after it cancels. After a `change`, it keeps its broker and its place in the order of
  deliveries.
- Each `publish` is an event of its own, even if another has the same name, fields and broker.
- A consumer ignores an event that it has already received, and not even `--trace` shows that.
- Events may arrive out of order: a later one may overtake an earlier one.
- An event that's published before a subscription has settled, or is still on its way when the
  subscription is made, may or may not be delivered to it. The same goes for what a `change` adds.
- An event waits for a paused consumer if it meets the conditions when it reaches the broker, and the
  consumer hasn't already received it. Waiting isn't receiving, so one that's dropped may still be
  received at another broker, after a move.
- A waiting event that a `change` has ruled out is dropped when the `resume` takes effect, and not
  before, so a change that's undone by then loses none.
- The same script, options and seed always give the same output.

### Crashes
- A crashed broker forgets what it has told its neighbors. Besides the events that it has yet to pass
  on, its disk keeps which ones it has seen, and how often it has restarted.
- Clients wait for a broker that's down, so a `resume` there takes effect at the restart. The broker
  first takes its consumers' subscriptions and pauses as they are by then. Next it delivers what's
  waiting for those who have resumed, one consumer at a time in its order of deliveries, and then it
  takes the events that were published to it meanwhile.
- A cancellation may wait for a broker that's down, and so may what a change gives up. They can't get
  past it, and a neighbor that restarts meanwhile can't tell which entries were for it, so withdraws
  none. An unwanted event may then cross a link, since the only other choice is to lose a wanted one.
  New subscriptions, and what a change adds, still work among the brokers that can reach each other.

### Scripts
- Every declared broker is running from tick 0, wherever in the script it's declared.
- A line ends with LF or CR LF. A CR alone doesn't end one, so it doesn't end a comment.
- Names are made of ASCII letters, digits, `_`, `-` and `.`. No word is reserved, not even `or` or `in`.
- An event fails a test on a field that it lacks, or that has the other kind of value.
- Text is compared byte by byte, so case matters. It can't have control characters, line or paragraph
  separators, or marks that change its direction.
- A number may also be written as `+5`, `.5`, `5.` or `1e3`, and is never rounded. Any from
  -9223372036854.775808 to 9223372036854.775807 is accepted, though the message for a bad one says 12
  digits before the point. So `p <= 999999999999.999999` doesn't cover `p > 5`.
- A script with a mistake isn't run at all. These are mistakes too:
  - Conditions that no event could meet, reported at the test that ruled out the last alternative.
  - Too many alternatives, reported where the conditions begin. They're counted before any is worked
    out or dropped: `or` adds, `and` multiplies, and a list counts its values.
  - An empty list, empty or unmatched parentheses, or groups nested too deep. A list's parentheses
    aren't a group.
  - Changing, canceling, pausing or resuming a consumer who has no subscription, pausing one who's
    paused, or resuming one who isn't.
  - Crashing a broker that's down, or restarting one that's up.
