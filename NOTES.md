# Notes

## Open questions
- **Should a cancellation take effect while another broker stays down?** In a chain a, b, c, say that
  c is down and b has restarted. If b's only consumer cancels, a goes on sending b its events until c
  is back, because b can't tell whether c wanted them too. No consumer gets a wrong event, and the
  tables say "not settled". To stop that traffic, brokers would have to keep their tables on disk.
- **Should numbers stop at 12 digits before the point?** The message for a bad number says so, but
  any from -9223372036854.775808 to 9223372036854.775807 is accepted, and is exact. So
  `p <= 999999999999.999999` doesn't cover `p > 5`. A strict limit would refuse scripts that run today.

## Rules that must always hold
1. A consumer never receives an event that fails its conditions, or any event while it has no
   subscription.
2. Before a broad subscription is withdrawn from a link, the narrower ones it hid are installed
   there.
3. Once subscriptions have settled, no event crosses a link with nobody interested beyond it.
4. Once subscriptions have settled, a link holds only the broadest of those beyond it.
5. A consumer whose subscription has settled misses no later event that meets it, whatever is lost
   and whoever crashes, as long as the brokers between come back.
6. No consumer receives an event twice, even across its subscriptions, however long the event is on
   its way and whichever brokers crash. The first delivery is the one that stands.
7. A consumer is never denied an event because it received a different one, earlier or later, or
   because another consumer received this one.
8. A broker routes each event once, whatever is repeated and whoever crashes, and never sends it back
   the way that it came. It sends an event again only to retry one that wasn't acknowledged.

## Other rules
- A crash destroys a broker's forwarding tables, and all that it has told its neighbors. Its disk
  keeps the events that it has yet to pass on, which ones it has seen, and how often it has restarted.
- Only a single condition covers another. Prices 0 to 10 and 10 to 20 don't hide prices 5 to 15.
- Events may arrive out of order: a later one may overtake an earlier one.
- Subscriptions haven't settled while a broker is down. A cancellation can't get past it, and a
  neighbor that restarts meanwhile can't tell which entries were for it, so withdraws none. An
  unwanted event may then cross a link, since the alternative is to lose a wanted one. New
  subscriptions still work among the brokers that can reach each other.
- A narrow subscription may be installed in the same step that withdraws the broad one. They travel
  in one message, and no event is routed between the two.
- A consumer is known by its name. It has one subscription at a time, and may subscribe again,
  anywhere, after it cancels.
- Each `publish` is an event of its own, even if another has the same name, fields and broker.
- A consumer ignores an event that it has already received. That prints nothing, even under
  `--trace`, and changes no message between brokers.
- An event fails a test on a field that it lacks, or that has the other kind of value.
- Text is compared byte by byte, so case matters. It can't have control characters, line or paragraph
  separators, or marks that change its direction.
- A number may also be written as `+5`, `.5`, `5.` or `1e3`. It's never rounded.
- A line ends with LF or CR LF. A CR alone doesn't end one, so it doesn't end a comment.
- Names are made of ASCII letters, digits, `_`, `-` and `.`.
- A condition that no event could meet is a mistake in the script. So is canceling twice, crashing a
  broker that's down, or restarting one that's up. A script with a mistake isn't run at all.
- Every declared broker is running from tick 0, wherever in the script it's declared.
- An event that's published before a subscription has settled, or is still on its way when the
  subscription is made, may or may not be delivered to it.
- Clients wait for a broker that's down. When it restarts, it first takes its consumers'
  subscriptions as they are by then, and then the events that were published to it meanwhile.
- The same script, options and seed always give the same output.
