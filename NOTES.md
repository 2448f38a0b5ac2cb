# Notes

## Open questions
SPEC.md is silent on these, so each has a choice that the owner may want to change.

- **What does a crash destroy?** A broker loses its forwarding tables, and all that it has told its
  neighbors. Its disk keeps the events that it has yet to pass on, which ones it has seen, and how
  often it has restarted.
- **Can several conditions cover one between them?** No. Prices 0 to 10 and 10 to 20 don't hide
  prices 5 to 15. Only one condition that includes it does.
- **Do events have to arrive in order?** No, a later event may overtake an earlier one.
- **Have subscriptions settled while a broker is down?** Only if no change is waiting for it, and no
  restarted broker is waiting to hear from it. Until then an unwanted event may cross a link, since
  the alternative is to lose a wanted one.

## Rules that must always hold
1. A consumer never receives an event that fails its conditions, or any event after it cancels.
2. Before a broad subscription is withdrawn from a link, the narrower ones it hid are installed
   there.
3. Once subscriptions have settled, no event crosses a link with nobody interested beyond it.
4. Once subscriptions have settled, a link holds only the broadest of those beyond it.
5. A consumer whose subscription has settled misses no later event that meets it, whatever is lost
   and whoever crashes, as long as the brokers between come back.
6. No consumer receives an event twice.
