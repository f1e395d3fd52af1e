# Notes

There are no open questions about the spec.

## Rules that must always hold
1. **The books add up.** For each container type, what a bar holds is its deliveries minus its
   returns and write-offs, and is never below zero. What it held at its opening counts as delivered.
   Nothing in its history is changed or removed, and a visit's history has just the credits that the
   driver was shown, surplus included.
2. **No delivery takes a bar past its limit,** in bottles or in crates, and no crate that would fit
   is held back. A limit rests on that bar's own terms, increases and purchases, each on the bar's
   own date. An opening or a reversal isn't a delivery, so no limit trims or blocks it.
3. **Nothing about a limit or a stop ever blocks a return,** even if the bar is over its limit, and
   even if the empties come with an order.
4. **A bottle offsets only its own type, or one that it's declared interchangeable with,** and never
   for more than the agreed ratio. Each of our own bottles that's handed over is credited once at
   most, and is never surplus while the bar still holds its type, except for what a ratio's rounding
   leaves.
5. **The empties that a driver is told to collect do make room,** and the bar holds that many. Any
   substitute that's offered in their place makes the same room, wherever the lines for its exchange
   are put among the visit's others.
6. **An increase's extra crates count on its own days only, and it never costs a bar the limit that
   it had earned.** A crate that takes a bar past its ordinary limit never raises a later limit, and
   every other delivered crate is a purchase, unless it's reversed. The ordinary limit is never below
   what an increase keeps, which is only what purchases had earned by its first day.
7. **No crate is delivered to a bar while it's stopped.** Its limit is then 0 for every type,
   whatever an increase keeps. A stop pauses nothing, so once it's lifted, the bar's limits are just
   what its terms, purchases and increases give on that day.
8. **A reversal takes back exactly what its entries and purchases added, and nothing is reversed
   twice.** README.md gives the one exception, for deliveries that were saved without their day.
9. **Only a manager changes what a bar may hold,** stops a bar or lifts a stop, writes off what no
   driver collected, opens an account or reverses anything.
10. **Nobody can dismiss an owner but an owner who was added later.**

## Other rules
These are the ones that neither SPEC.md nor README.md gives.

### Deliveries
- Only whole crates are delivered. Where an order's lines compete for room, the earlier line gets it.
- A visit's crates are taken one at a time, after its empties. One is a purchase if it leaves the
  bar's holding of that bottle within the ordinary limit, whatever it holds of crates. That's settled
  at delivery, and only a reversal takes a crate off `bought` or `on_increase`.

### Empties
- A visit that names an unknown type or an undeclared exchange is refused whole, with 422.
- The distributor declares one ratio for each pair of bottles, for all bars. It works in one
  direction, and declarations don't chain. Crates are never interchangeable, and another brand's
  broken glass isn't accepted.
- A visit's lines for the same exchange are added up, and are credited and recorded as one. What
  they're worth is then rounded down, and the fraction isn't carried to the next visit.
- A visit's empties are credited and listed in this order:
  1. Whole empties of their own type, and other brands' bottles, in the order of their lines.
  2. Exchanges of our own bottles, in the order of their first lines. Each uses the fewest of its
     bottles that earn all the credit that it can get, and is recorded as if just those had been
     entered, or not at all if it uses none.
  3. Each such exchange's unused bottles, as a plain return of their own type.
  4. Broken glass, which is therefore the first to become surplus.
- A manager can't write off more than a bar holds.

### Plans
- A plan may offer one of our own bottles as a substitute, however few the bar holds.
- A substitute's count is raised above the fewest that earn the credit if that many, added to the
  visit's own exchange of those bottles, would use up unused ones whose room the order needs, were
  that exchange credited ahead of the others.

### Stops
- A stop's reason has 1 to 200 bytes and isn't blank. Stopping the bar again replaces it.
- A bad visit or plan gets its 400 or 422, even if the bar is stopped.

### Openings and reversals
- A bar that already has visits may still be opened. While one opening stands, another is 409 before
  its days and types are looked at.
- An opening's `held` is of our own types, and isn't a purchase. Its `bought` is of our bottles and
  changes no holding, and lines for the same day and bottle add up. A wrong type or day, or an
  opening with nothing in it, is 422.
- A reversal lowers the figure that each old entry raised. Surplus isn't put back, and today's ratios
  don't matter. Crates come off the day that they were counted on, even if `utc_offset` has changed.
- A reversal is `not_held` only if the whole of it would leave a holding below zero. A record that
  the bar doesn't have is 404, as is a visit that saved nothing.

### What's stored
- Container types and bars are never removed.
- A dismissed person's name stays taken, and nobody can reset another's password. So a driver or a
  manager who forgets theirs is dismissed, and added under a new name.
- A person may have used 700,000 idempotency keys in the last 7 days, and then gets 429 for a new
  one. A retry of `POST /staff` is 409 `already_done`, since no reply is kept for a request that has
  a password.
- There are at most 200 container types, 2,000 interchanges and 200 increases for each bar. Each of
  a visit's or an opening's lists has at most 200 lines, a count is 1 to 1,000,000, a crate has 1 to
  100 bottles, and each side of a ratio is 1 to 100.
