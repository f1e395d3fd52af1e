# Notes

There are no open questions about the spec.

## Rules that must always hold
1. **The books add up.** For each container type, what a bar holds is its deliveries minus its
   returns and write-offs, and is never below zero. What it held at its opening counts as delivered.
   Nothing in its history is changed or removed, and a visit's history has just the credits that the
   driver was shown, surplus included.
2. **No delivery takes a bar past its limit,** in bottles or in crates, and no crate that would fit
   is held back. A limit rests on that bar's own terms, increases and purchases, each on the bar's
   own date. An opening or a reversal isn't a delivery, so no limit trims or blocks it.
3. **Nothing about a limit or a stop ever blocks a return,** even if the bar is over its limit, and
   even if the empties come with an order.
4. **A bottle offsets only its own type, or one that it's declared interchangeable with,** and never
   for more than the agreed ratio. Each of our own bottles that's handed over is credited once at
   most, and is never surplus while the bar still holds its type, except for what a ratio's rounding
   leaves.
5. **The empties that a driver is told to collect do make room,** and the bar holds that many. Any
   substitute that's offered in their place makes the same room, wherever the lines for its exchange
   are put among the visit's others.
6. **An increase neither raises a later limit nor costs a bar the one that it had earned.** Its extra
   crates count on its own days only. A crate that takes a bar past its ordinary limit is never a
   purchase, and every other delivered crate is one, unless it's reversed. The ordinary limit is
   never below what an increase keeps, which is just what purchases had earned by its first day.
7. **No crate is delivered to a bar while it's stopped.** Its limit is then 0 for every type,
   whatever an increase keeps. A stop pauses nothing, so once it's lifted, the bar's limits are just
   what its terms, purchases and increases give on that day.
8. **A reversal takes back exactly what its entries and purchases added, and nothing is reversed
   twice.** README.md gives the one exception, for deliveries that were saved without their day.
9. **Only a manager changes what a bar may hold,** stops a bar or lifts a stop, writes off what no
   driver collected, opens an account or reverses anything.
10. **Nobody can dismiss an owner but an owner who was added later.**

## Other rules
- For each type of bottle, a bar may hold 14 days' worth of the full crates that it bought in the 28
  days before today, rounded up. A manager can change the 14 for a bar, and give it a minimum,
  without which a new bar can't be sent anything.
- A visit's crates are taken one at a time, after its empties. One is a purchase if it leaves the
  bar's holding of that bottle within the ordinary limit, whatever it holds of crates, and is
  otherwise on increase. That's settled at delivery, and only a reversal takes a crate off
  either count.
- A bar may hand back more than it holds. Its holding stops at zero, and the rest is recorded as
  surplus, which earns no room for later.
- Broken glass is a write-off, and makes room as a return does.
- The distributor declares one ratio for each pair of bottles, for all bars. It works in one
  direction, and a fraction of a bottle earns nothing.
- A crate's limit is the sum of the full crates allowed for the bottles that it carries.
- A visit's empties count before its order. Where an order's lines compete for room, the earlier
  line gets it, and only whole crates are delivered.
- A visit's lines for the same exchange are added up, and are credited and recorded as one. What
  they're worth is then rounded down, and the fraction isn't carried to the next visit.
- A visit's empties are credited and listed in this order, and old entries aren't recredited:
  1. Whole empties of their own type, and other brands' bottles, in the order of their lines.
  2. Exchanges of our own bottles, in the order of their first lines. Each uses the fewest of its
     bottles that earn all the credit that it can get, and is recorded as if just those had been
     entered, or not at all if it uses none.
  3. Each such exchange's unused bottles, as a plain return of their own type.
  4. Broken glass, which is therefore the first to become surplus.
- A plan may offer one of our own bottles as a substitute, however few the bar holds.
- A substitute's count is the fewest that earn the credit at its ratio. It's raised if that many,
  added to the visit's own exchange of those bottles, would use up unused ones whose room the order
  needs, were that exchange credited ahead of the others.
- An excess restricts only the deliveries that use that type of bottle or crate.
- A bar's day is that of its `utc_offset`, from -5 to -2. An increase includes its first and last
  days, and increases that overlap add up.
- Bottles that are used to offset another type lower only that type's holding. Declarations don't
  chain, crates are never interchangeable, and another brand's broken glass isn't accepted.
- A visit that names an unknown type or an undeclared exchange is refused whole, with 422.
- A stop's reason has 1 to 200 bytes and isn't blank. Stopping the bar again replaces it, and
  setting its terms neither sets nor lifts a stop.
- A stopped bar's visit or plan that has an order and no empties is 409 `stopped`, with the reason
  as its message, unless it's 400 or 422. One that also has `collected` or `broken` lines is
  accepted: they're credited as usual, the whole order is `over_limit`, and the answer has the
  reason as `stopped`. A retry of a visit from before the stop gets its first reply.
- A person may have used 700,000 idempotency keys in the last 7 days, and then gets 429 for a new
  one. A retry of `POST /staff` is 409 `already_done`, since no reply is kept for a request that has
  a password.
- A manager can't write off more than a bar holds.
- A bar has one opening, even if it already has visits, and can have another only once that's
  reversed. While one stands, another is 409 before its days and types are looked at.
- An opening's `held` is of our own types, and isn't a purchase. Its `bought` is of our bottles, on
  days 1 to 28 before the bar's today. It counts at once and changes no holding, and lines for the
  same day and bottle add up. Anything else, or an opening with nothing in it, is 422.
- A reversal adds an entry for each one that it reverses, in their order, and lowers the figure that
  the old one raised. Surplus isn't put back, and today's ratios don't matter.
- Reversed crates come off the day that they were counted on, even if `utc_offset` has changed.
  Nothing else is worked out again: other entries keep their credit and surplus, and other crates
  stay purchases or on increase.
- A reversal is 409 if the whole of it would leave a holding below zero, or if it finds nothing to
  reverse: that's been done, the record has no such part, or it's itself a reversal. Only a visit
  has parts. A record that the bar doesn't have is 404, as is a visit that saved nothing.
- Container types and bars are never removed. A dismissed person's name stays taken, and nobody can
  reset another's password, so a driver or a manager who forgets theirs is dismissed and added
  under a new name.
- An owner is added only by a start with a new `OWNER_NAME`, and may dismiss any earlier owner.
  Owners that were added before that was possible can't dismiss each other.
- There are at most 200 container types, 2,000 interchanges and 200 increases for each bar. Each of
  a visit's or an opening's lists has at most 200 lines, a count is 1 to 1,000,000, a crate has 1 to
  100 bottles, and each side of a ratio is 1 to 100.
