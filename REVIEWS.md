# Reviews

## 2027-01-07, of a7ab151
A second look at the same code, where the review below didn't look. I found no new bug. That review's
bug and its four questions still stand.

### For the owner to decide
Each of these follows the rules in NOTES.md, but could hurt a bar. In the first two it has no minimum,
and a minimum would be as far as its limit could fall.
1. **A long increase can leave a good customer with a limit of 0.** A bar buys 10 crates a week, so
   its limit is 20. It's given 30 extra from 1 March to 5 April, fills up to 50, and goes on returning
   10 and ordering 10 each week. Every crate is now on increase (rule 8), so its purchases age away.
   It got 10, 10, 5, 5 and then 0 crates, while the increase was still on. Afterward its limit was 0,
   and it got nothing even once it had returned everything. Without the increase it got 10 each week.
2. **A limit shrinks at each visit if the visits are too far apart.** A bar on the usual 14 days of
   cover returns everything and orders 28 crates each time. Visited every 14 days, it always got 28.
   Every 15 days, it got 28, 14, 7, 4, 2, 1 and 1. Every 30 days, it got 28 and then nothing. A trimmed
   order counts as lower sales, so the limit doesn't recover until a manager changes the terms.
3. **An exchange of our own bottles can leave a bar charged for bottles that it gave back.** A bar
   holds 24 amber and 24 green, and 1 green counts as 1 amber. It hands over the green against amber,
   and later the amber, which is all surplus. It has no bottles left, but still holds 24 green on the
   books. One visit with that green and 24 broken amber does the same.
4. **One return can block the correction of an opening.** An opening has 1,200 amber, typed for 120,
   and a driver then collects 24. Reversing the opening is 409 `not_held`, and another opening is 409
   `already_opened`. It worked once that visit's empties were reversed, so they'd have to be entered
   again. README.md says only to reverse the opening and send another.

### What I tried
- Real upgrades. I built ff1f15c, df093e0 and fa90389, and opened their data with this release, both
  directly and through each in turn, after a kill and after a clean stop. Histories, holdings, limits,
  sessions and retries were kept, and reversing every record left each total at 0. Going back to an
  older release is refused, so it can't drop a stop.
- About 850,000 follow-ups to plans, with four bottles in two types of crate, of which 300,000
  took several substitutes at once. Each was added last, or to the line that it matched. All made the
  promised room.
- 64,000 visits from 16 callers, which left one bar with 280,000 entries. Paging through those as they
  were written missed and repeated none. After a kill, 8,000 racing reversals of 4,000 of those visits
  took each entry back once.
- Writes that fail for lack of room, which were 507 and saved nothing, and were saved once when
  retried. Also 40,000 visits under a 64 MB memory limit.
- A clock that ran three days fast and was set back over a restart, with reversals from before and
  after.
- Misspelled fields, which are refused, odd numbers, odd idempotency keys, a key that's used again for
  another bar or after a 409, accented staff names and passwords, and dismissing a manager who is
  in the middle of writing.

## 2027-01-07, of f5f49e0
One bug, a small one. I found no lost data, no panic and no way past a role, a limit or a stop.

### Bug: a plan's substitute can fail to make its room, depending on where its line is put
Amber, green and clear all come 24 to a `crate-24`. 3 green count as 2 amber, and 1 clear as 1 amber.

    PUT  /bars/b          {"name": "B", "minimum_crates": {"amber": 1, "green": 3}}
    POST /bars/b/opening  {"held": {"amber": 24, "green": 49, "clear": 1, "crate-24": 2}}
    POST /bars/b/plans    {"order": [{"bottle": "amber", "crates": 1}, {"bottle": "green", "crates": 1}],
                           "collected": [{"container": "clear", "count": 1, "offsets": "amber"},
                                         {"container": "green", "count": 1, "offsets": "amber"}]}

The plan says that the green crate may be unloaded now, and the amber one after 23 amber, or 35 green
instead. The driver collects the 35 green, which makes 36, and enters the green first:

    POST /bars/b/visits   {"order": [{"bottle": "amber", "crates": 1}, {"bottle": "green", "crates": 1}],
                           "collected": [{"container": "green", "count": 36, "offsets": "amber"},
                                         {"container": "clear", "count": 1, "offsets": "amber"}]}

- **The right answer:** both crates are unloaded, or else the plan should have asked for more. Rule 5
  in NOTES.md says that any substitute that's offered makes the same room. It sets no condition on
  the order of the lines, and nor does the plan or README.md.
- **What it did:** it saved the visit with 1 amber and **0 green** unloaded, and asked for 1 more
  green. So the driver lost a crate that the plan allowed before any more empties. Putting the 35 on
  a line of their own, ahead of the plan's two lines, does the same. With that line last, both crates
  are unloaded.

It's rare. Of about 700,000 generated follow-ups to plans, half with the new lines first, 7 fell
short. None did in another 375,000 that all had them last. The books stay right.

### For the owner to decide
The documents name each of these. I tried them, and each could hurt someone.
1. **Correcting a typo can leave a bar charged for bottles that it gave back.** A bar gets 240 amber
   and returns 24, typed as 240. It later returns the other 216, which are all surplus. A manager
   then corrects the typo as README.md shows. The bar has given everything back, but holds 216, and
   no reply warns of it. The manager has to find that surplus in the history, and enter it again.
2. **A retry is recorded twice if it's over a day late, or someone else sends it.** An order of 4
   amber, sent again under its key after 25 hours, left the bar holding 192 and not 96. A phone
   that's off for a weekend would do that. So did a manager who sent a driver's visit and key.
3. **A stopped bar's order is 201 if it comes with any empties,** even one crate that the bar doesn't
   hold. Nothing is unloaded, but an app that looks for the ticket's 409 won't show the reason. This
   is the open question in NOTES.md.
4. **Reversing an older release's delivery can take another visit's crates.** One of 3 crates was
   saved at 23:30 on 31 May. The offset went from -3 to -2, and 3 more came on 1 June. Reversing the
   first was 201, and reversing the second was then 409 `too_few_crates`.

### What I tried
- About 20,000 generated bars against a model of my own, with random ratios, openings, increases,
  stops, visits and reversals, and kills between them. Holdings, limits and unloads all agreed.
- A stranger and a driver on the routes for bars, types, ratios and staff, 64 orders that raced for
  one bar's room, 32 under one key, retries after a kill or a new password, and replacing an owner.
- Odd text in a stop's reason, odd records, dates and cursors, and repeated JSON fields.
- Each data file cut short or removed, and two servers on one folder. A journal that's cut in half
  loses its later visits, and the log says so at the start.
- 199 bottles with 28 days of purchases and 200 increases, where a visit took 0.1 s, and 20,000 bars.
- Two slips in a copy of the code, which left every claim proved. Counting no delivery as a purchase
  fails a test. Dropping `surplus` from a visit's history fails none of the 122, though the program
  does save it.
