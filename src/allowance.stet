// Sizes a bar's limit. It's worked out in full crates of each bottle, so that the limits on bottles
// and on the crates that carry them agree.
import json { Json }
import time { Date }
import ./units { Code, Count }

// Purchases are recent for this many days.
pub const window_days = 28

// No more than the window, or a bar that returned nothing would earn room by every purchase.
pub type CoverDays = Int where 0 <= it <= window_days

// A number of full crates for each type of bottle.
pub type CratesByBottle = Map<Code, Count>

// A bar may hold `cover_days` of its recent purchases, or its minimum if that's more.
pub data Terms { cover_days: CoverDays, minimum_crates: CratesByBottle }

pub data Purchase { day: Date, bottle: Text, crates: Size }

// What a bar's limits depend on.
pub data Basis { today: Date, terms: Terms, purchases: List<Purchase> }

// How many full crates of one bottle a bar may hold, and why.
pub data Allowance is Json { bottle: Text, bought: Size, earned: Size, minimum: Size, crates: Size }

pub fn Basis.allowance(self, bottle: Str) -> Allowance {
  claim result.bought == @purchases.sum(purchase => {
    age = @today.day_number() - purchase.day.day_number()
    if purchase.bottle == bottle and 1 <= age <= 28 { purchase.crates } else { 0 }
  })

  claim 0 <= result.earned * 28 - result.bought * @terms.cover_days < 28
  claim result.crates == max(result.earned, @terms.minimum_crates.get(bottle) else 0)

  // Buying never earns more room than the purchases take up.
  claim result.earned <= result.bought

  bought = @purchases.sum(purchase => {
    if purchase.bottle == bottle and is_recent(purchase.day, @today) { purchase.crates } else { 0 }
  })

  earned = (bought * @terms.cover_days).ceil_div(window_days)
  minimum = @terms.minimum_crates.get(bottle) else 0
  Allowance { bottle, bought, earned, minimum, crates: max(earned, minimum) }
}

// Today doesn't count, or a driver could raise the limit by unloading an order in parts.
fn is_recent(day: Date, today: Date) -> Bool { 1 <= time.days_between(day, today) <= window_days }
