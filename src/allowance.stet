// Sizes a bar's limit. It's worked out in full crates of each bottle, so that the limits on bottles
// and on the crates that carry them agree.
import json { Json }
import time { Date }
import ./units { Code, Count, Name }

// Purchases are recent for this many days.
pub const window_days = 28

// No more than the window, or a bar that returned nothing would earn room by every purchase.
pub type CoverDays = Int where 0 <= it <= window_days

// A number of full crates for each type of bottle.
pub type CratesByBottle = Map<Code, Count>

// A bar may hold `cover_days` of its recent purchases, or its minimum if that's more.
pub data Terms { cover_days: CoverDays, minimum_crates: CratesByBottle }

// Extra crates from `first_day` through `last_day`. Increases that overlap add up.
pub data Increase is Json { name: Name, first_day: Date, last_day: Date, crates: CratesByBottle }
  where first_day <= last_day, "can't end before it begins"

// Crates that were delivered within the bar's ordinary limit.
pub data Purchase { day: Date, bottle: Text, crates: Size }

// What a bar's limits depend on.
pub data Basis {
  today: Date,
  terms: Terms,
  purchases: List<Purchase>,
  increases: List<Increase>,
  is_stopped: Bool,
}

// How many full crates of one bottle a bar may hold, and why. A stop changes only `crates`.
pub data Allowance is Json {
  bottle: Text,
  bought: Size,
  earned: Size,
  minimum: Size,
  extra: Size,
  crates: Size,
}

// The crates of this bottle that were bought in the 28 days before today.
pub spec fn Basis.bought(self, bottle: Str) -> Int {
  @purchases.sum(purchase => {
    age = @today.day_number() - purchase.day.day_number()
    if purchase.bottle == bottle and 1 <= age <= 28 { purchase.crates } else { 0 }
  })
}

// The extra crates of this bottle that are granted for today.
pub spec fn Basis.extra(self, bottle: Str) -> Int {
  @increases.sum(increase => {
    if @today < increase.first_day or @today > increase.last_day {
      0
    } else {
      increase.crates.get(bottle) else 0
    }
  })
}

// How many full crates these terms allow, given the two counts above.
pub spec fn Terms.crates_allowed(self, bottle: Str, bought: Int, extra: Int) -> Int {
  max((bought * @cover_days + 27) / 28, @minimum_crates.get(bottle) else 0) + extra
}

pub spec fn Basis.crates_allowed(self, bottle: Str) -> Int {
  if @is_stopped {
    0
  } else {
    @terms.crates_allowed(bottle, @bought(bottle), @extra(bottle))
  }
}

pub spec fn Basis.ordinary_crates(self, bottle: Str) -> Int {
  if @is_stopped { 0 } else { @terms.crates_allowed(bottle, @bought(bottle), 0) }
}

pub fn Basis.allowance(self, bottle: Str) -> Allowance {
  claim result.bottle == bottle and result.crates == @crates_allowed(bottle)
  claim result.bought == @bought(bottle) and result.extra == @extra(bottle)
  claim 0 <= result.earned * 28 - result.bought * @terms.cover_days < 28
  claim result.minimum == (@terms.minimum_crates.get(bottle) else 0)
  claim result.crates
    == if @is_stopped { 0 } else { max(result.earned, result.minimum) + result.extra }

  // Buying never earns more room than the purchases take up.
  claim result.earned <= result.bought

  // Festivals that are over leave no extra room behind.
  claim if @increases.all(increase => increase.last_day < @today) { result.extra == 0 }

  bought = @purchases.sum(purchase => {
    if purchase.bottle == bottle and is_recent(purchase.day, @today) { purchase.crates } else { 0 }
  })

  earned = (bought * @terms.cover_days).ceil_div(window_days)
  minimum = @terms.minimum_crates.get(bottle) else 0
  extra = @increases.sum(increase => increase.extra_on(@today, bottle))
  crates = if @is_stopped { 0 } else { max(earned, minimum) + extra }
  Allowance { bottle, bought, earned, minimum, extra, crates }
}

// The full crates of this bottle that the bar may hold today without any increase.
pub fn Basis.ordinary(self, bottle: Str) -> Size {
  claim result == @ordinary_crates(bottle)

  if @is_stopped { return 0 }
  allowed = @allowance(bottle)
  allowed.crates - allowed.extra
}

fn Increase.extra_on(self, day: Date, bottle: Str) -> Size {
  if @first_day <= day <= @last_day { @crates.get(bottle) else 0 } else { 0 }
}

// Today doesn't count, or a driver could raise the limit by unloading an order in parts.
pub fn is_recent(day: Date, today: Date) -> Bool {
  1 <= time.days_between(day, today) <= window_days
}
