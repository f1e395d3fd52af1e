// Sizes a bar's limit. It's worked out in full crates of each bottle, so that the limits on bottles
// and on the crates that carry them agree.
import json { Json }
import time { Date, DayNumber }
import ./units { Code, Count, Name }

// Purchases are recent for this many days.
pub const window_days = 28

// An increase keeps a bar's limit for this many days after its last, which is long enough for new
// purchases to fill the window.
const kept_days = window_days

// No more than the window, or a bar that returned nothing would earn room by every purchase.
pub type CoverDays = Int where 0 <= it <= window_days

// A number of full crates for each type of bottle.
pub type CratesByBottle = Map<Code, Count>

// A bar may hold `cover_days` of its recent purchases, or its minimum if that's more.
pub data Terms { cover_days: CoverDays, minimum_crates: CratesByBottle }

// Extra crates from `first_day` through `last_day`. Increases that overlap add up.
pub data Increase is Json { name: Name, first_day: Date, last_day: Date, crates: CratesByBottle }
  where first_day <= last_day, "can't end before it begins"

// Crates that were delivered within the bar's ordinary limit. The day is a number, since it's
// compared with the first day of every increase.
pub data Purchase { day: DayNumber, crates: Size }
pub data Purchases { by_bottle: Map<Text, List<Purchase>> = Map() }

// What a bar's limits depend on. `purchases` need only be those of the 28 days before today, and
// before each increase that keeps a limit today.
pub data Basis {
  today: Date,
  terms: Terms,
  purchases: Purchases,
  increases: List<Increase>,
  is_stopped: Bool,
}

// How many full crates of one bottle a bar may hold, and why. A stop changes only `crates`.
pub data Allowance is Json {
  bottle: Text,
  bought: Size,
  earned: Size,
  minimum: Size,
  kept: Size,
  extra: Size,
  crates: Size,
}

// The crates of this bottle that were bought in the 28 days before this day.
pub spec fn Purchases.bought(self, day: Date, bottle: Str) -> Int {
  opaque

  claim result >= 0

  own = @by_bottle.get(bottle) else return 0
  own.sum(purchase => if 1 <= day.day_number() - purchase.day <= 28 { purchase.crates } else { 0 })
}

// The crates of this bottle that this increase keeps today.
pub spec fn Basis.kept_by(self, increase: Increase, bottle: Str) -> Int {
  has_lapsed = @today.day_number() > increase.last_day.day_number() + 28
  if @today < increase.first_day or has_lapsed or not increase.crates.has(bottle) {
    0
  } else {
    @terms.crates_earned(@purchases.bought(increase.first_day, bottle))
  }
}

pub spec fn Basis.kept(self, bottle: Str) -> Int {
  opaque

  claim result >= 0

  largest(@increases.map(increase => @kept_by(increase, bottle)))
}

pub spec fn largest(amounts: [Int]) -> Int {
  claim result >= 0 and every amount in amounts { amount <= result }
  claim result == 0 or any amount in amounts { amount == result }

  last = amounts.last() else return 0
  max(largest(amounts[..amounts.size - 1]), last)
}

// The extra crates of this bottle that are granted for today.
pub spec fn Basis.extra(self, bottle: Str) -> Int {
  @increases.sum(increase => {
    if @today < increase.first_day or @today > increase.last_day {
      0
    } else {
      increase.crates.get(bottle) else 0
    }
  })
}

pub spec fn Terms.crates_earned(self, bought: Int) -> Int { (bought * @cover_days + 27) / 28 }

// How many full crates these terms allow, given the three counts above.
pub spec fn Terms.crates_allowed(self, bottle: Str, bought: Int, kept: Int, extra: Int) -> Int {
  max(max(@crates_earned(bought), @minimum_crates.get(bottle) else 0), kept) + extra
}

pub spec fn Basis.crates_allowed(self, bottle: Str) -> Int {
  if @is_stopped {
    0
  } else {
    @terms.crates_allowed(bottle, @purchases.bought(@today, bottle), @kept(bottle), @extra(bottle))
  }
}

pub spec fn Basis.ordinary_crates(self, bottle: Str) -> Int {
  if @is_stopped {
    0
  } else {
    @terms.crates_allowed(bottle, @purchases.bought(@today, bottle), @kept(bottle), 0)
  }
}

pub fn Basis.allowance(self, bottle: Str) -> Allowance {
  claim result.bottle == bottle and result.crates == @crates_allowed(bottle)
  claim result.bought == @purchases.bought(@today, bottle) and result.extra == @extra(bottle)
  claim 0 <= result.earned * 28 - result.bought * @terms.cover_days < 28
  claim result.minimum == (@terms.minimum_crates.get(bottle) else 0)
  claim result.kept == @kept(bottle)
  claim result.crates
    == if @is_stopped {
      0
    } else {
      max(max(result.earned, result.minimum), result.kept) + result.extra
    }

  // Buying never earns more room than the purchases take up.
  claim result.earned <= result.bought

  // Festivals that are over leave no extra room behind, and after 28 days nothing at all.
  claim if @increases.all(increase => increase.last_day < @today) { result.extra == 0 }
  claim if @increases.all(increase => time.days_between(increase.last_day, @today) > 28) {
    result.kept == 0
  }

  // No festival costs a bar the limit that it had earned, or has its extra crates count toward
  // that.
  claim @is_stopped
    or every increase in @increases { result.crates - result.extra >= @kept_by(increase, bottle) }

  bought = @purchases.before(@today, bottle)
  earned = @terms.earned(bought)
  minimum = @terms.minimum_crates.get(bottle) else 0
  kept = @increases.map(increase => @amount_kept(increase, bottle)).max() else 0
  extra = @increases.sum(increase => increase.extra_on(@today, bottle))
  crates = if @is_stopped { 0 } else { max(max(earned, minimum), kept) + extra }
  Allowance { bottle, bought, earned, minimum, kept, extra, crates }
}

// The full crates of this bottle that the bar may hold today without any extra ones.
pub fn Basis.ordinary(self, bottle: Str) -> Size {
  claim result == @ordinary_crates(bottle)

  if @is_stopped { return 0 }
  allowed = @allowance(bottle)
  allowed.crates - allowed.extra
}

pub fn Purchases.add(edit self, bottle: Str, bought_on: Date, crates: Size) {
  claim every day: Date {
    every other: Text {
      counts = other == bottle and 1 <= day.day_number() - bought_on.day_number() <= 28
      @bought(day, other) == (old self).bought(day, other) + if counts { crates } else { 0 }
    }
  }

  @by_bottle.get_or_insert(bottle, []).push(Purchase { day: bought_on.day_number(), crates })
}

fn Purchases.before(self, day: Date, bottle: Str) -> Size {
  claim result == @bought(day, bottle)

  own = @by_bottle.get(bottle) else return 0
  end = day.day_number()
  own.sum(purchase => if is_recent_age(end - purchase.day) { purchase.crates } else { 0 })
}

fn Basis.amount_kept(self, increase: Increase, bottle: Str) -> Size {
  claim result == @kept_by(increase, bottle)

  if not (increase.keeps_on(@today) and increase.crates.has(bottle)) { return 0 }
  @terms.earned(@purchases.before(increase.first_day, bottle))
}

fn Terms.earned(self, bought: Size) -> Size { (bought * @cover_days).ceil_div(window_days) }

// Whether this keeps, on this day, the limits that the bar had earned when it began.
pub fn Increase.keeps_on(self, day: Date) -> Bool {
  @first_day <= day and time.days_between(@last_day, day) <= kept_days
}

fn Increase.extra_on(self, day: Date, bottle: Str) -> Size {
  if @first_day <= day <= @last_day { @crates.get(bottle) else 0 } else { 0 }
}

pub fn is_recent(day: Date, today: Date) -> Bool { is_recent_age(time.days_between(day, today)) }

// Today doesn't count, or a driver could raise the limit by unloading an order in parts.
fn is_recent_age(days: Int) -> Bool { 1 <= days <= window_days }
