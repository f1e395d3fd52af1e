// Counts each day's full crates, as purchases or as on increase.
part of state

// Adds delivered crates to today's purchases, and to today's crates on increase.
pub fn State.count_crates(edit self, bar: Str, today: Date, settled: [Delivery]) {
  claim @has_counted(old self, bar, today, settled)

  for done, it in settled {
    invariant @has_counted(old self, bar, today, settled[..done])

    add_crates(edit @purchases, (bar, today, it.load.bottle), it.bought)
    add_crates(edit @on_increase, (bar, today, it.load.bottle), it.load.crates - it.bought)
  }
}

fn add_crates(edit days: CratesByDay, key: DayKey, crates: Size) {
  claim every other: DayKey {
    (days.row(other) else 0)
      == ((old days).row(other) else 0) + if other == key { crates } else { 0 }
  }

  if crates > 0 { days.put(key, (days.get(key) else 0) + crates) }
}

// A day can have too few only because a delivery that was saved without its day is taken to be of
// the wrong one.
fn remove_crates(edit days: CratesByDay, key: DayKey, crates: Size) {
  claim succeeds == (((old days).row(key) else 0) >= crates)
  claim if succeeds {
    every other: DayKey {
      (days.row(other) else 0)
        == ((old days).row(other) else 0) - if other == key { crates } else { 0 }
    }
  }

  if crates == 0 { return }
  counted = days.get(key) else 0
  if counted < crates {
    fail error.conflict("That day has too few crates to take these off.", code: "too_few_crates")
  }

  if counted == crates { days.remove(key) } else { days.put(key, counted - crates) }
}

// ## For claims

pub spec fn State.crates_bought(self, key: DayKey) -> Int { @purchases.row(key) else 0 }

// All the full crates of a bottle that a bar got on a day.
pub spec fn State.crates_sent(self, key: DayKey) -> Int {
  @crates_bought(key) + (@on_increase.row(key) else 0)
}

// How many full crates of these loads are filed under this key, if they're sent to `bar` today.
pub spec fn crates_under(key: DayKey, unload: [Load], bar: Str, today: Date) -> Int {
  unload.sum(load => if key == (bar, today, load.bottle) { load.crates } else { 0 })
}

pub spec fn State.has_counted(
  self,
  before: State,
  bar: Str,
  today: Date,
  settled: [Delivery],
) -> Bool {
  every key: DayKey {
    (buyer, day, bottle) = key
    bought = if buyer == bar and day == today {
      deliveries.total_bought(settled, bottle)
    } else {
      0
    }

    @crates_bought(key) == before.crates_bought(key) + bought
      and @crates_sent(key)
        == before.crates_sent(key) + crates_under(key, settled.map(it => it.load), bar, today)
  }
}
