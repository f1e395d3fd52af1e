// What a bar's limits are, read straight from the tables. Only claims use this. It says again what
// src/limits.stet works out, so that one slip can't change both.
import time { Date }
import ./allowance { Basis, Increase, Purchases, Terms }
import ./limits
import ./state { Container, DayRow, State }

type IncreaseRow = ((Text, Text), Increase)

// This row's crates, if they're of this bottle and from the 28 days before this day.
spec fn recent_in(row: DayRow, day: Date, bottle: Str) -> Int {
  ((_, bought_on, what), crates) = row
  age = day.day_number() - bought_on.day_number()
  if what == bottle and 1 <= age <= 28 { crates } else { 0 }
}

spec fn bought_in(row: DayRow, bar: Str, day: Date, bottle: Str) -> Int {
  ((buyer, _, _), _) = row
  if buyer == bar { recent_in(row, day, bottle) } else { 0 }
}

// The crates of this bottle that this bar bought in the 28 days before this day, which is today or
// an increase's first.
pub spec fn bought(state: State, bar: Str, day: Date, bottle: Str) -> Int {
  state.purchases.entries().sum(row => bought_in(row, bar, day, bottle))
}

spec fn kept_in(
  row: IncreaseRow,
  state: State,
  bar: Str,
  terms: Terms,
  today: Date,
  bottle: Str,
) -> Int {
  ((owner, _), increase) = row
  is_on = increase.first_day <= today and today.day_number() <= increase.last_day.day_number() + 28
  if owner == bar and is_on and increase.crates.has(bottle) {
    terms.crates_earned(bought(state, bar, increase.first_day, bottle))
  } else {
    0
  }
}

// The most crates of this bottle that any of this bar's increases keeps today.
pub spec fn kept(state: State, bar: Str, terms: Terms, today: Date, bottle: Str) -> Int {
  opaque

  claim result >= 0

  allowance.largest(
    state.increases.entries().map(row => kept_in(row, state, bar, terms, today, bottle))
  )
}

spec fn extra_in(row: IncreaseRow, bar: Str, today: Date, bottle: Str) -> Int {
  ((owner, _), increase) = row
  is_on = increase.first_day <= today <= increase.last_day
  if owner == bar and is_on { increase.crates.get(bottle) else 0 } else { 0 }
}

// The extra crates of this bottle that this bar is granted for today.
pub spec fn extra(state: State, bar: Str, today: Date, bottle: Str) -> Int {
  state.increases.entries().sum(row => extra_in(row, bar, today, bottle))
}

// The bottles that the distributor delivers.
pub spec fn bottles(state: State) -> [(Text, Container)] {
  state.containers.entries().filter(row => row.1.kind is :bottle)
}

// How many of a container type there are in one full crate of the bottle in this row.
pub spec fn in_full_crate(row: (Text, Container), container: Str) -> Int {
  (bottle, Container { packing, .. }) = row
  packed = packing else return 0
  if container == bottle { packed.bottles } else if container == packed.crate { 1 } else { 0 }
}

// The limit that a basis gives.
pub spec fn given(state: State, basis: Basis, container: Str) -> Int {
  bottles(state).sum(row => in_full_crate(row, container) * basis.crates_allowed(row.0))
}

// The limit that the tables give a bar.
pub spec fn stored(state: State, id: Str, now: Moment, container: Str) -> Int {
  bar = state.bars.row(id) else return 0
  if bar.stopped is not none { return 0 }
  today = limits.today_at(bar, now)
  bottles(state).sum(row => {
    in_full_crate(row, container) * bar.terms.crates_allowed(
      row.0,
      bought(state, id, today, row.0),
      kept(state, id, bar.terms, today, row.0),
      extra(state, id, today, row.0),
    )
  })
}

// The full crates of this bottle that the tables allow a bar, without any extra ones.
pub spec fn ordinary(state: State, id: Str, now: Moment, bottle: Str) -> Int {
  bar = state.bars.row(id) else return 0
  if bar.stopped is not none { return 0 }
  today = limits.today_at(bar, now)
  bar.terms.crates_allowed(
    bottle,
    bought(state, id, today, bottle),
    kept(state, id, bar.terms, today, bottle),
    0,
  )
}

// Whether each bar ends a change within the limit that it began with, for every type that a driver
// unloaded there.
pub spec fn allows(before: State, after: State, now: Moment) -> Bool {
  every bar: Text {
    every container: Text {
      balance = after.balance(bar, container)
      balance.unloaded() <= before.balance(bar, container).unloaded()
        or balance.held() <= stored(before, bar, now, container)
    }
  }
}

// ## Lemmas

pub proof fn is_within_stored(state: State, id: Str, now: Moment, basis: Basis) {
  require state.bars.row(id) is some(bar) and limits.is_basis_of(basis, state, id, bar, now)
  claim every container: Text {
    given(state, basis, container) <= stored(state, id, now, container)
  } by {
    prove every row in bottles(state) {
      in_full_crate(row, container) * basis.crates_allowed(row.0)
        <= in_full_crate(row, container) * basis.terms.crates_allowed(
          row.0,
          bought(state, id, basis.today, row.0),
          kept(state, id, basis.terms, basis.today, row.0),
          extra(state, id, basis.today, row.0),
        )
    }
  }

  claim every bottle: Text {
    basis.ordinary_crates(bottle) <= ordinary(state, id, now, bottle)
  }
}

pub spec fn are_own_purchases(rows: [DayRow], state: State, bar: Str) -> Bool {
  rows.all_distinct(row => row.0) and every (key, crates) in rows {
    (buyer, _, _) = key
    buyer == bar and state.purchases.row(key) == crates
  }
}

// Whether these purchases have just the crates in these rows.
pub spec fn has_just(purchases: Purchases, rows: [DayRow]) -> Bool {
  every day: Date {
    every bottle: Text {
      purchases.bought(day, bottle) == rows.sum(row => recent_in(row, day, bottle))
    }
  }
}

pub proof fn counts_own_purchases(state: State, bar: Str, rows: [DayRow], purchases: Purchases) {
  require are_own_purchases(rows, state, bar), has_just(purchases, rows)
  claim every day: Date {
    every bottle: Text {
      purchases.bought(day, bottle) <= bought(state, bar, day, bottle)
    }
  } by {
    sum_of_some_rows(rows, state.purchases.entries(), row => bought_in(row, bar, day, bottle))
  }
}

spec fn are_own_increases(rows: [IncreaseRow], state: State, bar: Str) -> Bool {
  every (key, increase) in rows {
    (owner, _) = key
    owner == bar and identical(state.increases.row(key), some(increase))
  }
}

pub proof fn counts_own_increases(state: State, bar: Str, rows: [IncreaseRow], basis: Basis) {
  require rows.all_distinct(row => row.0)
  require are_own_increases(rows, state, bar)
  require every row in state.increases.entries() {
    ((owner, _), _) = row
    owner != bar or any own in rows { identical(own, row) }
  }

  require identical(basis.increases, rows.map(row => row.1))
  claim every bottle: Text {
    basis.extra(bottle) == extra(state, bar, basis.today, bottle)
  } by {
    sum_of_some_rows(
      rows,
      state.increases.entries(),
      row => extra_in(row, bar, basis.today, bottle),
    )
  }
}

pub proof fn keeps_by_own_increases(state: State, bar: Str, rows: [IncreaseRow], basis: Basis) {
  require are_own_increases(rows, state, bar)
  require identical(basis.increases, rows.map(row => row.1))
  require every day: Date {
    every bottle: Text {
      basis.purchases.bought(day, bottle) <= bought(state, bar, day, bottle)
    }
  }

  claim every bottle: Text {
    basis.kept(bottle) <= kept(state, bar, basis.terms, basis.today, bottle)
  } by {
    prove every row in rows {
      basis.kept_by(row.1, bottle) <= kept(state, bar, basis.terms, basis.today, bottle)
    } by {
      prove basis.kept_by(row.1, bottle)
        <= kept_in(row, state, bar, basis.terms, basis.today, bottle)
      prove any other in state.increases.entries() { identical(other, row) }
    }
  }
}

// Some of a table's rows add up to no more than all of them, and to as much if the rest count
// for 0.
proof fn sum_of_some_rows<K: Exact, V: Exact>(
  chosen: [(K, V)],
  rows: [(K, V)],
  amount: fn((K, V)) -> Int,
) {
  require chosen.all_distinct(row => row.0), rows.all_distinct(row => row.0)
  require every row in chosen {
    any other in rows { identical(other, row) }
  }

  require every row in rows { amount(row) >= 0 }
  claim chosen.sum(amount) <= rows.sum(amount)
  claim if every row in rows {
    amount(row) == 0 or any other in chosen { identical(other, row) }
  } {
    chosen.sum(amount) == rows.sum(amount)
  }

  decreases chosen.size

  last = chosen.last() else return
  at = rows.find_where(row => identical(row, last)) else return
  sum_of_some_rows(chosen[..chosen.size - 1], rows.without(at), amount)
}
