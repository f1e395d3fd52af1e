// Reads what a bar's limits depend on from the stored data.
import time { Date }
import ./allowance { Allowance, Basis, Purchase, Purchases, window_days }
import ./limit_spec
import ./loads { Load, Tally }
import ./state { Bar, DayRow, State }

pub fn today_at(bar: Bar, now: Moment) -> Date {
  // A day begins at the bar's own midnight, from 1970 until the year 9000.
  claim if 86_400_000 <= now.ms() < 221_845_392_000_000 {
    result.day_number() == (now.ms() + bar.utc_offset * 3_600_000) / 86_400_000
  }

  time.date(now + 1h * bar.utc_offset)
}

// Whether this has the bar's own terms, stop and increases, and no purchases but its own. The
// prover doesn't know where `from` begins a walk, so only tests show that no recent purchase is
// missed.
pub spec fn is_basis_of(basis: Basis, state: State, id: Str, bar: Bar, now: Moment) -> Bool {
  basis.today == today_at(bar, now)
    and identical(basis.terms, bar.terms)
    and basis.is_stopped == (bar.stopped is not none)
    and every bottle: Text {
      basis.purchases.bought(basis.today, bottle)
          <= limit_spec.bought(state, id, basis.today, bottle)
        and basis.kept(bottle) <= limit_spec.kept(state, id, bar.terms, basis.today, bottle)
        and basis.extra(bottle) == limit_spec.extra(state, id, basis.today, bottle)
    }
}

pub fn basis_of(state: State, id: Str, bar: Bar, now: Moment) -> Basis {
  claim is_basis_of(result, state, id, bar, now)

  // No increase is left out, even once it has ended.
  claim every ((owner, _), increase) in state.increases.entries() {
    owner != id or any found in result.increases { identical(found, increase) }
  }

  today = today_at(bar, now)
  granted = state.increases.all().under(id).to_list()
  increases = granted.map(((_, increase)) => increase)
  first_days = increases.filter_map(it => if it.keeps_on(today) { it.first_day } else { none })
  recent = purchases_before(state, id, first_days + [today])
  basis = Basis {
    today,
    terms: bar.terms,
    purchases: by_bottle(recent),
    increases,
    is_stopped: bar.stopped is not none,
  }

  proof limit_spec.counts_own_purchases(state, id, recent, basis.purchases)
  proof limit_spec.counts_own_increases(state, id, granted, basis)
  proof limit_spec.keeps_by_own_increases(state, id, granted, basis)
  basis
}

// Returns a bar's purchases of the 28 days before any of these days. It reads each row once, and
// none from the years that may lie between them.
fn purchases_before(state: State, id: Str, days: [Date]) -> List<DayRow> {
  claim limit_spec.are_own_purchases(result, state, id)

  var rows = List<DayRow>(), unread = earliest_day
  for day in days.sorted() {
    invariant every ((_, bought_on, _), _) in rows { bought_on < unread }

    rows.append(purchases_between(state, id, max(first_recent_day(day), unread), day))
    unread = max(unread, day)
  }

  rows
}

fn purchases_between(state: State, id: Str, first: Date, end: Date) -> List<DayRow> {
  claim limit_spec.are_own_purchases(result, state, id)
  claim every ((_, day, _), _) in result { first <= day < end }

  rows = state.purchases.all().under(id).from((id, first)).before((id, end)).to_list()
  prove every ((buyer, _, _), _) in rows { buyer == id }

  // This keeps them all, but the prover doesn't know where the walk begins or ends.
  rows.into_filtered((((_, day, _), _)) => first <= day < end)
}

// Purchases are read as rows and only then filed by bottle, since the proof that none is counted
// twice goes by the rows' keys.
fn by_bottle(rows: [DayRow]) -> Purchases {
  claim limit_spec.has_just(result, rows)

  var purchases = Purchases {}
  for ((_, day, bottle), crates) in rows { purchases.add(bottle, day, crates) }
  purchases
}

// An increase may begin on this day, and there's none before it.
const earliest_day = Date.of(0, 1, 1) else panic("that's a date")

fn first_recent_day(day: Date) -> Date { day.plus_days(-window_days) else earliest_day }

// The recent crates of each bottle that weren't purchases. No limit depends on these.
pub fn on_increase(state: State, id: Str, today: Date) -> Tally {
  var crates = Tally {}
  rows = state.on_increase.all().under(id).from((id, first_recent_day(today))).to_list()
  for ((_, day, bottle), count) in rows {
    if allowance.is_recent(day, today) { crates.add(bottle, count) }
  }

  crates
}

// Returns none unless this is a bottle that the distributor delivers.
pub fn load_of(state: State, bottle: Str, crates: Size) -> Load? {
  packing = try state.containers.get(bottle)?.packing
  Load { bottle, crate: packing.crate, per_crate: packing.bottles, crates }
}

pub fn allowances(state: State, basis: Basis) -> List<Allowance> {
  claim result.size == limit_spec.bottles(state).size
  claim every i, (bottle, _) in limit_spec.bottles(state) {
    result[i].bottle == bottle and result[i].crates == basis.crates_allowed(bottle)
  }

  bottles =
    state.containers.all().to_list().into_filtered(((_, container)) => container.kind is :bottle)
  bottles.map(((id, _)) => basis.allowance(id))
}

// A crate's limit is the sum of the allowances for the bottles that it carries.
pub fn by_container(state: State, basis: Basis) -> Tally {
  claim every container: Text {
    result.of(container) == limit_spec.given(state, basis, container)
  }

  full = allowances(state, basis).map(allowed => {
    load_of(state, allowed.bottle, allowed.crates) else panic("every bottle has a packing")
  })

  prove every container: Text {
    loads.total(full, container) == limit_spec.given(state, basis, container)
  } by {
    prove every i, row in limit_spec.bottles(state) {
      loads.share(full[i], container)
        == limit_spec.in_full_crate(row, container) * basis.crates_allowed(row.0)
    }
  }

  loads.tally_of(full)
}
