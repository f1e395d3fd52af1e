// Reads what a bar's limits depend on from the stored data.
import time { Date }
import ./allowance { Allowance, Basis, Purchase, window_days }
import ./limit_spec
import ./loads { Load, Tally }
import ./state { Bar, State }

pub fn today_at(bar: Bar, now: Moment) -> Date {
  // A day begins at the bar's own midnight, from 1970 until the year 9000.
  claim if 86_400_000 <= now.ms() < 221_845_392_000_000 {
    result.day_number() == (now.ms() + bar.utc_offset * 3_600_000) / 86_400_000
  }

  time.date(now + 1h * bar.utc_offset)
}

// Whether this has the bar's own terms, stop and increases, and no purchases but its own. The
// prover doesn't know where `from` begins a walk, so only tests show that no recent purchase is
// missed.
pub spec fn is_basis_of(basis: Basis, state: State, id: Str, bar: Bar, now: Moment) -> Bool {
  basis.today == today_at(bar, now)
    and identical(basis.terms, bar.terms)
    and basis.is_stopped == (bar.stopped is not none)
    and every bottle: Text {
      basis.bought(bottle) <= limit_spec.bought(state, id, basis.today, bottle)
        and basis.extra(bottle) == limit_spec.extra(state, id, basis.today, bottle)
    }
}

pub fn basis_of(state: State, id: Str, bar: Bar, now: Moment) -> Basis {
  claim is_basis_of(result, state, id, bar, now)

  today = today_at(bar, now)
  recent = state.purchases.all().under(id).from((id, first_recent_day(today))).to_list()
  purchases = recent.map((((_, day, bottle), crates)) => Purchase { day, bottle, crates })
  granted = state.increases.all().under(id).to_list()
  increases = granted.map(((_, increase)) => increase)
  basis = Basis {
    today,
    terms: bar.terms,
    purchases,
    increases,
    is_stopped: bar.stopped is not none,
  }

  proof limit_spec.counts_own_purchases(state, id, recent, basis)
  proof limit_spec.counts_own_increases(state, id, granted, basis)
  basis
}

fn first_recent_day(today: Date) -> Date {
  today.plus_days(-window_days) else panic("the clock is past the year 0")
}

// The recent crates of each bottle that weren't purchases. No limit depends on these.
pub fn on_increase(state: State, id: Str, today: Date) -> Tally {
  var crates = Tally {}
  rows = state.on_increase.all().under(id).from((id, first_recent_day(today))).to_list()
  for ((_, day, bottle), count) in rows {
    if allowance.is_recent(day, today) { crates.add(bottle, count) }
  }

  crates
}

// Returns none unless this is a bottle that the distributor delivers.
pub fn load_of(state: State, bottle: Str, crates: Size) -> Load? {
  packing = try state.containers.get(bottle)?.packing
  Load { bottle, crate: packing.crate, per_crate: packing.bottles, crates }
}

pub fn allowances(state: State, basis: Basis) -> List<Allowance> {
  claim result.size == limit_spec.bottles(state).size
  claim every i, (bottle, _) in limit_spec.bottles(state) {
    result[i].bottle == bottle and result[i].crates == basis.crates_allowed(bottle)
  }

  bottles =
    state.containers.all().to_list().into_filtered(((_, container)) => container.kind is :bottle)
  bottles.map(((id, _)) => basis.allowance(id))
}

// A crate's limit is the sum of the allowances for the bottles that it carries.
pub fn by_container(state: State, basis: Basis) -> Tally {
  claim every container: Text {
    result.of(container) == limit_spec.given(state, basis, container)
  }

  full = allowances(state, basis).map(allowed => {
    load_of(state, allowed.bottle, allowed.crates) else panic("every bottle has a packing")
  })

  prove every container: Text {
    loads.total(full, container) == limit_spec.given(state, basis, container)
  } by {
    prove every i, row in limit_spec.bottles(state) {
      loads.share(full[i], container)
        == limit_spec.in_full_crate(row, container) * basis.crates_allowed(row.0)
    }
  }

  loads.tally_of(full)
}
