// Reads what a bar's limits depend on from the stored data.
import time { Date }
import ./allowance { Allowance, Basis, Purchase, window_days }
import ./loads { Load, Tally }
import ./state { Bar, State }

fn today_at(bar: Bar, now: Moment) -> Date { time.date(now + 1h * bar.utc_offset) }

pub fn basis_of(state: State, id: Str, bar: Bar, now: Moment) -> Basis {
  today = today_at(bar, now)
  first_day = today.plus_days(-window_days) else panic("the clock is past the year 0")
  recent = state.purchases.all().under(id).from((id, first_day)).to_list()
  purchases = recent.map((((_, day, bottle), crates)) => Purchase { day, bottle, crates })
  Basis { today, terms: bar.terms, purchases, increases: state.increases.all().under(id).values() }
}

// Returns none unless this is a bottle that the distributor delivers.
pub fn load_of(state: State, bottle: Str, crates: Size) -> Load? {
  packing = try state.containers.get(bottle)?.packing
  Load { bottle, crate: packing.crate, per_crate: packing.bottles, crates }
}

pub fn allowances(state: State, basis: Basis) -> List<Allowance> {
  state.containers.all().to_list().filter_map(((id, container)) => {
    if container.kind is :bottle { basis.allowance(id) } else { none }
  })
}

// A crate's limit is the sum of the allowances for the bottles that it carries.
pub fn by_container(state: State, basis: Basis) -> Tally {
  loads.tally_of(allowances(state, basis).map(allowed => {
    load_of(state, allowed.bottle, allowed.crates) else panic("every bottle has a packing")
  }))
}
