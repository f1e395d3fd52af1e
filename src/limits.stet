// Reads what a bar's limits depend on from the stored data.
import time { Date }
import ./allowance { Allowance, Basis }
import ./loads { Load }
import ./state { Bar, State }

pub fn today_at(bar: Bar, now: Moment) -> Date { time.date(now + 1h * bar.utc_offset) }

pub fn basis_of(bar: Bar, now: Moment) -> Basis {
  Basis { today: today_at(bar, now), terms: bar.terms, purchases: [] }
}

// Returns none unless this is a bottle that the distributor delivers.
pub fn load_of(state: State, bottle: Str, crates: Size) -> Load? {
  packing = try state.containers.get(bottle)?.packing
  Load { bottle, crate: packing.crate, per_crate: packing.bottles, crates }
}

pub fn allowances(state: State, basis: Basis) -> List<Allowance> {
  state.containers.all().to_list().filter_map(((id, container)) => {
    if container.kind is :bottle { basis.allowance(id) } else { none }
  })
}
