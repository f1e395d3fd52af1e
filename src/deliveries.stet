// Works out which of a visit's crates are purchases, and which are on increase.
import ./allowance { Basis }
import ./loads { Load, Tally }
import ./returns
import ./state { State }

// A load, and how many of its crates count as purchases. The rest are on increase.
pub data Delivery { load: Load, bought: Size } where bought <= load.crates

pub spec fn bottles_per_crate(state: State, bottle: Str) -> Int {
  state.containers.row(bottle)?.packing?.bottles else 0
}

pub spec fn total_bought(all: [Delivery], bottle: Str) -> Int {
  all.sum(it => if it.load.bottle == bottle { it.bought } else { 0 })
}

// Whether the crates that are bought leave a bar that had `held` within its ordinary limit.
pub spec fn buys_within_ordinary(all: [Delivery], state: State, held: Tally, basis: Basis) -> Bool {
  every bottle: Text {
    (bought, per_crate) = (total_bought(all, bottle), bottles_per_crate(state, bottle))
    bought == 0 or held.of(bottle) + bought * per_crate <= basis.ordinary_crates(bottle) * per_crate
  }
}

// Whether this load's purchases are just the crates that are within the ordinary limit.
spec fn is_settled_at(i: Int, all: [Delivery], unload: [Load], held: Tally, basis: Basis) -> Bool {
  0 <= i < all.size
    and i < unload.size
    and unload[i].has_within(
      all[i].bought,
      basis.ordinary_crates(unload[i].bottle),
      held.of(unload[i].bottle) + loads.total(unload[..i], unload[i].bottle),
    )
}

// Takes the loads in order, so that each sees the holding that those before it leave.
pub fn settle(unload: [Load], state: State, held: Tally, basis: Basis) -> List<Delivery> {
  proved require every load in unload { load.per_crate == bottles_per_crate(state, load.bottle) }
  claim result.map(it => it.load) == unload
  claim buys_within_ordinary(result, state, held, basis)
  claim every i in 0..unload.size { is_settled_at(i, result, unload, held, basis) }

  var stocked = copy held, settled = List<Delivery>()
  for done, load in unload {
    invariant settled.size == done
    invariant every id: Text {
      stocked.of(id) == held.of(id) + loads.total(unload[..done], id)
    }

    invariant every i in 0..done { is_settled_at(i, settled, unload, held, basis) }
    invariant buys_within_ordinary(settled, state, held, basis)
    invariant every bottle: Text {
      held.of(bottle) + total_bought(settled, bottle) * bottles_per_crate(state, bottle)
        <= stocked.of(bottle)
    }

    bought = load.crates_within(basis.ordinary(load.bottle), stocked.of(load.bottle))
    settled.push(Delivery { load, bought })
    stocked.add_load(load)
  }

  settled
}
