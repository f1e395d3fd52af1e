// Works out how a visit's loads are counted and recorded, before anything is saved.
import time { Date }
import ./allowance { Basis }
import ./ledger { Movement }
import ./loads { Load, Tally }
import ./returns
import ./state { State }

// A load, and how many of its crates count as purchases. The rest are on increase.
pub data Delivery { load: Load, bought: Size } where bought <= load.crates

pub spec fn bottles_per_crate(state: State, bottle: Str) -> Int {
  state.containers.row(bottle)?.packing?.bottles else 0
}

pub spec fn crates_bought(all: [Delivery], bottle: Str) -> Int {
  all.sum(it => if it.load.bottle == bottle { it.bought } else { 0 })
}

// Whether the crates that are bought leave a bar that had `held` within its ordinary limit.
pub spec fn buys_within_ordinary(all: [Delivery], state: State, held: Tally, basis: Basis) -> Bool {
  every bottle: Text {
    (bought, per_crate) = (crates_bought(all, bottle), bottles_per_crate(state, bottle))
    bought == 0 or held.of(bottle) + bought * per_crate <= basis.ordinary_crates(bottle) * per_crate
  }
}

// Whether this load's purchases are just the crates that are within the ordinary limit.
spec fn is_settled_at(i: Int, all: [Delivery], unload: [Load], held: Tally, basis: Basis) -> Bool {
  0 <= i < all.size
    and i < unload.size
    and unload[i].has_within(
      all[i].bought,
      basis.ordinary_crates(unload[i].bottle),
      held.of(unload[i].bottle) + loads.total(unload[..i], unload[i].bottle),
    )
}

// Takes the loads in order, so that each sees the holding that those before it leave.
pub fn settle(unload: [Load], state: State, held: Tally, basis: Basis) -> List<Delivery> {
  proved require every load in unload { load.per_crate == bottles_per_crate(state, load.bottle) }
  claim result.map(it => it.load) == unload
  claim buys_within_ordinary(result, state, held, basis)
  claim every i in 0..unload.size { is_settled_at(i, result, unload, held, basis) }

  var stocked = copy held, settled = List<Delivery>()
  for done, load in unload {
    invariant settled.size == done
    invariant every id: Text {
      stocked.of(id) == held.of(id) + loads.total(unload[..done], id)
    }

    invariant every i in 0..done { is_settled_at(i, settled, unload, held, basis) }
    invariant buys_within_ordinary(settled, state, held, basis)
    invariant every bottle: Text {
      held.of(bottle) + crates_bought(settled, bottle) * bottles_per_crate(state, bottle)
        <= stocked.of(bottle)
    }

    bought = load.crates_within(basis.ordinary(load.bottle), stocked.of(load.bottle))
    settled.push(Delivery { load, bought })
    stocked.add_load(load)
  }

  settled
}

// The parts of an entry that a visit chooses.
pub data Posting { movement: Movement, on_increase: Size = 0, day: Date? = none }

// How many of a container type these deliver.
pub spec fn sent(all: [Posting], container: Str) -> Int {
  all.sum(it => {
    is_sent = it.movement.container == container and it.movement.kind is :delivered
    if is_sent { it.movement.count } else { 0 }
  })
}

// How many of a container type the others take back.
pub spec fn taken_back(all: [Posting], container: Str) -> Int {
  all.sum(it => {
    is_taken = it.movement.container == container and it.movement.kind is not :delivered
    if is_taken { it.movement.count } else { 0 }
  })
}

// Whether these are the credits, and deliveries of just these loads.
pub spec fn are_for(all: [Posting], credits: [Movement], unload: [Load]) -> Bool {
  (every container: Text {
    sent(all, container) == loads.total(unload, container)
      and taken_back(all, container) == returns.credited(credits, container)
  })
    and (every movement: Movement {
      movement.kind is :delivered
        or all.map(it => it.movement).count_of(movement) == credits.count_of(movement)
    })
}

// Returns a visit's entries, with its credits first.
pub fn postings(credits: [Movement], settled: [Delivery], today: Date) -> List<Posting> {
  proved require every credit in credits { credit.kind is :returned | :broken }
  claim are_for(result, credits, settled.map(it => it.load))
  claim every it in result {
    if it.movement.kind is :delivered {
      it.movement.exchanged is none and any each in settled { each.load.crates > 0 }
    } else {
      credits.has(it.movement)
    }
  }

  var all = credits.map(movement => Posting { movement })
  for done, delivery in settled {
    invariant are_for(all, credits, settled[..done].map(it => it.load))

    Load { bottle, crate, per_crate, crates } = delivery.load
    if crates == 0 { continue }
    all.push(Posting { movement: Movement { container: crate, kind: :delivered, count: crates } })
    bottles = Movement { container: bottle, kind: :delivered, count: crates * per_crate }
    all.push(Posting { movement: bottles, on_increase: crates - delivery.bought, day: today })
  }

  all
}
