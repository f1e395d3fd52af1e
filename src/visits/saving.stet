// Saves a visit, and claims what that does to the stored data.
part of visits

// Records a visit, and returns what the driver is told.
fn save(edit state: State, edit tx: Tx, bar: Str, visit: Visit) -> answers.Answer {
  // Whatever the bar's limits are, its empties are taken and it gets their whole credit.
  claim succeeds
    == ((old state).bars.row(bar) is not none
      and visit.is_valid(old state)
      and not visit.is_turned_away(old state, bar))
  claim if succeeds {
    every container: Text {
      (before, after) = ((old state).balance(bar, container), state.balance(bar, container))
      due = visit.worth(old state, container) + visit.unused(result.credits, container)
      after.returned + after.written_off
        == before.returned + before.written_off + min(due, before.held())
    }
  }

  // Apart from deliveries, the visit's history has just the credits that the driver is shown.
  claim if succeeds {
    result.record is some(id) and state.has_recorded(old state, bar, id, result.credits)
  }

  // A stop never sends a driver away with the empties, or has one unload anything.
  claim if visit.collected.size + visit.broken.size > 0 and visit.is_valid(old state) {
    succeeds or (old state).bars.row(bar) is none
  }

  claim if succeeds and (old state).bars.row(bar)?.stopped is not none {
    every line in result.order { line.unload == 0 }
  }

  // The bar is charged for just what the driver is told to unload, and no other bar is touched.
  claim state.has_same_balances_except(old state, bar)
  claim if succeeds {
    every container: Text {
      state.balance(bar, container).delivered
        == (old state).balance(bar, container).delivered
          + result.order.sum(line => unloaded(line, old state, container))
    }
  }

  // Each of those crates is a purchase or on increase, on its own date, and no others change.
  claim if succeeds and (old state).bars.row(bar) is some(found) {
    every key: DayKey {
      crates = result.order.sum(
        line => if key == (bar, limits.today_at(found, tx.now), line.bottle) {
          line.unload
        } else {
          0
        }
      )
      state.crates_sent(key) == (old state).crates_sent(key) + crates
    }
  }

  // The crates that can raise a later limit leave the bar within its ordinary limit.
  claim if succeeds and (old state).bars.row(bar) is some(found) {
    every bottle: Text {
      key = (bar, limits.today_at(found, tx.now), bottle)
      counted = state.crates_bought(key) - (old state).crates_bought(key)
      still_held = (old state).balance(bar, bottle).held() - credited(result.credits, bottle)
      per_crate = bottles_per_crate(old state, bottle)
      counted == 0
        or still_held + counted * per_crate
          <= limit_spec.ordinary(old state, bar, tx.now, bottle) * per_crate
    }
  }

  // The proofs of `State.rules` go by these.
  claim postings.only_adds_visits(old state, state, tx)
  claim limit_spec.allows(old state, state, tx.now)
  claim postings.spares_stopped_bars(old state, state)

  Outcome { basis, credits, order, held, allowed, plan, margins } =
    work_out(state, bar, visit, tx.now)
  stopped = check_stop(state, bar, visit)
  proof unloads_nothing_if_stopped(state, bar, basis, order, plan.unload, held, allowed)
  proof limit_spec.is_within_stored(state, bar, tx.now, basis)

  id = tx.new_id()
  answer = answers.of(state, credits, order, plan, margins, stopped, record: id)
  settled = deliveries.settle(plan.unload, state, held, basis)
  postings.post_all(edit state, edit tx, bar, id, postings.of(credits, settled, basis.today))
  state.count_crates(bar, basis.today, settled)

  prove every container: Text {
    answer.order.sum(line => unloaded(line, old state, container))
      == loads.total(plan.unload, container)
  } by {
    prove every i, line in answer.order {
      unloaded(line, old state, container) == loads.share(plan.unload[i], container)
    }
  }

  answer
}

// ## For claims and proofs

// How many of a container type this line tells the driver to unload.
spec fn unloaded(line: answers.Line, state: State, container: Str) -> Int {
  packing = state.containers.row(line.bottle)?.packing else return 0
  if container == line.bottle { return line.unload * packing.bottles }
  if container == packing.crate { line.unload } else { 0 }
}

// Whether these loads are packed as the catalog says, and are empty if the bar is stopped.
spec fn may_unload(unload: [Load], state: State, bar: Str) -> Bool {
  every load in unload {
    load.per_crate == bottles_per_crate(state, load.bottle)
      and (load.crates == 0 or state.bars.row(bar)?.stopped is none)
  }
}

proof fn unloads_nothing_if_stopped(
  state: State,
  bar: Str,
  basis: Basis,
  order: [Load],
  unload: [Load],
  held: Tally,
  allowed: Tally,
) {
  require basis.is_stopped == (state.bars.row(bar)?.stopped is not none)
  require every container: Text {
    allowed.of(container) == limit_spec.given(state, basis, container)
  }

  require every load in order { load.per_crate == bottles_per_crate(state, load.bottle) }
  require loads.is_part_of(unload, order), fits(unload, held, allowed)
  claim may_unload(unload, state, bar)

  if not basis.is_stopped { return }
  prove every container: Text { limit_spec.given(state, basis, container) == 0 }
  prove every load in unload {
    loads.share(load, load.crate) <= loads.total(unload, load.crate)
  }
}
