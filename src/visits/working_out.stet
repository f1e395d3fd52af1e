// Works out a visit's credits and its plan. Nothing is saved here.
part of visits

// `held` is what the bar holds once its empties are off.
data Outcome {
  basis: Basis,
  credits: List<Movement>,
  order: List<Load>,
  held: Tally,
  allowed: Tally,
  plan: Plan,
  margins: Margins,
}

// The empties come off first, so that they make room for the order.
fn work_out(state: State, bar: Str, visit: Visit, now: Moment) -> Outcome {
  // A limit never blocks a return, or lowers its credit.
  claim succeeds == (state.bars.row(bar) is not none and visit.is_valid(state))
  claim if succeeds {
    every container: Text {
      before = state.balance(bar, container).held()
      due = visit.worth(state, container) + visit.unused(result.credits, container)
      credited(result.credits, container) == min(due, before)
        and result.held.of(container) == before - credited(result.credits, container)
    }
  }

  claim if succeeds {
    every credit in result.credits {
      credit.kind is :returned | :broken and state.is_as_declared(credit)
    }
  }

  // Each container is recorded once, in an exchange or as its own type.
  claim if succeeds {
    every container: Text {
      unused = visit.unused(result.credits, container)
      unused >= 0
        and returns.taken_as_own(result.credits, container)
          == visit.handed_over(container, container) + unused
    }
  }

  // None of ours is thrown away on an exchange, or is surplus while the bar still holds its type.
  claim if succeeds {
    every credit in result.credits {
      wastes_none(credit, state) and (credit.surplus == 0 or result.held.of(credit.container) == 0)
    }
  }

  // Only an exchange of our own bottles that the visit already has can raise a substitute's count.
  claim if succeeds {
    every (bottle, offsets), margin in result.margins {
      margin == 0
        or (state.containers.row(bottle)?.kind == :bottle
          and visit.handed_over(bottle, offsets) > 0)
    }
  }

  // The plan is for this order, these holdings and this bar's limits.
  claim if succeeds {
    identical(result.plan, plans.plan(result.order, result.held, result.allowed))
  }

  claim if succeeds {
    loads.is_part_of(result.plan.unload, result.order)
      and fits(result.plan.unload, result.held, result.allowed)
  }

  claim if succeeds {
    result.order.size == visit.order.size and every i, line in visit.order {
      limits.load_of(state, line.bottle, line.crates) == result.order[i]
    }
  }

  claim if succeeds {
    state.bars.row(bar) is some(found)
      and limits.is_basis_of(result.basis, state, bar, found, now)
      and every container: Text {
        result.allowed.of(container) == limit_spec.given(state, result.basis, container)
      }
  }

  basis = limits.basis_of(state, bar, lookup.bar(state, bar), now)
  order = visit.order.map(line => lookup.load(state, line.bottle, line.crates))
  empties = returns.pool_exchanges(empties_in(state, visit))
  proof earn_their_worth(empties, state, visit)
  var held = state.held_by(bar)
  exchanges = margins.exchanges_in(empties, held)
  credits = returns.take_all_back(empties, edit held)
  allowed = limits.by_container(state, basis)
  plan = plans.plan(order, held, allowed)
  Outcome {
    basis,
    credits,
    order,
    held,
    allowed,
    plan,
    margins: margins.of(exchanges, credits, plan, held, allowed),
  }
}

fn empties_in(state: State, visit: Visit) -> List<Empties> {
  claim succeeds
    == (visit.collected.all(line => line.is_valid(state))
      and visit.broken.all(line => is_ours(state, line.container)))
  claim if succeeds {
    visit.adds_up_to(result) and are_at_their_ratios(result, state)
  }

  claim if succeeds {
    every bottle: Text {
      returns.in_exchange(result, bottle) == visit.in_exchange(bottle)
    }
  }

  claim if succeeds {
    every empties in result {
      is_exchange = empties.container != empties.offsets
      (empties.turn is :exchange)
        == (is_exchange and state.containers.row(empties.container)?.kind == :bottle)
    }
  }

  collected = visit.collected.map(line => {
    lookup.empties(state, line.container, line.count, line.offsets else line.container)
  })

  broken =
    visit.broken.map(line => lookup.own_empties(state, line.container, line.count, is_broken: true))
  collected + broken
}

// ## For claims and proofs

// Whether these loads leave a bar within its limit for each type that they have.
spec fn fits(unload: [Load], held: Tally, allowed: Tally) -> Bool {
  every container: Text {
    added = loads.total(unload, container)
    added == 0 or held.of(container) + added <= allowed.of(container)
  }
}

spec fn are_at_their_ratios(all: [Empties], state: State) -> Bool {
  every empties in all {
    if empties.container == empties.offsets {
      empties.ratio.bottles == empties.ratio.count_as
    } else {
      state.interchanges.row((empties.container, empties.offsets)) == empties.ratio
    }
  }
}

spec fn Visit.adds_up_to(self, all: [Empties]) -> Bool {
  every container: Text {
    every offsets: Text {
      returns.handed_over(all, container, offsets) == @handed_over(container, offsets)
    }
  }
}

proof fn earn_their_worth(all: [Empties], state: State, visit: Visit) {
  require returns.is_pooled(all), are_at_their_ratios(all, state), visit.adds_up_to(all)
  claim every container: Text {
    returns.offered(all, container) == visit.worth(state, container)
  } by {
    returns.rounds_once(all, state.interchanges.entries(), container)
  }
}
