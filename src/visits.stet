// The routes for a driver's visit to a bar.
import json { Json }
import time { Date }
import server/http { Created, Reply, Request, Response, SignedIn }
import server/saved_state { Tx }
import server/verbs { Verbs }
import ./allowance { Basis }
import ./answers
import ./deliveries { bottles_per_crate }
import ./ledger { Movement }
import ./limit_spec
import ./limits
import ./loads { Load, Tally }
import ./lookup
import ./margins { Margins }
import ./plans { Plan }
import ./postings
import ./refusals
import ./returns { Empties, credited }
import ./state { database, State }
import ./totals
import ./units { Code, Count, Lines }

pub fn add_routes(edit router: http.Router<Text>) {
  router.read("POST /bars/:bar/plans", preview)
  router.write("POST /bars/:bar/visits", record)
}

data OrderLine is Json { bottle: Code, crates: Count }
data CollectedLine is Json { container: Code, count: Count, offsets: Code? }
data BrokenLine is Json { container: Code, count: Count }

data Visit is Json {
  order: Lines<OrderLine> = [],
  collected: Lines<CollectedLine> = [],
  broken: Lines<BrokenLine> = [],
}

// ## What a visit is owed
// These read only the catalog and the ratios, so they can't depend on a limit or a stop.

spec fn is_ours(state: State, container: Str) -> Bool {
  state.containers.row(container)?.kind is some(:crate | :bottle)
}

spec fn CollectedLine.is_valid(self, state: State) -> Bool {
  offsets = @offsets else @container
  if offsets == @container { return is_ours(state, @container) }
  state.interchanges.row((@container, offsets)) is not none
}

// Whether every line names a known type or a declared exchange.
spec fn Visit.is_valid(self, state: State) -> Bool {
  @order.all(line => state.containers.row(line.bottle)?.packing is not none)
    and @collected.all(line => line.is_valid(state))
    and @broken.all(line => is_ours(state, line.container))
}

// How many of a container type are handed over to offset this type, on all of the lines together.
spec fn Visit.handed_over(self, container: Str, offsets: Str) -> Int {
  @collected.sum(line => {
    is_match = line.container == container and (line.offsets else line.container) == offsets
    if is_match { line.count } else { 0 }
  }) + @broken.sum(line => if line.container == container == offsets { line.count } else { 0 })
}

// The credit that the empties earn toward the type that they're entered against, if the bar holds
// that many. It depends only on how many are handed over, and not on how they're split into lines.
spec fn Visit.worth(self, state: State, container: Str) -> Int {
  @handed_over(container, container) + state.interchanges.entries().sum(row => {
    ((bottle, offsets), ratio) = row
    if offsets == container and bottle != offsets {
      @handed_over(bottle, offsets) * ratio.count_as / ratio.bottles
    } else {
      0
    }
  })
}

// How many bottles of this type are handed over to offset other types.
spec fn Visit.in_exchange(self, bottle: Str) -> Int {
  @collected.sum(line => {
    if line.container == bottle and (line.offsets else bottle) != bottle { line.count } else { 0 }
  })
}

// How many of those these credits don't use.
spec fn Visit.unused(self, credits: [Movement], bottle: Str) -> Int {
  @in_exchange(bottle) - returns.used(credits, bottle)
}

// Whether an exchange of our own bottles would have earned less with one bottle fewer.
spec fn wastes_none(credit: Movement, state: State) -> Bool {
  given = credit.exchanged else return true
  ratio = state.interchanges.row((given.bottle, credit.container)) else return false
  state.containers.row(given.bottle)?.kind != :bottle
    or (given.count > 0 and (given.count - 1) * ratio.count_as / ratio.bottles < credit.count)
}

// ## Working it out

// `held` is what the bar holds once its empties are off.
data Outcome {
  basis: Basis,
  credits: List<Movement>,
  order: List<Load>,
  held: Tally,
  allowed: Tally,
  plan: Plan,
  margins: Margins,
}

// The empties come off first, so that they make room for the order.
fn work_out(state: State, bar: Str, visit: Visit, now: Moment) -> Outcome {
  // A limit never blocks a return, or lowers its credit.
  claim succeeds == (state.bars.row(bar) is not none and visit.is_valid(state))
  claim if succeeds {
    every container: Text {
      before = state.balance(bar, container).held()
      due = visit.worth(state, container) + visit.unused(result.credits, container)
      credited(result.credits, container) == min(due, before)
        and result.held.of(container) == before - credited(result.credits, container)
    }
  }

  claim if succeeds {
    every credit in result.credits {
      credit.kind is :returned | :broken and state.is_as_declared(credit)
    }
  }

  // Each container is recorded once, in an exchange or as its own type.
  claim if succeeds {
    every container: Text {
      unused = visit.unused(result.credits, container)
      unused >= 0
        and returns.taken_as_own(result.credits, container)
          == visit.handed_over(container, container) + unused
    }
  }

  // None of ours is thrown away on an exchange, or is surplus while the bar still holds its type.
  claim if succeeds {
    every credit in result.credits {
      wastes_none(credit, state) and (credit.surplus == 0 or result.held.of(credit.container) == 0)
    }
  }

  // Only an exchange of our own bottles that the visit already has can raise a substitute's count.
  claim if succeeds {
    every (bottle, offsets), margin in result.margins {
      margin == 0
        or (state.containers.row(bottle)?.kind == :bottle
          and visit.handed_over(bottle, offsets) > 0)
    }
  }

  // The plan is for this order, these holdings and this bar's limits.
  claim if succeeds {
    identical(result.plan, plans.plan(result.order, result.held, result.allowed))
  }

  claim if succeeds {
    loads.is_part_of(result.plan.unload, result.order)
      and fits(result.plan.unload, result.held, result.allowed)
  }

  claim if succeeds {
    result.order.size == visit.order.size and every i, line in visit.order {
      limits.load_of(state, line.bottle, line.crates) == result.order[i]
    }
  }

  claim if succeeds {
    state.bars.row(bar) is some(found)
      and limits.is_basis_of(result.basis, state, bar, found, now)
      and every container: Text {
        result.allowed.of(container) == limit_spec.given(state, result.basis, container)
      }
  }

  basis = limits.basis_of(state, bar, lookup.bar(state, bar), now)
  order = visit.order.map(line => lookup.load(state, line.bottle, line.crates))
  empties = returns.pool_exchanges(empties_in(state, visit))
  proof earn_their_worth(empties, state, visit)
  var held = state.held_by(bar)
  (credits, exchanges) = returns.take_all_back(empties, edit held)
  allowed = limits.by_container(state, basis)
  plan = plans.plan(order, held, allowed)
  offered = margins.of(exchanges, credits, plan, held, allowed)
  Outcome { basis, credits, order, held, allowed, plan, margins: offered }
}

fn empties_in(state: State, visit: Visit) -> List<Empties> {
  claim succeeds
    == (visit.collected.all(line => line.is_valid(state))
      and visit.broken.all(line => is_ours(state, line.container)))
  claim if succeeds {
    visit.adds_up_to(result) and are_at_their_ratios(result, state)
  }

  claim if succeeds {
    every bottle: Text {
      returns.in_exchange(result, bottle) == visit.in_exchange(bottle)
    }
  }

  claim if succeeds {
    every empties in result {
      is_exchange = empties.container != empties.offsets
      (empties.turn is :exchange)
        == (is_exchange and state.containers.row(empties.container)?.kind == :bottle)
    }
  }

  collected = visit.collected.map(line => {
    lookup.empties(state, line.container, line.count, line.offsets else line.container)
  })

  broken =
    visit.broken.map(line => lookup.own_empties(state, line.container, line.count, is_broken: true))
  collected + broken
}

spec fn are_at_their_ratios(all: [Empties], state: State) -> Bool {
  every empties in all {
    if empties.container == empties.offsets {
      empties.ratio.bottles == empties.ratio.count_as
    } else {
      state.interchanges.row((empties.container, empties.offsets)) == empties.ratio
    }
  }
}

spec fn Visit.adds_up_to(self, all: [Empties]) -> Bool {
  every container: Text {
    every offsets: Text {
      returns.handed_over(all, container, offsets) == @handed_over(container, offsets)
    }
  }
}

proof fn earn_their_worth(all: [Empties], state: State, visit: Visit) {
  require returns.is_pooled(all), are_at_their_ratios(all, state), visit.adds_up_to(all)
  claim every container: Text {
    returns.offered(all, container) == visit.worth(state, container)
  } by {
    returns.rounds_once(all, state.interchanges.entries(), container)
  }
}

// Whether these loads leave a bar within its limit for each type that they have.
spec fn fits(unload: [Load], held: Tally, allowed: Tally) -> Bool {
  every container: Text {
    added = loads.total(unload, container)
    added == 0 or held.of(container) + added <= allowed.of(container)
  }
}

proof fn unloads_nothing_if_stopped(
  state: State,
  bar: Str,
  basis: Basis,
  order: [Load],
  unload: [Load],
  held: Tally,
  allowed: Tally,
) {
  require basis.is_stopped == (state.bars.row(bar)?.stopped is not none)
  require every container: Text {
    allowed.of(container) == limit_spec.given(state, basis, container)
  }

  require every load in order { load.per_crate == bottles_per_crate(state, load.bottle) }
  require loads.is_part_of(unload, order), fits(unload, held, allowed)
  claim may_unload(unload, state, bar)

  if not basis.is_stopped { return }
  prove every container: Text { limit_spec.given(state, basis, container) == 0 }
  prove every load in unload {
    loads.share(load, load.crate) <= loads.total(unload, load.crate)
  }
}

// ## Answering and saving

// Whether this only asks for beer, and the bar is stopped.
spec fn Visit.is_turned_away(self, state: State, bar: Str) -> Bool {
  state.bars.row(bar)?.stopped is not none
    and @order.size > 0
    and @collected.size + @broken.size == 0
}

// Fails if a stopped bar only orders. Refusing an order that comes with empties would block a
// return, so for that this returns the reason to pass on.
fn check_stop(state: State, bar: Str, visit: Visit) -> Text? {
  claim fails == visit.is_turned_away(state, bar)

  if visit.order.is_empty() { return none }
  reason = try state.bars.get(bar)?.stopped
  if visit.collected.is_empty() and visit.broken.is_empty() { fail refusals.stopped(reason) }
  reason
}

// Answers as `record` would, and saves nothing.
fn preview(_: SignedIn<Text>, request: Request, bar: Code, visit: Visit) -> answers.Answer {
  now = Clock.now()
  database.read(request, state => {
    Outcome { credits, order, plan, margins, .. } = work_out(state, bar, visit, now)
    answers.of(state, credits, order, plan, margins, check_stop(state, bar, visit))
  })
}

// An order that's too large is trimmed. Refusing it would refuse the empties that came with it.
fn record(caller: SignedIn<Text>, request: Request, bar: Code, visit: Visit) -> Response {
  database.write(
    request,
    caller,
    (state, tx) => Created(save(edit state, edit tx, bar, visit)).respond(),
  )
}

// How many of a container type this line tells the driver to unload.
spec fn unloaded(line: answers.Line, state: State, container: Str) -> Int {
  packing = state.containers.row(line.bottle)?.packing else return 0
  if container == line.bottle { return line.unload * packing.bottles }
  if container == packing.crate { line.unload } else { 0 }
}

// Records a visit, and returns what the driver is told.
fn save(edit state: State, edit tx: Tx, bar: Str, visit: Visit) -> answers.Answer {
  // Whatever the bar's limits are, its empties are taken and it gets their whole credit.
  claim succeeds
    == ((old state).bars.row(bar) is not none
      and visit.is_valid(old state)
      and not visit.is_turned_away(old state, bar))
  claim if succeeds {
    every container: Text {
      (before, after) = ((old state).balance(bar, container), state.balance(bar, container))
      due = visit.worth(old state, container) + visit.unused(result.credits, container)
      after.returned + after.written_off
        == before.returned + before.written_off + min(due, before.held())
    }
  }

  // Apart from deliveries, the visit's history has just the credits that the driver is shown.
  claim if succeeds {
    result.record is some(id) and state.has_recorded(old state, bar, id, result.credits)
  }

  // A stop never sends a driver away with the empties, or has one unload anything.
  claim if visit.collected.size + visit.broken.size > 0 and visit.is_valid(old state) {
    succeeds or (old state).bars.row(bar) is none
  }

  claim if succeeds and (old state).bars.row(bar)?.stopped is not none {
    every line in result.order { line.unload == 0 }
  }

  // The bar is charged for just what the driver is told to unload, and no other bar is touched.
  claim if succeeds {
    every container: Text {
      state.balance(bar, container).delivered
        == (old state).balance(bar, container).delivered
          + result.order.sum(line => unloaded(line, old state, container))
    }
  }

  // Each of those crates is a purchase or on increase, on its own date, and no others change.
  claim if succeeds and (old state).bars.row(bar) is some(found) {
    every key: (Text, Date, Text) {
      crates = result.order.sum(
        line => if key == (bar, limits.today_at(found, tx.now), line.bottle) {
          line.unload
        } else {
          0
        }
      )
      state.crates_sent(key) == (old state).crates_sent(key) + crates
    }
  }

  // The crates that can raise a later limit leave the bar within its ordinary limit.
  claim if succeeds and (old state).bars.row(bar) is some(found) {
    every bottle: Text {
      key = (bar, limits.today_at(found, tx.now), bottle)
      counted = state.crates_bought(key) - (old state).crates_bought(key)
      kept = (old state).balance(bar, bottle).held() - credited(result.credits, bottle)
      per_crate = bottles_per_crate(old state, bottle)
      counted == 0
        or kept + counted * per_crate
          <= limit_spec.ordinary(old state, bar, tx.now, bottle) * per_crate
    }
  }

  claim state.has_same_balances_except(old state, bar)
  claim postings.only_adds_visits(old state, state, tx)
  claim limit_spec.allows(old state, state, tx.now)
  claim postings.spares_stopped_bars(old state, state)

  Outcome { basis, credits, order, held, allowed, plan, margins } =
    work_out(state, bar, visit, tx.now)
  stopped = check_stop(state, bar, visit)
  proof unloads_nothing_if_stopped(state, bar, basis, order, plan.unload, held, allowed)
  proof limit_spec.is_within_stored(state, bar, tx.now, basis)
  id = tx.new_id()
  answer = answers.of(state, credits, order, plan, margins, stopped, record: id)
  settled = deliveries.settle(plan.unload, state, held, basis)
  postings.post_all(edit state, edit tx, bar, id, postings.of(credits, settled, basis.today))
  state.count_crates(bar, basis.today, settled)
  prove every container: Text {
    answer.order.sum(line => unloaded(line, old state, container))
      == loads.total(plan.unload, container)
  } by {
    prove every i, line in answer.order {
      unloaded(line, old state, container) == loads.share(plan.unload[i], container)
    }
  }

  answer
}

// Whether these loads are packed as the catalog says, and are empty if the bar is stopped.
spec fn may_unload(unload: [Load], state: State, bar: Str) -> Bool {
  every load in unload {
    load.per_crate == bottles_per_crate(state, load.bottle)
      and (load.crates == 0 or state.bars.row(bar)?.stopped is none)
  }
}
