// The routes for a driver's visit to a bar.
import json { Json }
import time { Date }
import server/http { Created, Reply, Request, Response, SignedIn }
import server/verbs { Verbs }
import ./answers
import ./ledger { Movement }
import ./limits
import ./loads { Load }
import ./lookup
import ./plans { Plan }
import ./returns { Empties }
import ./state { database, State }
import ./units { Code, Count }

pub fn add_routes(edit router: http.Router<Text>) {
  router.read("POST /bars/:bar/plans", preview)
  router.write("POST /bars/:bar/visits", record)
}

data OrderLine is Json { bottle: Code, crates: Count }
data CollectedLine is Json { container: Code, count: Count, offsets: Code? }
data BrokenLine is Json { container: Code, count: Count }
type Lines<Line> = List<Line> where it.size <= 200

data Visit is Json {
  order: Lines<OrderLine> = [],
  collected: Lines<CollectedLine> = [],
  broken: Lines<BrokenLine> = [],
}

data Outcome { today: Date, credits: List<Movement>, order: List<Load>, plan: Plan }

// The empties come off first, so that they make room for the order.
fn work_out(state: State, bar: Str, visit: Visit, now: Moment) -> Outcome {
  basis = limits.basis_of(state, bar, lookup.bar(state, bar), now)
  order = visit.order.map(line => lookup.load(state, line.bottle, line.crates))
  var held = state.held_by(bar), credits = List<Movement>()
  for empties in empties_in(state, visit) { credits.push(returns.take_back(empties, edit held)) }

  plan = plans.plan(order, held, limits.by_container(state, basis))
  Outcome { today: basis.today, credits, order, plan }
}

fn empties_in(state: State, visit: Visit) -> List<Empties> {
  collected = visit.collected.map(line => {
    lookup.empties(state, line.container, line.count, line.offsets else line.container)
  })

  broken =
    visit.broken.map(line => lookup.own_empties(state, line.container, line.count, is_broken: true))
  collected + broken
}

// Answers as `record` would, and saves nothing.
fn preview(_: SignedIn<Text>, request: Request, bar: Code, visit: Visit) -> answers.Answer {
  now = Clock.now()
  database.read(request, state => {
    Outcome { credits, order, plan, .. } = work_out(state, bar, visit, now)
    answers.of(state, credits, order, plan)
  })
}

// An order that's too large is trimmed. Refusing it would refuse the empties that came with it.
fn record(caller: SignedIn<Text>, request: Request, bar: Code, visit: Visit) -> Response {
  database.write(request, caller, (state, tx) => {
    Outcome { today, credits, order, plan } = work_out(state, bar, visit, tx.now)
    id = tx.new_id()
    for credit in credits { state.post(edit tx, bar, id, credit) }
    for load in plan.unload { state.deliver(edit tx, bar, id, load, today) }
    Created(answers.of(state, credits, order, plan, record: id)).respond()
  })
}
