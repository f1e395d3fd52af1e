// The routes for a driver's visit to a bar.
import json { Json }
import time { Date }
import server/http { Created, Reply, Request, Response, SignedIn }
import server/verbs { Verbs }
import ./ledger { Movement }
import ./limits
import ./loads { Load }
import ./lookup
import ./returns { Empties }
import ./state { database, State }
import ./units { Code, Count }

pub fn add_routes(edit router: http.Router<Text>) { router.write("POST /bars/:bar/visits", record) }

data OrderLine is Json { bottle: Code, crates: Count }
data CollectedLine is Json { container: Code, count: Count, offsets: Code? }
data BrokenLine is Json { container: Code, count: Count }
type Lines<Line> = List<Line> where it.size <= 200

data Visit is Json {
  order: Lines<OrderLine> = [],
  collected: Lines<CollectedLine> = [],
  broken: Lines<BrokenLine> = [],
}

data Outcome { today: Date, credits: List<Movement>, order: List<Load>, unload: List<Load> }

// The empties come off first, so that they make room for the order.
fn work_out(state: State, bar: Str, visit: Visit, now: Moment) -> Outcome {
  basis = limits.basis_of(state, bar, lookup.bar(state, bar), now)
  order = visit.order.map(line => lookup.load(state, line.bottle, line.crates))
  var held = state.held_by(bar), credits = List<Movement>()
  for empties in empties_in(state, visit) { credits.push(returns.take_back(empties, edit held)) }

  unload = loads.trim(order, edit held, limits.by_container(state, basis))
  Outcome { today: basis.today, credits, order, unload }
}

fn empties_in(state: State, visit: Visit) -> List<Empties> {
  collected = visit.collected.map(line => {
    lookup.empties(state, line.container, line.count, line.offsets else line.container)
  })

  broken =
    visit.broken.map(line => lookup.own_empties(state, line.container, line.count, is_broken: true))
  collected + broken
}

data LineAnswer is Json { bottle: Text, ordered: Size, unload: Size }
data Answer is Json { record: Text, credits: List<Movement>, order: List<LineAnswer> }

fn Outcome.answer(self, record_id: Str) -> Answer {
  order = List.filled_by(@order.size, i => {
    LineAnswer { bottle: @order[i].bottle, ordered: @order[i].crates, unload: @unload[i].crates }
  })

  Answer { record: record_id, credits: @credits, order }
}

// An order that's too large is trimmed. Refusing it would refuse the empties that came with it.
fn record(caller: SignedIn<Text>, request: Request, bar: Code, visit: Visit) -> Response {
  database.write(request, caller, (state, tx) => {
    outcome = work_out(state, bar, visit, tx.now)
    id = tx.new_id()
    for credit in outcome.credits { state.post(edit tx, bar, id, credit) }
    for load in outcome.unload { state.deliver(edit tx, bar, id, load, outcome.today) }
    Created(outcome.answer(id)).respond()
  })
}
