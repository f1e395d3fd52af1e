// The routes for a driver's visit to a bar. A plan is a visit that's worked out and not saved.
part visits/owed, visits/working_out, visits/saving

import json { Json }
import server/http { Created, Reply, Request, Response, SignedIn }
import server/saved_state { Tx }
import server/verbs { Verbs }
import ./allowance { Basis }
import ./answers
import ./deliveries { bottles_per_crate }
import ./ledger { Movement }
import ./limit_spec
import ./limits
import ./loads { Load, Tally }
import ./lookup
import ./margins { Margins }
import ./plans { Plan }
import ./postings
import ./refusals
import ./returns { Empties, credited }
import ./state { database, DayKey, State }
import ./totals
import ./units { Code, Count, Lines }

pub fn add_routes(edit router: http.Router<Text>) {
  router.read("POST /bars/:bar/plans", preview)
  router.write("POST /bars/:bar/visits", record)
}

data OrderLine is Json { bottle: Code, crates: Count }
data CollectedLine is Json { container: Code, count: Count, offsets: Code? }
data BrokenLine is Json { container: Code, count: Count }

data Visit is Json {
  order: Lines<OrderLine> = [],
  collected: Lines<CollectedLine> = [],
  broken: Lines<BrokenLine> = [],
}

// Answers as `record` would, and saves nothing.
fn preview(_: SignedIn<Text>, request: Request, bar: Code, visit: Visit) -> answers.Answer {
  now = Clock.now()
  database.read(request, state => {
    Outcome { credits, order, plan, margins, .. } = work_out(state, bar, visit, now)
    answers.of(state, credits, order, plan, margins, check_stop(state, bar, visit))
  })
}

// An order that's too large is trimmed. Refusing it would refuse the empties that came with it.
fn record(caller: SignedIn<Text>, request: Request, bar: Code, visit: Visit) -> Response {
  database.write(
    request,
    caller,
    (state, tx) => Created(save(edit state, edit tx, bar, visit)).respond(),
  )
}

// Fails if a stopped bar only orders. Refusing an order that comes with empties would block a
// return, so for that this returns the reason to pass on.
fn check_stop(state: State, bar: Str, visit: Visit) -> Text? {
  claim fails == visit.is_turned_away(state, bar)

  if visit.order.is_empty() { return none }
  reason = try state.bars.get(bar)?.stopped
  if visit.collected.is_empty() and visit.broken.is_empty() { fail refusals.stopped(reason) }
  reason
}

// Whether this only asks for beer, and the bar is stopped.
spec fn Visit.is_turned_away(self, state: State, bar: Str) -> Bool {
  state.bars.row(bar)?.stopped is not none
    and @order.size > 0
    and @collected.size + @broken.size == 0
}
