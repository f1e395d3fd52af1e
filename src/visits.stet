// The routes for a driver's visit to a bar.
import json { Json }
import server/http { Created, Reply, Request, Response, SignedIn }
import server/verbs { Verbs }
import ./limits
import ./loads { Load }
import ./lookup
import ./state { database, State }
import ./units { Code, Count }

pub fn add_routes(edit router: http.Router<Text>) { router.write("POST /bars/:bar/visits", record) }

data OrderLine is Json { bottle: Code, crates: Count }
type Order = List<OrderLine> where it.size <= 200

data Visit is Json { order: Order = [] }

data LineAnswer is Json { bottle: Text, ordered: Size, unload: Size }
data Answer is Json { record: Text, order: List<LineAnswer> }

// An order that's too large is trimmed, and not refused.
fn record(caller: SignedIn<Text>, request: Request, bar: Code, visit: Visit) -> Response {
  database.write(request, caller, (state, tx) => {
    basis = limits.basis_of(state, bar, lookup.bar(state, bar), tx.now)
    order = visit.order.map(line => lookup.load(state, line.bottle, line.crates))
    var held = state.held_by(bar)
    unload = loads.trim(order, edit held, limits.by_container(state, basis))

    id = tx.new_id()
    for load in unload { state.deliver(edit tx, bar, id, load, basis.today) }
    lines = List.filled_by(order.size, i => {
      LineAnswer { bottle: order[i].bottle, ordered: order[i].crates, unload: unload[i].crates }
    })

    Created(Answer { record: id, order: lines }).respond()
  })
}
