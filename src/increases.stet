// The routes for temporary increases to a bar's limits, as for a festival.
import error
import format { Flat }
import json { Json }
import server/http { Created, Reply, Request, Response, SignedIn, Staff }
import server/verbs { Verbs }
import ./allowance { Increase }
import ./lookup
import ./state { database }
import ./units { Code }

pub fn add_routes(edit router: http.Router<Text>) {
  router.read("GET /bars/:bar/increases", list)

  // allow(mass-assignment): a manager chooses every field of an increase.
  router.write("POST /bars/:bar/increases", grant)
  router.write("DELETE /bars/:bar/increases/:id", cancel)
}

data IncreaseView is Json { id: Text, increase: Flat<Increase> }
data Increases is Json { increases: List<IncreaseView> }

fn list(_: SignedIn<Text>, request: Request, bar: Code) -> Increases {
  database.read(request, state => {
    _ = lookup.bar(state, bar)
    rows = state.increases.all().under(bar).to_list()
    Increases {
      increases: rows.map((((_, id), increase)) => IncreaseView { id, increase: Flat(increase) }),
    }
  })
}

fn grant(caller: Staff<Text>, request: Request, bar: Code, increase: Increase) -> Response {
  database.write(request, caller, (state, tx) => {
    _ = lookup.bar(state, bar)
    lookup.check_bottles(state, increase.crates)
    id = tx.new_id()
    state.increases.insert((bar, id), increase)
    Created(IncreaseView { id, increase: Flat(increase) }).respond()
  })
}

fn cancel(caller: Staff<Text>, request: Request, bar: Code, id: Str) -> Response {
  database.write(request, caller, (state, _) => {
    if not state.increases.has((bar, id)) { fail error.not_found() }
    state.increases.remove((bar, id))
    http.empty(204)
  })
}
