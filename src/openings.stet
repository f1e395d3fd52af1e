// The routes that bring in what a bar already had when the service began to count.
import error
import json { Json }
import server/http { Created, Reply, Request, Response, SignedIn, Staff }
import server/saved_state { Tx }
import server/verbs { Verbs }
import ./ledger { Held, Opening }
import ./lookup
import ./state { database, State }
import ./units { Code }

pub fn add_routes(edit router: http.Router<Text>) {
  router.read("GET /bars/:bar/opening", show)
  router.write("POST /bars/:bar/opening", open)
}

data OpeningBody is Json { held: Held = Map() }
data OpeningView is Json { record: Text, held: Held }

fn view_of(opening: Opening) -> OpeningView {
  OpeningView { record: opening.record, held: opening.held }
}

fn show(_: SignedIn<Text>, request: Request, bar: Code) -> OpeningView {
  database.read(request, state => view_of(error.found(state.openings.get(bar))))
}

fn open(caller: Staff<Text>, request: Request, bar: Code, body: OpeningBody) -> Response {
  database.write(request, caller, (state, tx) => {
    Created(view_of(save(edit state, edit tx, bar, body))).respond()
  })
}

// This isn't a delivery, so it doesn't look at the bar's limits.
fn save(edit state: State, edit tx: Tx, bar: Str, body: OpeningBody) -> Opening {
  _ = lookup.bar(state, bar)
  if state.openings.has(bar) {
    fail error.conflict("The bar already has an opening.", code: "already_opened")
  }

  if body.held.is_empty() {
    fail error.new(422, "The opening has nothing in it.", code: "empty_opening")
  }

  for container, _ in body.held { lookup.check_ours(state, container) }
  opening = Opening { record: tx.new_id(), at: tx.now, by: tx.user_id, held: body.held }
  state.open(edit tx, bar, opening)
  opening
}
