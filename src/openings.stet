// The routes that bring in what a bar already had when the service began to count.
import error
import json { Json }
import time { Date }
import server/http { Created, Reply, Request, Response, SignedIn, Staff }
import server/saved_state { Tx }
import server/verbs { Verbs }
import ./allowance
import ./ledger { Bought, Held, Opening }
import ./limits
import ./lookup
import ./state { database, State }
import ./units { Code, Lines }

pub fn add_routes(edit router: http.Router<Text>) {
  router.read("GET /bars/:bar/opening", show)
  router.write("POST /bars/:bar/opening", open)
}

data OpeningBody is Json { held: Held = Map(), bought: Lines<Bought> = [] }
data OpeningView is Json { record: Text, held: Held, bought: Lines<Bought> }

fn view_of(opening: Opening) -> OpeningView {
  OpeningView { record: opening.record, held: opening.held, bought: opening.bought }
}

fn show(_: SignedIn<Text>, request: Request, bar: Code) -> OpeningView {
  database.read(request, state => view_of(error.found(state.openings.get(bar))))
}

fn open(caller: Staff<Text>, request: Request, bar: Code, body: OpeningBody) -> Response {
  database.write(request, caller, (state, tx) => {
    Created(view_of(save(edit state, edit tx, bar, body))).respond()
  })
}

spec fn OpeningBody.is_valid(self, state: State, today: Date) -> Bool {
  @held.size + @bought.size > 0
    and (every container, _ in @held {
      state.containers.row(container)?.kind is some(:crate | :bottle)
    })
    and every line in @bought {
      state.containers.row(line.bottle)?.packing is not none
        and 1 <= today.day_number() - line.day.day_number() <= 28
    }
}

// This isn't a delivery, so it doesn't look at the bar's limits.
fn save(edit state: State, edit tx: Tx, bar: Str, body: OpeningBody) -> Opening {
  claim succeeds
    == ((old state).bars.row(bar) is some(found)
      and (old state).openings.row(bar) is none
      and body.is_valid(old state, limits.today_at(found, tx.now)))
  claim if succeeds {
    identical(result.held, body.held) and result.bought == body.bought
  }

  claim if succeeds { state.has_opened(old state, bar, result) }

  OpeningBody { held, bought } = body
  today = limits.today_at(lookup.bar(state, bar), tx.now)
  if state.openings.has(bar) {
    fail error.conflict("The bar already has an opening.", code: "already_opened")
  }

  if held.is_empty() and bought.is_empty() {
    fail error.new(422, "The opening has nothing in it.", code: "empty_opening")
  }

  for container, _ in held { lookup.check_ours(state, container) }
  for line in bought {
    lookup.check_bottle(state, line.bottle)
    if not allowance.is_recent(line.day, today) {
      fail error.new(422, "A purchase has to be 1 to 28 days before today.", code: "bad_day")
    }
  }

  opening = Opening { record: tx.new_id(), at: tx.now, by: tx.user_id, held, bought }
  state.open(edit tx, bar, opening)
  opening
}
