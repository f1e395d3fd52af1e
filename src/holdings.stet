// The routes for what a bar holds, and how that came about.
import error
import format { Flat }
import json { Json }
import server/http { Created, Reply, Request, Response, SignedIn, Staff }
import server/saved_state { Tx }
import server/verbs { Verbs }
import ./ledger { Movement }
import ./limits
import ./lookup
import ./paging { Page, Wanted }
import ./state { database }
import ./units { Code, Count, Name }

pub fn add_routes(edit router: http.Router<Text>) {
  router.read("GET /bars/:bar/holdings", show)
  router.read("GET /bars/:bar/history", show_history)
  router.write("POST /bars/:bar/write-offs", write_off)
}

data Holding is Json {
  container: Text,
  delivered: Int,
  returned: Int,
  written_off: Int,
  held: Int,
  limit: Int,
  excess: Int,
}

data Holdings is Json { holdings: List<Holding> }

fn show(_: SignedIn<Text>, request: Request, bar: Code) -> Holdings {
  now = Clock.now()
  database.read(request, state => {
    allowed = limits.by_container(state, limits.basis_of(state, bar, lookup.bar(state, bar), now))
    holdings = state.containers.all().to_list().filter_map(((id, container)) => {
      if container.kind is :other_brand { return none }
      balance = state.balance(bar, id)
      Holding {
        container: id,
        delivered: balance.delivered,
        returned: balance.returned,
        written_off: balance.written_off,
        held: balance.held(),
        limit: allowed.of(id),
        excess: max(balance.held() - allowed.of(id), 0),
      }
    })

    Holdings { holdings }
  })
}

pub data EntryView is Json { record: Text, at: Moment, by: Text, movement: Flat<Movement> }

pub fn EntryView.made_in(tx: Tx, record: Str, movement: Movement) -> EntryView {
  EntryView { record, at: tx.now, by: tx.user_id, movement: Flat(movement) }
}

// The latest entries come first.
fn show_history(_: SignedIn<Text>, request: Request, bar: Code, wanted: Wanted) -> Page<EntryView> {
  database.read(request, state => {
    _ = lookup.bar(state, bar)
    Page.of(
      state.history.all().under(bar).reversed().page(wanted.from, wanted.limit, (_, entry) => {
        EntryView {
          record: entry.record,
          at: entry.at,
          by: entry.by,
          movement: Flat(entry.movement),
        }
      })
    )
  })
}

data WriteOff is Json { container: Code, count: Count, reason: Name }

// This is for containers that will never come back, such as stolen ones.
fn write_off(caller: Staff<Text>, request: Request, bar: Code, body: WriteOff) -> Response {
  WriteOff { container, count, reason } = body
  database.write(request, caller, (state, tx) => {
    _ = lookup.bar(state, bar)
    _ = lookup.container(state, container)
    held = state.balance(bar, container).held()
    if count > held {
      fail error.conflict("The bar holds only {held}.", code: "not_held")
    }

    record = tx.new_id()
    movement = Movement { container, kind: :written_off, count, reason }
    state.post(edit tx, bar, record, movement)
    Created(EntryView.made_in(tx, record, movement)).respond()
  })
}
