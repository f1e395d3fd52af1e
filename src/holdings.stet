// The routes for what a bar holds, and how that came about.
import format { Flat }
import json { Json }
import server/http { Request, SignedIn }
import server/verbs { Verbs }
import ./ledger { Movement }
import ./limits
import ./lookup
import ./paging { Page, Wanted }
import ./state { database }
import ./units { Code }

pub fn add_routes(edit router: http.Router<Text>) {
  router.read("GET /bars/:bar/holdings", show)
  router.read("GET /bars/:bar/history", show_history)
}

data Holding is Json {
  container: Text,
  delivered: Int,
  returned: Int,
  written_off: Int,
  held: Int,
  limit: Int,
  excess: Int,
}

data Holdings is Json { holdings: List<Holding> }

fn show(_: SignedIn<Text>, request: Request, bar: Code) -> Holdings {
  now = Clock.now()
  database.read(request, state => {
    allowed = limits.by_container(state, limits.basis_of(state, bar, lookup.bar(state, bar), now))
    holdings = state.containers.all().to_list().filter_map(((id, container)) => {
      if container.kind is :other_brand { return none }
      balance = state.balance(bar, id)
      Holding {
        container: id,
        delivered: balance.delivered,
        returned: balance.returned,
        written_off: balance.written_off,
        held: balance.held(),
        limit: allowed.of(id),
        excess: max(balance.held() - allowed.of(id), 0),
      }
    })

    Holdings { holdings }
  })
}

data EntryView is Json { record: Text, at: Moment, by: Text, movement: Flat<Movement> }

// The latest entries come first.
fn show_history(_: SignedIn<Text>, request: Request, bar: Code, wanted: Wanted) -> Page<EntryView> {
  database.read(request, state => {
    _ = lookup.bar(state, bar)
    Page.of(
      state.history.all().under(bar).reversed().page(wanted.from, wanted.limit, (_, entry) => {
        EntryView {
          record: entry.record,
          at: entry.at,
          by: entry.by,
          movement: Flat(entry.movement),
        }
      })
    )
  })
}
