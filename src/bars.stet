// The routes for bars, their terms and their stops.
import error
import format { Flat }
import json { Json }
import time { Date }
import server/http { Request, Response, SignedIn, Staff }
import server/verbs { Verbs }
import ./allowance { Allowance, CoverDays, CratesByBottle, Terms }
import ./limits
import ./lookup
import ./paging { Page, Wanted }
import ./state { Bar, database, UtcOffset }
import ./units { Code, Name }

pub fn add_routes(edit router: http.Router<Text>) {
  router.read("GET /bars", list)
  router.write("PUT /bars/:bar", put)
  router.read("GET /bars/:bar", show)
  router.read("GET /bars/:bar/limits", show_limits)
  router.write("PUT /bars/:bar/stop", stop)
  router.write("DELETE /bars/:bar/stop", lift_stop)
}

data BarView {
  id: Text,
  name: Text,
  utc_offset: Int,
  cover_days: Int,
  minimum_crates: CratesByBottle,
  stopped: Text?,
}

BarView is Json { writes_null = true }

fn view_of(id: Str, bar: Bar) -> BarView {
  Bar { name, utc_offset, terms, stopped } = bar
  Terms { cover_days, minimum_crates } = terms
  BarView { id, name, utc_offset, cover_days, minimum_crates, stopped }
}

fn list(_: SignedIn<Text>, request: Request, wanted: Wanted) -> Page<BarView> {
  database.read(request, state => {
    Page.of(state.bars.all().page(wanted.from, wanted.limit, (id, bar) => view_of(id, bar)))
  })
}

fn show(_: SignedIn<Text>, request: Request, bar: Code) -> BarView {
  database.read(request, state => view_of(bar, lookup.bar(state, bar)))
}

data BarBody is Json {
  name: Name,
  utc_offset: UtcOffset = -3,
  cover_days: CoverDays = 14,
  minimum_crates: CratesByBottle = Map(),
}

fn put(caller: Staff<Text>, request: Request, bar: Code, body: BarBody) -> Response {
  BarBody { name, utc_offset, cover_days, minimum_crates } = body
  database.write(request, caller, (state, _) => {
    lookup.check_bottles(state, minimum_crates)
    status: u16 = if state.bars.has(bar) { 200 } else { 201 }
    stopped = state.bars.get(bar)?.stopped
    saved = Bar { name, utc_offset, terms: Terms { cover_days, minimum_crates }, stopped }
    state.bars.put(bar, saved)
    http.json_of(status, view_of(bar, saved))
  })
}

data Stop is Json { reason: Name }

fn stop(caller: Staff<Text>, request: Request, bar: Code, body: Stop) -> Response {
  database.write(request, caller, (state, _) => {
    state.bars.put(bar, Bar { ..lookup.bar(state, bar), stopped: body.reason })
    http.json_of(200, body)
  })
}

fn lift_stop(caller: Staff<Text>, request: Request, bar: Code) -> Response {
  database.write(request, caller, (state, _) => {
    found = lookup.bar(state, bar)
    if found.stopped is none { fail error.not_found() }
    state.bars.put(bar, Bar { ..found, stopped: none })
    http.empty(204)
  })
}

data LimitView is Json { allowance: Flat<Allowance>, on_increase: Size }
data Limits is Json { today: Date, bottles: List<LimitView> }

fn show_limits(_: SignedIn<Text>, request: Request, bar: Code) -> Limits {
  now = Clock.now()
  database.read(request, state => {
    basis = limits.basis_of(state, bar, lookup.bar(state, bar), now)
    on_increase = limits.on_increase(state, bar, basis.today)
    bottles = limits.allowances(state, basis).map(allowed => {
      LimitView { allowance: Flat(allowed), on_increase: on_increase.of(allowed.bottle) }
    })

    Limits { today: basis.today, bottles }
  })
}
