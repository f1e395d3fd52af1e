// Runs the built server with the largest catalog, visit, opening, reversal and stop that it allows,
// and kills it to show that the visit reached the disk.
import exec
import json { Json }
import settings
import time
import web

const bottle_types = 199  // With their crate, that's every container type there can be.
const most_lines = 200
const largest_count = 1_000_000

data Session is Json { token: Text }
data Line is Json { unload: Int }
data Answer is Json { order: List<Line> }
data Saved is Json { record: Text }
data Entry is Json { count: Int }
data Surplus is Json { record: Text }
data Reversal is Json { record: Text, entries: List<Entry>, later_surplus: List<Surplus> }
data Limit is Json { kept: Int }
data Limits is Json { bottles: List<Limit> }
data Refusal is Json { error: Text, message: Text }
data Holding is Json { container: Text, held: Int }
data Holdings is Json { holdings: List<Holding> }

// Starts the server, and waits until it says that it's ready.
fn start() -> exec.Child {
  program = settings.program("PROGRAM") else panic("PROGRAM isn't set")
  options = exec.Start {
    output: :pipe,
    error: :inherit,
    env: [
      exec.Variable { name: "OWNER_NAME", value: "olga" },
      exec.Variable { name: "OWNER_PASSWORD", value: "a long password" },
    ],
    overrides: exec.any_environment(),
  }

  :started(server) = exec.start(program, options) else panic("the server didn't start")
  if Exec.stream(server, :output)?.next() is none { panic("the server didn't start") }
  server
}

// An id of the greatest length.
fn bottle(number: Int) -> Text { (number % bottle_types).zero_pad(40) }

fn put(api: web.Client, path: Url, body: Text) {
  _ = api.request(path, web.Request { method: "PUT", body: :json(body) })
}

fn fill_catalog(api: web.Client) {
  _ = api.post("/containers", :json(`{"id":"crate","name":"Crate","kind":"crate"}`))
  for i in 0..bottle_types {
    packing = json.object().put("crate", "crate").put("bottles", 100)
    body = json.object()
      .put("id", bottle(i))
      .put("name", "B")
      .put("kind", "bottle")
      .object("packing", packing)
    _ = api.post("/containers", :json(body.finish()))
  }

  for i in 0..2_000 {
    offsets = bottle(i + 1 + i / bottle_types)
    put(api, "/interchanges/{bottle(i)}/{offsets}", `{"bottles":1,"count_as":100}`)
  }
}

fn add_bar(api: web.Client) {
  crates = Map.of(List.filled_by(bottle_types, i => bottle(i)), id => (copy id, largest_count))
  put(api, "/bars/big", json.object().put("name", "Big").put("minimum_crates", crates).finish())

  // Each begins on another day, so each keeps a limit from other purchases.
  for i in 0..200 {
    first_day = if i == 0 { "0000-01-01" } else { "{time.date(Clock.now() - 24h * i)}" }
    increase = json.object()
      .put("name", "Festa")
      .put("first_day", first_day)
      .put("last_day", "9999-12-31")
      .put("crates", crates)
    _ = api.post("/bars/big/increases", :json(increase.finish()))
  }
}

fn largest_visit(has_empties: Bool = true) -> Text {
  var order = List<Text>(), collected = List<Text>(), broken = List<Text>()
  for i in 0..most_lines {
    order.push(json.object().put("bottle", bottle(i)).put("crates", largest_count).finish())
    if not has_empties { continue }
    collected.push(
      json.object()
        .put("container", bottle(i))
        .put("count", largest_count)
        .put("offsets", bottle(i + 1))
        .finish()
    )
    broken.push(json.object().put("container", bottle(i)).put("count", largest_count).finish())
  }

  """
    \{"order": [{order.join(",")}], "collected": [{collected.join(",")}], "broken": [{broken.join(",")}]}
    """
}

fn largest_opening() -> Text {
  var held = json.object().put("crate", largest_count), bought = List<Text>()
  for i in 0..bottle_types { held = held.put(bottle(i), largest_count) }
  for i in 0..most_lines {
    day = time.date(Clock.now() - 24h * (2 + i % 26))
    bought.push(
      json.object()
        .put("day", "{day}")
        .put("bottle", bottle(i))
        .put("crates", largest_count)
        .finish()
    )
  }

  "\{\"held\": {held.finish()}, \"bought\": [{bought.join(",")}]}"
}

// Reverses a record with the reason that takes the most room in JSON, and then retries that.
fn reverse_twice(api: web.Client, record: Str, entries: Int) {
  body = json.object().put("record", record).put("reason", "\u{1}".repeat(200)).finish()
  request = web.Request {
    method: "POST",
    body: :json(body),
    headers: [("idempotency-key", record)],
  }

  began = Clock.monotonic()
  reply = api.request("/bars/big/reversals", request).body
  Log.line("reversing {entries} entries took {Clock.monotonic() - began}, for {reply.size} bytes")
  if json.decode<Reversal>(reply).entries.size != entries { panic("some entries weren't reversed") }
  if api.request("/bars/big/reversals", request).body != reply {
    panic("the retry got another reply")
  }
}

fn open_and_reverse(api: web.Client) {
  before = api.get_json<Holdings>("/bars/big/holdings")
  began = Clock.monotonic()
  opening = api.post_json<Saved>("/bars/big/opening", largest_opening())
  Log.line("the largest opening took {Clock.monotonic() - began}")
  _ = api.get("/bars/big/opening")
  if api.get_json<Limits>("/bars/big/limits").bottles[1].kept != largest_count / 2 {
    panic("the increases don't keep what the opening's purchases earn")
  }

  // At these ratios all but one exchange leave a bottle over, which makes another entry.
  for i in 0..bottle_types {
    put(api, "/interchanges/{bottle(i)}/{bottle(i + 1)}", `{"bottles":3,"count_as":2}`)
  }

  visit = api.post_json<Saved>("/bars/big/visits", largest_visit())
  reverse_twice(api, visit.record, 2 * bottle_types - 1 + 3 * most_lines)
  reverse_twice(api, opening.record, most_lines)
  if api.get_json<Holdings>("/bars/big/holdings") != before { panic("the holdings have changed") }
}

// The surplus that a reversal lists comes after 100,000 entries that it has to pass over.
fn correct_an_old_typo(api: web.Client) {
  put(api, "/bars/old", `{"name":"Old"}`)
  _ = api.post("/bars/old/opening", :json(`{"held":{"crate":1}}`))
  typo = api.post_json<Saved>("/bars/old/visits", `{"collected":[{"container":"crate","count":1}]}`)
  for _ in 0..250 {
    _ = api.post("/bars/old/visits", :json(only_empties(bottle(0))))
  }

  last = api.post_json<Saved>("/bars/old/visits", only_empties("crate"))

  began = Clock.monotonic()
  body = json.object().put("record", typo.record).put("reason", "Mistyped").finish()
  listed = api.post_json<Reversal>("/bars/old/reversals", body).later_surplus
  Log.line("reversing a record with a long history after it took {Clock.monotonic() - began}")
  if listed != List.filled(200, Surplus { record: last.record }) {
    panic("the later surplus wasn't listed")
  }
}

// A visit with as many lines as there can be, all for one type.
fn only_empties(container: Str) -> Text {
  line = json.object().put("container", container).put("count", largest_count).finish()
  lines = List.filled(most_lines, line).join(",")
  "\{\"collected\": [{lines}], \"broken\": [{lines}]}"
}

fn stop_and_lift(api: web.Client) {
  reason = "\u{1}".repeat(200)
  began = Clock.monotonic()
  put(api, "/bars/big/stop", json.object().put("reason", reason).finish())
  order = web.Request { method: "POST", body: :json(largest_visit(has_empties: false)) }
  :response(refused) = api.send("/bars/big/visits", order) else panic("there was no answer")
  if json.decode<Refusal>(refused.body) != (Refusal { error: "stopped", message: reason }) {
    panic("the order wasn't refused with the reason")
  }

  returned = api.post_json<Answer>("/bars/big/visits", largest_visit())
  if returned.order.any(line => line.unload > 0) { panic("a stopped bar got some beer") }
  _ = api.request("/bars/big/stop", web.Request { method: "DELETE" })
  Log.line("a stop, the two largest visits and lifting it took {Clock.monotonic() - began}")
}

fn main() {
  url = settings.url("URL") else panic("URL isn't set")
  var api = web.Client { site: web.site(url) }, server = start()
  token = api.post_json<Session>("/login", `{"name":"olga","password":"a long password"}`).token
  api.auth = web.bearer_from_secret(copy token, url)
  fill_catalog(api)
  add_bar(api)

  _ = api.get("/containers")
  _ = api.get("/interchanges")
  _ = api.get("/bars")
  _ = api.get("/bars/big/limits")
  _ = api.get("/bars/big/increases")

  began = Clock.monotonic()
  planned = api.post_json<Answer>("/bars/big/plans", largest_visit())
  done = api.post_json<Answer>("/bars/big/visits", largest_visit())
  Log.line("the largest plan and visit took {Clock.monotonic() - began}")
  if done != planned or done.order.any(line => line.unload != largest_count) {
    panic("the order wasn't unloaded")
  }

  _ = exec.stop(server, :kill, 0s)
  server = start()
  _ = api.get("/bars/big/history?limit=200")
  holdings = api.get_json<Holdings>("/bars/big/holdings").holdings
  if not holdings.has(Holding { container: "crate", held: most_lines * largest_count }) {
    panic("the visit is lost")
  }

  // The bar now holds every bottle, so the exchanges earn credit.
  began_again = Clock.monotonic()
  again = api.post_json<Answer>("/bars/big/visits", largest_visit())
  Log.line("the same visit to a stocked bar took {Clock.monotonic() - began_again}")
  if again.order.any(line => line.unload != largest_count) { panic("the order wasn't unloaded") }
  _ = api.get("/bars/big/limits")
  open_and_reverse(api)
  stop_and_lift(api)
  correct_an_old_typo(api)

  if exec.stop(server, :term, 10s) is not :exited(0) { panic("the server didn't stop cleanly") }
}
