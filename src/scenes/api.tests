// The requests that scenes share, and the ways that they read the answers. A `bar` is always an
// id, and is "ze" if it's left out.
import json
import server/scenarios { Reply, TestClient }
import ../model { Bottle }

// ## Visits

// A line of a visit or a plan. `exchanged` ends with the bottle that it offsets.
pub type Line =
  | order(Text, Int)
  | collected(Text, Int)
  | exchanged(Text, Int, Text)
  | broken(Text, Int)

pub fn visit_body(lines: [Line]) -> Text {
  var order = List<Text>(), collected = List<Text>(), broken = List<Text>()
  for line in lines {
    match line {
      :order(bottle, crates) => {
        order.push(json.object().put("bottle", bottle).put("crates", crates).finish())
      }
      :collected(container, count) => collected.push(counted(container, count).finish())
      :exchanged(bottle, count, offsets) => {
        collected.push(counted(bottle, count).put("offsets", offsets).finish())
      }
      :broken(container, count) => broken.push(counted(container, count).finish())
    }
  }

  """
    \{"order": [{order.join(",")}],
     "collected": [{collected.join(",")}],
     "broken": [{broken.join(",")}]}
    """
}

fn counted(container: Str, count: Int) -> json.Writer {
  json.object().put("container", container).put("count", count)
}

pub fn visit(driver: TestClient, lines: [Line], bar: Str = "ze") -> Reply {
  driver.post("/bars/{bar}/visits", visit_body(lines))
}

pub fn plan(driver: TestClient, lines: [Line], bar: Str = "ze") -> Reply {
  driver.post("/bars/{bar}/plans", visit_body(lines))
}

// Orders some crates, and returns how many the driver may unload.
pub fn deliver(driver: TestClient, bottle: Str, crates: Int, bar: Str = "ze") -> Int {
  visit(driver, [:order(bottle, crates)], bar).int_at("order.0.unload")
}

// Collects amber bottles and their crates, and orders full ones if `ordered` isn't 0.
pub fn swap_amber(driver: TestClient, bottles: Int, crates: Int, ordered: Int = 0) -> Reply {
  var lines: List<Line> = [:collected("amber", bottles), :collected("crate-24", crates)]
  if ordered > 0 { lines.push(:order("amber", ordered)) }
  visit(driver, lines)
}

// Expects a visit to be saved with its whole order unloaded, and returns its record.
pub fn record_visit(driver: TestClient, lines: [Line]) -> Text {
  done = visit(driver, lines)
  for i in 0..done.int_at("order.size") {
    expect done.int_at("order.{i}.unload") == done.int_at("order.{i}.ordered")
  }

  done.text_at("record")
}

// Expects a visit's entries to be just the credits that the driver was shown and its deliveries.
pub fn expect_in_history(history: Reply, done: Reply) {
  var entries = List<Text>()
  for i in reverse 0..history.int_at("items.size") {
    is_own = history.text_at("items.{i}.record") == done.text_at("record")
    if is_own and history.text_at("items.{i}.kind") != "delivered" {
      entry = history.json_at("items.{i}")
      at = entry.find_bytes(`"container"`) else panic("its movement begins there")
      entries.push("\{" + entry[at..])
    }
  }

  expect "[{entries.join(",")}]" == done.json_at("credits")
}

// ## What managers do

// Declares that so many of one bottle count as so many of another.
pub fn declare(manager: TestClient, bottles: Int, bottle: Str, count_as: Int, offsets: Str) {
  ratio = json.object().put("bottles", bottles).put("count_as", count_as).finish()
  expect manager.put("/interchanges/{bottle}/{offsets}", ratio).status() == 200
}

// The JSON of a bar with this minimum of amber, or with none if that's 0.
pub fn terms_with(minimum: Int, utc_offset: Int = -3) -> Text {
  crates = if minimum > 0 { json.object().put("amber", minimum) } else { json.object() }
  json.object()
    .put("name", "Zé")
    .put("utc_offset", utc_offset)
    .object("minimum_crates", crates)
    .finish()
}

pub const carnival = `{"name":"Carnaval","first_day":"2027-03-02","last_day":"2027-03-03","crates":{"amber":30,"litre":1}}`

// Gives a bar an increase, and returns its id.
pub fn grant(
  manager: TestClient,
  bottle: Str,
  crates: Int,
  first_day: Str,
  last_day: Str,
  bar: Str = "ze",
) -> Text {
  body = json.object()
    .put("name", "Festa")
    .put("first_day", first_day)
    .put("last_day", last_day)
    .object("crates", json.object().put(bottle, crates))
  reply = manager.post("/bars/{bar}/increases", body.finish())
  expect reply.status() == 201
  reply.text_at("id")
}

pub fn cancel(client: TestClient, increase: Str, bar: Str = "ze") -> Reply {
  client.delete("/bars/{bar}/increases/{increase}")
}

pub fn write_off(client: TestClient, container: Str, count: Int, bar: Str = "ze") -> Reply {
  client.post("/bars/{bar}/write-offs", counted(container, count).put("reason", "Stolen").finish())
}

pub fn open(client: TestClient, body: Str, bar: Str = "ze") -> Reply {
  client.post("/bars/{bar}/opening", body)
}

// The JSON of an opening's `bought`, with these crates of amber on each of these days.
pub fn amber_bought(crates: Int, days: [Str]) -> Text {
  lines = days.map(
    date => json.object()
      .put("day", "2027-{date}")
      .put("bottle", "amber")
      .put("crates", crates)
      .finish()
  )
  "[{lines.join(",")}]"
}

pub fn undo(client: TestClient, record: Str, part: Str? = none, bar: Str = "ze") -> Reply {
  var body = json.object().put("record", record).put("reason", "Mistyped")
  if part is some(picked) { body = body.put("part", picked) }
  client.post("/bars/{bar}/reversals", body.finish())
}

// The JSON of a reversal's `later_surplus`, with each of these records, types and counts.
pub fn surplus_list(items: [(Text, Text, Int)]) -> Text {
  lines = items.map(((record, container, surplus)) => {
    json.object().put("record", record).put("container", container).put("surplus", surplus).finish()
  })

  "[{lines.join(",")}]"
}

pub fn stop(client: TestClient, reason: Str, bar: Str = "ze") -> Reply {
  client.put("/bars/{bar}/stop", json.object().put("reason", reason).finish())
}

pub fn lift(client: TestClient, bar: Str = "ze") -> Reply { client.delete("/bars/{bar}/stop") }

// ## Holdings and limits

// These are in the order that a bar's holdings are listed.
pub const our_containers: List<Text> = ["amber", "crate-12", "crate-24", "green", "litre"]

// Returns one figure from the bar's holding of a container type.
pub fn figure(client: TestClient, container: Str, field: Str = "held") -> Int {
  at = our_containers.find(container) else panic("it's ours")
  client.get("/bars/ze/holdings").int_at("holdings.{at}.{field}")
}

// Returns one figure for amber, and the same for its crate.
pub fn amber_and_crates(client: TestClient, field: Str = "held") -> (Int, Int) {
  (figure(client, "amber", field), figure(client, "crate-24", field))
}

// Returns some figures from how the bar's limit for a bottle comes about.
pub fn limit_figures(client: TestClient, bottle: Bottle, fields: [Str]) -> List<Int> {
  shown = client.get("/bars/ze/limits")
  fields.map(field => shown.int_at("bottles.{Int(bottle)}.{field}"))
}
