// Does the same things to the server and to the model, and compares the two.
import json
import server/scenarios { TestClient, wait }
import ../drawn { Days, DaysAway, Dozens, Few, Hours, Short }
import ../model { Bottle, Festival, Flow, Glass, Model, Part, Pickup, Ratios }
import ../state { UtcOffset }
import ./advice { Advice }
import ./api {
  Line, cancel, declare, expect_in_history, grant, lift, open, our_containers, plan, stop,
  surplus_list, undo, visit, write_off,
}
import ./setup { crash_and_restart, date_of, log_in }

// One id begins with the other.
pub table Bar | id: Str {
  ze          | "ze"
  neighbor    | "ze-2"
}

pub type BarAction =
  | visit(Short<Pickup>, Short<(Bottle, Few)>)
  | order(Bottle, Few)
  | write_off(Bottle, Dozens)
  | festival(DaysAway, Days, Bottle, Few)
  | cancel(Few)
  | terms(Days, [Few; 3], UtcOffset)
  | open(Short<(Bottle, Dozens, Few)>, Short<(Days, Bottle, Few)>)
  | reverse(Few, Part?)
  | stop(Few)
  | lift

pub type Action =
  | at_bar(Bar, BarAction)
  | at_both(BarAction)
  | declare(Glass, Bottle, Few, Few)
  | withdraw(Glass, Bottle)
  | wait_days(Days)
  | wait_hours(Hours)
  | crash

// The models, and the people who do the same things on the server.
pub data Depot { bars: List<Model>, ratios: Ratios, manager: TestClient, driver: TestClient }

// The lines that tell the server of a visit to the model.
pub fn lines_of(pickups: [Pickup], order: [(Bottle, Few)]) -> List<Line> {
  var lines = order.map(((bottle, crates)) => Line.order(bottle.name, crates))
  for pickup in pickups {
    match pickup {
      :bottles(bottle, count) => lines.push(:collected(bottle.name, count))
      :crates(bottle, count) => lines.push(:collected(bottle.crate, count))
      :broken(bottle, count) => lines.push(:broken(bottle.name, count))
      :exchanged(glass, parts, offsets) => for count in parts {
        lines.push(:exchanged(glass.name, count, offsets.name))
      }
    }
  }

  lines
}

pub fn Depot.visit(edit self, which: Bar, pickups: [Pickup], order: [(Bottle, Few)]) {
  lines = lines_of(pickups, order)
  (planned, done) = (plan(@driver, lines, which.id), visit(@driver, lines, which.id))
  if done.status() == 201 { @bars[Int(which)].begin_record(done.text_at("record")) }
  var bar = @bars[Int(which)].after_pickups(@ratios, pickups) else {
    expect planned.status() == 422 and done.status() == 422
    return
  }

  if bar.stopped is some(reason) and not order.is_empty() and pickups.is_empty() {
    for reply in [planned, done] {
      expect reply.status() == 409 and reply.text_at("message") == reason
    }

    return
  }

  for part in ["credits", "order", "make_room"] {
    expect planned.json_at(part) == done.json_at(part)
  }

  // A bar that holds little would hide a wrong credit from its holdings.
  expect done.json_at("credits") == json.encode(copy bar.credits[@bars[Int(which)].credits.size..])

  expect_in_history(@driver.get("/bars/{which.id}/history?limit=200"), done)

  Advice { bar: @bars[Int(which)], ratios: @ratios, pickups, order, planned }.check(bar)
  for i, (bottle, crates) in order {
    expect done.int_at("order.{i}.unload") == bar.unload(bottle, crates)
  }

  @bars[Int(which)] = bar
}

// `stock` has counts of a bottle and of its crate, and `bought` has crates from so many days ago.
pub fn Depot.open(
  edit self,
  which: Bar,
  stock: [(Bottle, Dozens, Few)],
  bought: [(Days, Bottle, Few)],
) {
  edit bar = @bars[Int(which)]
  var held = Map<Text, Int>()
  for (bottle, bottles, crates) in stock {
    held[bottle.name] = bottles
    held[bottle.crate] = crates
  }

  lines = bought.map(((age, bottle, crates)) => {
    json.object()
      .put("day", date_of(bar.today() - age))
      .put("bottle", bottle.name)
      .put("crates", crates)
      .finish()
  })

  body = "\{\"held\":{json.encode(held)},\"bought\":[{lines.join(",")}]}"
  reply = open(@manager, body, which.id)
  is_valid = stock.size + bought.size > 0 and bought.all(((age, _, _)) => age > 0)
  expect reply.status() == if bar.opening is not none { 409 } else if is_valid { 201 } else { 422 }
  if reply.status() == 201 {
    bar.begin_record(reply.text_at("record"))
    bar.open(held, bought.map(((age, bottle, crates)) => (Int(age), bottle, Int(crates))))
  }
}

// Reverses the record that's this far back, where 1 is the latest.
pub fn Depot.reverse(edit self, which: Bar, back: Few, part: Part?) {
  edit bar = @bars[Int(which)]
  if bar.ids.is_empty() { return }
  record = bar.ids.size - (back - 1) % bar.ids.size
  reply = undo(@manager, bar.ids[record - 1], part?.name, which.id)
  before = copy bar
  expect reply.status() == bar.reverse(record, part)
  if reply.status() != 201 { return }
  expect reply.json_at("later_surplus") == surplus_list(bar.later_surplus(before, record))
  bar.add_reversal(reply.text_at("record"))
}

pub fn Depot.act_at(edit self, which: Bar, action: BarAction) {
  match action {
    :visit(pickups, order) => @visit(which, pickups, order)
    :order(bottle, crates) => @visit(which, [], [(bottle, crates)])
    :write_off(bottle, count) => {
      is_held = count <= @bars[Int(which)].held(bottle.name)
      reply = write_off(@manager, bottle.name, count, which.id)
      expect reply.status() == if is_held { 201 } else { 409 }
      if is_held {
        @bars[Int(which)].begin_record(reply.text_at("record"))
        @bars[Int(which)].write_off(bottle.name, count)
      }
    }
    :open(stock, bought) => @open(which, stock, bought)
    :reverse(back, part) => @reverse(which, back, part)
    :stop(invoices) => {
      reason = "{invoices} unpaid"
      expect stop(@manager, reason, which.id).status() == 200
      @bars[Int(which)].stopped = reason
    }
    :lift => {
      was_stopped = @bars[Int(which)].stopped.take() is not none
      expect lift(@manager, which.id).status() == if was_stopped { 204 } else { 404 }
    }
    :festival(begins_in, lasts, bottle, crates) => {
      first_day = @bars[Int(which)].today() + begins_in
      last_day = first_day + lasts
      granted =
        grant(@manager, bottle.name, crates, date_of(first_day), date_of(last_day), which.id)
      @bars[Int(which)].festivals.push(Festival {
        id: granted,
        first_day,
        last_day,
        bottle,
        crates,
      })
    }
    :cancel(number) => {
      edit festivals = @bars[Int(which)].festivals
      if festivals.is_empty() { return }
      cancelled = festivals.remove(number % festivals.size)
      expect cancel(@manager, cancelled.id, which.id).status() == 204
    }
    :terms(cover_days, [amber, green, litre], utc_offset) => {
      minimums = json.object().put("amber", amber).put("green", green).put("litre", litre)
      body = json.object()
        .put("name", "Zé")
        .put("utc_offset", utc_offset)
        .put("cover_days", cover_days)
        .object("minimum_crates", minimums)
      expect @manager.put("/bars/{which.id}", body.finish()).status() == 200
      edit bar = @bars[Int(which)]
      bar.utc_offset = utc_offset
      bar.cover_days = cover_days
      bar.minimums = [amber, green, litre]
    }
  }
}

pub fn Depot.wait(edit self, hours: Int) {
  wait(1h * hours, jumps: 2)
  for edit bar in @bars { bar.utc_hour += hours }

  // A session lasts for 30 days.
  @manager = log_in("mara")
  @driver = log_in("davi")
}

pub fn Depot.act(edit self, action: Action) {
  match action {
    :at_bar(which, bar_action) => @act_at(which, bar_action)
    :at_both(bar_action) => for which in Bar.all { @act_at(which, bar_action) }
    :declare(glass, offsets, bottles, count_as) => {
      is_valid = glass.name != offsets.name
      body = json.object().put("bottles", bottles).put("count_as", count_as).finish()
      expect @manager.put("/interchanges/{glass.name}/{offsets.name}", body).status()
        == if is_valid { 200 } else { 422 }
      if is_valid {
        @ratios.declared[(glass.name, offsets.name)] = (bottles, count_as)
      }
    }
    :withdraw(glass, offsets) => {
      was_declared = @ratios.declared.swap_remove((glass.name, offsets.name)) is not none
      expect @manager.delete("/interchanges/{glass.name}/{offsets.name}").status()
        == if was_declared { 204 } else { 404 }
    }
    :wait_days(days) => @wait(24 * days)
    :wait_hours(hours) => @wait(hours)
    :crash => crash_and_restart()
  }
}

pub fn Depot.compare(self, which: Bar) {
  bar = @bars[Int(which)]
  shown = @driver.get("/bars/{which.id}/holdings")
  for i, container in our_containers {
    for flow in Flow.all {
      expect shown.int_at("holdings.{i}.{flow.name}") == bar.total(container, flow)
    }

    (held, limit) = (bar.held(container), bar.limit(container))
    expect shown.int_at("holdings.{i}.held") == held and shown.int_at("holdings.{i}.limit") == limit
    expect shown.int_at("holdings.{i}.excess") == max(held - limit, 0)
  }

  expect @driver.get("/bars/{which.id}").json_at("stopped") == json.encode(bar.stopped)
  opened = @driver.get("/bars/{which.id}/opening")
  match bar.opening {
    some(record) => expect opened.text_at("record") == bar.ids[record - 1]
    none => expect opened.status() == 404
  }

  // A minimum can hide a wrong count of purchases from the limit.
  reasons = @driver.get("/bars/{which.id}/limits")
  expect reasons.text_at("today") == date_of(bar.today())
  for i, bottle in Bottle.all {
    expect reasons.int_at("bottles.{i}.bought") == bar.bought(bar.today(), bottle)
    expect reasons.int_at("bottles.{i}.kept") == bar.kept(bottle)
    expect reasons.int_at("bottles.{i}.on_increase") == bar.on_increase(bottle)
  }
}
