// Stopping a bar's deliveries, and lifting the stop.
import json
import tasks
import server/scenarios { TestClient, day, wait }
import ../main { with_old_data }
import ./api {
  Line, amber_and_crates, amber_bought, declare, deliver, figure, grant, lift, limit_figures, open,
  plan, record_visit, stop, terms_with, undo, visit, write_off,
}
import ./setup { crash_and_restart, days_later, june_1, with_bar }

with scenarios

// Returns the JSON of the bar's `stopped`.
fn shown_stop(client: TestClient) -> Text { client.get("/bars/ze").json_at("stopped") }

// Expects both the plan and the visit to be refused for this reason.
fn expect_stopped(driver: TestClient, lines: [Line], reason: Str) {
  for reply in [plan(driver, lines), visit(driver, lines)] {
    expect reply.status() == 409
    expect reply.body == json.object().put("error", "stopped").put("message", reason).finish()
  }
}

test "a stop is shown with its bar, until it's lifted" {
  with_bar(terms_with(10), on: june_1, (manager, driver) => {
    expect manager.put("/bars/ze-2", terms_with(10)).json_at("stopped") == "null"
    stopped = stop(manager, "Unpaid invoices")
    expect stopped.status() == 200 and stopped.body == `{"reason":"Unpaid invoices"}`
    expect shown_stop(driver) == `"Unpaid invoices"`
    listed = driver.get("/bars")
    expect listed.text_at("items.0.stopped") == "Unpaid invoices"
    expect listed.json_at("items.1.stopped") == "null"

    expect lift(manager, "ze-2").status() == 404
    expect lift(manager).status() == 204 and shown_stop(driver) == "null"
    expect lift(manager).status() == 404
  })
}

test "only a manager stops a bar or lifts a stop, and a stop needs a bar and a reason" {
  with_bar(terms_with(10), on: june_1, (manager, driver) => {
    expect stop(driver, "Unpaid").status() == 403
    expect stop(manager, "Unpaid", "nobody").status() == 404
    expect lift(manager, "nobody").status() == 404
    for reason in ["", " ", "x".repeat(201)] { expect stop(manager, reason).status() == 400 }
    for body in [`{}`, `{"reason":null}`] {
      expect manager.put("/bars/ze/stop", body).status() == 400
    }

    expect shown_stop(driver) == "null"
    expect stop(manager, "x".repeat(200)).status() == 200
    expect lift(driver).status() == 403 and shown_stop(driver) != "null"
  })
}

test "a stop's reason is replaced, and it outlasts new terms and a restart" {
  with_bar(terms_with(10), on: june_1, (manager, driver) => {
    for reason in ["Closing", "Sold"] { expect stop(manager, reason).text_at("reason") == reason }
    expect manager.put("/bars/ze", terms_with(20)).text_at("stopped") == "Sold"
    expect manager.put("/bars/ze", `{"name":"Zé","stopped":null}`).status() == 400

    crash_and_restart()
    expect shown_stop(driver) == `"Sold"`
    expect_stopped(driver, [:order("amber", 25)], "Sold")
    expect lift(manager).status() == 204
    expect deliver(driver, "amber", 25) == 20
  })
}

test "all that a stopped bar holds is excess, and there's room again once the stop is lifted" {
  with_bar(terms_with(10), on: june_1, (manager, driver) => {
    expect deliver(driver, "amber", 4) == 4
    expect stop(manager, "Unpaid invoices").status() == 200
    expect amber_and_crates(driver, "limit") == (0, 0)
    expect amber_and_crates(driver, "excess") == (96, 4)
    expect lift(manager).status() == 204
    expect deliver(driver, "amber", 8) == 6
  })
}

test "a stop changes only a limit's `crates`, and pauses no increase or purchase" {
  with_bar(terms_with(10), on: june_1, (manager, driver) => {
    expect open(manager, `{"bought":` + amber_bought(40, ["05-31"]) + "}").status() == 201
    _ = grant(manager, "amber", 30, "2027-06-01", "2027-06-03")
    expect stop(manager, "Unpaid").status() == 200
    expect limit_figures(driver, :amber, ["bought", "earned", "minimum", "extra", "crates"])
      == [40, 20, 10, 30, 0]

    wait(day * 2, jumps: 2)
    expect lift(manager).status() == 204 and limit_figures(driver, :amber, ["crates"]) == [50]
    wait(day, jumps: 2)
    expect limit_figures(driver, :amber, ["crates"]) == [20]

    // On June 29 the purchase is 29 days old, and the increase keeps its limit through July 1.
    expect stop(manager, "Unpaid").status() == 200
    wait(day * 25, jumps: 2)
    expect lift(manager).status() == 204
    expect limit_figures(driver, :amber, ["bought", "kept", "crates"]) == [0, 20, 20]
    expect limit_figures(days_later(3), :amber, ["bought", "kept", "crates"]) == [0, 0, 10]
  })
}

test "an older release's bar isn't stopped, and a stop blocks no write-off or reversal" {
  with_old_data((managers, old_delivery, old_write_off) => {
    manager = managers[0]
    expect shown_stop(manager) == "null"
    expect manager.put("/bars/ze", terms_with(10)).status() == 200
    delivery = record_visit(manager, [:order("amber", 4)])
    expect stop(manager, "Closing").status() == 200
    for record in [old_write_off, old_delivery] { expect undo(manager, record).status() == 201 }

    lost = write_off(manager, "amber", 5)
    expect lost.status() == 201 and figure(manager, "amber", "excess") == 91
    for record in [lost.text_at("record"), delivery] {
      expect undo(manager, record).status() == 201
    }

    expect amber_and_crates(manager) == (0, 0) and shown_stop(manager) == `"Closing"`
  })
}

test "a stopped bar's account can be opened" {
  with_bar(terms_with(10), on: june_1, (manager, driver) => {
    expect stop(manager, "Unpaid").status() == 200
    expect open(manager, `{"held":{"amber":48,"crate-24":2}}`).status() == 201
    expect amber_and_crates(driver, "excess") == (48, 2)
  })
}

test "just an order is refused with the stop's reason, and saves nothing" {
  with_bar(terms_with(10), on: june_1, (manager, driver) => {
    expect deliver(driver, "amber", 4) == 4
    for reason in ["Unpaid invoices", ` "Não" {reason} \ <b> `, "a\nb", "\u{1}".repeat(200)] {
      expect stop(manager, reason).status() == 200
      expect_stopped(driver, [:order("amber", 2)], reason)
    }

    expect driver.get("/bars/ze/history").int_at("items.size") == 2
  })
}

test "a stop doesn't hide a bad request, or touch another bar" {
  with_bar(terms_with(10), on: june_1, (manager, driver) => {
    expect manager.put("/bars/ze-2", terms_with(10)).status() == 201
    expect stop(manager, "Unpaid").status() == 200
    cases: List<(List<Line>, Int)> = [
      ([:order("unknown", 1)], 422),
      ([:order("amber", 0)], 400),
      ([:order("amber", 1), :exchanged("rival", 3, "amber")], 422),
    ]
    for (lines, status) in cases {
      expect plan(driver, lines).status() == status and visit(driver, lines).status() == status
    }

    expect deliver(driver, "amber", 3, "ze-2") == 3
  })
}

test "a stop never blocks a return, even one that comes with an order" {
  (empties, left) = each(
    (Line.collected("amber", 96), (0, 4)),
    (Line.collected("crate-24", 1), (96, 3)),
    (Line.broken("amber", 3), (93, 4)),
    (Line.exchanged("green", 3, "amber"), (94, 4)),
  )
  has_order = each(false, true)
  with_bar(terms_with(10), on: june_1, (manager, driver) => {
    declare(manager, 3, "green", 2, "amber")
    expect deliver(driver, "amber", 4) == 4
    expect stop(manager, "Unpaid").status() == 200
    lines: List<Line> = if has_order { [empties, :order("amber", 2)] } else { [empties] }
    (planned, done) = (plan(driver, lines), visit(driver, lines))
    expect planned.status() == 200 and done.status() == 201 and amber_and_crates(driver) == left
    for reply in [planned, done] {
      expect reply.json_at("make_room") == "[]"
      expect reply.body.contains(`"stopped":"Unpaid"`) == has_order
      if has_order {
        expect reply.json_at("order")
          == `[{"bottle":"amber","ordered":2,"unload":0,"after_empties":0,"over_limit":2}]`
      }
    }
  })
}

test "a retry of a visit from before the stop gets its first reply" {
  with_bar(terms_with(10), on: june_1, (manager, driver) => {
    keyed = driver.with_header("idempotency-key", "visit")
    first = visit(keyed, [:order("amber", 4)])
    expect first.int_at("order.0.unload") == 4 and stop(manager, "Unpaid").status() == 200
    again = visit(keyed, [:order("amber", 4)])
    expect again.status() == 201 and again.body == first.body
    expect amber_and_crates(driver) == (96, 4)
  })
}

test "a visit that races a stop is delivered whole before it, or is refused" {
  with_bar(terms_with(10), on: june_1, (manager, driver) => {
    outcomes = simulate(only: [], () => tasks.map_index(2, i => {
      reply = if i == 0 { stop(manager, "Unpaid") } else { visit(driver, [:order("amber", 4)]) }
      (reply.status(), figure(driver, "amber"))
    }))

    // The holding doesn't rise once the manager has had an answer.
    expect outcomes == [(200, 96), (201, 96)] or outcomes == [(200, 0), (409, 0)]
  })
}

test "a stop and new terms that race are both kept" {
  with_bar(terms_with(10), on: june_1, (manager, driver) => {
    statuses = simulate(only: [], () => tasks.map_index(2, i => {
      (if i == 0 {
        stop(manager, "Sold")
      } else {
        manager.put("/bars/ze", terms_with(20))
      }).status()
    }))

    expect statuses == [200, 200] and shown_stop(driver) == `"Sold"`
    expect driver.get("/bars/ze").int_at("minimum_crates.amber") == 20
  })
}
