// Delivering full crates, and collecting empties.
import tasks
import server/scenarios { Reply, day, wait }
import ./api {
  Line, amber_bought, carnival, declare, deliver, expect_in_history, figure, open, plan, swap_amber,
  terms_with, visit,
}
import ./setup { crash_and_restart, days_later, with_bar }

with scenarios

// ## Deliveries

test "a delivery is trimmed to the limit, and is in the bar's history after a crash" {
  with_bar((_, driver) => {
    expect deliver(driver, "amber", 7) == 7
    expect deliver(driver, "amber", 7) == 3
    expect deliver(driver, "amber", 7) == 0
    expect deliver(driver, "litre", 1) == 0
    expect visit(driver, [:order("crate-24", 1)]).status() == 422
    expect visit(driver, [:order("amber", 0)]).status() == 400
    expect visit(driver, [:order("amber", 1)], "nobody").status() == 404

    crash_and_restart()
    expect figure(driver, "amber") == 240 and figure(driver, "amber", "limit") == 240
    expect figure(driver, "crate-24") == 10 and figure(driver, "crate-24", "limit") == 12
    history = driver.get("/bars/ze/history")
    expect history.int_at("items.size") == 4
    expect history.text_at("items.0.container") == "amber" and history.int_at("items.0.count") == 72
  })
}

test "a purchase counts from the next day, for 28 days" {
  with_bar((manager, driver) => {
    expect deliver(driver, "amber", 9) == 9
    expect manager.put("/bars/ze", `{"name":"Zé"}`).status() == 200
    for (days, limit) in [(0, 0), (1, 5), (27, 5), (1, 0)] {
      wait(day * days)
      expect figure(driver, "crate-24", "limit") == limit
      expect figure(driver, "crate-24", "excess") == 9 - limit
    }
  })
}

test "a limit shrinks if visits are further apart than its cover" {
  with_bar(terms_with(0), (manager, driver) => {
    bought = amber_bought(28, ["02-01", "02-15"])
    opened = open(manager, `{"held":{"amber":672,"crate-24":28},"bought":` + bought + "}")
    expect opened.status() == 201
    expect swap_amber(driver, 672, 28, ordered: 28).int_at("order.0.unload") == 28
    for (held, unloaded) in [(28, 14), (14, 7), (7, 4)] {
      done = swap_amber(days_later(15), 24 * held, held, ordered: 28)
      expect done.int_at("order.0.unload") == unloaded
    }
  })
}

test "a bar that's seldom visited needs all 28 days of cover, and beyond that a minimum" {
  (days_apart, terms, unloaded) = each(
    (15, `{"name":"Zé","cover_days":15}`, [15, 9, 5]),
    (15, `{"name":"Zé","cover_days":28}`, [28, 28, 28]),
    (28, `{"name":"Zé","cover_days":28}`, [28, 28, 28]),
    (29, `{"name":"Zé","cover_days":28}`, [0, 0, 0]),
    (29, `{"name":"Zé","minimum_crates":{"amber":28}}`, [28, 28, 28]),
  )
  with_bar(terms_with(28), (manager, driver) => {
    expect deliver(driver, "amber", 28) == 28
    expect manager.put("/bars/ze", terms).status() == 200
    for crates in unloaded {
      done = swap_amber(days_later(days_apart), 672, 28, ordered: 28)
      expect done.int_at("order.0.unload") == crates
    }
  })
}

test "an evening delivery is a purchase of the bar's own day, though UTC's is later" {
  with_bar((_, driver) => {
    wait(17h + 50m)  // It's 23:50 on March 1.
    expect deliver(driver, "amber", 9) == 9
    for (pause, bought) in [(0m, 0), (20m, 9), (day * 27 + 23h + 40m, 9), (20m, 0)] {
      wait(pause)
      expect driver.get("/bars/ze/limits").int_at("bottles.0.bought") == bought
    }
  })
}

test "a bar's purchases, festivals and holdings aren't another's" {
  with_bar((manager, driver) => {
    // One id comes before "ze", and the other comes after it and begins with it.
    for other in ["ana", "ze-2"] {
      expect manager.put("/bars/{other}", terms_with(90)).status() == 201
      expect manager.post("/bars/{other}/increases", carnival).status() == 201
      expect deliver(driver, "amber", 90, other) == 90
    }

    wait(day)
    expect driver.get("/bars/ze-2/limits").json_at("bottles.0")
      == `{"bottle":"amber","bought":90,"earned":45,"minimum":90,"kept":45,"extra":30,"crates":120,"on_increase":0}`
    expect driver.get("/bars/ze/limits").json_at("bottles.0")
      == `{"bottle":"amber","bought":0,"earned":0,"minimum":10,"kept":0,"extra":0,"crates":10,"on_increase":0}`
    expect driver.get("/bars/ze/increases").int_at("increases.size") == 0
    expect driver.get("/bars/ze/history").int_at("items.size") == 0
    expect figure(driver, "amber") == 0
    expect deliver(driver, "amber", 50) == 10
  })
}

test "drivers who arrive together share the room that's left" {
  with_bar((manager, driver) => {
    drivers = [driver, manager, driver]
    unloaded = simulate(only: [], () => tasks.map_index(3, i => deliver(drivers[i], "amber", 6)))
    expect unloaded.sorted() == [0, 4, 6]
  })
}

// ## Returns

test "partial crates and broken glass make room for the order that they come with" {
  with_bar((_, driver) => {
    expect deliver(driver, "amber", 10) == 10
    reply = visit(driver, [
      :order("amber", 5),
      :collected("crate-24", 4),
      :collected("amber", 70),
      :broken("amber", 3),
    ])
    expect reply.int_at("order.0.unload") == 3
    expect reply.json_at("credits.2")
      == `{"container":"amber","kind":"broken","count":3,"surplus":0}`
    expect driver.get("/bars/ze/holdings").json_at("holdings.0")
      == `{"container":"amber","delivered":312,"returned":70,"written_off":3,`
        + `"held":239,"limit":240,"excess":0}`
    expect figure(driver, "crate-24") == 9
  })
}

test "more than a bar holds is accepted, and earns no room" {
  with_bar((_, driver) => {
    expect deliver(driver, "amber", 1) == 1
    reply = visit(driver, [:collected("amber", 20), :collected("amber", 500)])
    expect reply.int_at("credits.1.count") == 4 and reply.int_at("credits.1.surplus") == 496
    expect_in_history(driver.get("/bars/ze/history"), reply)
    expect figure(driver, "amber") == 0
    expect deliver(driver, "amber", 11) == 10
  })
}

test "a bar that may hold nothing still gives back every kind of empty" {
  with_bar((manager, driver) => {
    expect deliver(driver, "amber", 10) == 10
    declare(manager, 3, "rival", 2, "amber")
    expect manager.put("/bars/ze", `{"name":"Zé"}`).status() == 200
    reply = visit(driver, [
      :order("amber", 1),
      :broken("amber", 3),
      :collected("crate-24", 1),
      :collected("amber", 20),
      :exchanged("rival", 9, "amber"),
    ])
    expect reply.status() == 201 and reply.int_at("order.0.unload") == 0
    expect driver.get("/bars/ze/holdings").json_at("holdings.0")
      == `{"container":"amber","delivered":240,"returned":26,"written_off":3,`
        + `"held":211,"limit":0,"excess":211}`
    expect figure(driver, "crate-24") == 9
  })
}

test "a visit has at most 200 lines in a list, and a million in a line" {
  with_bar((_, driver) => {
    for (list, line) in [
      ("order", `{"bottle":"amber","crates":?}`),
      ("collected", `{"container":"amber","count":?}`),
      ("broken", `{"container":"amber","count":?}`),
    ] {
      for (lines, count, status) in [
        (200, 1_000_000, 200),
        (201, 1, 400),
        (1, 1_000_001, 400),
        (1, 0, 400),
      ] {
        items = List.filled(lines, line.replace("?", "{count}")).join(",")
        expect driver.post("/bars/ze/plans", "\{\"{list}\":[{items}]}").status() == status
      }
    }
  })
}

test "a list that a visit leaves out is empty" {
  with_bar((_, driver) => {
    cases: List<(Text, List<Line>)> = [
      (`{}`, []),
      (`{"order":[{"bottle":"amber","crates":2}]}`, [:order("amber", 2)]),
      (`{"collected":[{"container":"amber","count":2}]}`, [:collected("amber", 2)]),
      (`{"broken":[{"container":"amber","count":2}]}`, [:broken("amber", 2)]),
    ]
    for (body, lines) in cases {
      (planned, done) = (plan(driver, lines), driver.post("/bars/ze/visits", body))
      for part in ["credits", "order"] { expect done.json_at(part) == planned.json_at(part) }
    }
  })
}

test "a visit with a bad line records nothing" {
  with_bar((_, driver) => {
    for container in ["unknown", "rival"] {
      expect visit(driver, [:order("amber", 1), :broken(container, 1)]).status() == 422
    }

    expect driver.get("/bars/ze/history").int_at("items.size") == 0
  })
}

// ## History

fn counts_on(page: Reply) -> List<Int> {
  List.filled_by(page.int_at("items.size"), i => page.int_at("items.{i}.count"))
}

test "a history's next page goes on from the last, whatever has been added since" {
  with_bar(terms_with(10), (_, driver) => {
    for crates in 1..=2 { expect deliver(driver, "amber", crates) == crates }
    first = driver.get("/bars/ze/history?limit=3")
    expect counts_on(first) == [48, 2, 24]

    expect deliver(driver, "amber", 3) == 3
    second = driver.get("/bars/ze/history?limit=3&from={first.text_at("next")}")
    expect counts_on(second) == [1] and second.json_at("next") == "null"
    for limit in [0, 201] {
      expect driver.get("/bars/ze/history?limit={limit}").status() == 400
    }
  })
}
