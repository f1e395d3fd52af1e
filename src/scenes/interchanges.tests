// Bottles that offset another type.
import server/scenarios
import ./api {
  Line, declare, deliver, figure, open, plan, record_visit, terms_with, visit, write_off,
}
import ./setup { with_bar, with_stock }

with scenarios

test "another brand's bottles count at the agreed ratio, until it's withdrawn" {
  with_bar((manager, driver) => {
    expect deliver(driver, "amber", 1) == 1
    declare(manager, 3, "rival", 2, "amber")
    expect driver.get("/interchanges").json_at("interchanges")
      == `[{"bottle":"rival","offsets":"amber","bottles":3,"count_as":2}]`

    expect visit(driver, [:exchanged("rival", 10, "amber")]).int_at("credits.0.count") == 6
    expect driver.get("/bars/ze/history").json_at("items.0.exchanged")
      == `{"bottle":"rival","count":10}`
    expect manager.delete("/interchanges/rival/amber").status() == 204
    expect manager.delete("/interchanges/rival/amber").status() == 404
    expect visit(driver, [:exchanged("rival", 10, "amber")]).status() == 422
    expect figure(driver, "amber") == 18
  })
}

test "an exchange's lines may add up to more than one line can have" {
  with_bar((manager, driver) => {
    declare(manager, 1, "rival", 100, "amber")
    lines = List.filled(200, Line.exchanged("rival", 1_000_000, "amber"))
    expect visit(driver, lines).json_at("credits")
      == `[{"container":"amber","kind":"returned","count":0,"surplus":20000000000,`
        + `"exchanged":{"bottle":"rival","count":200000000}}]`
  })
}

test "a declaration doesn't work backward, or through another bottle" {
  with_bar((manager, driver) => {
    expect deliver(driver, "amber", 1) == 1 and deliver(driver, "green", 1) == 1
    declare(manager, 1, "rival", 1, "green")
    declare(manager, 1, "green", 1, "amber")
    for (bottle, offsets) in [("amber", "green"), ("rival", "amber"), ("rival", "crate-24")] {
      expect visit(driver, [:exchanged(bottle, 1, offsets)]).text_at("error")
        == "not_interchangeable"
    }

    expect visit(driver, [:exchanged("green", 5, "amber")]).status() == 201
    expect figure(driver, "amber") == 19 and figure(driver, "green") == 24
  })
}

test "our own bottles come off their own holding if the type that they offset can't use them" {
  with_stock(amber: 0, green: 2, driver => {
    reply = visit(driver, [
      :order("green", 2),
      :collected("crate-24", 2),
      :exchanged("green", 48, "amber"),
    ])
    expect reply.json_at("credits")
      == `[{"container":"crate-24","kind":"returned","count":2,"surplus":0},`
        + `{"container":"green","kind":"returned","count":48,"surplus":0}]`
    expect reply.int_at("order.0.unload") == 2
  })
}

test "an exchange of our own bottles comes after whole empties, and before broken glass" {
  with_stock(amber: 1, green: 2, driver => {
    empties: List<Line> = [
      :exchanged("green", 40, "amber"),
      :collected("amber", 10),
      :broken("amber", 3),
    ]
    expect visit(driver, empties).json_at("credits")
      == `[{"container":"amber","kind":"returned","count":10,"surplus":0},`
        + `{"container":"amber","kind":"returned","count":14,"surplus":0,`
        + `"exchanged":{"bottle":"green","count":21}},`
        + `{"container":"green","kind":"returned","count":19,"surplus":0},`
        + `{"container":"amber","kind":"broken","count":0,"surplus":3}]`
    expect figure(driver, "amber") == 0 and figure(driver, "green") == 29
  })
}

test "an exchange of our own bottles uses the fewest that earn its credit" {
  with_stock(amber: 1, green: 2, driver => {
    planned = plan(driver, [:exchanged("green", 4, "amber")])
    expect planned.json_at("credits")
      == `[{"container":"amber","kind":"returned","count":2,"surplus":0,`
        + `"exchanged":{"bottle":"green","count":3}},`
        + `{"container":"green","kind":"returned","count":1,"surplus":0}]`

    done = visit(driver, [:exchanged("green", 60, "amber"), :exchanged("green", 40, "amber")])
    expect done.json_at("credits")
      == `[{"container":"amber","kind":"returned","count":24,"surplus":0,`
        + `"exchanged":{"bottle":"green","count":36}},`
        + `{"container":"green","kind":"returned","count":48,"surplus":16}]`
  })
}

test "our bottles that offset another type stay on the books as their own" {
  with_bar(terms_with(0), (manager, driver) => {
    declare(manager, 1, "green", 1, "amber")
    expect open(manager, `{"held":{"amber":24,"green":24}}`).status() == 201
    _ = record_visit(driver, [:exchanged("green", 24, "amber")])
    expect visit(driver, [:collected("amber", 24)]).json_at("credits")
      == `[{"container":"amber","kind":"returned","count":0,"surplus":24}]`
    expect figure(driver, "amber") == 0 and figure(driver, "green") == 24
    expect write_off(manager, "green", 24).status() == 201 and figure(driver, "green") == 0
  })
}

test "only a manager declares an interchange, and only of a bottle for another of ours" {
  with_bar((manager, driver) => {
    ratio = `{"bottles":1,"count_as":1}`
    expect driver.put("/interchanges/rival/amber", ratio).status() == 403
    for pair in ["amber/amber", "amber/rival", "crate-24/amber", "amber/crate-24", "what/amber"] {
      expect manager.put("/interchanges/{pair}", ratio).status() == 422
    }
  })
}
