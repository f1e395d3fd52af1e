// What a plan tells the driver to collect.
import server/scenarios
import ./api { Line, declare, deliver, figure, open, plan, visit }
import ./setup { with_bar, with_stock }

with scenarios

test "a plan names the empties that make room, and saves nothing" {
  with_bar((manager, driver) => {
    declare(manager, 3, "rival", 2, "amber")
    expect deliver(driver, "amber", 9) == 9
    _ = visit(driver, [:collected("amber", 1)])

    planned = plan(driver, [:order("amber", 4)])
    expect planned.json_at("order")
      == `[{"bottle":"amber","ordered":4,"unload":1,"after_empties":3,"over_limit":0}]`
    expect planned.json_at("make_room")
      == `[{"container":"amber","count":71,"instead":[{"bottle":"rival","count":107}]},`
        + `{"container":"crate-24","count":1,"instead":[]}]`
    expect figure(driver, "amber") == 215

    lines: List<Line> = [:order("amber", 4), :collected("crate-24", 1)]
    expect plan(driver, lines + [:exchanged("rival", 106, "amber")]).int_at("order.0.unload") == 3
    done = visit(driver, lines + [:exchanged("rival", 107, "amber")])
    expect done.int_at("order.0.unload") == 4 and done.json_at("make_room") == "[]"
  })
}

test "each substitute is counted at its own ratio, and one fewer wouldn't make room" {
  with_bar((manager, driver) => {
    declare(manager, 1, "green", 1, "amber")
    declare(manager, 3, "litre", 5, "amber")
    declare(manager, 3, "rival", 2, "amber")
    declare(manager, 7, "amber", 1, "green")

    expect deliver(driver, "amber", 10) == 10
    expect plan(driver, [:order("amber", 2)]).json_at("make_room")
      == `[{"container":"amber","count":48,"instead":[{"bottle":"green","count":48},`
        + `{"bottle":"litre","count":29},{"bottle":"rival","count":72}]}]`

    for (bottle, needed) in [("green", 48), ("litre", 29), ("rival", 72)] {
      for (count, unloaded) in [(needed, 2), (needed - 1, 1)] {
        planned = plan(driver, [:order("amber", 2), :exchanged(bottle, count, "amber")])
        expect planned.int_at("order.0.unload") == unloaded
      }
    }
  })
}

test "a substitute makes the promised room when it's counted crate by crate" {
  with_bar((manager, driver) => {
    declare(manager, 3, "rival", 2, "amber")
    expect deliver(driver, "amber", 10) == 10
    expect plan(driver, [:order("amber", 2)]).json_at("make_room.0.instead")
      == `[{"bottle":"rival","count":72}]`

    lines = [23, 23, 16, 10].map(count => Line.exchanged("rival", count, "amber"))
    expect visit(driver, lines + [:order("amber", 2)]).int_at("order.0.unload") == 2
    expect figure(driver, "amber", "returned") == 48
    expect driver.get("/bars/ze/history").json_at("items.2.exchanged")
      == `{"bottle":"rival","count":72}`
  })
}

test "a substitute doesn't use up the leftover bottle that makes another line's room" {
  with_stock(amber: 10, green: 2, driver => {
    // Of the 4 green against amber, 1 is left over, and it completes a crate of green.
    empties: List<Line> = [
      :collected("crate-24", 2),
      :collected("amber", 21),
      :collected("green", 23),
      :exchanged("green", 4, "amber"),
    ]
    order: List<Line> = [:order("amber", 1), :order("green", 1)]
    planned = plan(driver, order + empties)
    expect planned.int_at("order.0.after_empties") == 1 and planned.int_at("order.1.unload") == 1

    offered = planned.int_at("make_room.0.instead.0.count")
    done = plan(driver, order + empties + [:exchanged("green", offered, "amber")])
    expect done.int_at("order.0.unload") == 1 and done.int_at("order.1.unload") == 1
    expect offered == 3

    // With no green on order, 2 are enough.
    expect plan(driver, empties + [:order("amber", 1)]).json_at("make_room")
      == `[{"container":"amber","count":1,"instead":[{"bottle":"green","count":2}]}]`
  })
}

test "a substitute makes its room wherever its line is put" {
  placings: List<List<(Str, Int)>> = [
    [("green", 36), ("clear", 1), ("green", 1)],
    [("clear", 1), ("green", 1), ("green", 36)],
    [("clear", 1), ("green", 37)],
    [("green", 37), ("clear", 1)],
  ]
  placed = each(placings).map(((bottle, count)) => Line.exchanged(bottle, count, "amber"))
  with_bar((manager, driver) => {
    clear = `{"id":"clear","name":"C","kind":"bottle","packing":{"crate":"crate-24","bottles":24}}`
    expect manager.post("/containers", clear).status() == 201
    declare(manager, 3, "green", 2, "amber")
    declare(manager, 3, "rival", 2, "amber")
    declare(manager, 1, "clear", 1, "amber")

    terms = `{"name":"Zé","minimum_crates":{"amber":1,"green":3}}`
    expect manager.put("/bars/ze", terms).status() == 200
    expect open(manager, `{"held":{"amber":24,"green":49,"clear":1,"crate-24":2}}`).status() == 201

    order: List<Line> = [:order("amber", 1), :order("green", 1)]
    planned =
      plan(driver, order + [:exchanged("clear", 1, "amber"), :exchanged("green", 1, "amber")])
    expect planned.int_at("order.0.after_empties") == 1 and planned.int_at("order.1.unload") == 1
    expect planned.json_at("make_room")
      == `[{"container":"amber","count":23,"instead":[{"bottle":"clear","count":23},`
        + `{"bottle":"green","count":36},{"bottle":"rival","count":35}]}]`

    done = visit(driver, order + placed)
    expect done.int_at("order.0.unload") == 1 and done.int_at("order.1.unload") == 1
  })
}

test "a plan says how much of an order no empties would make room for" {
  with_bar((_, driver) => {
    expect deliver(driver, "amber", 3) == 3
    expect plan(driver, [:order("amber", 14)]).json_at("order.0")
      == `{"bottle":"amber","ordered":14,"unload":7,"after_empties":3,"over_limit":4}`
  })
}
