// Temporary increases, and the limits that they keep.
import server/scenarios { TestClient, day, wait }
import ../drawn { Days, Dozens }
import ./api {
  amber_bought, cancel, carnival, deliver, figure, grant, lift, limit_figures, open, stop,
  swap_amber, terms_with, undo, visit,
}
import ./setup { crash_and_restart, date_of, days_later, june_20, log_in, with_bar }

with scenarios

// Runs a scene from 06:00 on March 1, in which "ze" has no minimum, holds 20 crates of amber, and
// bought 10 on each Monday of February.
fn with_steady_bar(scene: fn(TestClient, TestClient)) {
  with_bar((manager, driver) => {
    expect manager.put("/bars/ze", terms_with(0)).status() == 200
    bought = amber_bought(10, ["02-01", "02-08", "02-15", "02-22"])
    expect open(manager, `{"held":{"amber":480,"crate-24":20},"bought":` + bought + "}").status()
      == 201
    scene(manager, driver)
  })
}

// ## Festivals

test "when a festival ends, the excess restricts deliveries but not returns" {
  with_bar((manager, driver) => {
    expect manager.post("/bars/ze/increases", carnival).status() == 201
    expect figure(driver, "amber", "limit") == 240
    wait(day)
    expect deliver(driver, "amber", 50) == 40

    // The bar's midnight is three hours after UTC's.
    wait(day + 17h + 50m)
    expect figure(driver, "amber", "limit") == 40 * 24
    wait(20m)
    expect figure(driver, "amber", "excess") == 30 * 24

    reply = visit(driver, [:order("amber", 5), :collected("amber", 100)])
    expect reply.status() == 201 and reply.int_at("order.0.unload") == 0
    expect figure(driver, "amber") == 860

    _ = visit(driver, [:collected("amber", 668), :collected("crate-24", 32)])
    expect deliver(driver, "amber", 5) == 2
  })
}

test "only a manager grants or cancels an increase" {
  with_bar((manager, driver) => {
    path = "/bars/ze/increases"
    expect driver.post(path, carnival).status() == 403
    expect manager.post(path, carnival.replace("03-03", "03-01")).status() == 400
    expect manager.post(path, carnival.replace("amber", "rival")).status() == 422
    id = manager.post(path, carnival.replace("03-02", "03-01")).text_at("id")
    expect driver.get(path).text_at("increases.0.id") == id
    expect figure(driver, "crate-24", "limit") == 42

    expect cancel(driver, id).status() == 403
    expect cancel(manager, id, "other").status() == 404
    expect cancel(manager, id).status() == 204
    expect figure(driver, "crate-24", "limit") == 12
  })
}

test "a festival's increase doesn't feed itself, or outlast the festival" {
  terms = `{"name":"Zé","cover_days":28,"minimum_crates":{"amber":10}}`
  with_bar(terms, on: june_20, (manager, driver) => {
    _ = grant(manager, "amber", 30, "2027-06-20", "2027-06-26")
    var unloaded = List<Int>()
    for _ in 20..=26 {
      unloaded.push(deliver(driver, "amber", 100))
      wait(day, jumps: 2)
    }

    expect unloaded == [40, 0, 0, 0, 0, 0, 0]
    expect limit_figures(driver, :amber, ["bought", "on_increase", "crates"]) == [10, 30, 10]
    expect figure(driver, "amber", "excess") == 720 and figure(driver, "crate-24", "excess") == 30
  })
}

test "a visit's crates are counted one at a time, after its empties" {
  with_bar(terms_with(10), on: june_20, (manager, driver) => {
    _ = grant(manager, "amber", 30, "2027-06-20", "2027-06-26")
    expect deliver(driver, "amber", 6) == 6
    reply = visit(driver, [:order("amber", 3), :order("amber", 5), :collected("amber", 14)])
    expect reply.int_at("order.0.unload") == 3 and reply.int_at("order.1.unload") == 5
    expect limit_figures(driver, :amber, ["bought", "on_increase"]) == [0, 0]

    wait(day, jumps: 2)
    expect limit_figures(driver, :amber, ["bought", "on_increase", "earned", "crates"])
      == [10, 4, 5, 40]
    for (days, figures) in [(27, [10, 4]), (1, [0, 0])] {
      wait(day * days, jumps: 2)
      expect limit_figures(driver, :amber, ["bought", "on_increase"]) == figures
    }
  })
}

test "what's on increase is settled at delivery, and for each bottle" {
  terms = `{"name":"Zé","minimum_crates":{"amber":10,"green":5}}`
  with_bar(terms, on: june_20, (manager, driver) => {
    _ = grant(manager, "amber", 30, "2027-06-20", "2027-06-26")
    _ = visit(driver, [:order("amber", 40), :order("green", 5)])
    reply =
      visit(driver, [:order("amber", 40), :collected("amber", 960), :collected("crate-24", 40)])
    expect reply.int_at("order.0.unload") == 40
    id = manager.get("/bars/ze/increases").text_at("increases.0.id")
    expect cancel(manager, id).status() == 204

    crash_and_restart()
    wait(day, jumps: 2)
    expect limit_figures(driver, :amber, ["bought", "on_increase", "crates"]) == [20, 60, 10]
    expect limit_figures(driver, :green, ["bought", "on_increase"]) == [5, 0]
    expect figure(driver, "amber", "delivered") == 80 * 24
  })
}

// ## Limits that an increase keeps

test "a long increase keeps a steady bar's limit, through the 28th day after it" {
  with_steady_bar((manager, first_driver) => {
    var driver = copy first_driver
    _ = grant(manager, "amber", 30, "2027-03-01", "2027-04-05")
    expect swap_amber(driver, 240, 10, ordered: 40).int_at("order.0.unload") == 40
    for _ in 0..5 {
      driver = days_later(7)
      expect swap_amber(driver, 240, 10, ordered: 10).int_at("order.0.unload") == 10
    }

    expect limit_figures(driver, :amber, ["bought", "earned", "kept", "crates", "on_increase"])
      == [0, 0, 20, 50, 40]
    expect swap_amber(days_later(7), 960, 40, ordered: 15).int_at("order.0.unload") == 10

    // These are May 3 and 4.
    expect limit_figures(days_later(21), :amber, ["kept", "crates"]) == [20, 20]
    expect limit_figures(days_later(1), :amber, ["bought", "kept", "crates"]) == [10, 0, 5]
  })
}

test "an increase that's already saved keeps a limit from its first day, with no visit" {
  with_steady_bar((manager, driver) => {
    _ = grant(manager, "amber", 30, "2027-03-02", "2027-03-05")
    crash_and_restart()
    expect limit_figures(driver, :amber, ["kept", "crates"]) == [0, 20]
    for (days, figures) in [(1, [15, 45]), (31, [15, 15]), (1, [0, 0])] {
      expect limit_figures(days_later(days), :amber, ["kept", "crates"]) == figures
    }
  })
}

test "the largest amount is kept, at the present cover, while its increase and purchases stand" {
  with_steady_bar((manager, driver) => {
    first = grant(manager, "amber", 30, "2027-03-01", "2027-03-20")
    _ = grant(manager, "amber", 5, "2027-03-10", "2027-03-12")
    expect limit_figures(days_later(9), :amber, ["earned", "kept", "crates"]) == [10, 20, 55]

    expect stop(manager, "Unpaid").status() == 200
    expect limit_figures(driver, :amber, ["kept", "crates"]) == [20, 0]
    expect lift(manager).status() == 204
    expect manager.put("/bars/ze", `{"name":"Zé","cover_days":28}`).status() == 200
    expect limit_figures(driver, :amber, ["kept", "crates"]) == [40, 75]
    expect cancel(manager, first).status() == 204
    expect limit_figures(driver, :amber, ["kept", "crates"]) == [20, 25]
    expect undo(manager, driver.get("/bars/ze/opening").text_at("record")).status() == 201
    expect limit_figures(driver, :amber, ["kept", "crates"]) == [0, 5]
  })
}

test "an increase keeps only the bottles that it lists, and may span the whole calendar" {
  with_steady_bar((manager, driver) => {
    _ = grant(manager, "green", 30, "2027-03-02", "2027-03-05")
    _ = grant(manager, "amber", 1, "0000-01-01", "9999-12-31")
    expect limit_figures(days_later(8), :amber, ["earned", "kept", "crates"]) == [10, 0, 11]
    expect limit_figures(driver, :green, ["kept", "crates"]) == [0, 0]
  })
}

// This says what a bar should get, and not how its limit comes about.
test "no increase costs a steady bar its weekly order, then or later" (
  begins_in: Days,
  lasts: (Days, Days),
  extra: Dozens,
) {
  with_steady_bar((manager, first_driver) => {
    last_day = begins_in + lasts.0 + lasts.1
    _ = grant(manager, "amber", extra, date_of(begins_in), date_of(last_day))
    var driver = copy first_driver, stock = 20
    for today in 0..last_day + 50 by 7 {
      // It sells 10 a week, and keeps the extra stock for just as long as it may.
      wanted = if begins_in <= today <= last_day { 20 + extra } else { 20 }
      returned = max(stock - wanted, 0) + 10
      ordered = wanted - stock + returned
      expect swap_amber(driver, 24 * returned, returned, ordered).int_at("order.0.unload")
        == ordered
      stock = wanted
      driver = days_later(7)
    }
  })
}

test "a second long increase may keep nothing, and one for the whole season puts that right" {
  with_steady_bar((manager, driver) => {
    in_a_row = [
      grant(manager, "amber", 30, "2027-03-01", "2027-04-05"),
      grant(manager, "amber", 30, "2027-04-06", "2027-05-10"),
    ]
    expect swap_amber(driver, 240, 10, ordered: 40).int_at("order.0.unload") == 40

    // These are the Mondays through May 3.
    for _ in 0..9 {
      expect swap_amber(days_later(7), 240, 10, ordered: 10).int_at("order.0.unload") == 10
    }

    expect limit_figures(days_later(1), :amber, ["kept", "crates"]) == [0, 30]

    mara = log_in("mara")
    _ = grant(mara, "amber", 30, "2027-03-01", "2027-05-10")
    for id in in_a_row { expect cancel(mara, id).status() == 204 }
    expect limit_figures(mara, :amber, ["kept", "crates"]) == [20, 50]
    expect swap_amber(days_later(6), 240, 10, ordered: 10).int_at("order.0.unload") == 10
  })
}
