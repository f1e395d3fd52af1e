// Bringing in what a bar already held, and what it had bought.
import tasks
import server/scenarios { day, wait }
import ./api {
  amber_and_crates, amber_bought, deliver, figure, limit_figures, open, swap_amber, terms_with,
  undo,
}
import ./setup { crash_and_restart, june_1, with_bar }

with scenarios

test "an opening's purchases count at once, each for its own 28 days" {
  with_bar(terms_with(0), on: june_1, (manager, driver) => {
    bought = amber_bought(40, ["05-04", "05-11", "05-18", "05-25"])
    opened = open(manager, `{"held":{"amber":1200,"crate-24":50},"bought":` + bought + "}")
    expect opened.status() == 201 and opened.json_at("bought") == bought
    expect driver.get("/bars/ze/opening").body == opened.body
    expect limit_figures(driver, :amber, ["bought", "crates"]) == [160, 80]
    expect figure(driver, "amber", "delivered") == 1_200 and figure(driver, "amber") == 1_200
    expect deliver(driver, "amber", 40) == 30

    wait(day, jumps: 2)
    expect limit_figures(driver, :amber, ["bought", "crates"]) == [150, 75]
    expect amber_and_crates(driver, "excess") == (120, 5)
  })
}

test "an opening's days are the bar's own, and its lines add to a day's deliveries" {
  with_bar(terms_with(10), on: june_1, (manager, driver) => {
    expect deliver(driver, "amber", 2) == 2
    wait(day + 17h + 50m, jumps: 2)  // It's 23:50 on June 2, and already June 3 in UTC.
    expect open(manager, `{"bought":` + amber_bought(5, ["06-02"]) + "}").status() == 422
    opened = open(manager, `{"bought":` + amber_bought(5, ["05-05", "06-01", "06-01"]) + "}")
    expect opened.json_at("held") == "\{}"
    expect limit_figures(driver, :amber, ["bought", "on_increase"]) == [17, 0]
    expect amber_and_crates(driver) == (48, 2)
  })
}

test "what a bar held at its opening isn't a purchase, and may leave an excess" {
  with_bar(terms_with(10), on: june_1, (manager, driver) => {
    expect driver.get("/bars/ze/opening").status() == 404
    body = `{"held":{"amber":480,"crate-24":20}}`
    opened = open(manager, body)
    expect opened.status() == 201 and opened.json_at("held") == `{"amber":480,"crate-24":20}`
    expect opened.json_at("bought") == "[]"
    expect amber_and_crates(driver, "excess") == (240, 10)

    crash_and_restart()
    expect driver.get("/bars/ze/opening").body == opened.body
    history = driver.get("/bars/ze/history")
    expect history.int_at("items.size") == 2
    for i, (container, count) in [("crate-24", 20), ("amber", 480)] {
      expect history.text_at("items.{i}.kind") == "opening"
      expect history.text_at("items.{i}.record") == opened.text_at("record")
      expect history.text_at("items.{i}.container") == container
      expect history.int_at("items.{i}.count") == count
    }

    wait(day, jumps: 2)
    expect limit_figures(driver, :amber, ["bought"]) == [0]
    expect open(manager, body).status() == 409
    expect swap_amber(driver, 264, 11, ordered: 5).int_at("order.0.unload") == 1
    expect undo(manager, opened.text_at("record")).status() == 409
    expect driver.get("/bars/ze/opening").body == opened.body
    expect amber_and_crates(driver) == (240, 10)
  })
}

test "an opening adds to what visits have left, and of two at once just one is saved" {
  with_bar(terms_with(10), on: june_1, (manager, driver) => {
    expect deliver(driver, "amber", 1) == 1
    statuses = simulate(only: [], () => tasks.map_index(2, _ => {
      open(manager, `{"held":{"amber":100}}`).status()
    }))

    expect statuses.sorted() == [201, 409]
    expect amber_and_crates(driver, "delivered") == (124, 1)
  })
}

test "an opening that's refused saves nothing" {
  with_bar(terms_with(0), on: june_1, (manager, driver) => {
    for (body, status) in [
      (`{}`, 422),
      (`{"held":{},"bought":[]}`, 422),
      (`{"held":{"amber":1,"rival":1}}`, 422),
      (`{"held":{"amber":1,"unknown":1}}`, 422),
      (`{"held":{"amber":0}}`, 400),
      (`{"held":{"amber":1000001}}`, 400),
      (`{"held":{"amber":1,"amber":2}}`, 400),
    ] {
      expect open(manager, body).status() == status
    }

    valid = `{"held":{"amber":1},"bought":` + amber_bought(7, ["05-31", "05-04"]) + "}"
    for (part, replacement, status) in [
      ("05-04", "05-03", 422),
      ("05-04", "06-01", 422),
      ("2027-05-04", "9999-12-31", 422),
      ("05-04", "02-30", 400),
      (`:"amber"`, `:"crate-24"`, 422),
      (`:"amber"`, `:"rival"`, 422),
      (`:"amber"`, `:"unknown"`, 422),
      (":7", ":0", 400),
      (":7", ":1000001", 400),
    ] {
      expect open(manager, valid.replace(part, replacement)).status() == status
    }

    for (lines, status) in [(200, 422), (201, 400)] {
      bought = amber_bought(1, List.filled(lines, "06-01"[..]))
      expect open(manager, `{"bought":` + bought + "}").status() == status
      held = List.filled_by(lines, i => "\"type-{i}\":1").join(",")
      expect open(manager, "\{\"held\":\{{held}}}").status() == status
    }

    expect open(driver, `{"held":{"amber":1}}`).status() == 403
    expect manager.post("/bars/nobody/opening", `{"held":{"amber":1}}`).status() == 404
    expect driver.get("/bars/ze/opening").status() == 404
    expect limit_figures(driver, :amber, ["bought"]) == [0]
    expect driver.get("/bars/ze/history").int_at("items.size") == 0
  })
}
