// These tests run the real server on a simulated network, disk and clock.
import json
import sim
import tasks
import server/scenarios {
  Reply, TestClient, anonymous, as_user, day, kill, move_clock, start, wait,
}
import ./drawn { Days, DaysAway, Dozens, Few, Hours, Parts, Short }
import ./old_release
import ./scenes/api {
  Line, amber_and_crates, amber_bought, cancel, carnival, declare, deliver, expect_in_history,
  figure, grant, lift, limit_figures, open, our_containers, plan, record_visit, stop, surplus_list,
  swap_amber, terms_with, undo, visit, visit_body, write_off,
}
import ./scenes/setup {
  with_stock, add_containers, date_of, days_later, hire, log_in, new_person, with_bar,
  crash_and_restart, june_1, june_20, send_login,
}

with scenarios

pub fn with_server(scene: fn()) {
  scenarios.run(main, settings: ["OWNER_NAME=olga", "OWNER_PASSWORD=olga password"], scene)
}

// Using them all up would take too long for a test.
test "a person may use 100,000 keys on each day that keys are kept" {
  days = store_options.idempotency_key_ttl.seconds().ceil_div(86_400)
  expect store_options.max_idempotency_keys_per_caller >= 100_000 * days
}

// ## What older releases left

// If OLD_NAME is set, this first adds that owner as earlier releases did, with the same rank for
// all.
fn main_with_old_owner() -> u8 {
  add_old_owner() catch e { panic("the old owner wasn't added: {e}") }
  main()
}

fn add_old_owner() {
  with saved_state.Store = saved_state_disk.open(database) {
    members.add_admin_from_env("OLD_NAME", "OWNER_PASSWORD", database, role: 2)
  }
}

// Runs a scene in which an earlier release added both Olga and Paula.
pub fn with_old_owners(scene: fn()) {
  settings: List<Str> = ["OLD_NAME=olga", "OWNER_NAME=olga", "OWNER_PASSWORD=olga password"]
  scenarios.run(main_with_old_owner, settings: settings, () => {
    start(["OLD_NAME=paula", "OWNER_NAME=paula", "OWNER_PASSWORD=paula password"])
    scene()
  })
}

// ## Container types

test "container types survive a crash, and only those who sign in see them" {
  with_server(() => {
    owner = log_in("olga")
    add_containers(owner)
    crash_and_restart()
    listed = owner.get("/containers")
    expect listed.int_at("containers.size") == 6
    expect listed.json_at("containers.0.packing") == `{"crate":"crate-24","bottles":24}`
    expect anonymous().get("/containers").status() == 401
  })
}

test "a container type needs a new id, and a bottle needs a crate" {
  with_server(() => {
    owner = log_in("olga")
    add_containers(owner)
    for (body, status) in [
      (`{"id":"amber","name":"A","kind":"crate"}`, 409),
      (`{"id":"Not an id","name":"A","kind":"crate"}`, 400),
      (`{"id":"a","name":"A","kind":"bottle"}`, 400),
      (`{"id":"a","name":"A","kind":"crate","packing":{"crate":"crate-24","bottles":1}}`, 400),
      (`{"id":"a","name":"A","kind":"bottle","packing":{"crate":"crate-24","bottles":0}}`, 400),
      (`{"id":"a","name":"A","kind":"bottle","packing":{"crate":"amber","bottles":6}}`, 422),
      (`{"id":"a","name":"A","kind":"bottle","packing":{"crate":"a","bottles":6}}`, 422),
    ] {
      expect owner.post("/containers", body).status() == status
    }
  })
}

// ## Bars

test "only a manager sets a bar's terms, and only for bottles that we deliver" {
  with_bar((manager, driver) => {
    expect driver.get("/bars/ze/limits").json_at("bottles.0")
      == `{"bottle":"amber","bought":0,"earned":0,"minimum":10,"kept":0,"extra":0,"crates":10,"on_increase":0}`

    body = `{"name":"Zé","minimum_crates":{"amber":3}}`
    expect driver.put("/bars/ze", body).status() == 403
    expect manager.put("/bars/ze", body.replace("amber", "rival")).status() == 422
    expect manager.put("/bars/ze", body.replace("3", "-3")).status() == 400
    expect manager.put("/bars/ze", `{"name":"Zé","cover_days":29}`).status() == 400
    expect manager.put("/bars/ze", body).status() == 200
    expect driver.get("/bars/ze").json_at("minimum_crates") == `{"amber":3}`
    expect driver.get("/bars/ze/limits").int_at("bottles.0.crates") == 3
    expect driver.get("/bars/nobody/limits").status() == 404
  })
}

test "each bar's day begins at its own midnight" {
  with_bar((manager, driver) => {
    expect manager.put("/bars/acre", `{"name":"Acre","utc_offset":-5}`).status() == 201
    wait(19h)
    expect driver.get("/bars/ze/limits").text_at("today") == "2027-03-02"
    expect driver.get("/bars/acre/limits").text_at("today") == "2027-03-01"
  })
}

test "bars are listed in pages" {
  with_bar((manager, driver) => {
    expect manager.put("/bars/ana", `{"name":"Ana"}`).status() == 201
    first = driver.get("/bars?limit=1")
    second = driver.get("/bars?limit=1&from={first.text_at("next")}")
    expect first.text_at("items.0.id") == "ana" and second.text_at("items.0.id") == "ze"
    expect second.json_at("next") == "null"
  })
}

// ## Deliveries

test "a delivery is trimmed to the limit, and is in the bar's history after a crash" {
  with_bar((_, driver) => {
    expect deliver(driver, "amber", 7) == 7
    expect deliver(driver, "amber", 7) == 3
    expect deliver(driver, "amber", 7) == 0
    expect deliver(driver, "litre", 1) == 0
    expect visit(driver, [:order("crate-24", 1)]).status() == 422
    expect visit(driver, [:order("amber", 0)]).status() == 400
    expect visit(driver, [:order("amber", 1)], "nobody").status() == 404

    crash_and_restart()
    expect figure(driver, "amber") == 240 and figure(driver, "amber", "limit") == 240
    expect figure(driver, "crate-24") == 10 and figure(driver, "crate-24", "limit") == 12
    history = driver.get("/bars/ze/history")
    expect history.int_at("items.size") == 4
    expect history.text_at("items.0.container") == "amber" and history.int_at("items.0.count") == 72
  })
}

test "a purchase counts from the next day, for 28 days" {
  with_bar((manager, driver) => {
    expect deliver(driver, "amber", 9) == 9
    expect manager.put("/bars/ze", `{"name":"Zé"}`).status() == 200
    for (days, limit) in [(0, 0), (1, 5), (27, 5), (1, 0)] {
      wait(day * days)
      expect figure(driver, "crate-24", "limit") == limit
      expect figure(driver, "crate-24", "excess") == 9 - limit
    }
  })
}

test "an evening delivery is a purchase of the bar's own day, though UTC's is later" {
  with_bar((_, driver) => {
    wait(17h + 50m)  // It's 23:50 on March 1.
    expect deliver(driver, "amber", 9) == 9
    for (pause, bought) in [(0m, 0), (20m, 9), (day * 27 + 23h + 40m, 9), (20m, 0)] {
      wait(pause)
      expect driver.get("/bars/ze/limits").int_at("bottles.0.bought") == bought
    }
  })
}

test "a bar's purchases, festivals and holdings aren't another's" {
  with_bar((manager, driver) => {
    // One id comes before "ze", and the other comes after it and begins with it.
    for other in ["ana", "ze-2"] {
      expect manager.put("/bars/{other}", terms_with(90)).status() == 201
      expect manager.post("/bars/{other}/increases", carnival).status() == 201
      expect deliver(driver, "amber", 90, other) == 90
    }

    wait(day)
    expect driver.get("/bars/ze-2/limits").json_at("bottles.0")
      == `{"bottle":"amber","bought":90,"earned":45,"minimum":90,"kept":45,"extra":30,"crates":120,"on_increase":0}`
    expect driver.get("/bars/ze/limits").json_at("bottles.0")
      == `{"bottle":"amber","bought":0,"earned":0,"minimum":10,"kept":0,"extra":0,"crates":10,"on_increase":0}`
    expect driver.get("/bars/ze/increases").int_at("increases.size") == 0
    expect driver.get("/bars/ze/history").int_at("items.size") == 0
    expect figure(driver, "amber") == 0
    expect deliver(driver, "amber", 50) == 10
  })
}

test "drivers who arrive together share the room that's left" {
  with_bar((manager, driver) => {
    drivers = [driver, manager, driver]
    unloaded = simulate(only: [], () => tasks.map_index(3, i => deliver(drivers[i], "amber", 6)))
    expect unloaded.sorted() == [0, 4, 6]
  })
}

// ## Returns

test "partial crates and broken glass make room for the order that they come with" {
  with_bar((_, driver) => {
    expect deliver(driver, "amber", 10) == 10
    reply = visit(driver, [
      :order("amber", 5),
      :collected("crate-24", 4),
      :collected("amber", 70),
      :broken("amber", 3),
    ])
    expect reply.int_at("order.0.unload") == 3
    expect reply.json_at("credits.2")
      == `{"container":"amber","kind":"broken","count":3,"surplus":0}`
    expect driver.get("/bars/ze/holdings").json_at("holdings.0")
      == `{"container":"amber","delivered":312,"returned":70,"written_off":3,`
        + `"held":239,"limit":240,"excess":0}`
    expect figure(driver, "crate-24") == 9
  })
}

test "more than a bar holds is accepted, and earns no room" {
  with_bar((_, driver) => {
    expect deliver(driver, "amber", 1) == 1
    reply = visit(driver, [:collected("amber", 20), :collected("amber", 500)])
    expect reply.int_at("credits.1.count") == 4 and reply.int_at("credits.1.surplus") == 496
    expect_in_history(driver.get("/bars/ze/history"), reply)
    expect figure(driver, "amber") == 0
    expect deliver(driver, "amber", 11) == 10
  })
}

test "a bar that may hold nothing still gives back every kind of empty" {
  with_bar((manager, driver) => {
    expect deliver(driver, "amber", 10) == 10
    declare(manager, 3, "rival", 2, "amber")
    expect manager.put("/bars/ze", `{"name":"Zé"}`).status() == 200
    reply = visit(driver, [
      :order("amber", 1),
      :broken("amber", 3),
      :collected("crate-24", 1),
      :collected("amber", 20),
      :exchanged("rival", 9, "amber"),
    ])
    expect reply.status() == 201 and reply.int_at("order.0.unload") == 0
    expect driver.get("/bars/ze/holdings").json_at("holdings.0")
      == `{"container":"amber","delivered":240,"returned":26,"written_off":3,`
        + `"held":211,"limit":0,"excess":211}`
    expect figure(driver, "crate-24") == 9
  })
}

test "a visit has at most 200 lines in a list, and a million in a line" {
  with_bar((_, driver) => {
    for (list, line) in [
      ("order", `{"bottle":"amber","crates":?}`),
      ("collected", `{"container":"amber","count":?}`),
      ("broken", `{"container":"amber","count":?}`),
    ] {
      for (lines, count, status) in [
        (200, 1_000_000, 200),
        (201, 1, 400),
        (1, 1_000_001, 400),
        (1, 0, 400),
      ] {
        items = List.filled(lines, line.replace("?", "{count}")).join(",")
        expect driver.post("/bars/ze/plans", "\{\"{list}\":[{items}]}").status() == status
      }
    }
  })
}

test "a list that a visit leaves out is empty" {
  with_bar((_, driver) => {
    cases: List<(Text, List<Line>)> = [
      (`{}`, []),
      (`{"order":[{"bottle":"amber","crates":2}]}`, [:order("amber", 2)]),
      (`{"collected":[{"container":"amber","count":2}]}`, [:collected("amber", 2)]),
      (`{"broken":[{"container":"amber","count":2}]}`, [:broken("amber", 2)]),
    ]
    for (body, lines) in cases {
      (planned, done) = (plan(driver, lines), driver.post("/bars/ze/visits", body))
      for part in ["credits", "order"] { expect done.json_at(part) == planned.json_at(part) }
    }
  })
}

test "a visit with a bad line records nothing" {
  with_bar((_, driver) => {
    for container in ["unknown", "rival"] {
      expect visit(driver, [:order("amber", 1), :broken(container, 1)]).status() == 422
    }

    expect driver.get("/bars/ze/history").int_at("items.size") == 0
  })
}

// ## Write-offs

test "a manager writes off no more than the bar holds" {
  with_bar((manager, driver) => {
    expect deliver(driver, "amber", 1) == 1
    expect write_off(driver, "amber", 20).status() == 403
    expect write_off(manager, "amber", 20).status() == 201
    expect write_off(manager, "amber", 20).text_at("message") == "The bar holds only 4."
    expect figure(driver, "amber") == 4 and figure(driver, "amber", "written_off") == 20
    expect driver.get("/bars/ze/history").text_at("items.0.reason") == "Stolen"
  })
}

test "a write-off and two returns that race take off no more than the bar holds" {
  with_bar((manager, driver) => {
    expect deliver(driver, "amber", 1) == 1
    replies = simulate(only: [], () => tasks.map_index(3, i => {
      if i > 0 { return visit(driver, [:collected("amber", 4)]) }
      write_off(manager, "amber", 18)
    }))

    // The write-off is refused only if it comes last, and a return never is.
    credits = replies[1..].map(reply => reply.int_at("credits.0.count")).sorted()
    figures = (figure(driver, "amber", "returned"), figure(driver, "amber", "written_off"))
    if replies[0].status() == 201 {
      expect credits == [2, 4] and figures == (6, 18)
    } else {
      expect replies[0].status() == 409 and credits == [4, 4] and figures == (8, 0)
    }
  })
}

test "a write-off that's sent again under its key is recorded once" {
  with_bar((manager, driver) => {
    expect deliver(driver, "amber", 1) == 1
    keyed = manager.with_header("idempotency-key", "theft")
    for _ in 0..2 { expect write_off(keyed, "amber", 5).status() == 201 }

    expect figure(driver, "amber", "written_off") == 5
  })
}

// ## Openings

test "an opening's purchases count at once, each for its own 28 days" {
  with_bar(terms_with(0), on: june_1, (manager, driver) => {
    bought = amber_bought(40, ["05-04", "05-11", "05-18", "05-25"])
    opened = open(manager, `{"held":{"amber":1200,"crate-24":50},"bought":` + bought + "}")
    expect opened.status() == 201 and opened.json_at("bought") == bought
    expect driver.get("/bars/ze/opening").body == opened.body
    expect limit_figures(driver, :amber, ["bought", "crates"]) == [160, 80]
    expect figure(driver, "amber", "delivered") == 1_200 and figure(driver, "amber") == 1_200
    expect deliver(driver, "amber", 40) == 30

    wait(day, jumps: 2)
    expect limit_figures(driver, :amber, ["bought", "crates"]) == [150, 75]
    expect amber_and_crates(driver, "excess") == (120, 5)
  })
}

test "an opening's days are the bar's own, and its lines add to a day's deliveries" {
  with_bar(terms_with(10), on: june_1, (manager, driver) => {
    expect deliver(driver, "amber", 2) == 2
    wait(day + 17h + 50m, jumps: 2)  // It's 23:50 on June 2, and already June 3 in UTC.
    expect open(manager, `{"bought":` + amber_bought(5, ["06-02"]) + "}").status() == 422
    opened = open(manager, `{"bought":` + amber_bought(5, ["05-05", "06-01", "06-01"]) + "}")
    expect opened.json_at("held") == "\{}"
    expect limit_figures(driver, :amber, ["bought", "on_increase"]) == [17, 0]
    expect amber_and_crates(driver) == (48, 2)
  })
}

test "what a bar held at its opening isn't a purchase, and may leave an excess" {
  with_bar(terms_with(10), on: june_1, (manager, driver) => {
    expect driver.get("/bars/ze/opening").status() == 404
    body = `{"held":{"amber":480,"crate-24":20}}`
    opened = open(manager, body)
    expect opened.status() == 201 and opened.json_at("held") == `{"amber":480,"crate-24":20}`
    expect opened.json_at("bought") == "[]"
    expect amber_and_crates(driver, "excess") == (240, 10)

    crash_and_restart()
    expect driver.get("/bars/ze/opening").body == opened.body
    history = driver.get("/bars/ze/history")
    expect history.int_at("items.size") == 2
    for i, (container, count) in [("crate-24", 20), ("amber", 480)] {
      expect history.text_at("items.{i}.kind") == "opening"
      expect history.text_at("items.{i}.record") == opened.text_at("record")
      expect history.text_at("items.{i}.container") == container
      expect history.int_at("items.{i}.count") == count
    }

    wait(day, jumps: 2)
    expect limit_figures(driver, :amber, ["bought"]) == [0]
    expect open(manager, body).status() == 409
    expect swap_amber(driver, 264, 11, ordered: 5).int_at("order.0.unload") == 1
    expect undo(manager, opened.text_at("record")).status() == 409
    expect driver.get("/bars/ze/opening").body == opened.body
    expect amber_and_crates(driver) == (240, 10)
  })
}

test "an opening adds to what visits have left, and of two at once just one is saved" {
  with_bar(terms_with(10), on: june_1, (manager, driver) => {
    expect deliver(driver, "amber", 1) == 1
    statuses = simulate(only: [], () => tasks.map_index(2, _ => {
      open(manager, `{"held":{"amber":100}}`).status()
    }))

    expect statuses.sorted() == [201, 409]
    expect amber_and_crates(driver, "delivered") == (124, 1)
  })
}

test "an opening that's refused saves nothing" {
  with_bar(terms_with(0), on: june_1, (manager, driver) => {
    for (body, status) in [
      (`{}`, 422),
      (`{"held":{},"bought":[]}`, 422),
      (`{"held":{"amber":1,"rival":1}}`, 422),
      (`{"held":{"amber":1,"unknown":1}}`, 422),
      (`{"held":{"amber":0}}`, 400),
      (`{"held":{"amber":1000001}}`, 400),
      (`{"held":{"amber":1,"amber":2}}`, 400),
    ] {
      expect open(manager, body).status() == status
    }

    valid = `{"held":{"amber":1},"bought":` + amber_bought(7, ["05-31", "05-04"]) + "}"
    for (part, replacement, status) in [
      ("05-04", "05-03", 422),
      ("05-04", "06-01", 422),
      ("2027-05-04", "9999-12-31", 422),
      ("05-04", "02-30", 400),
      (`:"amber"`, `:"crate-24"`, 422),
      (`:"amber"`, `:"rival"`, 422),
      (`:"amber"`, `:"unknown"`, 422),
      (":7", ":0", 400),
      (":7", ":1000001", 400),
    ] {
      expect open(manager, valid.replace(part, replacement)).status() == status
    }

    for (lines, status) in [(200, 422), (201, 400)] {
      bought = amber_bought(1, List.filled(lines, "06-01"[..]))
      expect open(manager, `{"bought":` + bought + "}").status() == status
      held = List.filled_by(lines, i => "\"type-{i}\":1").join(",")
      expect open(manager, "\{\"held\":\{{held}}}").status() == status
    }

    expect open(driver, `{"held":{"amber":1}}`).status() == 403
    expect manager.post("/bars/nobody/opening", `{"held":{"amber":1}}`).status() == 404
    expect driver.get("/bars/ze/opening").status() == 404
    expect limit_figures(driver, :amber, ["bought"]) == [0]
    expect driver.get("/bars/ze/history").int_at("items.size") == 0
  })
}

// ## Reversals

// Sums up each of a reversal's entries, as in "24 amber returned".
fn undone_by(reversal: Reply) -> List<Text> {
  expect reversal.status() == 201
  List.filled_by(reversal.int_at("entries.size"), i => {
    ["count", "container", "reverses.kind"]
      .map(field => reversal.json_at("entries.{i}.{field}").replace("\"", ""))
      .join(" ")
  })
}

test "a visit's mistyped empties are reversed, and later the rest of it" {
  with_bar(terms_with(10), on: june_1, (manager, driver) => {
    expect deliver(driver, "amber", 10) == 10
    second = swap_amber(driver, 240, 10, ordered: 10).text_at("record")
    expect undo(driver, second, "empties").status() == 403
    expect undone_by(undo(manager, second, "empties"))
      == ["240 amber returned", "10 crate-24 returned"]
    expect ["delivered", "returned", "excess"].map(field => figure(driver, "amber", field))
      == [480, 0, 240]
    _ = swap_amber(driver, 24, 1)

    wait(day, jumps: 2)
    expect limit_figures(driver, :amber, ["bought"]) == [20]
    expect undo(manager, second, "empties").status() == 409
    expect undone_by(undo(manager, second)) == ["10 crate-24 delivered", "240 amber delivered"]
    expect amber_and_crates(driver) == (216, 9)
      and limit_figures(driver, :amber, ["bought"]) == [10]
    expect undo(manager, second).status() == 409
  })
}

test "a reversal mirrors each credit, whatever today's ratios are, and changes no old entry" {
  with_stock(amber: 1, green: 2, driver => {
    manager = log_in("mara")
    empties: List<Line> = [
      :exchanged("green", 40, "amber"),
      :collected("amber", 10),
      :broken("amber", 3),
    ]
    record = record_visit(driver, empties)
    before = driver.get("/bars/ze/history")
    expect manager.delete("/interchanges/green/amber").status() == 204
    reversal = undo(manager, record)
    expect undone_by(reversal)
      == ["10 amber returned", "14 amber returned", "19 green returned", "0 amber broken"]
    expect figure(driver, "amber") == 24 and figure(driver, "green") == 48

    after = driver.get("/bars/ze/history")
    expect after.int_at("items.size") == 12
    for i in 0..8 {
      expect after.json_at("items.{i + 4}") == before.json_at("items.{i}")
    }

    for i in 0..4 {
      expect after.json_at("items.{3 - i}") == reversal.json_at("entries.{i}")
      expect after.text_at("items.{i}.record") == reversal.text_at("record")
      expect after.text_at("items.{i}.reverses.record") == record
      expect after.json_at("items.{i}").contains(`"surplus":0,"reason":"Mistyped","reverses"`)
      expect after.text_at("items.{i}.kind") == "reversal"
    }
  })
}

test "a reversal is refused just if the whole of it would leave a holding below zero" {
  with_bar(terms_with(10), on: june_1, (manager, driver) => {
    a = record_visit(driver, [:order("amber", 10)])
    b = swap_amber(driver, 240, 10, ordered: 4).text_at("record")
    _ = swap_amber(driver, 96, 4)
    expect undo(manager, a).status() == 409 and undo(manager, b, "delivery").status() == 409
    reversal = undo(manager, b)
    expect reversal.status() == 201 and amber_and_crates(driver) == (144, 6)
    expect undo(manager, reversal.text_at("record")).status() == 409
  })
}

test "a reversal needs a record of this bar, with that part" {
  with_bar(terms_with(1), on: june_1, (manager, driver) => {
    expect manager.put("/bars/ze-2", terms_with(1)).status() == 201
    sent = record_visit(driver, [:order("amber", 1)])
    nothing = visit(driver, [:order("amber", 1)]).text_at("record")
    lost = write_off(manager, "amber", 5).text_at("record")
    for record in [nothing, "", "0", "\u{0}", "f".repeat(20_000), sent.first_bytes(31)] {
      expect undo(manager, record).status() == 404
    }

    for bar in ["ze-2", "nobody"] { expect undo(manager, lost, bar: bar).status() == 404 }
    for (record, part) in [(sent, "empties"), (lost, "empties"), (lost, "delivery")] {
      expect undo(manager, record, part).text_at("error") == "nothing_to_reverse"
    }

    expect undo(manager, lost, "everything").status() == 400
    expect manager.post("/bars/ze/reversals", json.object().put("record", lost).finish()).status()
      == 400
    expect undone_by(undo(manager, lost)) == ["5 amber written_off"]
    expect figure(driver, "amber", "written_off") == 0
  })
}

test "reversed crates come off the day that they were counted on, though the offset has changed" {
  with_bar(terms_with(10), on: june_20, (manager, driver) => {
    _ = grant(manager, "amber", 30, "2027-06-20", "2027-06-26")
    wait(17h + 30m, jumps: 2)
    record = record_visit(driver, [:order("amber", 40)])
    expect manager.put("/bars/ze", terms_with(10, utc_offset: -2)).status() == 200
    wait(day, jumps: 2)
    expect driver.get("/bars/ze/limits").text_at("today") == "2027-06-22"
    expect limit_figures(driver, :amber, ["bought", "on_increase"]) == [10, 30]
    expect undo(manager, record).status() == 201
    for _ in 0..2 {
      expect limit_figures(driver, :amber, ["bought", "on_increase"]) == [0, 0]
      expect amber_and_crates(driver, "delivered") == (0, 0)
      crash_and_restart()
    }
  })
}

test "an opening with only purchases is reversed with no entries, and another may follow" {
  with_bar(terms_with(0), on: june_1, (manager, driver) => {
    expect manager.put("/bars/ze-2", terms_with(0)).status() == 201
    record = open(manager, `{"bought":` + amber_bought(400, ["05-31"]) + "}").text_at("record")
    expect limit_figures(driver, :amber, ["crates"]) == [200]
    expect undo(driver, record).status() == 403
    for part in ["delivery", "empties"] { expect undo(manager, record, part).status() == 409 }
    expect undo(manager, record, bar: "ze-2").status() == 404

    reversal = undo(manager, record)
    expect reversal.status() == 201 and reversal.json_at("entries") == "[]"
    expect limit_figures(driver, :amber, ["crates"]) == [0]
    expect driver.get("/bars/ze/opening").status() == 404
    expect open(manager, `{"bought":` + amber_bought(40, ["05-31"]) + "}").status() == 201

    // Neither record has an entry, and neither is taken for the new opening.
    crash_and_restart()
    for old_record in [record, reversal.text_at("record")] {
      expect undo(manager, old_record).status() == 409
      expect undo(manager, old_record, bar: "ze-2").status() == 404
    }

    expect limit_figures(driver, :amber, ["crates"]) == [20]
  })
}

test "reversing an opening takes back its holdings and purchases, and leaves a visit's" {
  with_bar(terms_with(10), on: june_1, (manager, driver) => {
    expect deliver(driver, "amber", 2) == 2
    wait(day, jumps: 2)
    bought = amber_bought(5, ["05-05", "06-01", "06-01"])
    record =
      open(manager, `{"held":{"crate-24":3,"amber":70},"bought":` + bought + "}").text_at("record")
    expect undo(manager, record, "delivery").status() == 409

    // By now, its first day is too old for an opening.
    wait(day, jumps: 2)
    expect undone_by(undo(manager, record)) == ["3 crate-24 opening", "70 amber opening"]
    expect amber_and_crates(driver, "delivered") == (48, 2)
    expect limit_figures(driver, :amber, ["bought"]) == [2]
    expect undo(manager, record).status() == 409
  })
}

test "correcting a typo names the later visit whose empties became surplus" {
  with_bar(terms_with(10), on: june_1, (manager, driver) => {
    expect deliver(driver, "amber", 10) == 10
    a = record_visit(driver, [:collected("amber", 240)])
    b = swap_amber(driver, 216, 12).text_at("record")
    crash_and_restart()
    history = driver.get("/bars/ze/history")
    for i, (container, count, surplus) in [("crate-24", 10, 2), ("amber", 0, 216)] {
      expect history.text_at("items.{i}.record") == b
      expect history.text_at("items.{i}.container") == container
      expect history.int_at("items.{i}.count") == count
      expect history.int_at("items.{i}.surplus") == surplus
    }

    reversal = undo(manager, a, "empties")
    expect reversal.status() == 201 and amber_and_crates(driver) == (240, 0)
    expect reversal.json_at("later_surplus") == surplus_list([(b, "amber", 216)])

    expect undo(manager, b, "empties").json_at("later_surplus") == "[]"
    _ = record_visit(driver, [:collected("amber", 24)])
    _ = swap_amber(driver, 216, 12)
    expect amber_and_crates(driver) == (0, 0)
  })
}

test "only later surplus that stands is named, and only if the holding rises" {
  with_bar(terms_with(10), on: june_1, (manager, driver) => {
    declare(manager, 3, "rival", 2, "amber")
    expect deliver(driver, "amber", 2) == 2
    a = record_visit(driver, [:order("amber", 1), :collected("amber", 50)])
    lost = write_off(manager, "amber", 24)
    b = record_visit(driver, [:broken("amber", 3)])
    c = record_visit(driver, [:exchanged("rival", 9, "amber")])
    d = record_visit(driver, [:collected("amber", 5)])
    expect undo(manager, d).json_at("later_surplus") == "[]"
    expect undo(manager, lost.text_at("record")).json_at("later_surplus")
      == surplus_list([(b, "amber", 3), (c, "amber", 6)])
    expect figure(driver, "amber") == 24
    expect undo(manager, a, "delivery").json_at("later_surplus") == "[]"
  })
}

test "just the oldest 200 are named, whatever their types, and reversed ones take no place" {
  with_bar(terms_with(10), on: june_1, (manager, driver) => {
    expect deliver(driver, "amber", 1) == 1
    typo = swap_amber(driver, 24, 1).text_at("record")
    mistake = record_visit(driver, List.filled(200, Line.collected("amber", 1)))
    expect undo(manager, mistake).status() == 201

    var named = List<(Text, Text, Int)>()
    for count in 1..=3 {
      round: List<Line> = [
        :collected("crate-24", count),
        :collected("green", 9),
        :collected("amber", count),
      ]
      record = record_visit(driver, List.filled(50, round).flat_map(empties => empties))
      for _ in 0..50 {
        named.append([(record, "crate-24", count), (record, "amber", count)])
      }
    }

    expect undo(manager, typo).json_at("later_surplus") == surplus_list(named[..200])
  })
}

// This says what the bar should end up holding, and not which entries are named.
test "a bar holds what it really has, once a typo and the visits that it names are entered again" (
  returned: Dozens,
  too_many: Dozens,
  later: Short<(Dozens, Few, Few)>,
) {
  with_bar(terms_with(10), on: june_1, (manager, driver) => {
    declare(manager, 3, "rival", 2, "amber")
    expect deliver(driver, "amber", 10) == 10
    typo = record_visit(driver, [:collected("amber", returned), :collected("amber", too_many)])
    var left = 240 - returned, visits = Map<Text, List<Line>>()
    for (whole, broken, threes) in later {
      empties: List<Line> = [
        :collected("amber", whole),
        :broken("amber", broken),
        :exchanged("rival", 3 * threes, "amber"),
      ]
      visits[record_visit(driver, empties)] = empties
      left -= whole + broken + 2 * threes
    }

    reversal = undo(manager, typo, "empties")
    visits.retain((record, _) => reversal.json_at("later_surplus").contains(record))
    for record, _ in visits { expect undo(manager, record, "empties").status() == 201 }
    _ = record_visit(driver, [:collected("amber", returned)])
    for _, empties in visits { _ = record_visit(driver, empties) }
    expect figure(driver, "amber") == max(left, 0)
  })
}

fn main_on_old_data() -> u8 {
  if Env.get("OLD_DATA") == "write" {
    old_release.save_delivery_and_write_off() catch e { panic("the old data wasn't saved: {e}") }
  }

  main()
}

// Runs a scene from 06:00 on June 1, on the data of src/old_release.tests. It's passed two
// managers, and the records of the delivery and the write-off.
fn with_old_data(scene: fn([TestClient], Str, Str)) {
  settings: List<Str> = ["OLD_DATA=write", "OWNER_NAME=olga", "OWNER_PASSWORD=olga password"]
  scenarios.run(main_on_old_data, settings: settings, () => {
    move_clock(day * 92)
    start(["OLD_DATA=keep"])
    managers = ["mara", "nina"].map(name => hire(log_in("olga"), name, :manager))
    history = managers[0].get("/bars/ze/history")
    scene(managers, history.text_at("items.1.record"), history.text_at("items.0.record"))
  })
}

test "an older release's records are reversed, and once, however many managers try" {
  with_old_data((managers, delivery, lost) => {
    keyed = managers.map(manager => manager.with_header("idempotency-key", "undo"))
    replies = simulate(only: [], () => tasks.map_index(2, i => undo(keyed[i], lost)))
    expect replies.map(reply => reply.status()).sorted() == [201, 409]
    expect figure(managers[0], "amber", "written_off") == 0

    first = if replies[0].status() == 201 { 0 } else { 1 }
    again = undo(keyed[first], lost)
    expect again.status() == 201 and again.body == replies[first].body
    expect managers[0].get("/bars/ze/history").int_at("items.size") == 4

    expect limit_figures(managers[0], :amber, ["bought", "on_increase"]) == [2, 1]
    expect undone_by(undo(managers[0], delivery)) == ["3 crate-24 delivered", "72 amber delivered"]
    expect amber_and_crates(managers[0]) == (0, 0)
    wait(day, jumps: 2)
    expect limit_figures(managers[0], :amber, ["bought", "on_increase"]) == [0, 0]
  })
}

test "an older release's delivery is taken to be of the day that the present offset gives" {
  with_old_data((managers, delivery, lost) => {
    manager = managers[0]
    expect undo(manager, lost).status() == 201

    // That makes it June 1, which first has no crates, and then none on increase.
    expect manager.put("/bars/ze", terms_with(10, utc_offset: -2)).status() == 200
    for _ in 0..2 {
      expect undo(manager, delivery).text_at("error") == "too_few_crates"
      expect deliver(manager, "amber", 2) == 2
    }

    expect manager.put("/bars/ze", terms_with(10)).status() == 200
    expect undo(manager, delivery).status() == 201
    wait(day, jumps: 2)
    expect amber_and_crates(manager) == (96, 4)
    expect limit_figures(manager, :amber, ["bought", "on_increase"]) == [4, 0]
  })
}

test "a reversal and a return that race never leave a holding below zero" {
  with_bar(terms_with(10), on: june_1, (manager, driver) => {
    record = record_visit(driver, [:order("amber", 1)])
    replies = simulate(only: [], () => tasks.map_index(2, i => {
      if i == 0 { undo(manager, record) } else { swap_amber(driver, 4, 1) }
    }))

    credit = replies[1].int_at("credits.0.count")
    if replies[0].status() == 201 {
      expect credit == 0 and amber_and_crates(driver) == (0, 0)
    } else {
      expect replies[0].status() == 409 and credit == 4 and amber_and_crates(driver) == (20, 0)
    }
  })
}

// ## Stops

// Returns the JSON of the bar's `stopped`.
fn shown_stop(client: TestClient) -> Text { client.get("/bars/ze").json_at("stopped") }

test "a stop is shown with its bar, until it's lifted" {
  with_bar(terms_with(10), on: june_1, (manager, driver) => {
    expect manager.put("/bars/ze-2", terms_with(10)).json_at("stopped") == "null"
    stopped = stop(manager, "Unpaid invoices")
    expect stopped.status() == 200 and stopped.body == `{"reason":"Unpaid invoices"}`
    expect shown_stop(driver) == `"Unpaid invoices"`
    listed = driver.get("/bars")
    expect listed.text_at("items.0.stopped") == "Unpaid invoices"
    expect listed.json_at("items.1.stopped") == "null"

    expect lift(manager, "ze-2").status() == 404
    expect lift(manager).status() == 204 and shown_stop(driver) == "null"
    expect lift(manager).status() == 404
  })
}

test "only a manager stops a bar or lifts a stop, and a stop needs a bar and a reason" {
  with_bar(terms_with(10), on: june_1, (manager, driver) => {
    expect stop(driver, "Unpaid").status() == 403
    expect stop(manager, "Unpaid", "nobody").status() == 404
    expect lift(manager, "nobody").status() == 404
    for reason in ["", " ", "x".repeat(201)] { expect stop(manager, reason).status() == 400 }
    for body in [`{}`, `{"reason":null}`] {
      expect manager.put("/bars/ze/stop", body).status() == 400
    }

    expect shown_stop(driver) == "null"
    expect stop(manager, "x".repeat(200)).status() == 200
    expect lift(driver).status() == 403 and shown_stop(driver) != "null"
  })
}

test "a stop's reason is replaced, and it outlasts new terms and a restart" {
  with_bar(terms_with(10), on: june_1, (manager, driver) => {
    for reason in ["Closing", "Sold"] { expect stop(manager, reason).text_at("reason") == reason }
    expect manager.put("/bars/ze", terms_with(20)).text_at("stopped") == "Sold"
    expect manager.put("/bars/ze", `{"name":"Zé","stopped":null}`).status() == 400

    crash_and_restart()
    expect shown_stop(driver) == `"Sold"`
    expect_stopped(driver, [:order("amber", 25)], "Sold")
    expect lift(manager).status() == 204
    expect deliver(driver, "amber", 25) == 20
  })
}

test "all that a stopped bar holds is excess, and there's room again once the stop is lifted" {
  with_bar(terms_with(10), on: june_1, (manager, driver) => {
    expect deliver(driver, "amber", 4) == 4
    expect stop(manager, "Unpaid invoices").status() == 200
    expect amber_and_crates(driver, "limit") == (0, 0)
    expect amber_and_crates(driver, "excess") == (96, 4)
    expect lift(manager).status() == 204
    expect deliver(driver, "amber", 8) == 6
  })
}

test "a stop changes only a limit's `crates`, and pauses no increase or purchase" {
  with_bar(terms_with(10), on: june_1, (manager, driver) => {
    expect open(manager, `{"bought":` + amber_bought(40, ["05-31"]) + "}").status() == 201
    _ = grant(manager, "amber", 30, "2027-06-01", "2027-06-03")
    expect stop(manager, "Unpaid").status() == 200
    expect limit_figures(driver, :amber, ["bought", "earned", "minimum", "extra", "crates"])
      == [40, 20, 10, 30, 0]

    wait(day * 2, jumps: 2)
    expect lift(manager).status() == 204 and limit_figures(driver, :amber, ["crates"]) == [50]
    wait(day, jumps: 2)
    expect limit_figures(driver, :amber, ["crates"]) == [20]

    // On June 29 the purchase is 29 days old, and the increase keeps its limit through July 1.
    expect stop(manager, "Unpaid").status() == 200
    wait(day * 25, jumps: 2)
    expect lift(manager).status() == 204
    expect limit_figures(driver, :amber, ["bought", "kept", "crates"]) == [0, 20, 20]
    expect limit_figures(days_later(3), :amber, ["bought", "kept", "crates"]) == [0, 0, 10]
  })
}

test "an older release's bar isn't stopped, and a stop blocks no write-off or reversal" {
  with_old_data((managers, old_delivery, old_write_off) => {
    manager = managers[0]
    expect shown_stop(manager) == "null"
    expect manager.put("/bars/ze", terms_with(10)).status() == 200
    delivery = record_visit(manager, [:order("amber", 4)])
    expect stop(manager, "Closing").status() == 200
    for record in [old_write_off, old_delivery] { expect undo(manager, record).status() == 201 }

    lost = write_off(manager, "amber", 5)
    expect lost.status() == 201 and figure(manager, "amber", "excess") == 91
    for record in [lost.text_at("record"), delivery] {
      expect undo(manager, record).status() == 201
    }

    expect amber_and_crates(manager) == (0, 0) and shown_stop(manager) == `"Closing"`
  })
}

test "a stopped bar's account can be opened" {
  with_bar(terms_with(10), on: june_1, (manager, driver) => {
    expect stop(manager, "Unpaid").status() == 200
    expect open(manager, `{"held":{"amber":48,"crate-24":2}}`).status() == 201
    expect amber_and_crates(driver, "excess") == (48, 2)
  })
}

// Expects both the plan and the visit to be refused for this reason.
fn expect_stopped(driver: TestClient, lines: [Line], reason: Str) {
  for reply in [plan(driver, lines), visit(driver, lines)] {
    expect reply.status() == 409
    expect reply.body == json.object().put("error", "stopped").put("message", reason).finish()
  }
}

test "just an order is refused with the stop's reason, and saves nothing" {
  with_bar(terms_with(10), on: june_1, (manager, driver) => {
    expect deliver(driver, "amber", 4) == 4
    for reason in ["Unpaid invoices", ` "Não" {reason} \ <b> `, "a\nb", "\u{1}".repeat(200)] {
      expect stop(manager, reason).status() == 200
      expect_stopped(driver, [:order("amber", 2)], reason)
    }

    expect driver.get("/bars/ze/history").int_at("items.size") == 2
  })
}

test "a stop doesn't hide a bad request, or touch another bar" {
  with_bar(terms_with(10), on: june_1, (manager, driver) => {
    expect manager.put("/bars/ze-2", terms_with(10)).status() == 201
    expect stop(manager, "Unpaid").status() == 200
    cases: List<(List<Line>, Int)> = [
      ([:order("unknown", 1)], 422),
      ([:order("amber", 0)], 400),
      ([:order("amber", 1), :exchanged("rival", 3, "amber")], 422),
    ]
    for (lines, status) in cases {
      expect plan(driver, lines).status() == status and visit(driver, lines).status() == status
    }

    expect deliver(driver, "amber", 3, "ze-2") == 3
  })
}

test "a stop never blocks a return, even one that comes with an order" {
  (empties, left) = each(
    (Line.collected("amber", 96), (0, 4)),
    (Line.collected("crate-24", 1), (96, 3)),
    (Line.broken("amber", 3), (93, 4)),
    (Line.exchanged("green", 3, "amber"), (94, 4)),
  )
  has_order = each(false, true)
  with_bar(terms_with(10), on: june_1, (manager, driver) => {
    declare(manager, 3, "green", 2, "amber")
    expect deliver(driver, "amber", 4) == 4
    expect stop(manager, "Unpaid").status() == 200
    lines: List<Line> = if has_order { [empties, :order("amber", 2)] } else { [empties] }
    (planned, done) = (plan(driver, lines), visit(driver, lines))
    expect planned.status() == 200 and done.status() == 201 and amber_and_crates(driver) == left
    for reply in [planned, done] {
      expect reply.json_at("make_room") == "[]"
      expect reply.body.contains(`"stopped":"Unpaid"`) == has_order
      if has_order {
        expect reply.json_at("order")
          == `[{"bottle":"amber","ordered":2,"unload":0,"after_empties":0,"over_limit":2}]`
      }
    }
  })
}

test "a retry of a visit from before the stop gets its first reply" {
  with_bar(terms_with(10), on: june_1, (manager, driver) => {
    keyed = driver.with_header("idempotency-key", "visit")
    first = visit(keyed, [:order("amber", 4)])
    expect first.int_at("order.0.unload") == 4 and stop(manager, "Unpaid").status() == 200
    again = visit(keyed, [:order("amber", 4)])
    expect again.status() == 201 and again.body == first.body
    expect amber_and_crates(driver) == (96, 4)
  })
}

test "a visit that races a stop is delivered whole before it, or is refused" {
  with_bar(terms_with(10), on: june_1, (manager, driver) => {
    outcomes = simulate(only: [], () => tasks.map_index(2, i => {
      reply = if i == 0 { stop(manager, "Unpaid") } else { visit(driver, [:order("amber", 4)]) }
      (reply.status(), figure(driver, "amber"))
    }))

    // The holding doesn't rise once the manager has had an answer.
    expect outcomes == [(200, 96), (201, 96)] or outcomes == [(200, 0), (409, 0)]
  })
}

test "a stop and new terms that race are both kept" {
  with_bar(terms_with(10), on: june_1, (manager, driver) => {
    statuses = simulate(only: [], () => tasks.map_index(2, i => {
      (if i == 0 {
        stop(manager, "Sold")
      } else {
        manager.put("/bars/ze", terms_with(20))
      }).status()
    }))

    expect statuses == [200, 200] and shown_stop(driver) == `"Sold"`
    expect driver.get("/bars/ze").int_at("minimum_crates.amber") == 20
  })
}
