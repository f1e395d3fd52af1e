// These tests run the real server on a simulated network, disk and clock.
import sim
import tasks
import server/scenarios {
  Reply, TestClient, anonymous, as_user, day, kill, move_clock, start, wait,
}
import ./old_release
import ./scenes/api {
  Line, amber_and_crates, amber_bought, cancel, carnival, declare, deliver, expect_in_history,
  figure, grant, lift, limit_figures, open, our_containers, plan, record_visit, stop, surplus_list,
  swap_amber, terms_with, undo, visit, visit_body, write_off,
}
import ./scenes/setup {
  with_stock, add_containers, date_of, days_later, hire, log_in, new_person, with_bar,
  crash_and_restart, june_1, june_20, send_login,
}

with scenarios

pub fn with_server(scene: fn()) {
  scenarios.run(main, settings: ["OWNER_NAME=olga", "OWNER_PASSWORD=olga password"], scene)
}

// Using them all up would take too long for a test.
test "a person may use 100,000 keys on each day that keys are kept" {
  days = store_options.idempotency_key_ttl.seconds().ceil_div(86_400)
  expect store_options.max_idempotency_keys_per_caller >= 100_000 * days
}

// ## What older releases left

// If OLD_NAME is set, this first adds that owner as earlier releases did, with the same rank for
// all.
fn main_with_old_owner() -> u8 {
  add_old_owner() catch e { panic("the old owner wasn't added: {e}") }
  main()
}

fn add_old_owner() {
  with saved_state.Store = saved_state_disk.open(database) {
    members.add_admin_from_env("OLD_NAME", "OWNER_PASSWORD", database, role: 2)
  }
}

// Runs a scene in which an earlier release added both Olga and Paula.
pub fn with_old_owners(scene: fn()) {
  settings: List<Str> = ["OLD_NAME=olga", "OWNER_NAME=olga", "OWNER_PASSWORD=olga password"]
  scenarios.run(main_with_old_owner, settings: settings, () => {
    start(["OLD_NAME=paula", "OWNER_NAME=paula", "OWNER_PASSWORD=paula password"])
    scene()
  })
}

fn main_on_old_data() -> u8 {
  if Env.get("OLD_DATA") == "write" {
    old_release.save_delivery_and_write_off() catch e { panic("the old data wasn't saved: {e}") }
  }

  main()
}

// Runs a scene from 06:00 on June 1, on the data of src/old_release.tests. It's passed two
// managers, and the records of the delivery and the write-off.
pub fn with_old_data(scene: fn([TestClient], Str, Str)) {
  settings: List<Str> = ["OLD_DATA=write", "OWNER_NAME=olga", "OWNER_PASSWORD=olga password"]
  scenarios.run(main_on_old_data, settings: settings, () => {
    move_clock(day * 92)
    start(["OLD_DATA=keep"])
    managers = ["mara", "nina"].map(name => hire(log_in("olga"), name, :manager))
    history = managers[0].get("/bars/ze/history")
    scene(managers, history.text_at("items.1.record"), history.text_at("items.0.record"))
  })
}

// ## Container types

test "container types survive a crash, and only those who sign in see them" {
  with_server(() => {
    owner = log_in("olga")
    add_containers(owner)
    crash_and_restart()
    listed = owner.get("/containers")
    expect listed.int_at("containers.size") == 6
    expect listed.json_at("containers.0.packing") == `{"crate":"crate-24","bottles":24}`
    expect anonymous().get("/containers").status() == 401
  })
}

test "a container type needs a new id, and a bottle needs a crate" {
  with_server(() => {
    owner = log_in("olga")
    add_containers(owner)
    for (body, status) in [
      (`{"id":"amber","name":"A","kind":"crate"}`, 409),
      (`{"id":"Not an id","name":"A","kind":"crate"}`, 400),
      (`{"id":"a","name":"A","kind":"bottle"}`, 400),
      (`{"id":"a","name":"A","kind":"crate","packing":{"crate":"crate-24","bottles":1}}`, 400),
      (`{"id":"a","name":"A","kind":"bottle","packing":{"crate":"crate-24","bottles":0}}`, 400),
      (`{"id":"a","name":"A","kind":"bottle","packing":{"crate":"amber","bottles":6}}`, 422),
      (`{"id":"a","name":"A","kind":"bottle","packing":{"crate":"a","bottles":6}}`, 422),
    ] {
      expect owner.post("/containers", body).status() == status
    }
  })
}

// ## Bars

test "only a manager sets a bar's terms, and only for bottles that we deliver" {
  with_bar((manager, driver) => {
    expect driver.get("/bars/ze/limits").json_at("bottles.0")
      == `{"bottle":"amber","bought":0,"earned":0,"minimum":10,"kept":0,"extra":0,"crates":10,"on_increase":0}`

    body = `{"name":"Zé","minimum_crates":{"amber":3}}`
    expect driver.put("/bars/ze", body).status() == 403
    expect manager.put("/bars/ze", body.replace("amber", "rival")).status() == 422
    expect manager.put("/bars/ze", body.replace("3", "-3")).status() == 400
    expect manager.put("/bars/ze", `{"name":"Zé","cover_days":29}`).status() == 400
    expect manager.put("/bars/ze", body).status() == 200
    expect driver.get("/bars/ze").json_at("minimum_crates") == `{"amber":3}`
    expect driver.get("/bars/ze/limits").int_at("bottles.0.crates") == 3
    expect driver.get("/bars/nobody/limits").status() == 404
  })
}

test "each bar's day begins at its own midnight" {
  with_bar((manager, driver) => {
    expect manager.put("/bars/acre", `{"name":"Acre","utc_offset":-5}`).status() == 201
    wait(19h)
    expect driver.get("/bars/ze/limits").text_at("today") == "2027-03-02"
    expect driver.get("/bars/acre/limits").text_at("today") == "2027-03-01"
  })
}

test "bars are listed in pages" {
  with_bar((manager, driver) => {
    expect manager.put("/bars/ana", `{"name":"Ana"}`).status() == 201
    first = driver.get("/bars?limit=1")
    second = driver.get("/bars?limit=1&from={first.text_at("next")}")
    expect first.text_at("items.0.id") == "ana" and second.text_at("items.0.id") == "ze"
    expect second.json_at("next") == "null"
  })
}

// ## Deliveries

test "a delivery is trimmed to the limit, and is in the bar's history after a crash" {
  with_bar((_, driver) => {
    expect deliver(driver, "amber", 7) == 7
    expect deliver(driver, "amber", 7) == 3
    expect deliver(driver, "amber", 7) == 0
    expect deliver(driver, "litre", 1) == 0
    expect visit(driver, [:order("crate-24", 1)]).status() == 422
    expect visit(driver, [:order("amber", 0)]).status() == 400
    expect visit(driver, [:order("amber", 1)], "nobody").status() == 404

    crash_and_restart()
    expect figure(driver, "amber") == 240 and figure(driver, "amber", "limit") == 240
    expect figure(driver, "crate-24") == 10 and figure(driver, "crate-24", "limit") == 12
    history = driver.get("/bars/ze/history")
    expect history.int_at("items.size") == 4
    expect history.text_at("items.0.container") == "amber" and history.int_at("items.0.count") == 72
  })
}

test "a purchase counts from the next day, for 28 days" {
  with_bar((manager, driver) => {
    expect deliver(driver, "amber", 9) == 9
    expect manager.put("/bars/ze", `{"name":"Zé"}`).status() == 200
    for (days, limit) in [(0, 0), (1, 5), (27, 5), (1, 0)] {
      wait(day * days)
      expect figure(driver, "crate-24", "limit") == limit
      expect figure(driver, "crate-24", "excess") == 9 - limit
    }
  })
}

test "an evening delivery is a purchase of the bar's own day, though UTC's is later" {
  with_bar((_, driver) => {
    wait(17h + 50m)  // It's 23:50 on March 1.
    expect deliver(driver, "amber", 9) == 9
    for (pause, bought) in [(0m, 0), (20m, 9), (day * 27 + 23h + 40m, 9), (20m, 0)] {
      wait(pause)
      expect driver.get("/bars/ze/limits").int_at("bottles.0.bought") == bought
    }
  })
}

test "a bar's purchases, festivals and holdings aren't another's" {
  with_bar((manager, driver) => {
    // One id comes before "ze", and the other comes after it and begins with it.
    for other in ["ana", "ze-2"] {
      expect manager.put("/bars/{other}", terms_with(90)).status() == 201
      expect manager.post("/bars/{other}/increases", carnival).status() == 201
      expect deliver(driver, "amber", 90, other) == 90
    }

    wait(day)
    expect driver.get("/bars/ze-2/limits").json_at("bottles.0")
      == `{"bottle":"amber","bought":90,"earned":45,"minimum":90,"kept":45,"extra":30,"crates":120,"on_increase":0}`
    expect driver.get("/bars/ze/limits").json_at("bottles.0")
      == `{"bottle":"amber","bought":0,"earned":0,"minimum":10,"kept":0,"extra":0,"crates":10,"on_increase":0}`
    expect driver.get("/bars/ze/increases").int_at("increases.size") == 0
    expect driver.get("/bars/ze/history").int_at("items.size") == 0
    expect figure(driver, "amber") == 0
    expect deliver(driver, "amber", 50) == 10
  })
}

test "drivers who arrive together share the room that's left" {
  with_bar((manager, driver) => {
    drivers = [driver, manager, driver]
    unloaded = simulate(only: [], () => tasks.map_index(3, i => deliver(drivers[i], "amber", 6)))
    expect unloaded.sorted() == [0, 4, 6]
  })
}

// ## Returns

test "partial crates and broken glass make room for the order that they come with" {
  with_bar((_, driver) => {
    expect deliver(driver, "amber", 10) == 10
    reply = visit(driver, [
      :order("amber", 5),
      :collected("crate-24", 4),
      :collected("amber", 70),
      :broken("amber", 3),
    ])
    expect reply.int_at("order.0.unload") == 3
    expect reply.json_at("credits.2")
      == `{"container":"amber","kind":"broken","count":3,"surplus":0}`
    expect driver.get("/bars/ze/holdings").json_at("holdings.0")
      == `{"container":"amber","delivered":312,"returned":70,"written_off":3,`
        + `"held":239,"limit":240,"excess":0}`
    expect figure(driver, "crate-24") == 9
  })
}

test "more than a bar holds is accepted, and earns no room" {
  with_bar((_, driver) => {
    expect deliver(driver, "amber", 1) == 1
    reply = visit(driver, [:collected("amber", 20), :collected("amber", 500)])
    expect reply.int_at("credits.1.count") == 4 and reply.int_at("credits.1.surplus") == 496
    expect_in_history(driver.get("/bars/ze/history"), reply)
    expect figure(driver, "amber") == 0
    expect deliver(driver, "amber", 11) == 10
  })
}

test "a bar that may hold nothing still gives back every kind of empty" {
  with_bar((manager, driver) => {
    expect deliver(driver, "amber", 10) == 10
    declare(manager, 3, "rival", 2, "amber")
    expect manager.put("/bars/ze", `{"name":"Zé"}`).status() == 200
    reply = visit(driver, [
      :order("amber", 1),
      :broken("amber", 3),
      :collected("crate-24", 1),
      :collected("amber", 20),
      :exchanged("rival", 9, "amber"),
    ])
    expect reply.status() == 201 and reply.int_at("order.0.unload") == 0
    expect driver.get("/bars/ze/holdings").json_at("holdings.0")
      == `{"container":"amber","delivered":240,"returned":26,"written_off":3,`
        + `"held":211,"limit":0,"excess":211}`
    expect figure(driver, "crate-24") == 9
  })
}

test "a visit has at most 200 lines in a list, and a million in a line" {
  with_bar((_, driver) => {
    for (list, line) in [
      ("order", `{"bottle":"amber","crates":?}`),
      ("collected", `{"container":"amber","count":?}`),
      ("broken", `{"container":"amber","count":?}`),
    ] {
      for (lines, count, status) in [
        (200, 1_000_000, 200),
        (201, 1, 400),
        (1, 1_000_001, 400),
        (1, 0, 400),
      ] {
        items = List.filled(lines, line.replace("?", "{count}")).join(",")
        expect driver.post("/bars/ze/plans", "\{\"{list}\":[{items}]}").status() == status
      }
    }
  })
}

test "a list that a visit leaves out is empty" {
  with_bar((_, driver) => {
    cases: List<(Text, List<Line>)> = [
      (`{}`, []),
      (`{"order":[{"bottle":"amber","crates":2}]}`, [:order("amber", 2)]),
      (`{"collected":[{"container":"amber","count":2}]}`, [:collected("amber", 2)]),
      (`{"broken":[{"container":"amber","count":2}]}`, [:broken("amber", 2)]),
    ]
    for (body, lines) in cases {
      (planned, done) = (plan(driver, lines), driver.post("/bars/ze/visits", body))
      for part in ["credits", "order"] { expect done.json_at(part) == planned.json_at(part) }
    }
  })
}

test "a visit with a bad line records nothing" {
  with_bar((_, driver) => {
    for container in ["unknown", "rival"] {
      expect visit(driver, [:order("amber", 1), :broken(container, 1)]).status() == 422
    }

    expect driver.get("/bars/ze/history").int_at("items.size") == 0
  })
}

// ## Write-offs

test "a manager writes off no more than the bar holds" {
  with_bar((manager, driver) => {
    expect deliver(driver, "amber", 1) == 1
    expect write_off(driver, "amber", 20).status() == 403
    expect write_off(manager, "amber", 20).status() == 201
    expect write_off(manager, "amber", 20).text_at("message") == "The bar holds only 4."
    expect figure(driver, "amber") == 4 and figure(driver, "amber", "written_off") == 20
    expect driver.get("/bars/ze/history").text_at("items.0.reason") == "Stolen"
  })
}

test "a write-off and two returns that race take off no more than the bar holds" {
  with_bar((manager, driver) => {
    expect deliver(driver, "amber", 1) == 1
    replies = simulate(only: [], () => tasks.map_index(3, i => {
      if i > 0 { return visit(driver, [:collected("amber", 4)]) }
      write_off(manager, "amber", 18)
    }))

    // The write-off is refused only if it comes last, and a return never is.
    credits = replies[1..].map(reply => reply.int_at("credits.0.count")).sorted()
    figures = (figure(driver, "amber", "returned"), figure(driver, "amber", "written_off"))
    if replies[0].status() == 201 {
      expect credits == [2, 4] and figures == (6, 18)
    } else {
      expect replies[0].status() == 409 and credits == [4, 4] and figures == (8, 0)
    }
  })
}

test "a write-off that's sent again under its key is recorded once" {
  with_bar((manager, driver) => {
    expect deliver(driver, "amber", 1) == 1
    keyed = manager.with_header("idempotency-key", "theft")
    for _ in 0..2 { expect write_off(keyed, "amber", 5).status() == 201 }

    expect figure(driver, "amber", "written_off") == 5
  })
}
