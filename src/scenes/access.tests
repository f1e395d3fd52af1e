// Calls every route as every kind of caller, and with requests that no other scene thought of.
import server/access_test { Customer }
import server/request_search
import server/scenarios
import ../main { with_server }
import ./api { amber_bought, carnival, lift, stop, undo, visit, visit_body }
import ./setup { add_containers, hire, log_in }

with scenarios

fn with_containers(scene: fn()) {
  with_server(() => {
    add_containers(log_in("olga"))
    scene()
  })
}

// Sends each route a request that works, for the tests to vary.
fn set_up_depot(name: Str) -> Customer {
  manager = hire(log_in("olga"), "{name}-manager", :manager)
  driver = hire(manager, "{name}-driver", :driver)
  bar = "/bars/{name}"
  bottle = `{"id":"?","name":"?","kind":"bottle","packing":{"crate":"crate-12","bottles":6}}`
  for (method, path, body) in [
    ("POST", "/containers", bottle.replace("?", name)),
    ("POST", "/containers", `{"id":"?-rival","name":"?","kind":"other_brand"}`.replace("?", name)),
    ("PUT", bar, `{"name":"Bar","minimum_crates":{"amber":2,"green":1}}`),
    ("PUT", "/interchanges/rival/amber", `{"bottles":3,"count_as":2}`),
    ("POST", "{bar}/increases", carnival),
    ("POST", "{bar}/plans", visit_body([:order("amber", 3)])),
    ("POST", "{bar}/visits", visit_body([:order("amber", 3)])),
    ("POST", "{bar}/visits", visit_body([:exchanged("rival", 3, "amber")])),
    ("POST", "{bar}/visits", visit_body([:broken("amber", 3)])),
    ("POST", "{bar}/write-offs", `{"container":"amber","count":1,"reason":"Lost"}`),
    ("POST", "{bar}/opening", `{"held":{"amber":30},"bought":` + amber_bought(4, ["02-20"]) + "}"),
  ] {
    expect manager.call(method, path, body).status() is 200 | 201
  }

  mistake = visit(driver, [:order("amber", 1), :collected("amber", 72)], name)
  for part in ["empties", "delivery"] {
    expect undo(manager, mistake.text_at("record"), part, name).status() == 201
  }

  expect stop(manager, "Unpaid", name).status() == 200
  expect visit(driver, [:order("amber", 1), :collected("amber", 1)], name).status() == 201
  expect lift(manager, name).status() == 204

  Customer {
    people: [manager, driver],
    refused: [
      (
        driver,
        "POST PUT DELETE /* except /bars/:bar/visits /bars/:bar/plans /login /logout /me/password",
      ),
      (driver, "GET /staff"),
    ],
  }
}

test "a driver can change nothing but what a visit does, and a stranger sees nothing" {
  set_time_limit(5m)
  access_test.run(with_containers, set_up_depot, [:shared("/*")])
}

test "no sequence of requests breaks a rule" (seed: request_search.Seed) {
  set_time_limit(120s)
  request_search.run(with_containers, seed, set_up_depot)
}
