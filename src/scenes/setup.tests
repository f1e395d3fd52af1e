// Sets up the server, the people and the bar that a scene begins with.
import json
import time
import server/scenarios { TestClient, anonymous, as_user, day, move_clock, wait }
import ../main { with_server }
import ../roles { Role }
import ./api { terms_with }

// ## People

pub fn log_in(name: Str) -> TestClient {
  as_user(name)
    .with_login(anonymous().post("/login", "name={name}&password={name}+password", :form))
}

pub fn new_person(name: Str, role: Role) -> Text {
  json.object().put("name", name).put("password", "{name} password").put("role", role.name).finish()
}

pub fn hire(boss: TestClient, name: Str, role: Role) -> TestClient {
  expect boss.post("/staff", new_person(name, role)).status() == 201
  log_in(name)
}

// ## The bar

// Amber and green bottles share a crate of 24, and litres have their own crate of 12.
pub fn add_containers(manager: TestClient) {
  for body in [
    `{"id":"crate-24","name":"Crate of 24","kind":"crate"}`,
    `{"id":"crate-12","name":"Crate of 12","kind":"crate"}`,
    `{"id":"amber","name":"Amber","kind":"bottle","packing":{"crate":"crate-24","bottles":24}}`,
    `{"id":"green","name":"Green","kind":"bottle","packing":{"crate":"crate-24","bottles":24}}`,
    `{"id":"litre","name":"Litrão","kind":"bottle","packing":{"crate":"crate-12","bottles":12}}`,
    `{"id":"rival","name":"A rival's 600 ml","kind":"other_brand"}`,
  ] {
    expect manager.post("/containers", body).status() == 201
  }
}

// Runs a scene in which the bar "ze" may hold 10 crates of amber and 2 of green, and passes it a
// manager and a driver. It begins at 06:00 on 2027-03-01, by the bar's clock.
pub fn with_bar(scene: fn(TestClient, TestClient)) {
  with_server(() => {
    manager = hire(log_in("olga"), "mara", :manager)
    add_containers(manager)
    body = `{"name":"Bar do Zé","minimum_crates":{"amber":10,"green":2}}`
    expect manager.put("/bars/ze", body).status() == 201
    scene(manager, hire(manager, "davi", :driver))
  })
}

// Runs a scene from 06:00 on June 1, in which "ze" has this minimum of amber, and 3 green count as
// 2 amber.
pub fn with_june_bar(minimum: Int, scene: fn(TestClient, TestClient)) {
  with_server(() => {
    move_clock(day * 92)
    manager = hire(log_in("olga"), "mara", :manager)
    add_containers(manager)
    expect manager.put("/interchanges/green/amber", `{"bottles":3,"count_as":2}`).status() == 200
    expect manager.put("/bars/ze", terms_with(minimum)).status() == 201
    scene(manager, hire(manager, "davi", :driver))
  })
}

// Runs a scene from June 20, in which "ze" has these terms and 30 extra crates of amber for a week.
pub fn with_june_festival(terms: Str, scene: fn(TestClient, TestClient)) {
  with_server(() => {
    move_clock(day * 111)
    manager = hire(log_in("olga"), "mara", :manager)
    add_containers(manager)
    expect manager.put("/bars/ze", terms).status() == 201
    festival =
      `{"name":"São João","first_day":"2027-06-20","last_day":"2027-06-26","crates":{"amber":30}}`
    expect manager.post("/bars/ze/increases", festival).status() == 201
    scene(manager, hire(manager, "davi", :driver))
  })
}

// ## Time

// Lets some days pass, and returns the driver, signed in again since a session may have ended.
pub fn days_later(days: Int) -> TestClient {
  wait(day * days, jumps: 2)
  log_in("davi")
}

// Day 0 is March 1, when the simulated clock starts.
pub fn date_of(day_number: Int) -> Text {
  "{time.Date.of(2027, 3, 1)?.plus_days(day_number) else panic("that's a date")}"
}
