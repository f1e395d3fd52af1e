// Sets up the server, the people and the bar that a scene begins with.
import json
import time
import server/scenarios {
  Reply, TestClient, anonymous, as_user, day, kill, move_clock, start, wait,
}
import ../main { with_server }
import ../roles { Role }
import ./api { declare, deliver }

// ## People

pub fn send_login(name: Str) -> Reply {
  anonymous().post("/login", "name={name}&password={name}+password", :form)
}

pub fn log_in(name: Str) -> TestClient { as_user(name).with_login(send_login(name)) }

pub fn new_person(name: Str, role: Role) -> Text {
  json.object().put("name", name).put("password", "{name} password").put("role", role.name).finish()
}

pub fn hire(boss: TestClient, name: Str, role: Role) -> TestClient {
  expect boss.post("/staff", new_person(name, role)).status() == 201
  log_in(name)
}

// ## The bar

// Amber and green bottles share a crate of 24, and litres have their own crate of 12.
pub fn add_containers(manager: TestClient) {
  for body in [
    `{"id":"crate-24","name":"Crate of 24","kind":"crate"}`,
    `{"id":"crate-12","name":"Crate of 12","kind":"crate"}`,
    `{"id":"amber","name":"Amber","kind":"bottle","packing":{"crate":"crate-24","bottles":24}}`,
    `{"id":"green","name":"Green","kind":"bottle","packing":{"crate":"crate-24","bottles":24}}`,
    `{"id":"litre","name":"Litrão","kind":"bottle","packing":{"crate":"crate-12","bottles":12}}`,
    `{"id":"rival","name":"A rival's 600 ml","kind":"other_brand"}`,
  ] {
    expect manager.post("/containers", body).status() == 201
  }
}

const usual_terms = `{"name":"Bar do Zé","minimum_crates":{"amber":10,"green":2}}`

// Runs a scene in which the bar "ze" has these terms, and passes it a manager and a driver. It
// begins at 06:00 on day `on`, by the bar's clock.
pub fn with_bar(terms: Str = usual_terms, on: Int = 0, scene: fn(TestClient, TestClient)) {
  with_server(() => {
    if on > 0 { move_clock(day * on) }
    manager = hire(log_in("olga"), "mara", :manager)
    add_containers(manager)
    expect manager.put("/bars/ze", terms).status() == 201
    scene(manager, hire(manager, "davi", :driver))
  })
}

// Runs a scene in which "ze" holds these full crates, and 3 green count as 2 amber.
pub fn with_stock(amber: Int, green: Int, scene: fn(TestClient)) {
  with_bar((manager, driver) => {
    declare(manager, 3, "green", 2, "amber")
    for (bottle, crates) in [("amber", amber), ("green", green)] {
      if crates > 0 { expect deliver(driver, bottle, crates) == crates }
    }

    scene(driver)
  })
}

// ## Time and crashes

// Days are numbered from 2027-03-01, when the simulated clock starts.
pub const june_1 = 92
pub const june_20 = 111

pub fn date_of(day_number: Int) -> Text {
  "{time.Date.of(2027, 3, 1)?.plus_days(day_number) else panic("that's a date")}"
}

// Lets some days pass, and returns the driver, signed in again since a session may have ended.
pub fn days_later(days: Int) -> TestClient {
  wait(day * days, jumps: 2)
  log_in("davi")
}

pub fn crash_and_restart() {
  kill()
  start([])
}
