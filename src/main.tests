// These tests run the real server on a simulated network, disk and clock.
import server/scenarios { TestClient, anonymous, as_user, kill, start }

with scenarios

fn with_server(scene: fn()) {
  scenarios.run(main, settings: ["OWNER_NAME=olga", "OWNER_PASSWORD=olga password"], scene)
}

fn log_in(name: Str) -> TestClient {
  as_user(name)
    .with_login(anonymous().post("/login", "name={name}&password={name}+password", :form))
}

// Amber and green bottles share a crate of 24, and litres have their own crate of 12.
fn add_containers(manager: TestClient) {
  for body in [
    `{"id":"crate-24","name":"Crate of 24","kind":"crate"}`,
    `{"id":"crate-12","name":"Crate of 12","kind":"crate"}`,
    `{"id":"amber","name":"Amber","kind":"bottle","packing":{"crate":"crate-24","bottles":24}}`,
    `{"id":"green","name":"Green","kind":"bottle","packing":{"crate":"crate-24","bottles":24}}`,
    `{"id":"litre","name":"Litrão","kind":"bottle","packing":{"crate":"crate-12","bottles":12}}`,
    `{"id":"rival","name":"A rival's 600 ml","kind":"other_brand"}`,
  ] {
    expect manager.post("/containers", body).status() == 201
  }
}

// ## Container types

test "container types survive a crash, and only those who sign in see them" {
  with_server(() => {
    owner = log_in("olga")
    add_containers(owner)
    kill()
    start([])
    listed = owner.get("/containers")
    expect listed.int_at("containers.size") == 6
    expect listed.json_at("containers.0.packing") == `{"crate":"crate-24","bottles":24}`
    expect anonymous().get("/containers").status() == 401
  })
}

test "a container type needs a new id, and a bottle needs a crate" {
  with_server(() => {
    owner = log_in("olga")
    add_containers(owner)
    for (body, status) in [
      (`{"id":"amber","name":"A","kind":"crate"}`, 409),
      (`{"id":"Not an id","name":"A","kind":"crate"}`, 400),
      (`{"id":"a","name":"A","kind":"bottle"}`, 400),
      (`{"id":"a","name":"A","kind":"crate","packing":{"crate":"crate-24","bottles":1}}`, 400),
      (`{"id":"a","name":"A","kind":"bottle","packing":{"crate":"crate-24","bottles":0}}`, 400),
      (`{"id":"a","name":"A","kind":"bottle","packing":{"crate":"amber","bottles":6}}`, 422),
      (`{"id":"a","name":"A","kind":"bottle","packing":{"crate":"a","bottles":6}}`, 422),
    ] {
      expect owner.post("/containers", body).status() == status
    }
  })
}
