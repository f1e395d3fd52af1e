// The types of crate and bottle.
import server/scenarios { anonymous }
import ../main { with_server }
import ./setup { add_containers, crash_and_restart, log_in }

with scenarios

test "container types survive a crash, and only those who sign in see them" {
  with_server(() => {
    owner = log_in("olga")
    add_containers(owner)
    crash_and_restart()
    listed = owner.get("/containers")
    expect listed.int_at("containers.size") == 6
    expect listed.json_at("containers.0.packing") == `{"crate":"crate-24","bottles":24}`
    expect anonymous().get("/containers").status() == 401
  })
}

test "a container type needs a new id, and a bottle needs a crate" {
  with_server(() => {
    owner = log_in("olga")
    add_containers(owner)
    for (body, status) in [
      (`{"id":"amber","name":"A","kind":"crate"}`, 409),
      (`{"id":"Not an id","name":"A","kind":"crate"}`, 400),
      (`{"id":"a","name":"A","kind":"bottle"}`, 400),
      (`{"id":"a","name":"A","kind":"crate","packing":{"crate":"crate-24","bottles":1}}`, 400),
      (`{"id":"a","name":"A","kind":"bottle","packing":{"crate":"crate-24","bottles":0}}`, 400),
      (`{"id":"a","name":"A","kind":"bottle","packing":{"crate":"amber","bottles":6}}`, 422),
      (`{"id":"a","name":"A","kind":"bottle","packing":{"crate":"a","bottles":6}}`, 422),
    ] {
      expect owner.post("/containers", body).status() == status
    }
  })
}
