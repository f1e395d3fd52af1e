// Adding and dismissing staff, and their passwords and sessions.
import tasks
import server/scenarios { TestClient, as_user, start }
import ../main { with_old_owners, with_server }
import ./setup { hire, log_in, new_person, send_login }

with scenarios

fn start_with_owner(name: Str) {
  start(["OWNER_NAME={name}", "OWNER_PASSWORD={name} password"])
}

// Has a client try to dismiss the person at this place in the list of staff, and returns the
// status.
fn dismiss(client: TestClient, at: Int) -> Int {
  client.delete("/staff/{client.get("/staff").text_at("staff.{at}.id")}").status()
}

// The manager is listed after the first owner.
fn place_of(owner: Int) -> Int {
  if owner == 0 { 0 } else { owner + 1 }
}

test "staff add and dismiss only those below them" {
  with_server(() => {
    manager = hire(log_in("olga"), "mara", :manager)
    driver = hire(manager, "davi", :driver)
    expect manager.post("/staff", new_person("peer", :manager)).status() == 403
    expect driver.post("/staff", new_person("mate", :driver)).status() == 403
    expect driver.get("/staff").status() == 403

    staff = manager.get("/staff")
    expect staff.text_at("staff.0.role") == "owner" and staff.text_at("staff.2.role") == "driver"
    expect manager.delete("/staff/{staff.text_at("staff.0.id")}").status() == 403
    expect driver.get("/containers").status() == 200
    expect manager.delete("/staff/{staff.text_at("staff.2.id")}").status() == 204
    expect driver.get("/containers").status() == 401
    expect manager.get("/staff").json_at("staff.2.is_dismissed") == "true"
    expect manager.post("/staff", new_person("davi", :driver)).status() == 409
  })
}

test "a new owner shuts out an earlier one, who can't strike first" {
  with_server(() => {
    olga = log_in("olga")
    start_with_owner("paula")
    paula = log_in("paula")
    expect dismiss(olga, 1) == 403 and dismiss(paula, 1) == 403
    expect paula.post("/staff", new_person("otto", :owner)).status() == 403
    expect dismiss(paula, 0) == 204
    expect olga.get("/containers").status() == 401 and send_login("olga").status() == 403

    start_with_owner("olga")
    expect olga.get("/containers").status() == 401 and send_login("olga").status() == 403

    start_with_owner("rita")
    expect dismiss(paula, 2) == 403 and dismiss(log_in("rita"), 1) == 204
  })
}

test "owners that an earlier release added can't dismiss each other, and a new one can" {
  with_old_owners(() => {
    expect dismiss(log_in("olga"), 1) == 403 and dismiss(log_in("paula"), 0) == 403

    start_with_owner("rita")
    rita = log_in("rita")
    expect dismiss(log_in("paula"), 2) == 403
    expect dismiss(rita, 0) == 204 and dismiss(rita, 1) == 204
  })
}

type Owner = olga | paula | rita | sara
type OwnerStep = start_with(Owner) | dismiss(Owner, Owner)
type OwnerSteps = List<OwnerStep> where it.size <= 8

test "just an owner who was added later can dismiss an owner" (second: Owner, steps: OwnerSteps) {
  with_server(() => {
    manager = hire(log_in("olga"), "mara", :manager)
    var added: List<Owner> = [:olga], clients: List<TestClient> = [log_in("olga")]
    var dismissed = Set<Int>()
    opening: List<OwnerStep> = [:start_with(second), :start_with(:rita)]
    closing: List<OwnerStep> = [:dismiss(second, :rita), :dismiss(:rita, second)]
    for step in opening + steps + closing {
      match step {
        :start_with(owner) => {
          start_with_owner(owner.name)
          if added.has(owner) { continue }
          added.push(owner)
          clients.push(log_in(owner.name))
        }
        :dismiss(by, whom) => {
          i = added.find(by) else continue
          j = added.find(whom) else continue
          id = manager.get("/staff").text_at("staff.{place_of(j)}.id")
          status = if dismissed.has(i) { 401 } else if j < i { 204 } else { 403 }
          expect clients[i].delete("/staff/{id}").status() == status
          if status == 204 { dismissed.add(j) }
        }
      }
    }

    staff = manager.get("/staff")
    expect staff.int_at("staff.size") == added.size + 1
    for i, client in clients {
      expect staff.text_at("staff.{place_of(i)}.role") == "owner"
      expect staff.json_at("staff.{place_of(i)}.is_dismissed") == "{dismissed.has(i)}"
      expect dismiss(manager, place_of(i)) == 403
      expect client.post("/staff", new_person("otto", :owner)).status()
        == if dismissed.has(i) { 401 } else { 403 }
    }
  })
}

test "an owner who is dismissed while dismissing another does so wholly or not at all" {
  with_server(() => {
    olga = log_in("olga")
    for name in ["paula", "rita"] { start_with_owner(name) }
    later = [log_in("paula"), log_in("rita")]
    staff = olga.get("/staff")
    statuses = simulate(only: [], () => tasks.map_index(2, i => {
      later[i].delete("/staff/{staff.text_at("staff.{i}.id")}").status()
    }))

    // Paula dismisses Olga unless Rita has got to her first.
    expect statuses == [204, 204] or statuses == [401, 204]
    expect olga.get("/staff").status() == if statuses[0] == 204 { 401 } else { 200 }
    expect later[0].get("/staff").status() == 401 and later[1].get("/staff").status() == 200
  })
}

test "a driver replaces the password that their manager chose" {
  with_server(() => {
    driver = hire(log_in("olga"), "davi", :driver)
    changed =
      driver.put("/me/password", `{"password":"davi password","new_password":"only I know it"}`)
    expect driver.get("/containers").status() == 401
    expect as_user("davi").with_login(changed).get("/containers").status() == 200
    expect send_login("davi").status() == 401
  })
}

test "logging out ends just that session" {
  with_server(() => {
    first = hire(log_in("olga"), "davi", :driver)
    second = log_in("davi")
    expect first.post("/logout", "").status() == 204
    expect first.get("/bars").status() == 401 and second.get("/bars").status() == 200
  })
}
