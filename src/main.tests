// The ways that the scenes in src/scenes start the real server, on a simulated network, disk and
// clock. They're here because only this file may call `main`.
import server/scenarios { TestClient, day, move_clock, start }
import ./old_release
import ./scenes/setup { hire, june_1, log_in }

pub fn with_server(scene: fn()) {
  scenarios.run(main, settings: ["OWNER_NAME=olga", "OWNER_PASSWORD=olga password"], scene)
}

// Using them all up would take too long for a test.
test "a person may use 100,000 keys on each day that keys are kept" {
  days = store_options.idempotency_key_ttl.seconds().ceil_div(86_400)
  expect store_options.max_idempotency_keys_per_caller >= 100_000 * days
}

// ## What older releases left

// If OLD_NAME is set, this first adds that owner as earlier releases did, with the same rank for
// all.
fn main_with_old_owner() -> u8 {
  add_old_owner() catch e { panic("the old owner wasn't added: {e}") }
  main()
}

fn add_old_owner() {
  with saved_state.Store = saved_state_disk.open(database) {
    members.add_admin_from_env("OLD_NAME", "OWNER_PASSWORD", database, role: 2)
  }
}

// Runs a scene in which an earlier release added both Olga and Paula.
pub fn with_old_owners(scene: fn()) {
  settings: List<Str> = ["OLD_NAME=olga", "OWNER_NAME=olga", "OWNER_PASSWORD=olga password"]
  scenarios.run(main_with_old_owner, settings: settings, () => {
    start(["OLD_NAME=paula", "OWNER_NAME=paula", "OWNER_PASSWORD=paula password"])
    scene()
  })
}

fn main_on_old_data() -> u8 {
  if Env.get("OLD_DATA") == "write" {
    old_release.save_delivery_and_write_off() catch e { panic("the old data wasn't saved: {e}") }
  }

  main()
}

// Runs a scene from 06:00 on June 1, on the data of src/old_release.tests. It's passed two
// managers, and the records of the delivery and the write-off.
pub fn with_old_data(scene: fn([TestClient], Str, Str)) {
  settings: List<Str> = ["OLD_DATA=write", "OWNER_NAME=olga", "OWNER_PASSWORD=olga password"]
  scenarios.run(main_on_old_data, settings: settings, () => {
    move_clock(day * june_1)
    start(["OLD_DATA=keep"])
    managers = ["mara", "nina"].map(name => hire(log_in("olga"), name, :manager))
    history = managers[0].get("/bars/ze/history")
    scene(managers, history.text_at("items.1.record"), history.text_at("items.0.record"))
  })
}
