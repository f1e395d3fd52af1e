// Crashes, disk errors and lost replies in the middle of a write.
import sim
import tasks
import server/scenarios { Reply, TestClient, day, wait }
import ./api {
  amber_and_crates, amber_bought, declare, deliver, figure, limit_figures, open, record_visit,
  terms_with, undo, visit,
}
import ./setup { june_1, with_bar }

with scenarios

// Returns one crate and takes two, under an idempotency key.
fn swap_crates(driver: TestClient, key: Int) -> Reply {
  keyed = driver.with_header("idempotency-key", "visit-{key}")
  visit(keyed, [:order("amber", 2), :collected("amber", 24)])
}

// Under an idempotency key, step 0 opens the account with 5 crates, and step 1 reverses the record.
fn correct(manager: TestClient, record: Str, step: Int) -> Reply {
  keyed = manager.with_header("idempotency-key", "step-{step}")
  if step == 1 { return undo(keyed, record) }
  open(keyed, `{"held":{"amber":120,"crate-24":5},"bought":` + amber_bought(5, ["05-31"]) + "}")
}

test "whatever fails, an acknowledged visit is kept whole and a retry doesn't record it twice" {
  set_time_limit(120s)
  with_bar((_, driver) => {
    expect deliver(driver, "amber", 1) == 1
    replies = simulate(() => tasks.map_index(2, i => swap_crates(driver, i)))

    history = driver.get("/bars/ze/history")
    for reply in replies {
      if reply.end is :status(201) { expect history.contains(reply.text_at("record")) }
    }

    expect figure(driver, "amber", "delivered") == 24 + 2 * figure(driver, "amber", "returned")
    for i in 0..2 { expect swap_crates(driver, i).status() == 201 }
    expect figure(driver, "amber") == 3 * 24 and figure(driver, "crate-24") == 5
  })
}

test "whatever fails, an opening and a reversal are each saved whole, and once" {
  set_time_limit(120s)
  with_bar(terms_with(10), on: june_1, (manager, driver) => {
    // Nothing here uses this ratio, but with it saved, the simulation finds more faults to try.
    declare(manager, 3, "green", 2, "amber")
    record = record_visit(driver, [:order("amber", 2)])

    // Within a day the store moves its rows to files. It stops a request that can't read one, which
    // gets a 500, but a simulation takes that for a panic. So disk errors are tried on fresh rows.
    is_in_files = each(false, true)
    if is_in_files { wait(day, jumps: 2) }
    left_out: List<sim.FaultKind> = if is_in_files { [:error] } else { [] }
    replies = simulate(except: left_out, () => tasks.map_index(2, i => correct(manager, record, i)))
    if not is_in_files { wait(19h, jumps: 2) }  // It's past midnight, and the keys are still kept.

    is_opened = driver.get("/bars/ze/opening").status() == 200
    is_reversed = driver.get("/bars/ze/history").contains("Mistyped")
    expect is_opened or replies[0].end is not :status(201)
    expect is_reversed or replies[1].end is not :status(201)
    crates = (if is_opened { 5 } else { 0 }) + (if is_reversed { 0 } else { 2 })
    expect amber_and_crates(driver) == (24 * crates, crates)
    expect limit_figures(driver, :amber, ["bought"]) == [crates]

    for i in 0..2 { expect correct(manager, record, i).status() == 201 }
    expect amber_and_crates(driver) == (120, 5) and limit_figures(driver, :amber, ["bought"]) == [5]
  })
}
