// Writing off containers that will never come back.
import tasks
import server/scenarios
import ./api { deliver, figure, visit, write_off }
import ./setup { with_bar }

with scenarios

test "a manager writes off no more than the bar holds" {
  with_bar((manager, driver) => {
    expect deliver(driver, "amber", 1) == 1
    expect write_off(driver, "amber", 20).status() == 403
    expect write_off(manager, "amber", 20).status() == 201
    expect write_off(manager, "amber", 20).text_at("message") == "The bar holds only 4."
    expect figure(driver, "amber") == 4 and figure(driver, "amber", "written_off") == 20
    expect driver.get("/bars/ze/history").text_at("items.0.reason") == "Stolen"
  })
}

test "a write-off and two returns that race take off no more than the bar holds" {
  with_bar((manager, driver) => {
    expect deliver(driver, "amber", 1) == 1
    replies = simulate(only: [], () => tasks.map_index(3, i => {
      if i > 0 { return visit(driver, [:collected("amber", 4)]) }
      write_off(manager, "amber", 18)
    }))

    // The write-off is refused only if it comes last, and a return never is.
    credits = replies[1..].map(reply => reply.int_at("credits.0.count")).sorted()
    figures = (figure(driver, "amber", "returned"), figure(driver, "amber", "written_off"))
    if replies[0].status() == 201 {
      expect credits == [2, 4] and figures == (6, 18)
    } else {
      expect replies[0].status() == 409 and credits == [4, 4] and figures == (8, 0)
    }
  })
}

test "a write-off that's sent again under its key is recorded once" {
  with_bar((manager, driver) => {
    expect deliver(driver, "amber", 1) == 1
    keyed = manager.with_header("idempotency-key", "theft")
    for _ in 0..2 { expect write_off(keyed, "amber", 5).status() == 201 }

    expect figure(driver, "amber", "written_off") == 5
  })
}
