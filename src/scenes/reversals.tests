// Taking back a visit, a write-off or an opening.
import json
import tasks
import server/scenarios { Reply, day, wait }
import ../drawn { Dozens, Few, Short }
import ../main { with_old_data }
import ./api {
  Line, amber_and_crates, amber_bought, declare, deliver, figure, grant, limit_figures, open,
  record_visit, surplus_list, swap_amber, terms_with, undo, visit, write_off,
}
import ./setup { crash_and_restart, june_1, june_20, log_in, with_bar, with_stock }

with scenarios

// Sums up each of a reversal's entries, as in "24 amber returned".
fn undone_by(reversal: Reply) -> List<Text> {
  expect reversal.status() == 201
  List.filled_by(reversal.int_at("entries.size"), i => {
    ["count", "container", "reverses.kind"]
      .map(field => reversal.json_at("entries.{i}.{field}").replace("\"", ""))
      .join(" ")
  })
}

test "a visit's mistyped empties are reversed, and later the rest of it" {
  with_bar(terms_with(10), on: june_1, (manager, driver) => {
    expect deliver(driver, "amber", 10) == 10
    second = swap_amber(driver, 240, 10, ordered: 10).text_at("record")
    expect undo(driver, second, "empties").status() == 403
    expect undone_by(undo(manager, second, "empties"))
      == ["240 amber returned", "10 crate-24 returned"]
    expect ["delivered", "returned", "excess"].map(field => figure(driver, "amber", field))
      == [480, 0, 240]
    _ = swap_amber(driver, 24, 1)

    wait(day, jumps: 2)
    expect limit_figures(driver, :amber, ["bought"]) == [20]
    expect undo(manager, second, "empties").status() == 409
    expect undone_by(undo(manager, second)) == ["10 crate-24 delivered", "240 amber delivered"]
    expect amber_and_crates(driver) == (216, 9)
      and limit_figures(driver, :amber, ["bought"]) == [10]
    expect undo(manager, second).status() == 409
  })
}

test "a reversal mirrors each credit, whatever today's ratios are, and changes no old entry" {
  with_stock(amber: 1, green: 2, driver => {
    manager = log_in("mara")
    empties: List<Line> = [
      :exchanged("green", 40, "amber"),
      :collected("amber", 10),
      :broken("amber", 3),
    ]
    record = record_visit(driver, empties)
    before = driver.get("/bars/ze/history")
    expect manager.delete("/interchanges/green/amber").status() == 204
    reversal = undo(manager, record)
    expect undone_by(reversal)
      == ["10 amber returned", "14 amber returned", "19 green returned", "0 amber broken"]
    expect figure(driver, "amber") == 24 and figure(driver, "green") == 48

    after = driver.get("/bars/ze/history")
    expect after.int_at("items.size") == 12
    for i in 0..8 {
      expect after.json_at("items.{i + 4}") == before.json_at("items.{i}")
    }

    for i in 0..4 {
      expect after.json_at("items.{3 - i}") == reversal.json_at("entries.{i}")
      expect after.text_at("items.{i}.record") == reversal.text_at("record")
      expect after.text_at("items.{i}.reverses.record") == record
      expect after.json_at("items.{i}").contains(`"surplus":0,"reason":"Mistyped","reverses"`)
      expect after.text_at("items.{i}.kind") == "reversal"
    }
  })
}

test "a reversal is refused just if the whole of it would leave a holding below zero" {
  with_bar(terms_with(10), on: june_1, (manager, driver) => {
    a = record_visit(driver, [:order("amber", 10)])
    b = swap_amber(driver, 240, 10, ordered: 4).text_at("record")
    _ = swap_amber(driver, 96, 4)
    expect undo(manager, a).status() == 409 and undo(manager, b, "delivery").status() == 409
    reversal = undo(manager, b)
    expect reversal.status() == 201 and amber_and_crates(driver) == (144, 6)
    expect undo(manager, reversal.text_at("record")).status() == 409
  })
}

test "a reversal needs a record of this bar, with that part" {
  with_bar(terms_with(1), on: june_1, (manager, driver) => {
    expect manager.put("/bars/ze-2", terms_with(1)).status() == 201
    sent = record_visit(driver, [:order("amber", 1)])
    nothing = visit(driver, [:order("amber", 1)]).text_at("record")
    lost = write_off(manager, "amber", 5).text_at("record")
    for record in [nothing, "", "0", "\u{0}", "f".repeat(20_000), sent.first_bytes(31)] {
      expect undo(manager, record).status() == 404
    }

    for bar in ["ze-2", "nobody"] { expect undo(manager, lost, bar: bar).status() == 404 }
    for (record, part) in [(sent, "empties"), (lost, "empties"), (lost, "delivery")] {
      expect undo(manager, record, part).text_at("error") == "nothing_to_reverse"
    }

    expect undo(manager, lost, "everything").status() == 400
    expect manager.post("/bars/ze/reversals", json.object().put("record", lost).finish()).status()
      == 400
    expect undone_by(undo(manager, lost)) == ["5 amber written_off"]
    expect figure(driver, "amber", "written_off") == 0
  })
}

test "reversed crates come off the day that they were counted on, though the offset has changed" {
  with_bar(terms_with(10), on: june_20, (manager, driver) => {
    _ = grant(manager, "amber", 30, "2027-06-20", "2027-06-26")
    wait(17h + 30m, jumps: 2)
    record = record_visit(driver, [:order("amber", 40)])
    expect manager.put("/bars/ze", terms_with(10, utc_offset: -2)).status() == 200
    wait(day, jumps: 2)
    expect driver.get("/bars/ze/limits").text_at("today") == "2027-06-22"
    expect limit_figures(driver, :amber, ["bought", "on_increase"]) == [10, 30]
    expect undo(manager, record).status() == 201
    for _ in 0..2 {
      expect limit_figures(driver, :amber, ["bought", "on_increase"]) == [0, 0]
      expect amber_and_crates(driver, "delivered") == (0, 0)
      crash_and_restart()
    }
  })
}

test "an opening with only purchases is reversed with no entries, and another may follow" {
  with_bar(terms_with(0), on: june_1, (manager, driver) => {
    expect manager.put("/bars/ze-2", terms_with(0)).status() == 201
    record = open(manager, `{"bought":` + amber_bought(400, ["05-31"]) + "}").text_at("record")
    expect limit_figures(driver, :amber, ["crates"]) == [200]
    expect undo(driver, record).status() == 403
    for part in ["delivery", "empties"] { expect undo(manager, record, part).status() == 409 }
    expect undo(manager, record, bar: "ze-2").status() == 404

    reversal = undo(manager, record)
    expect reversal.status() == 201 and reversal.json_at("entries") == "[]"
    expect limit_figures(driver, :amber, ["crates"]) == [0]
    expect driver.get("/bars/ze/opening").status() == 404
    expect open(manager, `{"bought":` + amber_bought(40, ["05-31"]) + "}").status() == 201

    // Neither record has an entry, and neither is taken for the new opening.
    crash_and_restart()
    for old_record in [record, reversal.text_at("record")] {
      expect undo(manager, old_record).status() == 409
      expect undo(manager, old_record, bar: "ze-2").status() == 404
    }

    expect limit_figures(driver, :amber, ["crates"]) == [20]
  })
}

test "reversing an opening takes back its holdings and purchases, and leaves a visit's" {
  with_bar(terms_with(10), on: june_1, (manager, driver) => {
    expect deliver(driver, "amber", 2) == 2
    wait(day, jumps: 2)
    bought = amber_bought(5, ["05-05", "06-01", "06-01"])
    record =
      open(manager, `{"held":{"crate-24":3,"amber":70},"bought":` + bought + "}").text_at("record")
    expect undo(manager, record, "delivery").status() == 409

    // By now, its first day is too old for an opening.
    wait(day, jumps: 2)
    expect undone_by(undo(manager, record)) == ["3 crate-24 opening", "70 amber opening"]
    expect amber_and_crates(driver, "delivered") == (48, 2)
    expect limit_figures(driver, :amber, ["bought"]) == [2]
    expect undo(manager, record).status() == 409
  })
}

test "an opening that a return has drawn on is reversed once that return has been" {
  with_bar(terms_with(0), (manager, driver) => {
    opening = open(manager, `{"held":{"amber":1200}}`).text_at("record")
    returned = record_visit(driver, [:collected("amber", 24)])
    corrected = `{"held":{"amber":120}}`
    (reversal, second) = (undo(manager, opening), open(manager, corrected))
    expect reversal.status() == 409 and reversal.text_at("error") == "not_held"
    expect second.status() == 409 and second.text_at("error") == "already_opened"

    expect undo(manager, returned, "empties").status() == 201
    expect undo(manager, opening).status() == 201
    expect open(manager, corrected).status() == 201
    _ = record_visit(driver, [:collected("amber", 24)])
    expect figure(driver, "amber") == 96
  })
}

test "a reversal and a return that race never leave a holding below zero" {
  with_bar(terms_with(10), on: june_1, (manager, driver) => {
    record = record_visit(driver, [:order("amber", 1)])
    replies = simulate(only: [], () => tasks.map_index(2, i => {
      if i == 0 { undo(manager, record) } else { swap_amber(driver, 4, 1) }
    }))

    credit = replies[1].int_at("credits.0.count")
    if replies[0].status() == 201 {
      expect credit == 0 and amber_and_crates(driver) == (0, 0)
    } else {
      expect replies[0].status() == 409 and credit == 4 and amber_and_crates(driver) == (20, 0)
    }
  })
}

// ## Later surplus

test "correcting a typo names the later visit whose empties became surplus" {
  with_bar(terms_with(10), on: june_1, (manager, driver) => {
    expect deliver(driver, "amber", 10) == 10
    a = record_visit(driver, [:collected("amber", 240)])
    b = swap_amber(driver, 216, 12).text_at("record")
    crash_and_restart()
    history = driver.get("/bars/ze/history")
    for i, (container, count, surplus) in [("crate-24", 10, 2), ("amber", 0, 216)] {
      expect history.text_at("items.{i}.record") == b
      expect history.text_at("items.{i}.container") == container
      expect history.int_at("items.{i}.count") == count
      expect history.int_at("items.{i}.surplus") == surplus
    }

    reversal = undo(manager, a, "empties")
    expect reversal.status() == 201 and amber_and_crates(driver) == (240, 0)
    expect reversal.json_at("later_surplus") == surplus_list([(b, "amber", 216)])

    expect undo(manager, b, "empties").json_at("later_surplus") == "[]"
    _ = record_visit(driver, [:collected("amber", 24)])
    _ = swap_amber(driver, 216, 12)
    expect amber_and_crates(driver) == (0, 0)
  })
}

test "only later surplus that stands is named, and only if the holding rises" {
  with_bar(terms_with(10), on: june_1, (manager, driver) => {
    declare(manager, 3, "rival", 2, "amber")
    expect deliver(driver, "amber", 2) == 2
    a = record_visit(driver, [:order("amber", 1), :collected("amber", 50)])
    lost = write_off(manager, "amber", 24)
    b = record_visit(driver, [:broken("amber", 3)])
    c = record_visit(driver, [:exchanged("rival", 9, "amber")])
    d = record_visit(driver, [:collected("amber", 5)])
    expect undo(manager, d).json_at("later_surplus") == "[]"
    expect undo(manager, lost.text_at("record")).json_at("later_surplus")
      == surplus_list([(b, "amber", 3), (c, "amber", 6)])
    expect figure(driver, "amber") == 24
    expect undo(manager, a, "delivery").json_at("later_surplus") == "[]"
  })
}

test "just the oldest 200 are named, whatever their types, and reversed ones take no place" {
  with_bar(terms_with(10), on: june_1, (manager, driver) => {
    expect deliver(driver, "amber", 1) == 1
    typo = swap_amber(driver, 24, 1).text_at("record")
    mistake = record_visit(driver, List.filled(200, Line.collected("amber", 1)))
    expect undo(manager, mistake).status() == 201

    var named = List<(Text, Text, Int)>()
    for count in 1..=3 {
      round: List<Line> = [
        :collected("crate-24", count),
        :collected("green", 9),
        :collected("amber", count),
      ]
      record = record_visit(driver, List.filled(50, round).flat_map(empties => empties))
      for _ in 0..50 {
        named.append([(record, "crate-24", count), (record, "amber", count)])
      }
    }

    expect undo(manager, typo).json_at("later_surplus") == surplus_list(named[..200])
  })
}

// This says what the bar should end up holding, and not which entries are named.
test "a bar holds what it really has, once a typo and the visits that it names are entered again" (
  returned: Dozens,
  too_many: Dozens,
  later: Short<(Dozens, Few, Few)>,
) {
  with_bar(terms_with(10), on: june_1, (manager, driver) => {
    declare(manager, 3, "rival", 2, "amber")
    expect deliver(driver, "amber", 10) == 10
    typo = record_visit(driver, [:collected("amber", returned), :collected("amber", too_many)])
    var left = 240 - returned, visits = Map<Text, List<Line>>()
    for (whole, broken, threes) in later {
      empties: List<Line> = [
        :collected("amber", whole),
        :broken("amber", broken),
        :exchanged("rival", 3 * threes, "amber"),
      ]
      visits[record_visit(driver, empties)] = empties
      left -= whole + broken + 2 * threes
    }

    reversal = undo(manager, typo, "empties")
    visits.retain((record, _) => reversal.json_at("later_surplus").contains(record))
    for record, _ in visits { expect undo(manager, record, "empties").status() == 201 }
    _ = record_visit(driver, [:collected("amber", returned)])
    for _, empties in visits { _ = record_visit(driver, empties) }
    expect figure(driver, "amber") == max(left, 0)
  })
}

// ## An older release's records

test "an older release's records are reversed, and once, however many managers try" {
  with_old_data((managers, delivery, lost) => {
    keyed = managers.map(manager => manager.with_header("idempotency-key", "undo"))
    replies = simulate(only: [], () => tasks.map_index(2, i => undo(keyed[i], lost)))
    expect replies.map(reply => reply.status()).sorted() == [201, 409]
    expect figure(managers[0], "amber", "written_off") == 0

    first = if replies[0].status() == 201 { 0 } else { 1 }
    again = undo(keyed[first], lost)
    expect again.status() == 201 and again.body == replies[first].body
    expect managers[0].get("/bars/ze/history").int_at("items.size") == 4

    expect limit_figures(managers[0], :amber, ["bought", "on_increase"]) == [2, 1]
    expect undone_by(undo(managers[0], delivery)) == ["3 crate-24 delivered", "72 amber delivered"]
    expect amber_and_crates(managers[0]) == (0, 0)
    wait(day, jumps: 2)
    expect limit_figures(managers[0], :amber, ["bought", "on_increase"]) == [0, 0]
  })
}

test "an older release's delivery is taken to be of the day that the present offset gives" {
  with_old_data((managers, delivery, lost) => {
    manager = managers[0]
    expect undo(manager, lost).status() == 201

    // That makes it June 1, which first has no crates, and then none on increase.
    expect manager.put("/bars/ze", terms_with(10, utc_offset: -2)).status() == 200
    for _ in 0..2 {
      expect undo(manager, delivery).text_at("error") == "too_few_crates"
      expect deliver(manager, "amber", 2) == 2
    }

    expect manager.put("/bars/ze", terms_with(10)).status() == 200
    expect undo(manager, delivery).status() == 201
    wait(day, jumps: 2)
    expect amber_and_crates(manager) == (96, 4)
    expect limit_figures(manager, :amber, ["bought", "on_increase"]) == [4, 0]
  })
}
