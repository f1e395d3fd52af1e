// Requests that are sent again under an idempotency key.
import json
import server/scenarios { Reply, TestClient, day, wait }
import ./api { amber_and_crates, carnival, deliver, terms_with, visit, visit_body }
import ./setup { crash_and_restart, new_person, with_bar }

with scenarios

// A request that was sent under a key, and its first reply.
data Sent { client: TestClient, method: Text, path: Text, body: Text, reply: Reply }

fn send_keyed(
  edit sent: List<Sent>,
  by: TestClient,
  method: Str,
  path: Str,
  body: Str = "",
) -> Reply {
  client = by.with_header("idempotency-key", "key-{sent.size}")
  reply = client.call(method, path, body)
  expect reply.status() is 200 | 201 | 204
  sent.push(Sent { client, method, path, body, reply })
  reply
}

type HoursInWeek = Int where 0 <= it <= 167

test "a phone that's off for days doesn't record its delivery twice" {
  with_bar((_, driver) => {
    keyed = driver.with_header("idempotency-key", "visit")
    first = visit(keyed, [:order("amber", 4)])
    expect first.int_at("order.0.unload") == 4

    wait(25h, jumps: 2)
    expect visit(keyed, [:order("amber", 4)]).body == first.body
    wait(day * 5 + 22h, jumps: 2)
    crash_and_restart()
    again = visit(keyed, [:order("amber", 4)])
    expect again.status() == 201 and again.body == first.body
    expect amber_and_crates(driver) == (96, 4)
  })
}

test "any write's retry gets its first reply for 7 days, and does nothing" (
  hours: HoursInWeek,
  restarts: Bool,
) {
  set_time_limit(120s)
  with_bar((manager, driver) => {
    var sent = List<Sent>()
    for (method, path, body) in [
      ("POST", "/containers", `{"id":"keg","name":"Keg","kind":"other_brand"}`),
      ("PUT", "/interchanges/rival/amber", `{"bottles":3,"count_as":2}`),
      ("DELETE", "/interchanges/rival/amber", ""),
      ("PUT", "/bars/ana", `{"name":"Ana"}`),
      ("PUT", "/bars/ze/stop", `{"reason":"Unpaid"}`),
      ("DELETE", "/bars/ze/stop", ""),
      ("POST", "/bars/ze/opening", `{"held":{"amber":30}}`),
      ("POST", "/bars/ze/write-offs", `{"container":"amber","count":1,"reason":"Lost"}`),
    ] {
      _ = send_keyed(edit sent, manager, method, path, body)
    }

    for (path, body) in [
      ("/bars/ze/increases", carnival),
      ("/staff", new_person("dora", :driver)),
    ] {
      id = send_keyed(edit sent, manager, "POST", path, body).text_at("id")
      _ = send_keyed(edit sent, manager, "DELETE", "{path}/{id}")
    }

    order = visit_body([:order("amber", 4)])
    done = send_keyed(edit sent, driver, "POST", "/bars/ze/visits", order)
    mistake = json.object().put("record", done.text_at("record")).put("reason", "Mistyped").finish()
    _ = send_keyed(edit sent, manager, "POST", "/bars/ze/reversals", mistake)
    history = driver.get("/bars/ze/history").body

    // The second retry comes a minute before the week is over.
    for pause in [1h * hours, 1h * (167 - hours) + 59m] {
      wait(pause, jumps: 2)
      if restarts { crash_and_restart() }

      for first in sent {
        again = first.client.call(first.method, first.path, first.body)
        if first.path == "/staff" {
          // The store keeps no reply to a request that has a password.
          expect again.status() == 409 and again.text_at("error") == "already_done"
        } else {
          expect again.status() == first.reply.status() and again.body == first.reply.body
        }
      }

      expect driver.get("/bars/ze/history").body == history
    }
  })
}

test "a key belongs to the person who sent it" {
  with_bar((manager, driver) => {
    for person in [driver, manager, driver, manager] {
      expect deliver(person.with_header("idempotency-key", "visit"), "amber", 4) == 4
    }

    expect amber_and_crates(driver) == (192, 8)
  })
}

test "a key can't be used again for another request" {
  with_bar(terms_with(10), (_, driver) => {
    keyed = driver.with_header("idempotency-key", "visit")
    first = visit(keyed, [:order("amber", 4)])
    other = visit(keyed, [:order("amber", 5)])
    expect other.status() == 409 and other.text_at("error") == "key_reused"

    again = visit(keyed, [:order("amber", 4)])
    expect again.status() == 201 and again.body == first.body
    expect amber_and_crates(driver) == (96, 4)
  })
}
