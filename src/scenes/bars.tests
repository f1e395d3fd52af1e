// Bars and their terms.
import server/scenarios { wait }
import ./setup { with_bar }

with scenarios

test "only a manager sets a bar's terms, and only for bottles that we deliver" {
  with_bar((manager, driver) => {
    expect driver.get("/bars/ze/limits").json_at("bottles.0")
      == `{"bottle":"amber","bought":0,"earned":0,"minimum":10,"kept":0,"extra":0,"crates":10,"on_increase":0}`

    body = `{"name":"Zé","minimum_crates":{"amber":3}}`
    expect driver.put("/bars/ze", body).status() == 403
    expect manager.put("/bars/ze", body.replace("amber", "rival")).status() == 422
    expect manager.put("/bars/ze", body.replace("3", "-3")).status() == 400
    expect manager.put("/bars/ze", `{"name":"Zé","cover_days":29}`).status() == 400
    expect manager.put("/bars/ze", body).status() == 200
    expect driver.get("/bars/ze").json_at("minimum_crates") == `{"amber":3}`
    expect driver.get("/bars/ze/limits").int_at("bottles.0.crates") == 3
    expect driver.get("/bars/nobody/limits").status() == 404
  })
}

test "setting a bar's terms resets any that are left out" {
  terms = `{"name":"Zé","minimum_crates":{"amber":10},"cover_days":28,"utc_offset":-5}`
  with_bar(terms, (manager, driver) => {
    reset = manager.put("/bars/ze", `{"name":"Zé"}`)
    expect reset.status() == 200 and reset.json_at("minimum_crates") == `{}`
    expect reset.int_at("cover_days") == 14 and reset.int_at("utc_offset") == -3
    expect driver.get("/bars/ze").body == reset.body
  })
}

test "each bar's day begins at its own midnight" {
  with_bar((manager, driver) => {
    expect manager.put("/bars/acre", `{"name":"Acre","utc_offset":-5}`).status() == 201
    wait(19h)
    expect driver.get("/bars/ze/limits").text_at("today") == "2027-03-02"
    expect driver.get("/bars/acre/limits").text_at("today") == "2027-03-01"
  })
}

test "bars are listed in pages" {
  with_bar((manager, driver) => {
    expect manager.put("/bars/ana", `{"name":"Ana"}`).status() == 201
    first = driver.get("/bars?limit=1")
    second = driver.get("/bars?limit=1&from={first.text_at("next")}")
    expect first.text_at("items.0.id") == "ana" and second.text_at("items.0.id") == "ze"
    expect second.json_at("next") == "null"
  })
}
