fn date(text: Str) -> Date { Date.parse(text) else panic("that's a date") }

fn basis(bought: [(Str, Size)], cover_days: CoverDays = 14) -> Basis {
  var purchases = Purchases {}
  for (day, crates) in bought { purchases.add("amber", date(day), crates) }
  Basis {
    today: date("2027-03-01"),
    terms: Terms { cover_days, minimum_crates: Map.of_pairs([("amber", 2)]) },
    purchases,
    increases: [],
    is_stopped: false,
  }
}

test "a limit covers some days of purchases, rounded up to a crate" {
  expect basis([("2027-02-20", 10), ("2027-02-10", 11)]).allowance("amber").crates == 11
  expect basis([("2027-02-20", 21)], cover_days: 7).allowance("amber").crates == 6
  expect basis([("2027-02-20", 21)]).allowance("green").crates == 0
}

test "the minimum applies until purchases earn more" {
  expect basis([]).allowance("amber").crates == 2
  expect basis([("2027-02-20", 5)]).allowance("amber").crates == 3
  expect basis([("2027-02-20", 500)], cover_days: 0).allowance("amber").crates == 2
}

test "only the 28 days before today count" {
  for day in ["2027-02-01", "2027-02-28"] {
    expect basis([(day, 20)]).allowance("amber").bought == 20
  }

  for day in ["0000-01-01", "2027-01-31", "2027-03-01", "2027-03-02", "9999-12-31"] {
    expect basis([(day, 20)]).allowance("amber").bought == 0
  }
}

fn festival(first_day: Str, last_day: Str, crates: Count) -> Increase {
  Increase {
    name: "Carnaval",
    first_day: date(first_day),
    last_day: date(last_day),
    crates: Map.of_pairs([("amber", crates)]),
  }
}

test "the increases that include today add up" {
  increases = [
    festival("2027-03-02", "9999-12-31", 1_000),
    festival("2027-03-01", "2027-03-01", 10),
    festival("0000-01-01", "2027-02-28", 10_000),
    festival("0000-01-01", "9999-12-31", 100),
  ]
  festive = Basis { ..basis([]), increases }
  expect festive.allowance("amber").crates == 112 and festive.allowance("green").crates == 0
}
