fn amber(crates: Size) -> Load {
  Load { bottle: "amber", crate: "crate", per_crate: 24, crates }
}

fn green(crates: Size) -> Load {
  Load { bottle: "green", crate: "crate", per_crate: 24, crates }
}

fn tally(counts: [(Text, Size)]) -> Tally { Tally { counts: Map.of_pairs(counts) } }

test "the empties cover the rest of the order, and any excess" {
  planned = plan([amber(2)], tally([("amber", 250), ("crate", 9)]), loads.tally_of([amber(10)]))
  expect planned.unload == [amber(0)] and planned.after_empties == [amber(2)]
  expect planned.empties == tally([("amber", 58), ("crate", 1)])
}

test "no empties make room for more than the limit" {
  planned = plan([amber(15)], loads.tally_of([amber(4)]), loads.tally_of([amber(10)]))
  expect planned.unload == [amber(6)] and planned.after_empties == [amber(4)]
  expect planned.empties == loads.tally_of([amber(4)])
}

test "an order that fits needs no empties, whatever else is over its limit" {
  planned = plan([green(1)], tally([("amber", 999)]), loads.tally_of([amber(1), green(1)]))
  expect planned.unload == [green(1)] and planned.empties == Tally {}
}
