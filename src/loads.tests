fn amber(crates: Size) -> Load {
  Load { bottle: "amber", crate: "crate", per_crate: 24, crates }
}

fn green(crates: Size) -> Load {
  Load { bottle: "green", crate: "crate", per_crate: 24, crates }
}

fn tally(counts: [(Text, Size)]) -> Tally { Tally { counts: Map.of_pairs(counts) } }

fn trimmed(order: [Load], held: Tally, limits: Tally) -> List<Size> {
  var after = copy held
  trim(order, edit after, limits).map(load => load.crates)
}

test "an order is cut to the whole crates that fit" {
  limits = tally_of([amber(10)])
  expect trimmed([amber(10)], Tally {}, limits) == [10]
  expect trimmed([amber(11)], Tally {}, limits) == [10]
  expect trimmed([amber(10)], tally([("amber", 1)]), limits) == [9]
  expect trimmed([amber(10)], tally([("crate", 7)]), limits) == [3]
  expect trimmed([], Tally {}, limits) == []
}

test "an excess of one bottle doesn't hold back another" {
  limits = tally_of([amber(2), green(2)])
  expect trimmed([amber(1), green(1)], tally([("amber", 500)]), limits) == [0, 1]
}

test "earlier lines get the room that lines share" {
  limits = tally_of([amber(4), green(4)])
  expect trimmed([green(4), amber(4)], tally([("crate", 3)]), limits) == [4, 1]
  expect trimmed([amber(3), amber(3)], Tally {}, limits) == [3, 1]
}
