// These tests break each rule in `State.rules` on purpose. The routes never do, so nothing else
// would notice if a rule were weakened or removed.
import ./postings

fn add_crate(edit state: State, id: Str, name: Name = "Crate") {
  state.containers.put(id, Container { name, kind: :crate, packing: none })
}

// It's 22:00 on March 1 at the bar, and already March 2 in UTC.
const evening = time.parse("2027-03-02T01:00:00Z") else panic("that's a time")

fn march(day: Int) -> Date { Date.of(2027, 3, day) else panic("that's a date") }

fn move_amber(
  edit state: State,
  edit tx: Tx,
  kind: ledger.Kind,
  count: Size,
  exchanged: ledger.Exchanged? = none,
) {
  state.post(edit tx, "ze", "record", Movement { container: "amber", kind, count, exchanged })
}

fn deliver_amber(edit state: State, edit tx: Tx, crates: Size, day: Date = march(1)) {
  load = Load { bottle: "amber", crate: "crate", per_crate: 24, crates }
  bar = state.bars.get("ze") else panic("the sample has it")
  settled =
    deliveries.settle([load], state, state.held_by("ze"), limits.basis_of(state, "ze", bar, tx.now))
  for it in postings.of([], settled, day) {
    state.post(edit tx, "ze", "record", it.movement, it.on_increase, it.day)
  }

  state.count_crates("ze", day, settled)
}

fn add_increase(edit state: State, id: Str, crates: allowance.CratesByBottle = Map()) {
  state.increases.put(("ze", id), Increase {
    name: "Festa",
    first_day: march(1),
    last_day: march(1),
    crates,
  })
}

// The bar "ze" holds 24 amber bottles in one crate, and may hold twice that.
fn sample_state() -> State {
  var state = State {}
  add_crate(edit state, "crate")
  packing = Packing { crate: "crate", bottles: 24 }
  state.containers.put("amber", Container { name: "Amber", kind: :bottle, packing })
  state.containers.put("rival", Container { name: "Rival", kind: :other_brand, packing: none })
  terms = Terms { cover_days: 14, minimum_crates: Map.of_pairs([("amber", 2)]) }
  state.bars.put("ze", Bar { name: "Bar do Zé", utc_offset: -3, terms })
  state.interchanges.put(("rival", "amber"), Ratio { bottles: 3, count_as: 2 })
  var tx = saved_state.fake_tx("ann", evening - 1h)
  deliver_amber(edit state, edit tx, 1)
  state
}

// Returns the rule that this edit of the sample breaks, or "" if it breaks none.
fn broken_by(role: Role, make_edit: fn(edit State, edit Tx)) -> Text {
  broken_in(sample_state(), role, make_edit)
}

fn broken_in(before: State, role: Role, make_edit: fn(edit State, edit Tx)) -> Text {
  var after = copy before, tx = saved_state.fake_tx("ann", evening, role.rank)
  make_edit(edit after, edit tx)
  saved_state.run_rules(before, after, edit tx)
  if tx.broken_rule is some(rule) { "{rule.text()}" } else { "" }
}

test "a container type never changes" {
  rule = "a container type never changes"
  expect broken_by(:manager, (state, _) => add_crate(edit state, "crate", "Renamed")) == rule
  expect broken_by(:manager, (state, _) => state.containers.remove("crate")) == rule
}

test "just our bottles are packed, and in crates" {
  rule = "just our bottles are packed, and in crates"
  cases: List<(Kind, Text?, Text)> = [
    (:bottle, "crate", ""),
    (:bottle, none, rule),
    (:bottle, "amber", rule),
    (:bottle, "new", rule),
    (:bottle, "unknown", rule),
    (:crate, "crate", rule),
    (:other_brand, "crate", rule),
  ]
  for (kind, packed_in, broken) in cases {
    packing = packed_in.map(crate => Packing { crate, bottles: 6 })
    added = Container { name: "New", kind, packing }
    expect broken_by(:manager, (state, _) => state.containers.put("new", added)) == broken
  }
}

test "an interchange is between two bottles" {
  rule = "an interchange is between two bottles"
  for (bottle, offsets, broken) in [
    ("rival", "amber", ""),
    ("amber", "amber", rule),
    ("amber", "rival", rule),
    ("amber", "crate", rule),
    ("crate", "amber", rule),
    ("unknown", "amber", rule),
  ] {
    ratio = Ratio { bottles: 1, count_as: 1 }
    expect broken_by(:manager, (state, _) => state.interchanges.put((bottle, offsets), ratio))
      == broken
  }
}

test "only a manager sets the terms" {
  rule = "only a manager sets the terms"
  expect broken_by(:manager, (state, _) => add_crate(edit state, "new")) == ""
  expect broken_by(:driver, (state, _) => add_crate(edit state, "new")) == rule
  expect broken_by(:driver, (state, _) => add_increase(edit state, "1")) == rule
  expect broken_by(:driver, (state, _) => state.interchanges.remove(("rival", "amber"))) == rule
  expect broken_by(
    :driver,
    (state, _) => _ = state.bars.update("ze", bar => bar.terms.cover_days = 28),
  ) == rule
}

fn set_stop(edit state: State, stopped: Name?) {
  _ = state.bars.update("ze", bar => bar.stopped = stopped)
}

// The sample, once its bar is stopped.
fn stopped_state() -> State {
  var state = sample_state()
  set_stop(edit state, "Unpaid")
  state
}

test "only a manager stops a bar, changes the reason or lifts a stop" {
  (role, broken) = each((Role.manager, ""), (Role.driver, "only a manager sets the terms"))
  expect broken_by(role, (state, _) => set_stop(edit state, "Unpaid")) == broken
  expect broken_in(stopped_state(), role, (state, _) => set_stop(edit state, "Sold")) == broken
  expect broken_in(stopped_state(), role, (state, _) => set_stop(edit state, none)) == broken
}

test "there are at most 200 container types" {
  room = 200 - sample_state().containers.size()
  expect broken_by(:manager, (state, _) => for i in 0..room { add_crate(edit state, "{i}") }) == ""
  expect broken_by(:manager, (state, _) => for i in 0..=room { add_crate(edit state, "{i}") })
    == "There are too many container types."
}

test "what a bar holds is the sum of its history" {
  rule = "what a bar holds is the sum of its history"
  expect broken_by(:driver, (state, tx) => move_amber(edit state, edit tx, :returned, 1)) == ""
  expect broken_by(:manager, (state, _) => state.balances.remove(("ze", "amber"))) == rule
}

test "each figure is the sum of its own entries" {
  // Once 4 bottles are broken, each of these leaves the right number held.
  for (delivered, returned, written_off, opened, broken) in [
    (24, 0, 4, 0, ""),
    (24, 4, 0, 0, "each figure is the sum of its own entries"),
    (25, 1, 4, 0, "each figure is the sum of its own entries"),
    (20, 0, 0, 0, "each figure is the sum of its own entries"),
    (24, 0, 4, 1, "each figure is the sum of its own entries"),
  ] {
    expect broken_by(:driver, (state, tx) => {
      move_amber(edit state, edit tx, :broken, 4)
      state.balances.put(("ze", "amber"), Balance { delivered, returned, written_off, opened })
    }) == broken
  }
}

test "an entry is in its own bar's history" {
  movement = Movement { container: "amber", kind: :returned, count: 0 }
  entry = Entry { bar: "ze", record: "record", at: evening, by: "ann", movement }
  expect broken_by(:driver, (state, _) => state.history.insert(("other", "1"), entry))
    == "an entry is in its own bar's history"
}

test "history never changes" {
  expect broken_by(
    :manager,
    (state, _) => for key in state.history.all().keys() {
      _ = state.history.update(key, entry => entry.by = "bo")
    },
  ) == "history never changes"
}

test "an entry says who made it, and when" {
  rule = "an entry says who made it, and when"
  movement = Movement { container: "amber", kind: :returned, count: 0 }
  for (at, by, broken) in [
    (evening, "ann", ""),
    (evening, "bo", rule),
    (evening - 1s, "ann", rule),
  ] {
    entry = Entry { bar: "ze", record: "record", at, by, movement }
    expect broken_by(:driver, (state, _) => state.history.insert(("ze", "1"), entry)) == broken
  }
}

test "a day's purchases are its deliveries, less those on increase" {
  rule = "a day's purchases are its deliveries, less those on increase"
  expect broken_by(:driver, (state, tx) => deliver_amber(edit state, edit tx, 1, march(1))) == ""
  expect broken_by(:driver, (state, tx) => deliver_amber(edit state, edit tx, 1, march(2))) == rule
  expect broken_by(:driver, (state, tx) => move_amber(edit state, edit tx, :delivered, 24)) == rule

  key = ("ze", march(1), "amber")
  expect broken_by(:manager, (state, _) => state.purchases.put(key, 2)) == rule
  expect broken_by(:manager, (state, _) => state.purchases.remove(key)) == rule
  expect broken_by(:manager, (state, _) => state.purchases.put(("ana", march(1), "amber"), 1))
    == rule
}

test "a day's crates on increase are those in its history" {
  rule = "a day's crates on increase are those in its history"
  key = ("ze", march(1), "amber")
  expect broken_by(:manager, (state, _) => state.on_increase.put(key, 1)) == rule

  // Of two more crates, one is on increase, and it can't be dropped or be a purchase too.
  for (purchases, on_increase, broken) in [
    (2, 1, ""),
    (2, 0, rule),
    (3, 1, "a day's purchases are its deliveries, less those on increase"),
  ] {
    expect broken_by(:manager, (state, tx) => {
      add_increase(edit state, "1", Map.of_pairs([("amber", 1)]))
      deliver_amber(edit state, edit tx, 2)
      state.purchases.put(key, purchases)
      state.on_increase.put(key, on_increase)
    }) == broken
  }
}

test "a delivery says which day its crates count on" {
  rule = "a delivery says which day its crates count on"
  cases: List<(Date?, Text)> = [(march(1), ""), (march(2), rule), (none, rule)]
  for (day, broken) in cases {
    expect broken_by(:driver, (state, tx) => {
      bottles = Movement { container: "amber", kind: :delivered, count: 24 }
      state.post(edit tx, "ze", "record", bottles, day: day)
      state.purchases.put(("ze", march(1), "amber"), 2)
    }) == broken
  }
}

test "no delivery takes a bar past its limit" {
  rule = "no delivery takes a bar past its limit"
  expect broken_by(:driver, (state, tx) => deliver_amber(edit state, edit tx, 1)) == ""
  expect broken_by(:driver, (state, tx) => deliver_amber(edit state, edit tx, 2)) == rule

  // A bar that doesn't exist may hold nothing.
  crate = Movement { container: "crate", kind: :delivered, count: 1 }
  expect broken_by(:driver, (state, tx) => state.post(edit tx, "nobody", "record", crate)) == rule

  // One bottle too many, and then one crate.
  for (container, count) in [("amber", 25), ("crate", 2)] {
    expect broken_by(:driver, (state, tx) => {
      state.post(edit tx, "ze", "record", Movement { container, kind: :delivered, count })
      if container == "amber" { state.purchases.put(("ze", march(1), "amber"), 2) }
    }) == rule
  }
}

test "nothing is delivered to a stopped bar" {
  rule = "nothing is delivered to a stopped bar"
  before = stopped_state()
  expect broken_in(before, :driver, (state, tx) => deliver_amber(edit state, edit tx, 1)) == rule
  expect broken_in(before, :driver, (state, tx) => move_amber(edit state, edit tx, :returned, 1))
    == ""
  expect broken_in(before, :manager, (state, tx) => open(edit state, edit tx)) == ""

  // This leaves the bar within its limit of no crates.
  expect broken_in(before, :driver, (state, tx) => {
    state.post(edit tx, "ze", "record", Movement { container: "crate", kind: :delivered, count: 1 })
    state.post(edit tx, "ze", "record", Movement { container: "crate", kind: :returned, count: 2 })
  }) == rule
}

test "a limit that has fallen refuses deliveries, and nothing else" {
  for kind in ledger.Kind.all {
    broken = broken_by(:manager, (state, tx) => {
      _ = state.bars.update("ze", bar => bar.terms.minimum_crates = Map())
      if kind is :reversal {
        reverse_latest(edit state, edit tx, :delivered, "crate")
      } else {
        state.post(edit tx, "ze", "record", Movement { container: "crate", kind, count: 1 })
      }

      move_amber(edit state, edit tx, :returned, 1)
    })

    expect broken == if kind is :delivered { "no delivery takes a bar past its limit" } else { "" }
  }
}

test "a bottle offsets only what's declared" {
  rule = "a bottle offsets only what's declared"
  for (bottle, credited, broken) in [("rival", 4, ""), ("rival", 5, rule), ("green", 1, rule)] {
    given = ledger.Exchanged { bottle, count: 7 }
    expect broken_by(
      :driver,
      (state, tx) => move_amber(edit state, edit tx, :returned, credited, given),
    ) == broken
  }
}

test "there are at most 2,000 interchanges" {
  for (added, broken) in [(1_999, ""), (2_000, "There are too many interchanges.")] {
    expect broken_by(:manager, (state, _) => {
      packing = Packing { crate: "crate", bottles: 6 }
      for i in 0..90 {
        state.containers.put("{i}", Container { name: "B", kind: :bottle, packing })
      }

      for i in 0..added {
        state.interchanges.put(("{i / 45}", "{45 + i % 45}"), Ratio { bottles: 1, count_as: 1 })
      }
    }) == broken
  }
}

test "only a manager writes off what wasn't collected" {
  rule = "only a manager writes off what wasn't collected"
  expect broken_by(:manager, (state, tx) => move_amber(edit state, edit tx, :written_off, 1)) == ""
  expect broken_by(:driver, (state, tx) => move_amber(edit state, edit tx, :broken, 1)) == ""
  expect broken_by(:driver, (state, tx) => move_amber(edit state, edit tx, :written_off, 1)) == rule
}

test "a bar has at most 200 increases" {
  expect broken_by(:manager, (state, _) => for i in 0..200 { add_increase(edit state, "{i}") })
    == ""
  expect broken_by(:manager, (state, _) => for i in 0..201 { add_increase(edit state, "{i}") })
    == "The bar has too many increases. Delete some that ended over 28 days ago."
}

const february_20 = Date.of(2027, 2, 20) else panic("that's a date")

// An opening with far more amber than "ze" may hold.
fn opening_by(edit tx: Tx, bought: List<ledger.Bought> = []) -> Opening {
  held: ledger.Held = Map.of_pairs([("amber", 500)])
  Opening { record: tx.new_id(), at: tx.now, by: tx.user_id, held, bought }
}

fn open(edit state: State, edit tx: Tx) {
  opening = opening_by(edit tx, [ledger.Bought { day: february_20, bottle: "amber", crates: 3 }])
  state.open(edit tx, "ze", opening)
}

test "only a manager opens an account" {
  rule = "only a manager opens an account or reverses anything"
  expect broken_by(:manager, (state, tx) => open(edit state, edit tx)) == ""
  expect broken_by(:driver, (state, tx) => open(edit state, edit tx)) == rule
  expect broken_by(:driver, (state, tx) => move_amber(edit state, edit tx, :opening, 1)) == rule
  expect broken_by(:driver, (state, tx) => state.openings.put("ze", opening_by(edit tx))) == rule
}

test "an opening adds just its own lines to the purchases" {
  rule = "a day's purchases are its deliveries, less those on increase"
  for (day, crates, broken) in [
    (february_20, 3, ""),
    (february_20, 2, rule),
    (february_20, 0, rule),
    (march(1), 4, rule),
  ] {
    expect broken_by(:manager, (state, tx) => {
      open(edit state, edit tx)
      state.purchases.put(("ze", day, "amber"), crates)
    }) == broken
  }
}

test "an opening doesn't excuse a delivery that's past the limit" {
  expect broken_by(:manager, (state, tx) => {
    deliver_amber(edit state, edit tx, 2)
    open(edit state, edit tx)
  }) == "no delivery takes a bar past its limit"
}

// The sample, once its bar has an opening.
fn opened_state() -> State {
  var state = sample_state(), tx = saved_state.fake_tx("ann", evening - 30m)
  open(edit state, edit tx)
  state
}

fn reverse_opening(edit state: State, tx: Tx) {
  state.reverse_opening(tx, "ze", "undo", "Typo") catch _ { panic("its days have the crates") }
}

test "only a manager reverses an opening, and its purchases go with it" {
  before = opened_state()
  expect broken_in(before, :manager, (state, tx) => reverse_opening(edit state, tx)) == ""
  expect broken_in(before, :driver, (state, tx) => reverse_opening(edit state, tx))
    == "only a manager opens an account or reverses anything"
  expect broken_in(before, :manager, (state, tx) => {
    reverse_opening(edit state, tx)
    state.purchases.put(("ze", february_20, "amber"), 1)
  }) == "a day's purchases are its deliveries, less those on increase"
}

test "a reversed opening is kept" {
  var before = opened_state()
  reverse_opening(edit before, saved_state.fake_tx("ann", evening - 10m))
  expect broken_in(
    before,
    :manager,
    (state, _) => for key in state.reversed_openings.all().keys() {
      state.reversed_openings.remove(key)
    },
  ) == "history never changes"
}

test "a bar's opening stands until it's reversed" {
  rule = "a bar's opening stands until it's reversed"
  expect broken_in(opened_state(), :manager, (state, _) => state.openings.remove("ze")) == rule
  expect broken_in(
    opened_state(),
    :manager,
    (state, tx) => state.openings.put("ze", opening_by(edit tx)),
  ) == rule
}

// Returns the id of the latest entry of this kind and type.
fn latest(state: State, kind: ledger.Kind, container: Str = "amber") -> Text {
  rows = state.history.all().to_list()
  ((_, id), _) = rows.last_where(
    ((_, entry)) => entry.movement.kind == kind and entry.movement.container == container
  ) else panic("the sample has one")
  id
}

fn reverse_latest(edit state: State, edit tx: Tx, kind: ledger.Kind, container: Str = "amber") {
  id = latest(state, kind, container)
  entry = state.history.get(("ze", id)) else panic("it was just found")
  _ = state.reverse(edit tx, "ze", "undo", id, entry, "Typo") catch _ {
    panic("its day has the crates")
  }
}

// The sample, once 5 amber have come back twice.
fn returned_state() -> State {
  var state = sample_state(), tx = saved_state.fake_tx("ann", evening - 30m)
  for _ in 0..2 { move_amber(edit state, edit tx, :returned, 5) }
  state
}

// Posts a reversal of amber, whatever the entry with this id says.
fn forge(
  edit state: State,
  edit tx: Tx,
  id: Str?,
  count: Size = 5,
  kind: ledger.Kind = :returned,
  record: Str = "record",
) {
  movement = Movement {
    container: "amber",
    kind: :reversal,
    count,
    reverses: Reversed { record, kind },
  }

  state.post(edit tx, "ze", "undo", movement, undoes: id)
  if id is some(undone) { state.reversed.put(("ze", undone), "undo") }
}

test "only a manager reverses anything" {
  for (role, broken) in [
    (Role.manager, ""),
    (:driver, "only a manager opens an account or reverses anything"),
  ] {
    expect broken_in(
      returned_state(),
      role,
      (state, tx) => reverse_latest(edit state, edit tx, :returned),
    ) == broken
  }
}

test "a reversal takes back just what its entry added" {
  rule = "a reversal takes back just what its entry added"
  before = returned_state()
  (amber, crate) = (latest(before, :returned), latest(before, :delivered, "crate"))
  cases: List<(Text?, Size, ledger.Kind, Text, Text)> = [
    (amber, 5, :returned, "record", ""),
    (amber, 4, :returned, "record", rule),
    (amber, 5, :delivered, "record", rule),
    (amber, 5, :returned, "other", rule),
    (crate, 1, :delivered, "record", rule),
    ("unknown", 5, :returned, "record", rule),
    (none, 5, :returned, "record", rule),
  ]
  for (id, count, kind, record, broken) in cases {
    expect broken_in(
      before,
      :manager,
      (state, tx) => forge(edit state, edit tx, id, count, kind, record),
    ) == broken
  }
}

test "nothing is reversed twice" {
  rule = "nothing is reversed twice"
  var before = returned_state(), earlier = saved_state.fake_tx("ann", evening - 10m)
  id = latest(before, :returned)
  expect broken_in(
    before,
    :manager,
    (state, tx) => for _ in 0..2 { forge(edit state, edit tx, id) },
  ) == rule

  reverse_latest(edit before, edit earlier, :returned)
  expect broken_in(before, :manager, (state, tx) => forge(edit state, edit tx, id)) == rule
  expect broken_in(before, :manager, (state, _) => state.reversed.remove(("ze", id))) == rule
}

test "a reversed delivery's crates come off its own day" {
  rule = "a day's purchases are its deliveries, less those on increase"
  expect broken_by(:manager, (state, tx) => reverse_latest(edit state, edit tx, :delivered)) == ""
  expect broken_by(:manager, (state, tx) => {
    id = latest(state, :delivered)
    forge(edit state, edit tx, id, 24, :delivered)
  }) == rule
}
