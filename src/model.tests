// A slow, plain model of a bar and of the ratios, written from SPEC.md and NOTES.md. It shares no
// code with the server, and src/scenes/depot.tests compares the two.
import json { Json }
import ./drawn { Dozens, Few, Parts }

pub table Bottle | crate: Str | per_crate: Int {
  amber          | "crate-24" | 24
  green          | "crate-24" | 24
  litre          | "crate-12" | 12
}

// Any bottle that a bar may hand over, in the order of their names.
pub type Glass = amber | green | litre | rival

// Some empties that a driver collects. `crates` are of the type that carries that bottle.
pub type Pickup =
  | bottles(Bottle, Dozens)
  | crates(Bottle, Few)
  | broken(Bottle, Few)
  | exchanged(Glass, Parts, Bottle)

pub type Flow = delivered | returned | written_off

pub type Part = empties | delivery

// Records are numbered from 1. Only a visit's changes and sales have a `part`.
data Change { container: Text, flow: Flow, count: Int, surplus: Int, record: Int, part: Part? }
data Sale { day: Int, bottle: Bottle, is_on_increase: Bool, record: Int, part: Part? }
pub data Festival { id: Text, first_day: Int, last_day: Int, bottle: Bottle, crates: Int }

// An item of a visit's `credits`.
pub data Credit is Json { container: Text, kind: Text, count: Int, surplus: Int, exchanged: Given? }
pub data Given is Json { bottle: Text, count: Int }

pub type Model {
  pub utc_hour: Int = 9,  // since day 0 began in UTC
  pub utc_offset: Int = -3,
  pub cover_days: Int = 14,
  pub minimums: List<Int> = [10, 2, 0],  // in the order of Bottle's cases
  pub stopped: Text? = none,
  pub readonly credits: List<Credit> = [],
  pub festivals: List<Festival> = [],
  changes: List<Change> = [],
  sales: List<Sale> = [],             // one for each crate
  pub readonly ids: List<Text> = [],  // the server's, for each record
  saved: Set<Int> = Set(),            // the records that saved anything
  pub readonly opening: Int? = none,
}

pub fn Model.new() -> Model { Model {} }

// The changes that follow belong to this record.
pub fn Model.begin_record(edit self, id: Str) { @ids.push(id) }

fn Model.add_change(
  edit self,
  container: Str,
  flow: Flow,
  count: Int,
  part: Part?,
  surplus: Int = 0,
) {
  @changes.push(Change { container, flow, count, surplus, record: @ids.size, part })
  @saved.add(@ids.size)
}

pub fn Model.today(self) -> Int { (@utc_hour + @utc_offset) / 24 }

pub fn Model.total(self, container: Str, flow: Flow) -> Int {
  @changes
    .filter(change => change.container == container and change.flow == flow)
    .sum(change => change.count)
}

pub fn Model.held(self, container: Str) -> Int {
  @total(container, :delivered) - @total(container, :returned) - @total(container, :written_off)
}

fn Model.sales_before(self, day: Int, bottle: Bottle) -> List<Sale> {
  @sales.filter(sale => sale.bottle == bottle and day - 28 <= sale.day < day)
}

pub fn Model.bought(self, day: Int, bottle: Bottle) -> Int {
  @sales_before(day, bottle).count(sale => not sale.is_on_increase)
}

pub fn Model.on_increase(self, bottle: Bottle) -> Int {
  @sales_before(@today(), bottle).count(sale => sale.is_on_increase)
}

fn Model.earned(self, day: Int, bottle: Bottle) -> Int {
  bought = @bought(day, bottle)
  var crates = 0
  while crates * 28 < bought * @cover_days { crates += 1 }
  crates
}

pub fn Model.kept(self, bottle: Bottle) -> Int {
  var crates = 0
  for festival in @festivals {
    if festival.bottle == bottle and festival.first_day <= @today() <= festival.last_day + 28 {
      crates = max(crates, @earned(festival.first_day, bottle))
    }
  }

  crates
}

fn Model.ordinary_crates(self, bottle: Bottle) -> Int {
  max(max(@earned(@today(), bottle), @minimums[Int(bottle)]), @kept(bottle))
}

fn Model.crates_allowed(self, bottle: Bottle) -> Int {
  var crates = @ordinary_crates(bottle)
  for festival in @festivals {
    if festival.bottle == bottle and festival.first_day <= @today() <= festival.last_day {
      crates += festival.crates
    }
  }

  crates
}

pub fn Model.limit(self, container: Str) -> Int {
  if @stopped is not none { return 0 }
  var limit = 0
  for bottle in Bottle.all {
    if bottle.name == container { limit += @crates_allowed(bottle) * bottle.per_crate }
    if bottle.crate == container { limit += @crates_allowed(bottle) }
  }

  limit
}

pub fn Model.take_off(
  edit self,
  container: Str,
  worth: Int,
  flow: Flow = :returned,
  exchanged: Given? = none,
) {
  count = min(worth, @held(container))
  @add_change(container, flow, count, :empties, worth - count)
  kind = if flow is :returned { "returned" } else { "broken" }
  @credits.push(Credit { container, kind, count, surplus: worth - count, exchanged })
}

// Returns the bar once it has handed these over, or none if an exchange isn't declared.
pub fn Model.after_pickups(self, ratios: Ratios, pickups: [Pickup]) -> Model? {
  var bar = copy self, piles = Map<(Glass, Bottle), Int>()
  for pickup in pickups {
    if pickup is :exchanged(glass, parts, offsets) and glass.name != offsets.name {
      piles.get_or_insert((glass, offsets), 0) += parts.sum()
    }
  }

  for pickup in pickups {
    match pickup {
      :bottles(bottle, count) => bar.take_off(bottle.name, count)
      :crates(bottle, count) => bar.take_off(bottle.crate, count)
      :exchanged(glass, parts, offsets) if glass.name == offsets.name => {
        for count in parts { bar.take_off(glass.name, count) }
      }
      :exchanged(:rival, _, offsets) => {
        count = piles.get((:rival, offsets)) else continue
        piles.retain((pair, _) => pair != (Glass.rival, offsets))
        worth = try ratios.worth(:rival, count, offsets.name)
        bar.take_off(offsets.name, worth, exchanged: Given { bottle: "rival", count })
      }
      else => {}
    }
  }

  // Our own bottles are put back one at a time, for as long as that loses no credit.
  var unused = List<(Glass, Int)>()
  for (glass, offsets), count in piles {
    credit = min(try ratios.worth(glass, count, offsets.name), bar.held(offsets.name))
    var used = count
    while used > 0 and (try ratios.worth(glass, used - 1, offsets.name)) >= credit { used -= 1 }
    if used > 0 {
      worth = try ratios.worth(glass, used, offsets.name)
      bar.take_off(offsets.name, worth, exchanged: Given { bottle: glass.name, count: used })
    }

    if used < count { unused.push((glass, count - used)) }
  }

  for (glass, count) in unused { bar.take_off(glass.name, count) }
  for pickup in pickups {
    if pickup is :broken(bottle, count) { bar.take_off(bottle.name, count, :written_off) }
  }

  bar
}

// Unloads one crate at a time, and returns how many fitted.
pub fn Model.unload(edit self, bottle: Bottle, crates: Int) -> Int {
  for done in 0..crates {
    if @held(bottle.name) + bottle.per_crate > @limit(bottle.name) { return done }
    if @held(bottle.crate) + 1 > @limit(bottle.crate) { return done }
    @add_change(bottle.name, :delivered, bottle.per_crate, :delivery)
    @add_change(bottle.crate, :delivered, 1, :delivery)
    is_on_increase = @held(bottle.name) > @ordinary_crates(bottle) * bottle.per_crate
    @sales.push(Sale { day: @today(), bottle, is_on_increase, record: @ids.size, part: :delivery })
  }

  crates
}

pub fn Model.write_off(edit self, container: Str, count: Int) {
  @add_change(container, :written_off, count, none)
}

// Each of `bought` is some crates, so many days ago.
pub fn Model.open(edit self, held: Map<Text, Int>, bought: [(Int, Bottle, Int)]) {
  record = @ids.size
  for container, count in held { @add_change(container, :delivered, count, none) }
  for (age, bottle, crates) in bought {
    for _ in 0..crates {
      @sales.push(Sale { day: @today() - age, bottle, is_on_increase: false, record, part: none })
    }
  }

  @saved.add(record)
  @opening = record
}

// Forgets that a record, or one part of it, ever happened. Returns the status that's due.
pub fn Model.reverse(edit self, record: Int, part: Part?) -> Int {
  if not @saved.has(record) { return 404 }
  var rest = copy self
  rest.changes.retain(
    change => change.record != record or (part is not none and change.part != part)
  )
  rest.sales.retain(sale => sale.record != record or (part is not none and sale.part != part))
  if rest.changes == @changes and rest.sales == @sales { return 409 }
  if @changes.any(change => rest.held(change.container) < 0) { return 409 }
  if @opening == record { rest.opening = none }
  self = rest
  201
}

// Returns the record, type and surplus of each change that a reversal of this record should name.
// `before` is the bar as it was before that reversal.
pub fn Model.later_surplus(self, before: Model, record: Int) -> List<(Text, Text, Int)> {
  named = @changes.filter(change => {
    change.record > record
      and change.surplus > 0
      and @held(change.container) > before.held(change.container)
  })

  named.first_items(200)
    .map(change => (copy @ids[change.record - 1], copy change.container, change.surplus))
}

pub fn Model.add_reversal(edit self, id: Str) {
  @begin_record(id)
  @saved.add(@ids.size)
}

// So many of the first bottle count as so many of the second.
pub data Ratios { declared: Map<(Text, Text), (Int, Int)> = Map() }

// Returns the credit for these bottles, or none if they aren't accepted.
pub fn Ratios.worth(self, glass: Glass, count: Int, offsets: Str) -> Int? {
  if glass.name == offsets { return count }
  (bottles, count_as) = try @declared.get((glass.name, offsets))
  count * count_as / bottles
}

// Returns the fewest of each other bottle that earn this credit.
pub fn Ratios.substitutes(self, offsets: Str, credit: Int) -> List<(Glass, Int)> {
  var found = List<(Glass, Int)>()
  for glass in Glass.all {
    if not @declared.has((glass.name, offsets)) { continue }
    var count = 0
    while @worth(glass, count, offsets) is some(worth) and worth < credit { count += 1 }
    found.push((glass, count))
  }

  found
}
