// A slow, plain model of one bar, written from SPEC.md and NOTES.md. It shares no code with the
// server, and src/main.tests compares the two.

pub table Bottle | crate: Str | per_crate: Int {
  amber          | "crate-24" | 24
  green          | "crate-24" | 24
  litre          | "crate-12" | 12
}

data Change { container: Text, count: Int }
data Sale { day: Int, bottle: Bottle }
data Festival { first_day: Int, last_day: Int, bottle: Bottle, crates: Int }

pub type Model {
  pub today: Int = 0,
  pub cover_days: Int = 14,
  pub minimums: List<Int> = [10, 2, 0],  // in the order of Bottle's cases
  changes: List<Change> = [],
  sales: List<Sale> = [],  // one for each crate
  festivals: List<Festival> = [],
}

pub fn Model.new() -> Model { Model {} }

pub fn Model.held(self, container: Str) -> Int {
  @changes.sum(change => if change.container == container { change.count } else { 0 })
}

fn Model.crates_allowed(self, bottle: Bottle) -> Int {
  bought = @sales.count(sale => sale.bottle == bottle and @today - 28 <= sale.day < @today)
  var crates = @minimums[Int(bottle)]
  while crates * 28 < bought * @cover_days { crates += 1 }
  for festival in @festivals {
    if festival.bottle == bottle and festival.first_day <= @today <= festival.last_day {
      crates += festival.crates
    }
  }

  crates
}

pub fn Model.limit(self, container: Str) -> Int {
  var limit = 0
  for bottle in Bottle.all {
    if bottle.name == container { limit += @crates_allowed(bottle) * bottle.per_crate }
    if bottle.crate == container { limit += @crates_allowed(bottle) }
  }

  limit
}

pub fn Model.add_festival(edit self, first_day: Int, last_day: Int, bottle: Bottle, crates: Int) {
  @festivals.push(Festival { first_day, last_day, bottle, crates })
}

pub fn Model.take_off(edit self, container: Str, count: Int) {
  @changes.push(Change { container, count: -min(count, @held(container)) })
}

// Unloads one crate at a time, and returns how many fitted.
pub fn Model.unload(edit self, bottle: Bottle, crates: Int) -> Int {
  for done in 0..crates {
    if @held(bottle.name) + bottle.per_crate > @limit(bottle.name) { return done }
    if @held(bottle.crate) + 1 > @limit(bottle.crate) { return done }
    @changes.push(Change { container: bottle.name, count: bottle.per_crate })
    @changes.push(Change { container: bottle.crate, count: 1 })
    @sales.push(Sale { day: @today, bottle })
  }

  crates
}
