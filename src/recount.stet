// Works out from a change's entries and openings how it should have moved each day's crates. Only
// `State.rules` uses this, to check the code that moves them, so neither should call the other.
import time { Date }
import ./ledger { Entry, Opening }
import ./state { CratesByDay, DayKey, State }

// How many crates are added, by bar, day and bottle.
pub type Moves = Map<DayKey, Int>

pub data Recount { purchases: Moves = Map(), on_increase: Moves = Map() }

pub fn of(before: State, after: State) -> Recount {
  var recount = Recount {}
  _ = after.history.all_changes(before.history, (_, _, entry) => {
    added = entry else return true
    recount.add_entry(after, added, local_day_of(after, added), 1)
    if added.undoes is some(id) and before.history.get((added.bar, id)) is some(undone) {
      recount.add_entry(after, undone, undone.day else local_day_of(after, undone), -1)
    }

    true
  })

  _ = after.openings.all_changes(before.openings, (bar, old_opening, new_opening) => {
    if old_opening is some(undone) { recount.add_opening(bar, undone, -1) }
    if new_opening is some(added) { recount.add_opening(bar, added, 1) }
    true
  })

  recount
}

fn Recount.add_entry(edit self, state: State, entry: Entry, day: Date, sign: Int) {
  key = (entry.bar, day, entry.movement.container)
  @purchases.get_or_insert(key, 0) += sign * (full_crates_in(state, entry) - entry.on_increase)
  @on_increase.get_or_insert(key, 0) += sign * entry.on_increase
}

fn Recount.add_opening(edit self, bar: Str, opening: Opening, sign: Int) {
  for line in opening.bought {
    @purchases.get_or_insert((bar, line.day, line.bottle), 0) += sign * line.crates
  }
}

// Whether a table has changed by these moves, and in no other way.
pub fn has_moved_by(before: CratesByDay, after: CratesByDay, moves: Moves) -> Bool {
  var missing = copy moves
  _ = after.all_changes(before, (key, old_crates, new_crates) => {
    missing.get_or_insert(key, 0) -= (new_crates else 0) - (old_crates else 0)
    true
  })

  missing.all((_, crates) => crates == 0)
}

// Whether a new entry has the day that it's counted on here, if it has any crates.
pub fn is_dated(state: State, entry: Entry) -> Bool {
  full_crates_in(state, entry) == 0 or entry.day == local_day_of(state, entry)
}

// This doesn't call `limits.today_at`, since it checks the day that that gives.
fn local_day_of(state: State, entry: Entry) -> Date {
  bar = state.bars.get(entry.bar) else return time.date(entry.at)
  time.date(entry.at + 1h * bar.utc_offset)
}

// Returns 0 for any entry but a delivery of bottles.
fn full_crates_in(state: State, entry: Entry) -> Size {
  packing = state.containers.get(entry.movement.container)?.packing else return 0
  if entry.movement.kind is :delivered { entry.movement.count / packing.bottles } else { 0 }
}
