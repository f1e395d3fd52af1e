// The route that takes back a mistake, by adding to the bar's history.
import error
import json { Json }
import server/http { Created, Reply, Request, Response, Staff }
import server/saved_state { Tx }
import server/verbs { Verbs }
import ./holdings { EntryView }
import ./ledger { Entry, Kind, Movement }
import ./lookup
import ./state { database, DayKey, State }
import ./totals
import ./units { Code, Name }

pub fn add_routes(edit router: http.Router<Text>) {
  router.write("POST /bars/:bar/reversals", reverse_record)
}

// The two parts of a visit.
type Part = empties | delivery

data ReversalBody is Json { record: Text, reason: Name, part: Part? }
data ReversalView is Json { record: Text, entries: List<EntryView>, later_surplus: List<Surplus> }

// Empties that earned nothing since the bar seemed not to hold them, and may now be owed credit.
data Surplus is Json { record: Text, container: Text, surplus: Size }

const max_later_surplus = 200

fn reverse_record(
  caller: Staff<Text>,
  request: Request,
  bar: Code,
  body: ReversalBody,
) -> Response {
  database.write(request, caller, (state, tx) => {
    Created(save(edit state, edit tx, bar, body)).respond()
  })
}

spec fn only_takes_back(before: State, after: State, bar: Str) -> Bool {
  after.has_same_balances_except(before, bar)
    and (every container: Text {
      (was, now) = (before.balance(bar, container), after.balance(bar, container))
      now.delivered <= was.delivered
        and now.unloaded() <= was.unloaded()
        and now.returned <= was.returned
        and now.written_off <= was.written_off
    })
    and every key: DayKey {
      (buyer, _, _) = key
      after.crates_bought(key) <= before.crates_bought(key)
        and (buyer == bar or after.crates_bought(key) == before.crates_bought(key))
    }
}

// This isn't a delivery, so it doesn't look at the bar's limits.
fn save(edit state: State, edit tx: Tx, bar: Str, body: ReversalBody) -> ReversalView {
  // A reversal never earns a bar a higher limit, counts as a delivery, or touches another bar.
  claim if succeeds { only_takes_back(old state, state, bar) }
  claim if succeeds { totals.add_up(old state, state) }

  ReversalBody { record, reason, part } = body
  _ = lookup.bar(state, bar)
  saved = entries_of(state, bar, record)
  is_opening = state.openings.get(bar)?.record == record
  if saved.is_empty() and not is_opening and not names_reversed_opening(state, bar, record) {
    fail error.not_found()
  }

  takes_opening = is_opening and part is none
  standing = saved.filter(((id, entry)) => {
    is_picked(entry.movement.kind, part) and not state.reversed.has((bar, id))
  })

  if standing.is_empty() and not takes_opening {
    fail error.conflict("There's nothing there to reverse.", code: "nothing_to_reverse")
  }

  prove every (id, entry) in standing {
    state.history.row((bar, id)) == entry and entry.movement.kind is not :reversal
  }

  added = added_by(standing)
  check_held(state, bar, added)
  own_record = tx.new_id()
  if takes_opening { state.reverse_opening(tx, bar, own_record, reason) }
  var entries = List<EntryView>()

  // A visit's empties come before its delivery, so no holding dips below where it ends.
  for (id, entry) in standing {
    invariant only_takes_back(old state, state, bar)
    invariant totals.add_up(old state, state)

    movement = state.reverse(edit tx, bar, own_record, id, entry, reason)
    entries.push(EntryView.made_in(tx, own_record, movement))
  }

  later_surplus = surplus_after(state, bar, record, added)
  ReversalView { record: own_record, entries, later_surplus }
}

// Returns a record's entries with their ids, oldest first. Ids rise, and a change makes its
// record's id before those of its entries, so they're the ones that come straight after it.
fn entries_of(state: State, bar: Str, record: Str) -> List<(Text, Entry)> {
  claim every (id, entry) in result {
    state.history.row((bar, id)) == entry and entry.record == record
  }

  var entries = List<(Text, Entry)>()
  for row in state.history.all().under(bar).after((bar, record)) {
    entry = row.value()
    if entry.record != record { break }
    entries.push((row.key().1, entry))
  }

  entries
}

// Whether this is the record of a reversed opening, or of its reversal. Neither need have entries.
fn names_reversed_opening(state: State, bar: Str, record: Str) -> Bool {
  state.reversed_openings.has((bar, record))
    or state.reversed_openings.count_by(it => it.reversal, (bar, record)) > 0
}

fn is_picked(kind: Kind, part: Part?) -> Bool {
  match kind {
    :returned | :broken => part != :delivery
    :delivered => part != :empties
    :written_off | :opening => part is none
    :reversal => false
  }
}

// How much these entries added to the bar's holding of each type, which is negative for a return.
fn added_by(entries: [(Text, Entry)]) -> Map<Text, Int> {
  var added = Map<Text, Int>()
  for (_, entry) in entries {
    added.get_or_insert(entry.movement.container, 0) += entry.movement.change()
  }

  added
}

// Fails if the bar has since given back some of what was added.
fn check_held(state: State, bar: Str, added: Map<Text, Int>) {
  if added.any((container, count) => count > state.balance(bar, container).held()) {
    fail error.conflict("That would leave a holding below zero.", code: "not_held")
  }
}

// Returns the oldest surplus that was saved after a record and isn't reversed, of the types whose
// holdings rise when what it `added` is taken back.
fn surplus_after(state: State, bar: Str, record: Str, added: Map<Text, Int>) -> List<Surplus> {
  var found = List<Surplus>()
  raised =
    Set.of(added.filter_map((container, count) => if count < 0 { copy container } else { none }))
  if raised.is_empty() { return found }
  for row in state.history.all().under(bar).after((bar, record)) {
    entry = row.value()
    Movement { container, surplus, .. } = entry.movement
    if surplus == 0 or entry.record == record or not raised.has(container) { continue }
    if state.reversed.has(row.key()) { continue }
    found.push(Surplus { record: entry.record, container, surplus })
    if found.size == max_later_surplus { break }
  }

  found
}
