// The rules that every change to the stored data has to follow. `State.rules` runs each group.
part of state

// ## The catalog

fn catalog_rules(before: State, after: State, edit tx: Tx) {
  // Everything else is counted in these types, so a change to one would rewrite the past.
  only_added = after.containers.all_old_rows(before.containers, _ => false)
  kept_only_added = tx.keeps_rule("a container type never changes", only_added)
  proved require kept_only_added

  // Working out a limit panics on a bottle that isn't in a crate, which would block every return.
  are_packed = after.containers.all_changes(before.containers, (_, _, container) => {
    container is not some(added) or after.is_packed_for_its_kind(added)
  })

  kept_are_packed = tx.keeps_rule("just our bottles are packed, and in crates", are_packed)
  proved require kept_are_packed

  are_bottles = after.interchanges.all_changes(
    before.interchanges,
    ((bottle, offsets), _, ratio) => { ratio is none or after.may_offset(bottle, offsets) },
  )

  kept_are_bottles = tx.keeps_rule("an interchange is between two bottles", are_bottles)
  proved require kept_are_bottles
}

fn State.is_packed_for_its_kind(self, container: Container) -> Bool {
  packing = container.packing else return container.kind is not :bottle
  container.kind is :bottle and @containers.get(packing.crate)?.kind == :crate
}

// Only a bottle that we deliver has a packing.
fn State.may_offset(self, bottle: Str, offsets: Str) -> Bool {
  bottle != offsets
    and @containers.get(bottle)?.kind is some(:bottle | :other_brand)
    and @containers.get(offsets)?.packing is not none
}

// ## The books

fn book_rules(before: State, after: State, edit tx: Tx) {
  adds_up = totals.held_follows(before, after)
  kept_adds_up = tx.keeps_rule("what a bar holds is the sum of its history", adds_up)
  proved require kept_adds_up

  // Each figure is shown, and two that were off by the same amount would leave `held` right.
  figures_add_up = totals.figure_follows(before, after, :delivered)
    and totals.figure_follows(before, after, :returned)
    and totals.figure_follows(before, after, :written_off)
    and totals.figure_follows(before, after, :opened)
  kept_figures_add_up = tx.keeps_rule("each figure is the sum of its own entries", figures_add_up)
  proved require kept_figures_add_up

  is_filed = after.history.all_changes(before.history, ((bar, _), _, entry) => {
    entry is not some(added) or added.bar == bar
  })

  kept_is_filed = tx.keeps_rule("an entry is in its own bar's history", is_filed)
  proved require kept_is_filed

  is_fixed = after.history.all_old_rows(before.history, _ => false)
    and after.reversed_openings.all_old_rows(before.reversed_openings, _ => false)
  kept_is_fixed = tx.keeps_rule("history never changes", is_fixed)
  proved require kept_is_fixed

  is_signed = after.history.all_changes(before.history, (_, _, entry) => {
    entry is not some(added) or (added.at == tx.now and added.by == tx.user_id)
  })

  kept_is_signed = tx.keeps_rule("an entry says who made it, and when", is_signed)
  proved require kept_is_signed

  as_declared = after.history.all_changes(before.history, (_, _, entry) => {
    entry is not some(added) or before.is_as_declared(added.movement)
  })

  kept_as_declared = tx.keeps_rule("a bottle offsets only what's declared", as_declared)
  proved require kept_as_declared
}

pub fn State.is_as_declared(self, movement: Movement) -> Bool {
  given = movement.exchanged else return true
  ratio = @interchanges.get((given.bottle, movement.container)) else return false
  movement.count * ratio.bottles <= given.count * ratio.count_as
}

// ## Reversals

fn reversal_rules(before: State, after: State, edit tx: Tx) {
  are_mirrored = after.history.all_changes(before.history, (_, _, entry) => {
    entry is not some(added) or before.has_what_it_reverses(added)
  })

  kept_are_mirrored = tx.keeps_rule("a reversal takes back just what its entry added", are_mirrored)
  proved require kept_are_mirrored

  // An entry is marked once at most, and each reversal of it has to add that mark.
  is_reversed_once = totals.marks_follow(before, after)
  kept_is_reversed_once = tx.keeps_rule("nothing is reversed twice", is_reversed_once)
  proved require kept_is_reversed_once

  is_opened_once = after.openings.all_changes(before.openings, (bar, old_opening, _) => {
    old_opening is not some(gone) or after.reversed_openings.has((bar, gone.record))
  })

  kept_is_opened_once = tx.keeps_rule("a bar's opening stands until it's reversed", is_opened_once)
  proved require kept_is_opened_once
}

// Whether a new entry is no reversal, or has the type and count of the older one that it names.
fn State.has_what_it_reverses(self, added: Entry) -> Bool {
  id = added.undoes else return added.movement.kind is not :reversal
  entry = @history.get((added.bar, id)) else return false
  Movement { container, kind, count, .. } = entry.movement
  kind is not :reversal
    and added.movement.reverses == Reversed { record: entry.record, kind }
    and added.movement.container == container
    and added.movement.count == count
}

// ## Limits, and the purchases that they rest on

fn limit_rules(before: State, after: State, edit tx: Tx) {
  recorded = recount.of(before, after)
  were_delivered = recount.has_moved_by(before.purchases, after.purchases, recorded.purchases)
  tx.guard_rule("a day's purchases are its deliveries, less those on increase", were_delivered)

  were_on_increase =
    recount.has_moved_by(before.on_increase, after.on_increase, recorded.on_increase)
  tx.guard_rule("a day's crates on increase are those in its history", were_on_increase)

  // A limit of 0 isn't enough, since one change could deliver crates and take them back.
  none_while_stopped = after.history.all_changes(before.history, (_, _, entry) => {
    entry is not some(added)
      or added.movement.kind is not :delivered
      or before.bars.get(added.bar)?.stopped is none
  })

  kept_none_while_stopped =
    tx.keeps_rule("nothing is delivered to a stopped bar", none_while_stopped)
  proved require kept_none_while_stopped

  tx.guard_rule("no delivery takes a bar past its limit", deliveries_fit(before, after, tx.now))

  are_dated = after.history.all_changes(before.history, (_, _, entry) => {
    entry is not some(added) or recount.is_dated(after, added)
  })

  tx.guard_rule("a delivery says which day its crates count on", are_dated)
}

// Only a type that was just unloaded is tested, since a bar may be left over a limit that fell, or
// be opened over one.
fn deliveries_fit(before: State, after: State, now: Moment) -> Bool {
  // So this never refuses a change that only takes containers back.
  claim result or any bar: Text {
    any container: Text {
      after.balance(bar, container).unloaded() > before.balance(bar, container).unloaded()
    }
  }

  var limits_by_bar = Map<Text, Tally>()
  after.balances.all_changes(before.balances, ((id, container), old_balance, new_balance) => {
    balance = new_balance else Balance {}
    if balance.unloaded() <= (old_balance?.unloaded() else 0) { return true }
    bar = after.bars.get(id) else return false
    allowed = limits_by_bar.get_or_insert_by(id, () => {
      limits.by_container(after, limits.basis_of(after, id, bar, now))
    })

    balance.held() <= allowed.of(container)
  })
}

// ## Roles

fn role_rules(before: State, after: State, edit tx: Tx) {
  is_manager = tx.role >= Role.manager.rank

  no_write_offs = after.history.all_new_values(
    before.history,
    entry => entry.movement.kind,
    kind => kind is not :written_off,
  )
  kept_no_write_offs =
    tx.keeps_rule("only a manager writes off what wasn't collected", is_manager or no_write_offs)
  proved require kept_no_write_offs

  no_corrections = after.openings.all_changes(before.openings, (_, _, _) => false)
    and after.reversed_openings.all_changes(before.reversed_openings, (_, _, _) => false)
    and after.history.all_new_values(
      before.history,
      entry => entry.movement.kind,
      kind => kind is not (:opening | :reversal),
    )
  kept_no_corrections = tx.keeps_rule(
    "only a manager opens an account or reverses anything",
    is_manager or no_corrections,
  )
  proved require kept_no_corrections

  same_terms = after.containers.all_changes(before.containers, (_, _, _) => false)
    and after.interchanges.all_changes(before.interchanges, (_, _, _) => false)
    and after.increases.all_changes(before.increases, (_, _, _) => false)
    and after.bars.all_changes(before.bars, (_, _, _) => false)
  kept_same_terms = tx.keeps_rule("only a manager sets the terms", is_manager or same_terms)
  proved require kept_same_terms
}

// ## Sizes
// An honest request can break these, so each has a message for its 409.

fn size_rules(before: State, after: State, edit tx: Tx) {
  has_few_increases = after.increases.all_changes(
    before.increases,
    ((bar, _), _, _) => after.increases.count_under(bar) <= 200,
  )
  tx.guard_rule(
    "at most 200 increases for a bar",
    has_few_increases,
    message: "The bar has too many increases. Delete some that ended over 28 days ago.",
  )

  has_few_pairs = after.interchanges.size() <= 2_000
  tx.guard_rule("at most 2,000 pairs", has_few_pairs, message: "There are too many interchanges.")

  has_few_types = after.containers.size() <= 200
  tx.guard_rule("at most 200 types", has_few_types, message: "There are too many container types.")
}
