// The checks in `State.rules` that the running totals follow the history. They're inline so that a
// proof can follow a short change into them. A long one claims `add_up` instead.
import ./ledger { Figure }
import ./state { State }

// Whether each holding has moved by just its entries.
pub inline fn held_follows(before: State, after: State) -> Bool {
  claim if sums_held(before, after) { result } by { spell_out_held(before, after) }

  after.history.totals_match(
    before.history,
    key: entry => (entry.bar, entry.movement.container),
    amount: entry => entry.movement.change(),
    totals: after.balances,
    totals_before: before.balances,
    total: balance => balance.held(),
  )
}

// Whether this figure of each balance has moved by just the entries that count toward it.
pub inline fn figure_follows(before: State, after: State, figure: Figure) -> Bool {
  claim if sums_figure(before, after, figure) { result } by {
    spell_out_figure(before, after, figure)
  }

  figure_matches(before, after, figure)
}

// The claim above is proved only if this is a function of its own.
inline fn figure_matches(before: State, after: State, figure: Figure) -> Bool {
  after.history.totals_match(
    before.history,
    key: entry => (entry.bar, entry.movement.container),
    amount: entry => entry.movement.adds_to(figure),
    totals: after.balances,
    totals_before: before.balances,
    total: balance => balance.of(figure),
  )
}

// Whether an entry was marked as reversed for each reversal of it.
pub inline fn marks_follow(before: State, after: State) -> Bool {
  claim if reverses_nothing(before, after) { result } by { spell_out_marks(before, after) }

  after.history.totals_match(
    before.history,
    key: entry => (entry.bar, entry.undoes else ""),
    amount: entry => if entry.undoes is none { 0 } else { 1 },
    totals: after.reversed,
    totals_before: before.reversed,
    total: _ => 1,
  )
}

// ## The same, for claims
// A claim can't call `totals_match`. The prover matches that with a sum only if the sum is spelled
// out and no other is in sight, so each is opaque and has a lemma.

pub spec fn add_up(before: State, after: State) -> Bool {
  sums_held(before, after)
    and sums_figure(before, after, :delivered)
    and sums_figure(before, after, :returned)
    and sums_figure(before, after, :written_off)
    and sums_figure(before, after, :opened)
}

spec fn sums_held(before: State, after: State) -> Bool {
  opaque
  after.history.has_same_origin(before.history)
    and after.balances.has_same_origin(before.balances)
    and every key: (Text, Text) {
      after.history.sum_change(before.history, entry => {
        if (entry.bar, entry.movement.container) == key { entry.movement.change() } else { 0 }
      }) == after.balance(key.0, key.1).held() - before.balance(key.0, key.1).held()
    }
}

proof fn spell_out_held(before: State, after: State) {
  require sums_held(before, after)
  claim after.history.has_same_origin(before.history)
    and after.balances.has_same_origin(before.balances)
  claim every key: (Text, Text) {
    after.history.sum_change(before.history, entry => {
      if (entry.bar, entry.movement.container) == key { entry.movement.change() } else { 0 }
    }) == after.balance(key.0, key.1).held() - before.balance(key.0, key.1).held()
  }
}

spec fn sums_figure(before: State, after: State, figure: Figure) -> Bool {
  opaque
  after.history.has_same_origin(before.history)
    and after.balances.has_same_origin(before.balances)
    and every key: (Text, Text) {
      after.history.sum_change(before.history, entry => {
        if (entry.bar, entry.movement.container) == key {
          entry.movement.adds_to(figure)
        } else {
          0
        }
      }) == after.balance(key.0, key.1).of(figure) - before.balance(key.0, key.1).of(figure)
    }
}

proof fn spell_out_figure(before: State, after: State, figure: Figure) {
  require sums_figure(before, after, figure)
  claim after.history.has_same_origin(before.history)
    and after.balances.has_same_origin(before.balances)
  claim every key: (Text, Text) {
    after.history.sum_change(before.history, entry => {
      if (entry.bar, entry.movement.container) == key { entry.movement.adds_to(figure) } else { 0 }
    }) == after.balance(key.0, key.1).of(figure) - before.balance(key.0, key.1).of(figure)
  }
}

pub spec fn reverses_nothing(before: State, after: State) -> Bool {
  opaque
  after.history.has_same_origin(before.history)
    and identical(after.reversed, before.reversed)
    and every key: (Text, Text) {
      after.history.sum_change(before.history, entry => {
        if (entry.bar, entry.undoes else "") == key {
          if entry.undoes is none { 0 } else { 1 }
        } else {
          0
        }
      }) == 0
    }
}

proof fn spell_out_marks(before: State, after: State) {
  require reverses_nothing(before, after)
  claim after.history.has_same_origin(before.history) and identical(after.reversed, before.reversed)
  claim every key: (Text, Text) {
    after.history.sum_change(before.history, entry => {
      if (entry.bar, entry.undoes else "") == key {
        if entry.undoes is none { 0 } else { 1 }
      } else {
        0
      }
    }) == 0
  }
}
