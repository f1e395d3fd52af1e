// Makes the entries for a visit's credits and deliveries, and adds them to the bar's history.
import time { Date }
import server/saved_state { Tx }
import ./deliveries { Delivery }
import ./ledger { Movement }
import ./loads { Load }
import ./returns
import ./state { State }
import ./totals

// The parts of an entry that a visit chooses.
pub data Posting { movement: Movement, on_increase: Size = 0, day: Date? = none }

// ## Making them

// Returns a visit's entries, with its credits first.
pub fn of(credits: [Movement], settled: [Delivery], today: Date) -> List<Posting> {
  proved require every credit in credits { credit.kind is :returned | :broken }
  claim are_for(result, credits, settled.map(it => it.load))
  claim every it in result {
    if it.movement.kind is :delivered {
      it.movement.exchanged is none and any each in settled { each.load.crates > 0 }
    } else {
      credits.has(it.movement)
    }
  }

  var all = credits.map(movement => Posting { movement })
  for done, delivery in settled {
    invariant are_for(all, credits, settled[..done].map(it => it.load))

    Load { bottle, crate, per_crate, crates } = delivery.load
    if crates == 0 { continue }
    all.push(Posting { movement: Movement { container: crate, kind: :delivered, count: crates } })
    bottles = Movement { container: bottle, kind: :delivered, count: crates * per_crate }
    all.push(Posting { movement: bottles, on_increase: crates - delivery.bought, day: today })
  }

  all
}

// Whether these are the credits, and deliveries of just these loads.
spec fn are_for(all: [Posting], credits: [Movement], unload: [Load]) -> Bool {
  (every container: Text {
    sent(all, container) == loads.total(unload, container)
      and taken_back(all, container) == returns.credited(credits, container)
  })
    and (every movement: Movement {
      movement.kind is :delivered
        or all.map(it => it.movement).count_of(movement) == credits.count_of(movement)
    })
}

// How many of a container type these deliver.
spec fn sent(all: [Posting], container: Str) -> Int {
  all.sum(it => {
    is_sent = it.movement.container == container and it.movement.kind is :delivered
    if is_sent { it.movement.count } else { 0 }
  })
}

// How many of a container type the others take back.
spec fn taken_back(all: [Posting], container: Str) -> Int {
  all.sum(it => {
    is_taken = it.movement.container == container and it.movement.kind is not :delivered
    if is_taken { it.movement.count } else { 0 }
  })
}

// ## Posting them

// A visit's entries are all made first and then posted in this one loop, since the proof that they
// add up to the holdings can't follow more than that.
pub fn post_all(edit state: State, edit tx: Tx, bar: Str, record: Str, postings: [Posting]) {
  proved require every it in postings {
    it.movement.kind is :returned | :broken
      or (it.movement.kind is :delivered and state.bars.row(bar)?.stopped is none)
  }

  proved require every it in postings { state.is_as_declared(it.movement) }
  claim only_adds_visits(old state, state, tx)
  claim has_posted(postings, old state, state, bar, record)

  for done, it in postings {
    invariant totals.add_up(old state, state)
    invariant totals.reverses_nothing(old state, state)
    invariant only_adds_visits(old state, state, tx)
    invariant has_posted(postings[..done], old state, state, bar, record)

    state.post(edit tx, bar, record, it.movement, it.on_increase, it.day)
  }
}

spec fn has_posted(all: [Posting], before: State, after: State, bar: Str, record: Str) -> Bool {
  spares_stopped_bars(before, after)
    and after.has_recorded(before, bar, record, all.map(it => it.movement))
    and after.has_same_balances_except(before, bar)
    and every container: Text {
      (was, now) = (before.balance(bar, container), after.balance(bar, container))
      now.delivered == was.delivered + sent(all, container)
        and now.opened == was.opened
        and now.returned + now.written_off
          == was.returned + was.written_off + taken_back(all, container)
    }
}

// What `State.rules` asks of a visit's entries. Its proofs go by this, since a visit is too long
// for them to follow.
pub spec fn only_adds_visits(before: State, after: State, tx: Tx) -> Bool {
  totals.add_up(before, after)
    and totals.reverses_nothing(before, after)
    and every key: (Text, Text) {
      match before.history.row(key) {
        some(entry) => identical(after.history.row(key), some(entry))
        none => after.history.row(key) is not some(entry)
          or (entry.bar == key.0
            and entry.at == tx.now
            and entry.by == tx.user_id
            and entry.undoes is none
            and entry.movement.kind is :delivered | :returned | :broken
            and before.is_as_declared(entry.movement))
      }
    }
}

// Whether none of the new entries is a delivery to a stopped bar.
pub spec fn spares_stopped_bars(before: State, after: State) -> Bool {
  every key: (Text, Text) {
    if after.history.row(key) is some(entry) and entry.movement.kind is :delivered {
      identical(before.history.row(key), some(entry)) or before.bars.row(entry.bar)?.stopped is none
    }
  }
}
