// Writes a store as the release before reversals did, so that tests can start the server on it.
import time { Date }
import server/rules
import server/saved_state { Tx }
import server/saved_state_disk
import server/store
import ./allowance { Terms }
import ./state { Container, CratesByDay, Packing, UtcOffset }
import ./units { Name }

data Bar { name: Name, utc_offset: UtcOffset, terms: Terms }

type Kind = delivered | returned | broken | written_off
data Movement { container: Text, kind: Kind, count: Size, surplus: Size = 0, reason: Text? = none }

data Entry {
  bar: Text,
  record: Text,
  at: Moment,
  by: Text,
  movement: Movement,
  on_increase: Size = 0,
}

data Balance { delivered: Size = 0, returned: Size = 0, written_off: Size = 0 }

type State {
  containers: store.Table<Text, Container> = store.Table(),
  bars: store.Table<Text, Bar> = store.Table(),
  balances: store.Table<(Text, Text), Balance> = store.Table(),
  history: store.Table<(Text, Text), Entry, store.OnDisk> = store.Table(),
  purchases: CratesByDay = store.Table(),
  on_increase: CratesByDay = store.Table(),
}

State is store.Tables

State is saved_state.Stored {
  keeps_members = true

  fn rules(_before: State, _after: State, edit _tx: Tx) {}
}

const database = saved_state.Database<State>.new()

fn State.add_record(edit self, edit tx: Tx, at: Moment, movements: [(Movement, Size)]) {
  record = tx.new_id()
  for (movement, on_increase) in movements {
    @history.insert(("ze", tx.new_id()), Entry {
      bar: "ze",
      record,
      at,
      by: "",
      movement,
      on_increase,
    })
  }
}

// Saves a delivery of 3 crates of amber to "ze" at 23:30 on May 31, with one of them on increase,
// and then a write-off of 5 amber.
pub fn save_delivery_and_write_off() {
  at = time.parse("2027-06-01T02:30:00Z") else panic("that's a time")
  day = Date.of(2027, 5, 31) else panic("that's a date")
  with saved_state.Store = saved_state_disk.open(database) {
    database.change(rules.no_caller(), (state, tx) => {
      packing = Packing { crate: "crate-24", bottles: 24 }
      state.containers.insert("amber", Container { name: "Amber", kind: :bottle, packing })
      for id in ["crate-12", "crate-24"] {
        state.containers.insert(id, Container { name: "Crate", kind: :crate, packing: none })
      }

      terms = Terms { cover_days: 14, minimum_crates: Map.of_pairs([("amber", 2)]) }
      state.bars.insert("ze", Bar { name: "Zé", utc_offset: -3, terms })
      state.add_record(edit tx, at, [
        (Movement { container: "crate-24", kind: :delivered, count: 3 }, 0),
        (Movement { container: "amber", kind: :delivered, count: 72 }, 1),
      ])
      lost = Movement { container: "amber", kind: :written_off, count: 5, reason: "Lost" }
      state.add_record(edit tx, at + 10m, [(lost, 0)])
      state.balances.insert(("ze", "amber"), Balance { delivered: 72, written_off: 5 })
      state.balances.insert(("ze", "crate-24"), Balance { delivered: 3 })
      state.purchases.insert(("ze", day, "amber"), 2)
      state.on_increase.insert(("ze", day, "amber"), 1)
    })
  }
}
