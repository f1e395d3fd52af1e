// The stored tables. Only this module's parts can edit the `readonly` ones.
part state/books, state/crates, state/opening, state/reversing, state/rules

import error
import json { Json }
import time { Date }
import server/saved_state { Tx }
import server/store
import ./allowance { Increase, Terms }
import ./deliveries { Delivery }
import ./ledger { Balance, Entry, Movement, Opening, Reversed, ReversedOpening }
import ./limit_spec
import ./limits
import ./loads { Load, Tally }
import ./recount
import ./returns { Ratio }
import ./roles { Role }
import ./totals
import ./units { Code, Name, PerCrate }

// An `other_brand` is a bottle that the distributor never delivers, so no bar holds any.
pub type Kind = crate | bottle | other_brand

// A full crate is one `crate` with this many bottles in it.
pub data Packing is Json { crate: Code, bottles: PerCrate }

pub data Container { name: Name, kind: Kind, packing: Packing? }

// In hours. Brazil's four time zones have no summer time.
pub type UtcOffset = Int where -5 <= it <= -2

// `stopped` is the reason, while a manager has stopped the bar's deliveries.
pub data Bar { name: Name, utc_offset: UtcOffset, terms: Terms, stopped: Name? = none }

pub data InterchangeIndexes { offsets: store.Index<Text> }

pub InterchangeIndexes is store.Indexes<(Text, Text), Ratio> {
  fn add_keys(edit self, pair: (Text, Text), _ratio: Ratio) { @offsets.add(pair.1) }
}

pub data ReversedOpeningIndexes { reversal: store.Index<(Text, Text)> }

pub ReversedOpeningIndexes is store.Indexes<(Text, Text), ReversedOpening> {
  fn add_keys(edit self, key: (Text, Text), row: ReversedOpening) {
    @reversal.add((key.0, row.record))
  }
}

// A bar, a day and a bottle. It's a tuple and not a record, so that the store can find rows by
// just the bar and the day.
pub type DayKey = (Text, Date, Text)

// The full crates that a bar got of one bottle on one day.
pub type DayRow = (DayKey, Size)
pub type CratesByDay = store.Table<DayKey, Size, store.OnDisk>

pub type State {
  pub containers: store.Table<Text, Container> = store.Table(),
  pub bars: store.Table<Text, Bar> = store.Table(),

  // By bar and id.
  pub increases: store.Table<(Text, Text), Increase> = store.Table(),

  // By the bottle that's handed over, and the one that it offsets.
  pub interchanges: store.Table<(Text, Text), Ratio, store.InMemory, InterchangeIndexes> =
    store.Table(),

  // By bar and container type.
  pub readonly balances: store.Table<(Text, Text), Balance> = store.Table(),

  // By bar and id, oldest first.
  pub readonly history: store.Table<(Text, Text), Entry, store.OnDisk> = store.Table(),

  // The full crates that were delivered or that an opening lists, by bar, day and bottle. Only
  // `purchases` raise a limit, and the crates that took the bar past its ordinary limit are in
  // `on_increase`.
  pub readonly purchases: CratesByDay = store.Table(),
  pub readonly on_increase: CratesByDay = store.Table(),

  // The record of the reversal that took an entry back, by that entry's key.
  pub readonly reversed: store.Table<(Text, Text), Text, store.OnDisk> = store.Table(),

  // The openings that stand, by bar.
  pub readonly openings: store.Table<Text, Opening, store.OnDisk> = store.Table(),

  // By bar and the opening's record.
  pub readonly reversed_openings: store.Table<(
    Text,
    Text,
  ), ReversedOpening, store.OnDisk, ReversedOpeningIndexes> = store.Table(),
}

pub State is store.Tables

pub const database = saved_state.Database<State>.new()

pub State is saved_state.Stored {
  keeps_members = true

  fn rules(before: State, after: State, edit tx: Tx) {
    // A new table won't compile until it's listed here, as a reminder to give it rules.
    State {
      containers: _,
      bars: _,
      increases: _,
      interchanges: _,
      balances: _,
      history: _,
      purchases: _,
      on_increase: _,
      reversed: _,
      openings: _,
      reversed_openings: _,
    } = after

    catalog_rules(before, after, edit tx)
    book_rules(before, after, edit tx)
    reversal_rules(before, after, edit tx)
    limit_rules(before, after, edit tx)
    role_rules(before, after, edit tx)
    size_rules(before, after, edit tx)

    // `limit_rules` reads the limit as a visit does, and this reads it from the tables. It has to
    // stay here: the groups' `proved require` lines reach the routes only if this function has one.
    if not tx.skips_proof {
      proved require limit_spec.allows(before, after, tx.now)
    }
  }
}
