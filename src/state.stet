// The stored data, and the rules that every change to it has to follow.
import json { Json }
import server/saved_state { Tx }
import server/store
import ./allowance { Terms }
import ./roles { Role }
import ./units { Code, Name, PerCrate }

// An `other_brand` is a bottle that the distributor never delivers, so no bar holds any.
pub type Kind = crate | bottle | other_brand

// A full crate is one `crate` with this many bottles in it.
pub data Packing is Json { crate: Code, bottles: PerCrate }

pub data Container { name: Name, kind: Kind, packing: Packing? }

// In hours. Brazil's four time zones have no summer time.
pub type UtcOffset = Int where -5 <= it <= -2

pub data Bar { name: Name, utc_offset: UtcOffset, terms: Terms }

pub type State {
  pub containers: store.Table<Text, Container> = store.Table(),
  pub bars: store.Table<Text, Bar> = store.Table(),
}

pub State is store.Tables

pub const database = saved_state.Database<State>.new()

pub State is saved_state.Stored {
  keeps_members = true

  fn rules(before: State, after: State, edit tx: Tx) {
    // A new table won't compile until it's listed here.
    State { containers, bars } = after
    is_manager = tx.role >= Role.manager.rank

    // Everything else is counted in these types, so a change to one would rewrite the past.
    only_added = containers.all_old_rows(before.containers, _ => false)
    kept_only_added = tx.keeps_rule("a container type never changes", only_added)
    proved require kept_only_added

    same_terms = containers.all_changes(before.containers, (_, _, _) => false)
      and bars.all_changes(before.bars, (_, _, _) => false)
    tx.guard_rule("only a manager sets the terms", is_manager or same_terms)

    has_few_types = containers.size() <= 200
    tx.guard_rule(
      "at most 200 types",
      has_few_types,
      message: "There are too many container types.",
    )
  }
}
