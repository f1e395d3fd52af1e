// Finds what a request names, or fails with the response that says it's unknown.
import error
import ./allowance { CratesByBottle }
import ./limits
import ./loads { Load }
import ./state { Bar, State }

pub fn bar(state: State, id: Str) -> Bar { error.found(state.bars.get(id)) }

pub fn load(state: State, bottle: Str, crates: Size) -> Load {
  limits.load_of(state, bottle, crates)
    else fail error.new(422, "That isn't a bottle that we deliver.", code: "unknown_bottle")
}

pub fn check_bottles(state: State, crates_by_bottle: CratesByBottle) {
  for bottle, crates in crates_by_bottle { _ = load(state, bottle, crates) }
}
