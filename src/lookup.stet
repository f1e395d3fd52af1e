// Finds what a request names, or fails with the response that says it's unknown.
import error
import ./allowance { CratesByBottle }
import ./limits
import ./loads { Load }
import ./returns { Empties }
import ./state { Bar, Container, State }
import ./units { Count }

pub fn bar(state: State, id: Str) -> Bar { error.found(state.bars.get(id)) }

pub fn load(state: State, bottle: Str, crates: Size) -> Load {
  limits.load_of(state, bottle, crates)
    else fail error.new(422, "That isn't a bottle that we deliver.", code: "unknown_bottle")
}

pub fn check_bottles(state: State, crates_by_bottle: CratesByBottle) {
  for bottle, crates in crates_by_bottle { _ = load(state, bottle, crates) }
}

pub fn container(state: State, id: Str) -> Container {
  state.containers.get(id)
    else fail error.new(422, "There's no such container type.", code: "unknown_container")
}

pub fn empties(state: State, id: Str, count: Count) -> Empties {
  if container(state, id).kind is :other_brand {
    fail error.new(422, "No bar holds another brand's bottles from us.", code: "other_brand")
  }

  Empties { container: id, count }
}
