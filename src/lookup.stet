// Finds what a request names, or fails with the response that says it's unknown.
import error
import ./allowance { CratesByBottle }
import ./limits
import ./loads { Load }
import ./returns { Empties }
import ./state { Bar, Container, State }
import ./units { Count }

pub fn bar(state: State, id: Str) -> Bar { error.found(state.bars.get(id)) }

pub fn load(state: State, bottle: Str, crates: Size) -> Load {
  limits.load_of(state, bottle, crates)
    else fail error.new(422, "That isn't a bottle that we deliver.", code: "unknown_bottle")
}

pub fn check_bottle(state: State, bottle: Str) { _ = load(state, bottle, 0) }

pub fn check_bottles(state: State, crates_by_bottle: CratesByBottle) {
  for bottle, _ in crates_by_bottle { check_bottle(state, bottle) }
}

pub fn container(state: State, id: Str) -> Container {
  state.containers.get(id)
    else fail error.new(422, "There's no such container type.", code: "unknown_container")
}

pub fn check_ours(state: State, id: Str) {
  if container(state, id).kind is :other_brand {
    fail error.new(422, "A bar can't hold another brand's bottles.", code: "other_brand")
  }
}

pub fn own_empties(state: State, id: Str, count: Count, is_broken: Bool = false) -> Empties {
  if container(state, id).kind is :other_brand {
    fail error.new(
      422,
      "Another brand's bottle has to be whole, and to offset one of ours.",
      code: "other_brand",
    )
  }

  returns.own(id, count, is_broken)
}

pub fn empties(state: State, id: Str, count: Count, offsets: Str) -> Empties {
  claim if succeeds {
    result.container == id and result.count == count and result.offsets == offsets
  }

  claim if succeeds {
    (result.turn is :exchange) == (offsets != id and state.containers.row(id)?.kind == :bottle)
  }

  claim if offsets == id {
    fails or result.ratio.bottles == result.ratio.count_as
  } else if state.interchanges.row((id, offsets)) is some(declared) {
    succeeds and result.ratio == declared
  } else {
    fails
  }

  if offsets == id { return own_empties(state, id, count) }
  ratio = state.interchanges.get((id, offsets))
    else fail error.new(422, "Those two types aren't interchangeable.", code: "not_interchangeable")
  turn: returns.Turn = if state.containers.get(id)?.kind == :bottle { :exchange } else { :first }
  Empties { container: id, count, offsets, ratio, turn }
}
