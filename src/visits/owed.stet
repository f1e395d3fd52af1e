// What a visit's empties are owed, for claims. These read only the catalog and the ratios, so they
// can't depend on a limit or a stop.
part of visits

spec fn is_ours(state: State, container: Str) -> Bool {
  state.containers.row(container)?.kind is some(:crate | :bottle)
}

spec fn CollectedLine.is_valid(self, state: State) -> Bool {
  offsets = @offsets else @container
  if offsets == @container { return is_ours(state, @container) }
  state.interchanges.row((@container, offsets)) is not none
}

// Whether every line names a known type or a declared exchange.
spec fn Visit.is_valid(self, state: State) -> Bool {
  @order.all(line => state.containers.row(line.bottle)?.packing is not none)
    and @collected.all(line => line.is_valid(state))
    and @broken.all(line => is_ours(state, line.container))
}

// How many of a container type are handed over to offset this type, on all of the lines together.
spec fn Visit.handed_over(self, container: Str, offsets: Str) -> Int {
  @collected.sum(line => {
    is_match = line.container == container and (line.offsets else line.container) == offsets
    if is_match { line.count } else { 0 }
  }) + @broken.sum(line => if line.container == container == offsets { line.count } else { 0 })
}

// The credit that the empties earn toward the type that they're entered against, if the bar holds
// that many. It depends only on how many are handed over, and not on how they're split into lines.
spec fn Visit.worth(self, state: State, container: Str) -> Int {
  @handed_over(container, container) + state.interchanges.entries().sum(row => {
    ((bottle, offsets), ratio) = row
    if offsets == container and bottle != offsets {
      @handed_over(bottle, offsets) * ratio.count_as / ratio.bottles
    } else {
      0
    }
  })
}

// How many bottles of this type are handed over to offset other types.
spec fn Visit.in_exchange(self, bottle: Str) -> Int {
  @collected.sum(line => {
    if line.container == bottle and (line.offsets else bottle) != bottle { line.count } else { 0 }
  })
}

// How many of those these credits don't use.
spec fn Visit.unused(self, credits: [Movement], bottle: Str) -> Int {
  @in_exchange(bottle) - returns.used(credits, bottle)
}

// Whether an exchange of our own bottles would have earned less with one bottle fewer.
spec fn wastes_none(credit: Movement, state: State) -> Bool {
  given = credit.exchanged else return true
  ratio = state.interchanges.row((given.bottle, credit.container)) else return false
  state.containers.row(given.bottle)?.kind != :bottle
    or (given.count > 0 and (given.count - 1) * ratio.count_as / ratio.bottles < credit.count)
}
