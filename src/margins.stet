// A substitute joins any exchange of the same bottles that the visit already has. Their fractions
// can then add up, and use bottles that the exchange had left over to come off their own holding.
// Where the plan needs the room that those made, it asks for a margin on top of what the ratio
// gives. That's worked out as if the exchange came ahead of the others, since it then has the most
// to offset and leaves the fewest over, so the margin is enough wherever the driver puts its lines.
import ./ledger { Movement }
import ./loads { Tally }
import ./plans { Plan }
import ./returns { Empties }

// By the bottle that's handed over, and the one that it offsets.
pub type Margins = Map<(Text, Text), Size>

// An exchange of our own bottles. `to_offset` is what the bar holds of the type that it offsets,
// before any such exchange is credited.
pub data Exchange { empties: Empties, to_offset: Size }

// Returns how many of its bottles the exchange would leave unused, if it had this many more.
fn Exchange.unused(self, more: Size = 0) -> Size {
  @empties.ratio.unused(@empties.count + more, @to_offset)
}

// Picks the exchanges out of a visit's pooled empties. `held` is from before any are credited.
pub fn exchanges_in(all: [Empties], held: Tally) -> List<Exchange> {
  claim every exchange in result {
    all.has(exchange.empties) and exchange.empties.turn is :exchange
  }

  ours = all.filter(empties => empties.turn is :exchange)
  if ours.is_empty() { return [] }

  var credited_first = Tally {}
  for Empties { count, offsets, ratio, turn, .. } in all {
    if turn is :first { credited_first.add(offsets, ratio.credit_for(count)) }
  }

  ours.map(empties => {
    to_offset = max(held.of(empties.offsets) - credited_first.of(empties.offsets), 0)
    Exchange { empties, to_offset }
  })
}

// `held` is what the bar holds after these credits. Where two exchanges of one bottle compete for
// what it can spare, the earlier one gets it.
pub fn of(
  exchanges: [Exchange],
  credits: [Movement],
  plan: Plan,
  held: Tally,
  limits: Tally,
) -> Margins {
  claim every (bottle, offsets), margin in result {
    margin == 0 or any exchange in exchanges {
      exchange.empties.container == bottle
        and exchange.empties.offsets == offsets
        and exchange.empties.count > 0
    }
  }

  // How many fewer of each type could come back, with all that's sent still fitting.
  sent = loads.tally_of(plan.unload + plan.after_empties)
  var spare = Tally {}
  for credit in credits { spare.add(credit.container, credit.surplus) }
  for container, count in sent.counts {
    left = held.of(container) - plan.empties.of(container) + count
    if count > 0 { spare.add(container, limits.of(container) - left) }
  }

  var margins = Margins()
  for exchange in exchanges {
    Empties { container, offsets, ratio, .. } = exchange.empties
    if sent.of(container) == 0 or exchange.unused() == 0 { continue }
    fewest = ratio.bottles_for(plan.empties.of(offsets))

    // This ends by the next multiple of `ratio.bottles`, which adds no fraction.
    var count = fewest
    while exchange.unused() - exchange.unused(more: count) > spare.of(container) { count += 1 }
    spare.add(container, min(exchange.unused(more: count) - exchange.unused(), 0))
    margins[(container, offsets)] = count - fewest
  }

  margins
}
