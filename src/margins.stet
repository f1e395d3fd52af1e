// A substitute joins any exchange of the same bottles that the visit already has. Their fractions
// can then add up, and use bottles that the exchange had left over to come off their own holding.
// Where the plan needs the room that those made, it asks for a margin on top of what the ratio
// gives. That's worked out as if the exchange came ahead of the others, since it then has the most
// to offset and leaves the fewest over, so the margin is enough wherever the driver puts its lines.
import ./ledger { Movement }
import ./loads { Tally }
import ./plans { Plan }
import ./returns { Empties, Exchange }

// By the bottle that's handed over, and the one that it offsets.
pub type Margins = Map<(Text, Text), Size>

// `held` is what the bar holds after these credits. Where two exchanges of one bottle compete for
// what it can spare, the earlier one gets it.
pub fn of(
  exchanges: [Exchange],
  credits: [Movement],
  plan: Plan,
  held: Tally,
  limits: Tally,
) -> Margins {
  claim every (bottle, offsets), margin in result {
    margin == 0 or any exchange in exchanges {
      exchange.empties.container == bottle
        and exchange.empties.offsets == offsets
        and exchange.empties.count > 0
    }
  }

  // How many fewer of each type could come back, with all that's sent still fitting.
  sent = loads.tally_of(plan.unload + plan.after_empties)
  var spare = Tally {}
  for credit in credits { spare.add(credit.container, credit.surplus) }
  for container, count in sent.counts {
    left = held.of(container) - plan.empties.of(container) + count
    if count > 0 { spare.add(container, limits.of(container) - left) }
  }

  var margins = Margins()
  for exchange in exchanges {
    Empties { container, offsets, ratio, .. } = exchange.empties
    if sent.of(container) == 0 or exchange.unused() == 0 { continue }
    fewest = ratio.bottles_for(plan.empties.of(offsets))

    // This ends by the next multiple of `ratio.bottles`, which adds no fraction.
    var count = fewest
    while exchange.unused() - exchange.unused(more: count) > spare.of(container) { count += 1 }
    spare.add(container, min(exchange.unused(more: count) - exchange.unused(), 0))
    margins[(container, offsets)] = count - fewest
  }

  margins
}
