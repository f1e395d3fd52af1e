// Says how much of an order may be unloaded, and which empties would make room for the rest.
import ./loads { Load, Tally, is_full_of, is_part_of, total, trim }

// `unload` and `after_empties` have a load for each line of the order. `after_empties` is what else
// would fit if the driver also collected `empties`.
pub data Plan { unload: List<Load>, after_empties: List<Load>, empties: Tally }

// How many of a container type the plan's two deliveries have together.
spec fn Plan.sent(self, container: Str) -> Int {
  total(@unload, container) + total(@after_empties, container)
}

pub fn plan(order: [Load], held: Tally, limits: Tally) -> Plan {
  claim is_part_of(result.unload, order) and is_part_of(result.after_empties, order)

  // What's unloaded leaves the bar within its limits, and no crate that would fit is held back.
  claim every container: Text {
    unloaded = total(result.unload, container)
    unloaded == 0 or held.of(container) + unloaded <= limits.of(container)
  }

  claim every i, line in order {
    result.unload[i].crates == line.crates
      or held.of(line.bottle) + total(result.unload, line.bottle) + line.per_crate
        > limits.of(line.bottle)
      or held.of(line.crate) + total(result.unload, line.crate) + 1 > limits.of(line.crate)
  }

  // The bar holds the empties, they make room, and one fewer wouldn't.
  claim every container: Text {
    empties = result.empties.of(container)
    left = held.of(container) - empties + result.sent(container)
    empties <= held.of(container)
      and if total(result.after_empties, container) == 0 {
        empties == 0
      } else {
        left <= limits.of(container) and (empties == 0 or left == limits.of(container))
      }
  }

  // A crate is left out of the plan only if it wouldn't fit with all of the old empties gone.
  claim every i, line in order {
    planned = result.unload[i].crates + result.after_empties[i].crates
    planned == line.crates
      or (planned < line.crates
        and (result.sent(line.bottle) + line.per_crate > limits.of(line.bottle)
          or result.sent(line.crate) + 1 > limits.of(line.crate)))
  }

  var stocked = copy held
  unload = trim(order, edit stocked, limits)
  rest =
    List.filled_by(order.size, i => Load { ..order[i], crates: order[i].crates - unload[i].crates })

  // This is the bar once it has given back everything that it held before.
  var emptied = loads.tally_of(unload)
  after_empties = trim(rest, edit emptied, limits)
  Plan { unload, after_empties, empties: shortfall(loads.tally_of(after_empties), stocked, limits) }
}

// Returns how many of each type have to go before `wanted` fits.
fn shortfall(wanted: Tally, held: Tally, limits: Tally) -> Tally {
  claim every container: Text {
    over = held.of(container) + wanted.of(container) - limits.of(container)
    result.of(container) == if wanted.of(container) > 0 { max(over, 0) } else { 0 }
  }

  var short = Tally {}
  for container, count in wanted.counts {
    over = held.of(container) + count - limits.of(container)
    if count > 0 and over > 0 { short.counts[container] = over }
  }

  short
}
