// Credits a bar for its empties. Nothing here is given a limit, so no limit can block a return.
import ./ledger { Movement }
import ./loads { Tally }
import ./units { Count }

// Some containers of one type that a driver collects. Crates and bottles are counted separately,
// so a partial crate is one crate and however many bottles are in it.
pub data Empties { container: Text, count: Count, is_broken: Bool = false }

// Takes the empties off `held`. Any that the bar doesn't hold are surplus.
pub fn take_back(empties: Empties, edit held: Tally) -> Movement {
  claim result.container == empties.container
  claim result.kind == if empties.is_broken { ledger.Kind.broken } else { ledger.Kind.returned }
  claim result.count + result.surplus == empties.count
  claim every container: Text {
    held.of(container)
      == (old held).of(container) - if container == result.container { result.count } else { 0 }
  }

  // A bar never holds less than nothing, and is never denied credit for what it holds.
  claim held.of(result.container) >= 0
  claim result.surplus == 0 or held.of(result.container) == 0

  Empties { container, count: worth, is_broken } = empties
  count = min(worth, held.of(container))
  held.add(container, -count)
  Movement {
    container,
    kind: if is_broken { :broken } else { :returned },
    count,
    surplus: worth - count,
  }
}
