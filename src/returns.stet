// Credits a bar for its empties. Nothing here is given a limit, so no limit can block a return.
import ./ledger { Exchanged, Movement }
import ./loads { Tally }
import ./units { RatioTerm }

// This many `bottles` of one type `count_as` that many of another.
pub data Ratio { bottles: RatioTerm, count_as: RatioTerm }

// A fraction of a bottle earns nothing.
pub fn Ratio.credit_for(self, count: Size) -> Size { count * @count_as / @bottles }

// Returns the fewest bottles that earn this much credit.
pub fn Ratio.bottles_for(self, credit: Size) -> Size {
  claim result * @count_as / @bottles >= credit
  claim result == 0 or (result - 1) * @count_as / @bottles < credit

  (credit * @bottles).ceil_div(@count_as)
}

// Returns how many of `count` bottles aren't needed to earn all that they can, when the bar holds
// `held` of the type that they offset.
pub fn Ratio.unused(self, count: Size, held: Size) -> Size {
  claim result <= count
  claim min((count - result) * @count_as / @bottles, held)
    == min(count * @count_as / @bottles, held)

  count - @bottles_for(min(@credit_for(count), held))
}

const one_for_one = Ratio { bottles: 1, count_as: 1 }

// Some containers of one type that a driver collects, and the type that they're credited to. Crates
// and bottles are counted separately, so a partial crate is one crate and the bottles in it.
pub data Empties { container: Text, count: Size, offsets: Text, ratio: Ratio, turn: Turn }
  where container != offsets or (ratio.bottles == ratio.count_as and turn is not :exchange)

// When some empties are credited. `first` is for whole ones of their own type, and other brands'
// bottles. `exchange` is for our own bottles in place of another type.
pub type Turn = first | exchange | broken

// Returns empties that are credited to their own type.
pub fn own(container: Str, count: Size, is_broken: Bool = false) -> Empties {
  turn: Turn = if is_broken { :broken } else { :first }
  Empties { container, count, offsets: container, ratio: one_for_one, turn }
}

// Whether a movement is the record of these empties, at their ratio and rounded down.
pub spec fn is_record_of(credit: Movement, empties: Empties) -> Bool {
  credit.container == empties.offsets
    and credit.kind
      == (if empties.turn is :broken { ledger.Kind.broken } else { ledger.Kind.returned })
    and credit.count + credit.surplus == empties.worth()
    and match credit.exchanged {
      some(given) => given.bottle == empties.container
        and given.count == empties.count
        and given.bottle != empties.offsets
      none => empties.container == empties.offsets
    }
}

pub spec fn Empties.worth(self) -> Int { @count * @ratio.count_as / @ratio.bottles }

// How far these movements lower what a bar holds of a container type.
pub spec fn credited(credits: [Movement], container: Str) -> Int {
  credits.sum(credit => if credit.container == container { credit.count } else { 0 })
}

// How many bottles of this type these movements used to offset other types.
pub spec fn used(credits: [Movement], bottle: Str) -> Int {
  credits.sum(credit => {
    if credit.exchanged is some(given) and given.bottle == bottle { given.count } else { 0 }
  })
}

// How many containers of this type these movements took back as that type, even as surplus.
pub spec fn taken_as_own(credits: [Movement], container: Str) -> Int {
  credits.sum(credit => {
    is_own = credit.container == container and credit.exchanged is none
    if is_own { credit.count + credit.surplus } else { 0 }
  })
}

// The credit that these empties earn toward a container type, if the bar holds that many.
pub spec fn offered(all: [Empties], container: Str) -> Int {
  all.sum(empties => if empties.offsets == container { empties.worth() } else { 0 })
}

// How many of a container type these empties have that offset this type.
pub spec fn handed_over(all: [Empties], container: Str, offsets: Str) -> Int {
  all.sum(each => if each.container == container and each.offsets == offsets {
    each.count
  } else {
    0
  })
}

// How many bottles of this type these empties have that offset other types.
pub spec fn in_exchange(all: [Empties], bottle: Str) -> Int {
  all.sum(each => if each.container == bottle and each.offsets != bottle { each.count } else { 0 })
}

// Whether a movement takes some of these empties back for no more than their ratio. If they're ours
// in exchange, one fewer would have earned less.
pub spec fn is_credit_for(credit: Movement, empties: Empties) -> Bool {
  Ratio { bottles, count_as } = empties.ratio
  credit.container == empties.offsets
    and credit.kind is :returned | :broken
    and match credit.exchanged {
      some(given) => given.bottle == empties.container
        and given.bottle != empties.offsets
        and credit.count * bottles <= given.count * count_as
        and (empties.turn is not :exchange
          or (given.count > 0 and (given.count - 1) * count_as / bottles < credit.count))
      none => empties.container == empties.offsets
    }
}

pub spec fn is_pooled(all: [Empties]) -> Bool {
  every i in 0..all.size {
    every j in 0..i { not all[j].is_same_exchange(all[i]) }
  }
}

// Puts together the bottles of one type that offset the same other type, so that their worth is
// rounded down once, however the driver counted them.
pub fn pool_exchanges(all: [Empties]) -> List<Empties> {
  claim is_pooled(result)
  claim every container: Text {
    every offsets: Text {
      handed_over(result, container, offsets) == handed_over(all, container, offsets)
    }
  }

  claim every bottle: Text { in_exchange(result, bottle) == in_exchange(all, bottle) }
  claim every pile in result {
    any empties in all { pile == Empties { ..empties, count: pile.count } }
  }

  var pooled = List<Empties>()
  for empties in all {
    if pooled.find_where(earlier => earlier.is_same_exchange(empties)) is some(at) {
      pooled[at].count += empties.count
    } else {
      pooled.push(empties)
    }
  }

  pooled
}

fn Empties.is_same_exchange(self, other: Empties) -> Bool {
  @container != @offsets and @container == other.container and @offsets == other.offsets
}

// Takes a visit's pooled empties off `held`, and returns their movements in the order of crediting.
pub fn take_all_back(all: [Empties], edit held: Tally) -> List<Movement> {
  claim every container: Text {
    before = (old held).of(container)
    unused = in_exchange(all, container) - used(result, container)
    unused >= 0
      and taken_as_own(result, container) == handed_over(all, container, container) + unused
      and credited(result, container) == min(offered(all, container) + unused, before)
      and held.of(container) == before - credited(result, container)
  }

  claim every credit in result { credit.surplus == 0 or held.of(credit.container) == 0 }
  claim every credit in result {
    credit.kind is :returned | :broken
      and (credit.exchanged is none or any empties in all { is_credit_for(credit, empties) })
  }

  whole = all.filter(each => each.turn is :first)
  ours = all.filter(each => each.turn is :exchange)
  glass = all.filter(each => each.turn is :broken)
  proof add_up_by_turn(all)
  first = take_each_back(whole, edit held)
  spec after_first = held
  Exchanges { credits: exchanged, unused } = exchange_ours(ours, edit held)
  spec after_ours = held
  returned = take_each_back(unused, edit held)
  spec after_unused = held
  broken = take_each_back(glass, edit held)
  prove every id: Text {
    held.of(id) <= after_unused.of(id) <= after_ours.of(id) <= after_first.of(id)
  }

  proof add_up_by_part(first, exchanged, returned, broken)
  spec credits = first + exchanged + returned + broken
  prove every id: Text {
    in_exchange(all, id) - used(credits, id) == offered(unused, id)
  }

  prove every credit in first {
    any empties in all { is_credit_for(credit, empties) }
  }

  prove every credit in exchanged {
    any empties in all { is_credit_for(credit, empties) }
  }

  prove every credit in broken {
    any empties in all { is_credit_for(credit, empties) }
  }

  prove every credit in returned { credit.exchanged is none }
  first + exchanged + returned + broken
}

// `unused` has the bottles that the exchanges didn't need, as empties of their own type.
data Exchanges { credits: List<Movement>, unused: List<Empties> }

// Each exchange uses the fewest of its bottles that earn all that it can get, and has a movement
// only if it uses any.
fn exchange_ours(all: [Empties], edit held: Tally) -> Exchanges {
  proved require every empties in all { empties.turn is :exchange }
  claim every container: Text {
    before = (old held).of(container)
    credited(result.credits, container) == min(offered(all, container), before)
      and held.of(container) == before - credited(result.credits, container)
  }

  claim every bottle: Text {
    unused = in_exchange(all, bottle) - used(result.credits, bottle)
    unused >= 0
      and taken_as_own(result.credits, bottle) == 0
      and handed_over(result.unused, bottle, bottle) == unused
      and offered(result.unused, bottle) == unused
      and in_exchange(result.unused, bottle) == 0
  }

  claim every empties in result.unused { empties.container == empties.offsets }
  claim every credit in result.credits { credit.surplus == 0 or held.of(credit.container) == 0 }
  claim every credit in result.credits {
    any empties in all { is_credit_for(credit, empties) }
  }

  var credits = List<Movement>(), unused = List<Empties>()
  for done, empties in all {
    invariant every container: Text {
      before = (old held).of(container)
      credited(credits, container) == min(offered(all[..done], container), before)
        and held.of(container) == before - credited(credits, container)
    }

    invariant every bottle: Text {
      left_over = in_exchange(all[..done], bottle) - used(credits, bottle)
      left_over >= 0
        and taken_as_own(credits, bottle) == 0
        and handed_over(unused, bottle, bottle) == left_over
        and offered(unused, bottle) == left_over
        and in_exchange(unused, bottle) == 0
    }

    left = empties.ratio.unused(empties.count, held.of(empties.offsets))
    count = empties.count - left
    if count > 0 {
      credits.push(take_back(Empties { ..empties, count }, edit held))
    }

    if left > 0 { unused.push(own(empties.container, left)) }
  }

  Exchanges { credits, unused }
}

// Returns a movement for each, and takes them off `held`.
fn take_each_back(all: [Empties], edit held: Tally) -> List<Movement> {
  claim result.size == all.size and every i, empties in all { is_record_of(result[i], empties) }
  claim every container: Text {
    before = (old held).of(container)
    credited(result, container) == min(offered(all, container), before)
      and held.of(container) == before - credited(result, container)
  }

  claim every container: Text {
    used(result, container) == in_exchange(all, container)
      and taken_as_own(result, container) == handed_over(all, container, container)
  }

  claim every credit in result { credit.surplus == 0 or held.of(credit.container) == 0 }

  var credits = List<Movement>()
  for empties in all { credits.push(take_back(empties, edit held)) }
  credits
}

// Takes what the empties are worth off `held`. Any of that which the bar doesn't hold is surplus.
fn take_back(empties: Empties, edit held: Tally) -> Movement {
  claim result.container == empties.offsets
  claim result.kind
    == if empties.turn is :broken { ledger.Kind.broken } else { ledger.Kind.returned }
  claim every container: Text {
    held.of(container)
      == (old held).of(container) - if container == result.container { result.count } else { 0 }
  }

  // They earn no more than the ratio, and lose less than one bottle to rounding.
  claim 0
    <= empties.count * empties.ratio.count_as
      - (result.count + result.surplus) * empties.ratio.bottles
    < empties.ratio.bottles

  // A bar is never denied credit for what it holds.
  claim result.surplus == 0 or held.of(result.container) == 0

  Empties { container, count, offsets, ratio, turn } = empties
  worth = ratio.credit_for(count)
  credited = min(worth, held.of(offsets))
  held.add(offsets, -credited)
  Movement {
    container: offsets,
    kind: if turn is :broken { :broken } else { :returned },
    count: credited,
    surplus: worth - credited,
    exchanged: if container != offsets { Exchanged { bottle: container, count } } else { none },
  }
}

// ## Lemmas

proof fn add_up_by_turn(all: [Empties]) {
  spec first = all.filter(each => each.turn is :first)
  spec ours = all.filter(each => each.turn is :exchange)
  spec broken = all.filter(each => each.turn is :broken)
  claim every id: Text {
    offered(all, id) == offered(first, id) + offered(ours, id) + offered(broken, id)
      and in_exchange(all, id)
        == in_exchange(first, id) + in_exchange(ours, id) + in_exchange(broken, id)
      and handed_over(all, id, id) == handed_over(first, id, id) + handed_over(broken, id, id)
  }

  decreases all.size

  if not all.is_empty() { add_up_by_turn(all[..all.size - 1]) }
}

proof fn add_up_by_part(a: [Movement], b: [Movement], c: [Movement], d: [Movement]) {
  spec all = a + b + c + d
  claim every id: Text {
    credited(all, id) == credited(a, id) + credited(b, id) + credited(c, id) + credited(d, id)
      and used(all, id) == used(a, id) + used(b, id) + used(c, id) + used(d, id)
      and taken_as_own(all, id)
        == taken_as_own(a, id) + taken_as_own(b, id) + taken_as_own(c, id) + taken_as_own(d, id)
  }
}

// A ratio, by the bottle that's handed over and the one that it offsets.
type Declared = ((Text, Text), Ratio)

spec fn earned_under(declared: Declared, all: [Empties], container: Str) -> Int {
  ((bottle, offsets), ratio) = declared
  if offsets == container and bottle != offsets {
    handed_over(all, bottle, offsets) * ratio.count_as / ratio.bottles
  } else {
    0
  }
}

// Once empties are pooled, each ratio is applied to all that's handed over under it.
pub proof fn rounds_once(all: [Empties], ratios: [Declared], container: Str) {
  require is_pooled(all), ratios.all_distinct(row => row.0)
  require every empties in all {
    if empties.container == empties.offsets {
      empties.ratio.bottles == empties.ratio.count_as
    } else {
      any row in ratios { row == ((empties.container, empties.offsets), empties.ratio) }
    }
  }

  claim offered(all, container)
    == handed_over(all, container, container) + ratios.sum(row => earned_under(row, all, container))
  decreases all.size

  last = all.last() else return
  rest = all[..all.size - 1]
  rounds_once(rest, ratios, container)
  if last.container == last.offsets {
    sum_same(
      ratios,
      row => earned_under(row, all, container),
      row => earned_under(row, rest, container),
    )
    return
  }

  at = ratios.find_where(row => row.0 == (last.container, last.offsets)) else return
  prove handed_over(rest, last.container, last.offsets) == 0
  sum_differs_at(
    ratios,
    at,
    row => earned_under(row, all, container),
    row => earned_under(row, rest, container),
  )
}
