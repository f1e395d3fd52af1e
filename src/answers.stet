// What a driver is told about a visit.
import json { Json }
import ./ledger { Movement }
import ./loads { Load }
import ./margins { Margins }
import ./plans { Plan }
import ./state { State }

// The last three counts add up to `ordered`.
pub data Line is Json {
  bottle: Text,
  ordered: Size,
  unload: Size,
  after_empties: Size,
  over_limit: Size,
}

// Collecting `count` of this container makes room, and so does any one choice from `instead`.
pub data Need is Json { container: Text, count: Size, instead: List<Substitute> }
pub data Substitute is Json { bottle: Text, count: Size }

// `record` is none unless the visit was saved. `stopped` is the reason, if a stop is why none of
// the order is unloaded.
pub data Answer is Json {
  record: Text?,
  credits: List<Movement>,
  order: List<Line>,
  make_room: List<Need>,
  stopped: Text?,
}

// Whether these are the declared substitutes, each with the fewest bottles that earn the credit and
// its margin on top.
spec fn are_substitutes(
  instead: [Substitute],
  state: State,
  margins: Margins,
  container: Str,
  credit: Int,
) -> Bool {
  (every offer in instead {
    count = offer.count - (margins.get((offer.bottle, container)) else 0)
    state.interchanges.row((offer.bottle, container)) is some(ratio)
      and count * ratio.count_as / ratio.bottles >= credit
      and (count == 0 or (count - 1) * ratio.count_as / ratio.bottles < credit)
  })
    and every bottle: Text {
      state.interchanges.row((bottle, container)) is none
        or any offer in instead { offer.bottle == bottle }
    }
}

pub fn of(
  state: State,
  credits: [Movement],
  order: [Load],
  plan: Plan,
  margins: Margins,
  stopped: Str?,
  record: Str? = none,
) -> Answer {
  claim result.record == record and result.credits == credits
  claim result.order.size == order.size and every i, line in result.order {
    line.bottle == order[i].bottle
      and line.ordered == order[i].crates
      and line.unload == plan.unload[i].crates
      and line.after_empties == plan.after_empties[i].crates
      and line.unload + line.after_empties + line.over_limit == line.ordered
  }

  // The driver is asked for just the plan's empties, and for each type once.
  claim result.make_room.all_distinct(need => need.container)
  claim every container: Text {
    plan.empties.of(container) == 0 or any need in result.make_room { need.container == container }
  }

  claim every need in result.make_room {
    need.count == plan.empties.of(need.container)
      and are_substitutes(need.instead, state, margins, need.container, need.count)
  }

  lines = List.filled_by(order.size, i => {
    (ordered, unload, after_empties) =
      (order[i].crates, plan.unload[i].crates, plan.after_empties[i].crates)
    Line {
      bottle: order[i].bottle,
      ordered,
      unload,
      after_empties,
      over_limit: ordered - unload - after_empties,
    }
  })

  make_room = plan.empties.counts.map((container, count) => {
    Need { container, count, instead: substitutes(state, margins, container, count) }
  })

  Answer { record, credits, order: lines, make_room, stopped }
}

fn substitutes(state: State, margins: Margins, container: Str, count: Size) -> List<Substitute> {
  claim are_substitutes(result, state, margins, container, count)

  declared = state.interchanges.all_with_key(it => it.offsets, container).to_list()
  declared.map((((bottle, _), ratio)) => {
    margin = margins.get((bottle, container)) else 0
    Substitute { bottle, count: ratio.bottles_for(count) + margin }
  })
}
