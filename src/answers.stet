// What a driver is told about a visit.
import json { Json }
import ./ledger { Movement }
import ./loads { Load }
import ./plans { Plan }
import ./state { State }

// The last three counts add up to `ordered`.
pub data Line is Json {
  bottle: Text,
  ordered: Size,
  unload: Size,
  after_empties: Size,
  over_limit: Size,
}

// Collecting `count` of this container makes room, and so does any one choice from `instead`.
pub data Need is Json { container: Text, count: Size, instead: List<Substitute> }
pub data Substitute is Json { bottle: Text, count: Size }

// `record` is none unless the visit was saved.
pub data Answer is Json {
  record: Text?,
  credits: List<Movement>,
  order: List<Line>,
  make_room: List<Need>,
}

pub fn of(
  state: State,
  credits: [Movement],
  order: [Load],
  plan: Plan,
  record: Str? = none,
) -> Answer {
  lines = List.filled_by(order.size, i => {
    (ordered, unload, after_empties) =
      (order[i].crates, plan.unload[i].crates, plan.after_empties[i].crates)
    Line {
      bottle: order[i].bottle,
      ordered,
      unload,
      after_empties,
      over_limit: ordered - unload - after_empties,
    }
  })

  make_room = plan.empties.counts.map((container, count) => {
    Need { container, count, instead: substitutes(state, container, count) }
  })

  Answer { record, credits, order: lines, make_room }
}

fn substitutes(state: State, container: Str, count: Size) -> List<Substitute> {
  declared = state.interchanges.all_with_key(it => it.offsets, container).to_list()
  declared.map((((bottle, _), ratio)) => Substitute { bottle, count: ratio.bottles_for(count) })
}
