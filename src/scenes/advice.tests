// Checks against the model that the empties which a plan asks for make the room that it promises.
import server/scenarios { Reply }
import ../drawn { Few }
import ../model { Bottle, Glass, Model, Pickup, Ratios }

// A visit to the model of a bar as it was before, and the server's plan for it.
pub data Advice {
  bar: Model,
  ratios: Ratios,
  pickups: List<Pickup>,
  order: List<(Bottle, Few)>,
  planned: Reply,
}

// `emptied` is the bar once the visit's own empties are off.
pub fn Advice.check(self, emptied: Model) {
  var offers = Map<Glass, Map<Text, Int>>()
  for i in 0..@planned.int_at("make_room.size") {
    need = "make_room.{i}"
    (container, count) = (@planned.text_at("{need}.container"), @planned.int_at("{need}.count"))
    expect 1 <= count <= emptied.held(container)

    substitutes = @ratios.substitutes(container, count)
    expect @planned.int_at("{need}.instead.size") == substitutes.size
    for j, (glass, fewest) in substitutes {
      expect @planned.text_at("{need}.instead.{j}.bottle") == glass.name
      offered = @planned.int_at("{need}.instead.{j}.count")
      expect offered >= fewest and @is_kept(glass, Map.of_pairs([(container, offered)]))
      offers.get_or_insert(glass, Map())[container] = offered

      // More than the ratio asks is offered only if it's needed, perhaps beside another offer.
      if offered > fewest and @types_offset_by(glass) < 2 {
        for fewer in fewest..offered {
          expect not @is_kept(glass, Map.of_pairs([(container, fewer)]))
        }
      }
    }
  }

  expect @is_kept(:rival, Map())
  for glass, instead in offers { expect @is_kept(glass, instead) }
}

// Whether each line would unload what the plan promised, had the driver also collected the empties
// that it asks for. `instead` has the counts of this glass that replace some of those, by type. The
// lines of those exchanges are tried before, between and after the others.
fn Advice.is_kept(self, glass: Glass, instead: Map<Text, Int>) -> Bool {
  var moved = List<Pickup>(), others = List<Pickup>()
  for pickup in @pickups {
    if pickup is :exchanged(given, _, offsets) and given == glass and instead.has(offsets.name) {
      moved.push(pickup)
    } else {
      others.push(pickup)
    }
  }

  for offsets, count in instead {
    bottle = Bottle.from_name(offsets) else panic("only a bottle has substitutes")
    for done in 0..count by 150 {
      moved.push(:exchanged(glass, [min(count - done, 150)], bottle))
    }
  }

  for at in 0..=others.size {
    if not @is_kept_by(others[..at] + moved + others[at..], instead) { return false }
  }

  true
}

// `pickups` already have the substitutes in `instead`.
fn Advice.is_kept_by(self, pickups: [Pickup], instead: Map<Text, Int>) -> Bool {
  var bar = @bar.after_pickups(@ratios, pickups) else return false
  for i in 0..@planned.int_at("make_room.size") {
    container = @planned.text_at("make_room.{i}.container")
    if not instead.has(container) {
      bar.take_off(container, @planned.int_at("make_room.{i}.count"))
    }
  }

  for i, (bottle, crates) in @order {
    promised = @planned.int_at("order.{i}.unload") + @planned.int_at("order.{i}.after_empties")
    expect @planned.int_at("order.{i}.over_limit") == crates - promised
    if bar.unload(bottle, crates) != promised { return false }
  }

  true
}

// How many other types the visit exchanges this bottle for, if it's one of ours.
fn Advice.types_offset_by(self, glass: Glass) -> Int {
  Bottle.all.count(bottle => {
    glass is not :rival
      and glass.name != bottle.name
      and @pickups.any(
        each => each is :exchanged(given, _, offsets) and given == glass and offsets == bottle
      )
  })
}
