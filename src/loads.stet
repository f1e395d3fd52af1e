// Counts the containers in full crates, and trims an order to fit a bar's limits.
import ./units { PerCrate }

// Some full crates of one type of bottle.
pub data Load { bottle: Text, crate: Text, per_crate: PerCrate, crates: Size } where bottle != crate

// Whether just the first `count` of these crates leave a bar that holds `held` of their bottles
// within a limit of so many full crates.
pub spec fn Load.has_within(self, count: Int, limit: Int, held: Int) -> Bool {
  0 <= count <= @crates
    and (count == 0 or held + count * @per_crate <= limit * @per_crate)
    and (count == @crates or held + (count + 1) * @per_crate > limit * @per_crate)
}

pub fn Load.crates_within(self, limit: Size, held: Size) -> Size {
  claim @has_within(result, limit, held)

  (limit - held.ceil_div(@per_crate)).clamp(0, @crates)
}

// A count for each container type, which is 0 unless it's been set.
pub data Tally { counts: Map<Text, Size> = Map() }

pub fn Tally.of(self, container: Str) -> Size { @counts.get(container) else 0 }

pub fn Tally.add(edit self, container: Str, count: Int) {
  claim every other: Text {
    @of(other) == (old self).of(other) + if other == container { count } else { 0 }
  }

  @counts[container] = @of(container) + count
}

// How many containers of one type there are in a load.
pub spec fn share(load: Load, container: Str) -> Int {
  if container == load.bottle { return load.crates * load.per_crate }
  if container == load.crate { load.crates } else { 0 }
}

pub spec fn total(loads: [Load], container: Str) -> Int {
  loads.sum(load => share(load, container))
}

pub fn Tally.add_load(edit self, load: Load) {
  claim every container: Text {
    @of(container) == (old self).of(container) + share(load, container)
  }

  @add(load.bottle, load.crates * load.per_crate)
  @add(load.crate, load.crates)
}

pub fn tally_of(loads: [Load]) -> Tally {
  claim every container: Text { result.of(container) == total(loads, container) }

  var tally = Tally {}
  for load in loads { tally.add_load(load) }
  tally
}

// Whether `part` has some of each line of `order`, and nothing else.
pub spec fn is_part_of(part: [Load], order: [Load]) -> Bool {
  part.size == order.size and every i in 0..order.size {
    part[i].crates <= order[i].crates and order[i] == Load { ..part[i], crates: order[i].crates }
  }
}

// Whether one more crate of this load would leave a bar over a limit.
pub spec fn is_full_of(load: Load, held: Tally, limits: Tally) -> Bool {
  held.of(load.bottle) + load.per_crate > limits.of(load.bottle)
    or held.of(load.crate) + 1 > limits.of(load.crate)
}

// Returns how much of each line fits, and adds that to `held`. Where lines compete for room, the
// earlier one gets it.
pub fn trim(order: [Load], edit held: Tally, limits: Tally) -> List<Load> {
  claim is_part_of(result, order)
  claim every container: Text {
    held.of(container) == (old held).of(container) + total(result, container)
  }

  // A bar that gets any of a type ends up within its limit for that type.
  claim every container: Text {
    total(result, container) == 0 or held.of(container) <= limits.of(container)
  }

  // No crate that would fit is held back.
  claim every i in 0..order.size {
    result[i].crates == order[i].crates or is_full_of(order[i], held, limits)
  }

  var fitting = List<Load>()
  for line in order {
    load = Load { ..line, crates: min(line.crates, room_for(line, held, limits)) }
    held.add_load(load)
    fitting.push(load)
  }

  fitting
}

// Returns how many more full crates of this kind fit. A bar that's over a limit has room for none.
fn room_for(load: Load, held: Tally, limits: Tally) -> Int {
  by_bottles = (limits.of(load.bottle) - held.of(load.bottle)) / load.per_crate
  by_crates = limits.of(load.crate) - held.of(load.crate)
  max(min(by_bottles, by_crates), 0)
}
