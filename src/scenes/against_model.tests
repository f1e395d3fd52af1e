// Compares the server with src/model.tests. The first test draws any history at all, and so seldom
// does much of any one thing. Each of the others draws just one kind of history.
import server/scenarios
import ../drawn { Days, DaysAway, Dozens, Few, Hours, Parts, Short }
import ../model { Bottle, Glass, Model, Part, Pickup, Ratios }
import ../state { UtcOffset }
import ./advice { Advice }
import ./api { our_containers, plan, undo }
import ./depot { Action, Bar, BarAction, Depot, lines_of }
import ./setup { with_bar }

with scenarios

type Actions = List<Action> where it.size <= 20

test "the server agrees with a plain model of two bars" (first_wait: Hours, actions: Actions) {
  set_time_limit(120s)
  with_bar((manager, driver) => {
    expect manager.put("/bars/ze-2", `{"name":"Next door"}`).status() == 201
    var depot = Depot { bars: [Model(), Model()], ratios: Ratios {}, manager, driver }
    opening: List<Action> = [
      :at_bar(:neighbor, :terms(28, [3, 5, 4], -5)),
      :declare(:rival, :amber, 3, 2),
      :declare(:green, :amber, 1, 1),
      :declare(:litre, :amber, 3, 5),
      :declare(:rival, :green, 2, 1),
      :declare(:amber, :litre, 5, 3),
      :wait_hours(first_wait),
    ]
    for action in opening { depot.act(action) }
    for action in actions {
      depot.act(action)
      for which in Bar.all { depot.compare(which) }
    }
  })
}

// ## Empties

test "a stocked bar's empties are credited as the model says" (
  first: Pickup,
  more: Short<Pickup>,
  order: Short<(Bottle, Few)>,
) {
  with_bar((manager, driver) => {
    var depot = Depot { bars: [Model()], ratios: Ratios {}, manager, driver }
    depot.act_at(:ze, :terms(14, [3, 2, 1], -3))
    for i, glass in Glass.all {
      for j, offsets in Bottle.all { depot.act(:declare(glass, offsets, i + 2, j + 1)) }
    }

    // By the last visits, the bar often holds less than it hands over.
    depot.visit(:ze, [], [(:amber, 3), (:green, 2), (:litre, 1)])
    for _ in 0..3 {
      depot.visit(:ze, [first, :broken(:amber, 5), :bottles(:amber, 30)] + more, order)
      depot.compare(:ze)
    }
  })
}

test "exchanges earn as much on many lines as on one" (
  bottles: Few,
  count_as: Few,
  rounds: Short<(Parts, Dozens)>,
) {
  with_bar((manager, driver) => {
    var depot = Depot { bars: [Model()], ratios: Ratios {}, manager, driver }
    for (glass, offsets) in [(Glass.rival, Bottle.amber), (:rival, :green), (:litre, :amber)] {
      depot.act(:declare(glass, offsets, bottles, count_as))
    }

    depot.visit(:ze, [], [(:amber, 10), (:green, 2)])
    var pickups = List<Pickup>()
    for (parts, count) in rounds {
      pickups.push(:exchanged(:rival, parts, :amber))
      pickups.push(:exchanged(:rival, [count], :green))
      pickups.push(:exchanged(:litre, [count], :amber))
    }

    depot.visit(:ze, pickups, [(:amber, 10), (:green, 2)])
    depot.compare(:ze)
  })
}

test "our own bottles are used in exchanges, and the rest are returned as their own type" (
  stock: [Few; 3],
  terms: [Few; 6],
  first: (Bottle, Parts, Bottle),
  more: Short<(Bottle, Parts, Bottle)>,
  others: Short<Pickup>,
) {
  with_bar((manager, driver) => {
    var depot = Depot { bars: [Model()], ratios: Ratios {}, manager, driver }
    depot.act_at(:ze, :terms(14, stock, -3))
    for i, glass in Glass.all {
      for j, offsets in Bottle.all {
        depot.act(:declare(glass, offsets, terms[i], terms[(i + j + 2) % 6]))
      }
    }

    depot.visit(:ze, [], [(:amber, stock[0]), (:green, stock[1]), (:litre, stock[2])])
    var pickups: List<Pickup> = [:exchanged(:green, first.1, :amber)]
    for (bottle, parts, offsets) in [first] + more {
      pickups.push(:exchanged(Glass.all[Int(bottle)], parts, offsets))
    }

    for _ in 0..3 {
      depot.visit(:ze, pickups + others, [(:green, 1)])
      depot.compare(:ze)
    }
  })
}

test "a substitute keeps a plan's promise, beside exchanges that leave bottles over" (
  ratios: [(Few, Few); 2],
  counts: [Few; 2],
  amber: Few,
  green: Few,
  crates: Few,
  has_litres: Bool,
) {
  with_bar((manager, driver) => {
    var depot = Depot { bars: [Model()], ratios: Ratios {}, manager, driver }
    depot.act_at(:ze, :terms(14, [3, 2, 3], -3))
    depot.act(:declare(:green, :amber, ratios[0].0, ratios[0].1))
    depot.act(:declare(:green, :litre, ratios[1].0, ratios[1].1))
    depot.visit(:ze, [], [(:amber, 3), (:green, 2), (:litre, 3)])

    // These leave the bar within a few bottles of room for a crate of green.
    var pickups: List<Pickup> = [
      :bottles(:green, 14 + green),
      :bottles(:amber, amber),
      :exchanged(:green, [counts[0]], :amber),
    ]
    if has_litres { pickups.push(:exchanged(:green, [counts[1]], :litre)) }
    depot.visit(:ze, pickups, [(:amber, crates), (:green, 1), (:litre, 2)])
  })
}

test "a substitute keeps a plan's promise, when exchanges compete for the last that a bar holds" (
  ratio: (Few, Few),
  count: Few,
  litres: Few,
  others: Short<(Glass, Few)>,
) {
  set_time_limit(120s)
  with_bar((manager, driver) => {
    var depot = Depot { bars: [Model()], ratios: Ratios {}, manager, driver }
    depot.act_at(:ze, :terms(14, [1, 3, 1], -3))

    // Only a ratio like this leaves bottles over, and lets two fractions add up.
    count_as = min(ratio.0 + 1, 7)
    depot.act(:declare(:green, :amber, min(count_as + ratio.1, 12), count_as))
    for glass in [Glass.litre, :rival] { depot.act(:declare(glass, :amber, 1, 1)) }
    depot.open(:ze, [(:amber, 70, 1), (:green, 53, 1)], [])
    exchanges = ([(Glass.litre, litres), (:green, count)] + others).map(((glass, given)) => {
      Pickup.exchanged(glass, [given], :amber)
    })

    // The amber crate needs all of the bar's amber gone, and the green crate is within a few
    // bottles.
    order: List<(Bottle, Few)> = [(:amber, 1), (:green, 1)]
    for amber in 1..=4 {
      for green in 1..=4 {
        pickups = exchanges + [:bottles(:amber, amber), :bottles(:green, green)]
        planned = plan(driver, lines_of(pickups, order))
        emptied = depot.bars[0].after_pickups(depot.ratios, pickups) else panic("they're declared")
        Advice { bar: depot.bars[0], ratios: depot.ratios, pickups, order, planned }.check(emptied)
      }
    }
  })
}

// ## Increases

test "only the crates within a bar's ordinary limit count as purchases" (
  cover_days: Days,
  minimums: [Few; 3],
  extra: [Few; 3],
  rounds: Short<(Bottle, Dozens, Few, Few, Hours)>,
) {
  with_bar((manager, driver) => {
    var depot = Depot { bars: [Model()], ratios: Ratios {}, manager, driver }
    depot.act_at(:ze, :terms(cover_days, minimums, -3))
    for i, bottle in Bottle.all { depot.act_at(:ze, :festival(0, 2, bottle, extra[i])) }
    for (bottle, count, first, second, hours) in rounds {
      depot.visit(:ze, [], [(bottle, first)])
      empties: List<Pickup> = [:bottles(bottle, count), :broken(bottle, 1), :crates(bottle, first)]
      depot.visit(:ze, empties, [(bottle, second), (:green, 1), (bottle, first)])
      depot.wait(hours + 12)
      depot.compare(:ze)
    }

    // The festival's purchases are still recent, and then they begin to drop out.
    for days in [3, 24] {
      depot.wait(24 * days)
      depot.compare(:ze)
    }
  })
}

test "each increase keeps what was earned before it, and the largest counts" (
  cover_days: Days,
  bought: Short<(Days, Bottle, Few)>,
  rounds: [(DaysAway, Days, Bottle, Few, Days); 4],
  meanwhile: BarAction,
) {
  set_time_limit(120s)
  with_bar((manager, driver) => {
    var depot = Depot { bars: [Model()], ratios: Ratios {}, manager, driver }
    depot.act_at(:ze, :terms(cover_days, [1, 1, 1], -3))
    depot.open(:ze, [], [(28, :amber, 12), (1, :amber, 9), (14, :green, 11)] + bought)
    for (begins_in, lasts, bottle, crates, days) in rounds {
      depot.act_at(:ze, :festival(begins_in, lasts, bottle, crates))
      depot.act_at(:ze, :festival(1, days, :amber, crates))
      empties: List<Pickup> = [:bottles(bottle, 150), :crates(bottle, 12), :bottles(:amber, 150)]
      depot.visit(:ze, empties, [(bottle, crates), (:amber, 12)])
      depot.wait(24 * days)
      depot.compare(:ze)
    }

    for action in [meanwhile, :cancel(rounds[0].3)] {
      depot.act_at(:ze, action)
      depot.compare(:ze)
    }
  })
}

// ## Reversals

test "a reversal leaves a bar as if its record had never happened" (
  stock: Short<(Bottle, Dozens, Few)>,
  bought: Short<(Days, Bottle, Few)>,
  first_wait: Hours,
  rounds: Short<(Dozens, Bottle, Few, Few, Part?, UtcOffset, Hours)>,
) {
  set_time_limit(120s)
  with_bar((manager, driver) => {
    var depot = Depot { bars: [Model()], ratios: Ratios {}, manager, driver }
    depot.act(:declare(:green, :amber, 3, 2))
    depot.wait(first_wait)
    for bottle in Bottle.all { depot.act_at(:ze, :festival(0, 3, bottle, 6)) }
    for (count, bottle, crates, back, part, utc_offset, hours) in rounds {
      depot.open(:ze, stock, bought)
      empties: List<Pickup> = [
        :bottles(bottle, count),
        :crates(bottle, back),
        :exchanged(:green, [7], :amber),
        :broken(bottle, 2),
      ]
      depot.visit(:ze, empties, [(bottle, crates), (:amber, 2), (bottle, 1)])
      depot.act_at(:ze, :write_off(bottle, crates))
      depot.act_at(:ze, :terms(14, [3, 2, 1], utc_offset))
      depot.wait(hours)
      depot.reverse(:ze, back, part)
      depot.compare(:ze)
    }

    // Once the write-offs and the empties have been reversed, everything else can be.
    depot.wait(24)
    passes: List<Part?> = [none, :empties, none]
    for part in passes {
      for i, id in copy depot.bars[0].ids {
        expect undo(depot.manager, id, part?.name).status() == depot.bars[0].reverse(i + 1, part)
      }

      depot.compare(:ze)
    }

    for container in our_containers { expect depot.bars[0].total(container, :delivered) == 0 }
  })
}

test "a reversal names the later surplus of just the types that it raises" (
  rounds: [(Bottle, Dozens, Few, Short<(Bottle, Few)>); 3],
  reversals: [(Few, Part?); 4],
) {
  set_time_limit(120s)
  with_bar((manager, driver) => {
    expect manager.put("/bars/ze-2", `{"name":"Next door"}`).status() == 201
    var depot = Depot { bars: [Model(), Model()], ratios: Ratios {}, manager, driver }
    depot.act(:declare(:rival, :amber, 3, 2))
    depot.act(:at_both(:terms(14, [3, 2, 1], -3)))
    depot.act(:at_both(:visit([], [(:amber, 3), (:green, 2), (:litre, 1)])))
    for (bottle, count, crates, order) in rounds {
      empties: List<Pickup> = [
        :bottles(bottle, count),
        :crates(bottle, crates),
        :exchanged(:rival, [count], :amber),
        :broken(bottle, crates),
      ]
      for which in Bar.all { depot.visit(which, empties, order) }
    }

    for (back, part) in reversals { depot.reverse(:ze, back, part) }
    for which in Bar.all { depot.compare(which) }
  })
}

// ## Stops

test "a stopped bar gets nothing, and then has the limits that it would have had" (
  stock: Short<(Bottle, Few)>,
  pickups: Short<Pickup>,
  exchanged: Parts,
  order: Short<(Bottle, Few)>,
  meanwhile: Short<BarAction>,
  days: Days,
) {
  set_time_limit(120s)
  with_bar((manager, driver) => {
    var depot = Depot { bars: [Model()], ratios: Ratios {}, manager, driver }
    depot.act(:declare(:green, :amber, 3, 2))
    depot.act_at(:ze, :festival(0, 7, :litre, 5))
    depot.visit(:ze, [], [(:amber, 6)] + stock)
    steps: List<BarAction> = [
      :stop(1),
      :visit(pickups, order),
      :visit([:exchanged(:green, exchanged, :amber)], order),
      :order(:amber, 1),
    ]
    for step in steps + meanwhile {
      depot.act_at(:ze, step)
      depot.compare(:ze)
    }

    depot.wait(24 * days)
    depot.act_at(:ze, :lift)
    depot.visit(:ze, [], order)
    depot.compare(:ze)
  })
}
