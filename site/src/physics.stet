// All that happens to a dish by itself as time passes.
import ./dish { Dish }
import ./flow {
  Tilt, flow, gives_way, giving_way_is_local, holds_around, is_stable, matches_around,
}
import ./grid { Cell, distance }
import ./heat { Warmth, is_warmed, next_melt, warm }
import ./sauces { Sauce }
import ./soak { can_seep, has_liquid_beside_puree, soak }

pub const ticks_per_second = 60

// Sauce crosses at most one cell each time that it flows, so a tick takes several turns.
const flows_per_tick = 4

// Soaking and melting are slow, and can skip ticks.
const ticks_per_soak = 6

// Nothing gives way, and nothing is weakening.
pub spec fn is_at_rest(dish: Dish, tilt: Tilt, warmth: Warmth) -> Bool {
  is_stable(dish, tilt)
    and not has_liquid_beside_puree(dish)
    and (every cell: Cell { next_melt(dish, cell, warmth) == dish.melts[cell] })
}

// A puddle stops spreading once its moves round down to nothing, which is just before its cells
// hold. So it's never at rest, but it does settle.
pub fn has_settled(dish: Dish, tilt: Tilt, warmth: Warmth) -> Bool {
  after_flow(dish, tilt) == dish
    and after_soak(dish) == dish
    and after_warming(dish, warmth) == dish
}

// A step of flow can reach a cell's neighbor, which may then set off its own. So in the four steps
// of a tick, nothing that's further than this can disturb a cell or those beside it.
const reach_of_a_tick = 8

// What a tick does wherever nothing nearby gives way, whatever runs on the rest of the plate.
pub spec fn spares_what_holds(before: Dish, after: Dish, tilt: Tilt) -> Bool {
  every cell: Cell, sauce: Sauce {
    if holds_around(before, cell, reach_of_a_tick, tilt) {
      after.amount(sauce, cell) == before.amount(sauce, cell)
        or (sauce.texture == :liquid and is_soaking(before, cell))
    }
  }
}

spec fn is_soaking(dish: Dish, cell: Cell) -> Bool {
  any other: Cell { can_seep(dish, cell, other) or can_seep(dish, other, cell) }
}

// Butter there melts or sets, as the plate's warmth says.
pub spec fn warms_what_holds(before: Dish, after: Dish, tilt: Tilt, warmth: Warmth) -> Bool {
  every cell: Cell {
    if holds_around(before, cell, reach_of_a_tick, tilt) {
      is_warmed(before, cell, warmth, after.melts[cell])
    }
  }
}

spec fn holds_for_a_tick(dish: Dish, cell: Cell, tilt: Tilt) -> Bool {
  every step in 0..flows_per_tick { not gives_way(after_flows(dish, tilt, step), cell, tilt) }
}

spec fn after_flows(dish: Dish, tilt: Tilt, steps: Int) -> Dish {
  if steps <= 0 { dish } else { after_flow(after_flows(dish, tilt, steps - 1), tilt) }
}

// A claim can't make a call that edits, so it calls these.
fn after_flow(take dish: Dish, tilt: Tilt) -> Dish {
  flow(edit dish, tilt)
  dish
}

fn after_soak(take dish: Dish) -> Dish {
  soak(edit dish)
  dish
}

fn after_warming(take dish: Dish, warmth: Warmth) -> Dish {
  warm(edit dish, warmth)
  dish
}

pub fn after_tick(take dish: Dish, tilt: Tilt, warmth: Warmth, tick: Int) -> Dish {
  pass_tick(edit dish, tilt, warmth, tick)
  dish
}

pub fn pass_tick(edit dish: Dish, tilt: Tilt, warmth: Warmth, tick: Int) {
  claim spares_what_holds(old dish, dish, tilt)

  // Right beside running sauce too, a cell that holds at each step loses only what soaks out of it.
  claim every cell: Cell, sauce: Sauce {
    if holds_for_a_tick(old dish, cell, tilt) {
      dish.amount(sauce, cell) >= (old dish).amount(sauce, cell)
        or (sauce.texture == :liquid
          and (any to: Cell {
            can_seep(after_flows(old dish, tilt, flows_per_tick), cell, to)
          }))
    }
  }

  claim if tick % 6 == 0 { warms_what_holds(old dish, dish, tilt, warmth) }

  // The dish is then still at rest, or still settled, so it stays put for good.
  claim if is_at_rest(old dish, tilt, warmth) { identical(dish, old dish) }
  claim if has_settled(old dish, tilt, warmth) { identical(dish, old dish) }

  // Time alone never tops the plate up from a spoon, or hides a spill on one.
  claim every sauce: Sauce { dish.on_spoon(sauce) == (old dish).on_spoon(sauce) }
  claim never panics

  for step in 0..flows_per_tick {
    invariant identical(dish, after_flows(old dish, tilt, step))
    invariant is_undisturbed(old dish, dish, tilt, step)
    invariant every cell: Cell, sauce: Sauce {
      if holds_for_a_tick(old dish, cell, tilt) {
        dish.amount(sauce, cell) >= (old dish).amount(sauce, cell)
      }
    }

    proof closes_in_by_two(old dish, dish, tilt, step)
    flow(edit dish, tilt)
  }

  // So soaking finds such a cell, and those beside it, as they were.
  prove every cell: Cell, other: Cell {
    if holds_around(old dish, cell, reach_of_a_tick, tilt) {
      dish.matches(old dish, cell)
        and (if can_seep(dish, cell, other) or can_seep(dish, other, cell) {
          is_soaking(old dish, cell)
        })
    }
  }

  if tick % ticks_per_soak == 0 {
    soak(edit dish)
    warm(edit dish, warmth)
  }
}

// Around a cell whose surroundings held at the start, there's still a patch that hasn't changed.
spec fn is_undisturbed(start: Dish, now: Dish, tilt: Tilt, steps: Int) -> Bool {
  every center: Cell {
    if holds_around(start, center, reach_of_a_tick, tilt) {
      matches_around(now, start, center, reach_of_a_tick + 1 - 2 * steps)
    }
  }
}

// The patch's edge may now give way, and that changes the cells just inside it.
proof fn closes_in_by_two(start: Dish, now: Dish, tilt: Tilt, steps: Int) {
  require 0 <= steps < flows_per_tick and is_undisturbed(start, now, tilt, steps)
  claim is_undisturbed(start, after_flow(now, tilt), tilt, steps + 1)

  prove every center: Cell, cell: Cell {
    if holds_around(start, center, reach_of_a_tick, tilt)
        and distance(cell, center) <= reach_of_a_tick - 2 * steps {
      not gives_way(now, cell, tilt)
    }
  } by {
    giving_way_is_local(now, start, cell, tilt)
  }
}
