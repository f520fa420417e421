// All that happens to a dish by itself as time passes.
import ./dish { Dish }
import ./flow { Tilt, flow, is_stable }
import ./grid { Cell }
import ./heat { Warmth, next_melt, warm }
import ./sauces { Sauce }
import ./soak { has_liquid_beside_puree, soak }

pub const ticks_per_second = 60

// Sauce crosses at most one cell each time that it flows, so a tick takes several turns.
const flows_per_tick = 4

// Soaking and melting are slow, and can skip ticks.
const ticks_per_soak = 6

// Nothing gives way, and nothing is weakening.
pub spec fn is_at_rest(dish: Dish, tilt: Tilt, warmth: Warmth) -> Bool {
  is_stable(dish, tilt)
    and not has_liquid_beside_puree(dish)
    and (every cell: Cell { next_melt(dish, cell, warmth) == dish.melts[cell] })
}

pub fn pass_tick(edit dish: Dish, tilt: Tilt, warmth: Warmth, tick: Int) {
  // The dish is then still at rest, so it stays put for good.
  claim if is_at_rest(old dish, tilt, warmth) { identical(dish, old dish) }

  // Time alone never tops the plate up from a spoon, or hides a spill on one.
  claim every sauce: Sauce { dish.on_spoon(sauce) == (old dish).on_spoon(sauce) }
  claim never panics

  for _ in 0..flows_per_tick { flow(edit dish, tilt) }
  if tick % ticks_per_soak == 0 {
    soak(edit dish)
    warm(edit dish, warmth)
  }
}
