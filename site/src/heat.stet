// How the plate's warmth melts butter.
import ./dish { Dish, Melt, fully_melted }
import ./grid { Cell, cell_count, is_on_plate }
import ./sauces { Units }

pub table Warmth | label: Str | heat: Int {
  cold           | "Cold"     | 0
  warm           | "Warm"     | 18_000
  hot            | "Hot"      | 80_000
}

// How much melted butter sets again at each step, on a cold plate or on the cloth.
const setting = 4

// Butter gets nearer to melted on a warm or hot plate, and nearer to set anywhere else.
pub spec fn is_warmed(dish: Dish, cell: Cell, warmth: Warmth, melt: Melt) -> Bool {
  if dish.amount(:butter, cell) == 0 { return melt == dish.melts[cell] }
  if warmth != :cold and is_on_plate(cell) {
    return melt > dish.melts[cell] or melt == fully_melted
  }

  melt < dish.melts[cell] or melt == 0
}

pub fn warm(edit dish: Dish, warmth: Warmth) {
  claim identical(dish.layers, (old dish).layers)
  claim every cell: Cell { is_warmed(old dish, cell, warmth, dish.melts[cell]) }
  claim every cell: Cell { dish.melts[cell] == next_melt(old dish, cell, warmth) }

  for cell in 0..cell_count {
    if dish.amount(:butter, cell) > 0 { dish.set_melt(cell, next_melt(dish, cell, warmth)) }
  }
}

// The heat comes from below, so a thin edge melts long before the middle of a pat.
pub fn next_melt(dish: Dish, cell: Cell, warmth: Warmth) -> Melt {
  claim is_warmed(dish, cell, warmth, result)

  (butter, melt) = (dish.amount(:butter, cell), dish.melts[cell])
  if butter == 0 { return melt }
  if warmth == :cold or not is_on_plate(cell) { return max(melt - setting, 0) }
  min(melt + 1 + warmth.heat / (butter + 100), fully_melted)
}
