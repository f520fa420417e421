// How a puree draws in the liquid beside it. It gets wetter from the outside in, and since a
// mixture's firmness is an average, it weakens as it does.
import ./dish { Dish }
import ./grid { Cell, Direction, cell_count, distance, neighbor }
import ./sauces { Sauce, Texture }

// Wetness is the liquid's share of a cell, in thousandths.
const soaked_through = 400

// A puree holds on to its liquid unless its neighbor is this much drier.
const least_difference = 15

// Each soak evens out this fraction of the difference.
const slowness = 12

// `share` is how much of each liquid in `from` moves.
data Seep { from: Cell, to: Cell, share: Thousandths }
type Thousandths = Int where 0 <= it <= 1000

fn liquid_in(dish: Dish, cell: Cell) -> Int {
  claim result == amount_of(dish, :liquid, cell)
  claim (result > 0) == dish.has(:liquid, cell)

  dish.amount(:cream, cell) + dish.amount(:gravy, cell) + dish.amount(:oil, cell)
}

fn puree_in(dish: Dish, cell: Cell) -> Int {
  claim result == amount_of(dish, :puree, cell)
  claim (result > 0) == dish.has(:puree, cell)

  dish.amount(:carrot, cell) + dish.amount(:pea, cell)
}

// The claims go by the table of sauces, so they notice if a helper above leaves one out.
spec fn amount_of(dish: Dish, texture: Texture, cell: Cell) -> Int {
  Sauce.all.sum(sauce => if sauce.texture == texture { dish.amount(sauce, cell) } else { 0 })
}

// One cell has liquid, and the one beside it has puree.
pub spec fn can_seep(dish: Dish, from: Cell, to: Cell) -> Bool {
  distance(from, to) == 1 and dish.has(:liquid, from) and dish.has(:puree, to)
}

pub spec fn has_liquid_beside_puree(dish: Dish) -> Bool {
  any from: Cell, to: Cell { can_seep(dish, from, to) }
}

pub fn soak(edit dish: Dish) {
  // Only liquids move, and only into the puree beside them.
  claim every sauce: Sauce, cell: Cell {
    sauce.texture == :liquid or dish.amount(sauce, cell) == (old dish).amount(sauce, cell)
  }

  claim every sauce: Sauce, cell: Cell {
    dish.amount(sauce, cell) <= (old dish).amount(sauce, cell)
      or (any from: Cell { can_seep(old dish, from, cell) })
  }

  claim every sauce: Sauce, cell: Cell {
    dish.amount(sauce, cell) >= (old dish).amount(sauce, cell)
      or (any to: Cell { can_seep(old dish, cell, to) })
  }

  claim dish.melts == (old dish).melts
  claim has_liquid_beside_puree(old dish) or identical(dish, old dish)
  claim every sauce: Sauce { dish.on_spoon(sauce) == (old dish).on_spoon(sauce) }

  for seep in plan(dish) {
    for sauce in Sauce.all {
      if sauce.texture != :liquid { continue }
      dish.carry(sauce, seep.from, seep.to, dish.amount(sauce, seep.from) * seep.share / 1000)
    }
  }
}

fn plan(dish: Dish) -> List<Seep> {
  claim every seep in result { can_seep(dish, seep.from, seep.to) }
  claim has_liquid_beside_puree(dish) or result.is_empty()

  var seeps = List<Seep>()
  for from, depth in dish.depths {
    if depth == 0 { continue }
    liquid = liquid_in(dish, from)
    if liquid == 0 { continue }
    for direction in Direction.all {
      to = neighbor(from, direction) else continue
      if puree_in(dish, to) == 0 { continue }
      wetness = liquid_in(dish, to) * 1000 / dish.depths[to]
      difference = liquid * 1000 / depth - wetness - least_difference
      if wetness >= soaked_through or difference <= 0 { continue }

      // Liquid can only cross where the two cells touch, which is as high as the shallower one.
      contact = min(depth, puree_in(dish, to))
      seeps.push(Seep { from, to, share: contact * difference / slowness / liquid })
    }
  }

  seeps
}
