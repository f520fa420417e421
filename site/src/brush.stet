// What a utensil does to the sauce under it at one instant. Places are in cells from the middle of
// the plate. These only call a Dish's own methods, so their floats can't lose a unit.
import vectors { vec2 }
import ./dish { Dish, Move }
import ./grid { Cell, cell_at, is_on_plate, x_of, y_of }
import ./sauces { Sauce, portion }

pub type Point = vectors.Vec2<F64>

pub fn place_of(cell: Cell) -> Point { vec2(F64(x_of(cell)), F64(y_of(cell))) }

// The cloth has just what it had.
pub spec fn leaves_cloth_alone(before: Dish, after: Dish) -> Bool {
  every sauce: Sauce, cell: Cell {
    is_on_plate(cell) or after.amount(sauce, cell) == before.amount(sauce, cell)
  }
}

// The cloth has all that it had, and perhaps more.
pub spec fn takes_nothing_from_cloth(before: Dish, after: Dish) -> Bool {
  every sauce: Sauce, cell: Cell {
    is_on_plate(cell) or after.amount(sauce, cell) >= before.amount(sauce, cell)
  }
}

// No spoon has given up any sauce, unless it's this one's.
pub spec fn serves_only(sauce: Sauce, before: Dish, after: Dish) -> Bool {
  every other: Sauce {
    other == sauce or after.on_spoon(other) >= before.on_spoon(other)
  }
}

// A utensil only touches sauce that's on the plate, though it may push that over the rim.
fn cells_near(at: Point, radius: F64) -> List<Cell> {
  claim every cell in result { is_on_plate(cell) }

  var cells = List<Cell>()
  for y in whole(at.y - radius)..=whole(at.y + radius) {
    for x in whole(at.x - radius)..=whole(at.x + radius) {
      cell = cell_at(x, y) else continue
      if is_on_plate(cell) and (place_of(cell) - at).length() < radius { cells.push(cell) }
    }
  }

  cells
}

fn whole(x: F64) -> Int { x.floor().to_int_clamped(-grid.side, grid.side) }

fn units(amount: F64) -> sauces.Units { amount.to_int_clamped(0, portion) }

pub fn is_bare(dish: Dish, at: Point) -> Bool {
  cells_near(at, 3.0).all(cell => dish.depths[cell] < 300)
}

// Tops a sauce up to a dome. Going over the same place twice adds nothing, so a line comes out
// even however fast it's drawn.
pub fn heap(edit dish: Dish, sauce: Sauce, at: Point, radius: F64) {
  claim leaves_cloth_alone(old dish, dish) and serves_only(sauce, old dish, dish)

  // A paste is heaped almost as high as it can stand. A liquid is heaped higher, and spreads.
  standing = min(0.8 * F64(sauce.firmness) * radius.sqrt(), 1100.0 * radius)
  height = max(standing, min(26.0 * radius * radius, 2400.0))
  for cell in cells_near(at, radius) {
    dome = (1.0 - (place_of(cell) - at).length_squared() / (radius * radius)).pow(0.7)
    dish.pour(sauce, cell, units(height * dome - F64(dish.amount(sauce, cell))))
  }
}

// Takes sauce back to the spoons, all of it in the middle and less toward the edge.
pub fn scoop(edit dish: Dish, at: Point, radius: F64) {
  claim leaves_cloth_alone(old dish, dish)
  claim every sauce: Sauce { dish.on_spoon(sauce) >= (old dish).on_spoon(sauce) }

  for cell in cells_near(at, radius) {
    share = min((radius - (place_of(cell) - at).length()) / 1.5, 1.0)
    for sauce in Sauce.all {
      dish.scoop(sauce, cell, units(F64(dish.amount(sauce, cell)) * share))
    }
  }
}

// The back of a spoon rides on a thin film, and rolls whatever is higher ahead of it. It clears
// less toward its edges, which leaves a hollow between two ridges.
pub fn smear(edit dish: Dish, at: Point, heading: Point, radius: F64) {
  claim takes_nothing_from_cloth(old dish, dish)
  claim every sauce: Sauce { dish.on_spoon(sauce) == (old dish).on_spoon(sauce) }

  across = heading.perpendicular()
  var moves = List<Move>()
  for cell in cells_near(at, radius + 1.5) {
    invariant every move in moves { is_on_plate(move.from) }

    offset = (place_of(cell) - at) / radius
    clearance = 700.0 + offset.length_squared().pow(1.5) * 420.0 * radius
    excess = F64(dish.depths[cell]) - clearance
    ahead = heading * 2.0 - across * (offset.dot(across) * 0.45)
    plan_push(edit moves, cell, ahead + across * 0.7, excess / 2.0)
    plan_push(edit moves, cell, ahead - across * 0.7, excess / 2.0)
  }

  for move in moves { dish.shift(move) }
}

// A skewer drags a thread of whatever it passes through, which strings dots together.
pub fn comb(edit dish: Dish, at: Point, heading: Point) {
  claim takes_nothing_from_cloth(old dish, dish)
  claim every sauce: Sauce { dish.on_spoon(sauce) == (old dish).on_spoon(sauce) }

  var moves = List<Move>()
  for cell in cells_near(at, 2.6) {
    invariant every move in moves { is_on_plate(move.from) }

    share = 0.6 * (-(place_of(cell) - at).length_squared() / 1.5).exp()
    plan_push(edit moves, cell, heading * 2.5, F64(dish.depths[cell]) * share)
  }

  for move in moves { dish.shift(move) }
}

// A push seldom ends in the middle of a cell, so it's shared among the four nearest.
fn plan_push(edit moves: List<Move>, from: Cell, by: Point, amount: F64) {
  claim every move in moves { move.from == from or (old moves).has(move) }

  if amount < 1.0 { return }
  goal = place_of(from) + by
  for y in whole(goal.y)..=whole(goal.y) + 1 {
    for x in whole(goal.x)..=whole(goal.x) + 1 {
      to = cell_at(x, y) else continue
      share = (1.0 - (F64(x) - goal.x).abs()) * (1.0 - (F64(y) - goal.y).abs())
      moves.push(Move { from, to, units: units(amount * share) })
    }
  }
}
