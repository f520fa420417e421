// How sauce runs downhill. Like any paste, it needs a certain push before it moves at all.
import ./dish { Depth, Dish, Move, same_mixture }
import ./grid { Cell, Direction, cell_count, distance, floor_of, is_on_plate, neighbor }
import ./sauces { Firmness, Sauce }

// How far the table drops from one cell to the next, in units. So 1000 would be 45 degrees.
pub const steepest_lean = 400
pub type Lean = Int where -steepest_lean <= it <= steepest_lean

// Sauce runs to the right if x is positive, and away from the window if y is.
pub data Tilt { x: Lean = 0, y: Lean = 0 }

pub const level = Tilt {}

pub fn lean(amount: F64) -> Lean { amount.round().to_int_clamped(-steepest_lean, steepest_lean) }

// Linen holds on to a spill, where china lets it slide.
const cloth_grip = 300_000

// These are as steep as they could be with all seven spoonfuls on one cell.
type Fall = Int where 0 <= it <= 66_000_000
type Slope = Int where 0 <= it <= 99_000_000

// The height of the sauce's surface, measured from a true level.
spec fn surface(dish: Dish, cell: Cell, tilt: Tilt) -> Int {
  floor_of(cell) + dish.depths[cell] - tilt.x * grid.x_of(cell) - tilt.y * grid.y_of(cell)
}

spec fn is_just_below(dish: Dish, low: Cell, high: Cell, tilt: Tilt) -> Bool {
  distance(low, high) == 1 and surface(dish, low, tilt) < surface(dish, high, tilt)
}

spec fn drop(dish: Dish, cell: Cell, direction: Direction, tilt: Tilt) -> Int {
  next = neighbor(cell, direction) else return 0
  max(surface(dish, cell, tilt) - surface(dish, next, tilt), 0)
}

// The rule as README.md gives it. It calls none of the functions below, and has its own figure for
// the cloth's grip, so that a slip in them can't change it too.
spec fn is_overcome(dish: Dish, cell: Cell, tilt: Tilt) -> Bool {
  across = max(drop(dish, cell, :left, tilt), drop(dish, cell, :right, tilt))
  along = max(drop(dish, cell, :up, tilt), drop(dish, cell, :down, tilt))
  push = dish.depths[cell] * (across * across + along * along).isqrt()
  strength = dish.firmness(cell) * dish.firmness(cell)
  if is_on_plate(cell) { push > strength } else { push > strength + 300_000 }
}

// How far the sauce's surface falls toward a neighbor, or 0 if it doesn't.
fn fall(dish: Dish, cell: Cell, direction: Direction, tilt: Tilt) -> Fall {
  claim result == drop(dish, cell, direction, tilt)

  next = neighbor(cell, direction) else return 0
  here = floor_of(cell) + dish.depths[cell]
  there = floor_of(next) + dish.depths[next] - tilt.x * direction.dx - tilt.y * direction.dy
  max(here - there, 0)
}

// The steepest way down, which may lie between two neighbors. That keeps a puddle round.
fn slope(dish: Dish, cell: Cell, tilt: Tilt) -> Slope {
  claim every direction: Direction { result >= fall(dish, cell, direction, tilt) }
  claim any direction: Direction { 2 * result <= 3 * fall(dish, cell, direction, tilt) }

  across = max(fall(dish, cell, :left, tilt), fall(dish, cell, :right, tilt))
  along = max(fall(dish, cell, :up, tilt), fall(dish, cell, :down, tilt))
  (across * across + along * along).isqrt()
}

fn stiffness(firmness: Firmness, cell: Cell) -> Int {
  firmness * firmness + (if is_on_plate(cell) { 0 } else { cloth_grip })
}

// The rule of the whole world: a cell gives way when its depth and slope overcome its stiffness.
pub fn gives_way(dish: Dish, cell: Cell, tilt: Tilt) -> Bool {
  claim result == is_overcome(dish, cell, tilt)

  // However the rule is tuned, a bare cell never gives way, and nor does one in a hollow.
  claim if result {
    dish.depths[cell] > 0 and (any next: Cell { is_just_below(dish, next, cell, tilt) })
  }

  dish.depths[cell] * slope(dish, cell, tilt) > stiffness(dish.firmness(cell), cell)
}

pub fn is_stable(dish: Dish, tilt: Tilt) -> Bool {
  claim result == (every cell: Cell { not gives_way(dish, cell, tilt) })

  for cell in 0..cell_count {
    if gives_way(dish, cell, tilt) { return false }
  }

  true
}

// No cell within `reach` steps of `center` gives way.
pub spec fn holds_around(dish: Dish, center: Cell, reach: Int, tilt: Tilt) -> Bool {
  every cell: Cell {
    if distance(cell, center) <= reach { not gives_way(dish, cell, tilt) }
  }
}

pub spec fn matches_around(a: Dish, b: Dish, center: Cell, reach: Int) -> Bool {
  every cell: Cell {
    if distance(cell, center) <= reach { a.matches(b, cell) }
  }
}

// Whether a cell gives way depends on that cell and its four neighbors alone.
pub proof fn giving_way_is_local(a: Dish, b: Dish, cell: Cell, tilt: Tilt) {
  require matches_around(a, b, cell, 1)
  claim gives_way(a, cell, tilt) == gives_way(b, cell, tilt)

  prove every near: Cell {
    if distance(near, cell) <= 1 {
      a.depths[near] == b.depths[near] and a.firmness(near) == b.firmness(near)
    }
  } by {
    same_mixture(a, b, near)
  }

  prove every direction: Direction {
    drop(a, cell, direction, tilt) == drop(b, cell, direction, tilt)
  }
}

// Lets the sauce run for one moment.
pub fn flow(edit dish: Dish, tilt: Tilt) {
  // A cell that holds loses none of any sauce.
  claim every cell: Cell, sauce: Sauce {
    gives_way(old dish, cell, tilt) or dish.amount(sauce, cell) >= (old dish).amount(sauce, cell)
  }

  // A cell only gains from a neighbor that's higher, and that gives way.
  claim every cell: Cell, sauce: Sauce {
    dish.amount(sauce, cell) <= (old dish).amount(sauce, cell)
      or (any from: Cell {
        gives_way(old dish, from, tilt) and is_just_below(old dish, cell, from, tilt)
      })
  }

  claim every cell: Cell {
    if holds_around(old dish, cell, 1, tilt) { dish.matches(old dish, cell) }
  }

  claim if is_stable(old dish, tilt) { identical(dish, old dish) }
  claim every sauce: Sauce { dish.on_spoon(sauce) == (old dish).on_spoon(sauce) }

  // All the moves are planned before any is made, so that no direction gets a head start.
  for move in plan(dish, tilt) { dish.shift(move) }
}

fn plan(dish: Dish, tilt: Tilt) -> List<Move> {
  claim every move in result { gives_way(dish, move.from, tilt) }

  // Sauce only runs downhill, and only to the next cell.
  claim every move in result {
    surface(dish, move.to, tilt) < surface(dish, move.from, tilt)
      and (any direction: Direction { neighbor(move.from, direction) == move.to })
  }

  var moves = List<Move>()
  for from, depth in dish.depths {
    if depth == 0 { continue }
    push = depth * slope(dish, from, tilt)
    firmness = dish.firmness(from)
    excess = push - stiffness(firmness, from)
    if excess <= 0 { continue }

    // A firm mixture creeps where a thin one runs. The pace is in thousandths of the fall, and at
    // most a fifth of it, or the surface would overshoot and ripple.
    pace = excess * 1000 / push * 100 / (400 + firmness)
    for direction in Direction.all {
      to = neighbor(from, direction) else continue
      units = share_of(min(fall(dish, from, direction, tilt), depth), pace)
      if units > 0 { moves.push(Move { from, to, units }) }
    }
  }

  moves
}

// This rounds up from a quarter of a unit. Always rounding down would make a puddle a diamond, and
// always rounding up would make it a square.
fn share_of(fall: Fall, pace: Size) -> Depth { (fall * pace + 750) / 1000 }
