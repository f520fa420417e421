// Small designs and measurements that several files' tests share.
import ./dish { Dish }
import ./grid { Cell, cell_at, cell_count, x_of, y_of }
import ./flow { Tilt }
import ./heat { Warmth }
import ./physics { pass_tick, ticks_per_second }
import ./sauces { Sauce }

// Lays a flat disc of sauce.
pub fn lay_disc(edit dish: Dish, sauce: Sauce, x: Int, y: Int, radius: Int, depth: Size) {
  for dy in -radius..=radius {
    for dx in -radius..=radius {
      if dx * dx + dy * dy <= radius * radius and cell_at(x + dx, y + dy) is some(cell) {
        dish.pour(sauce, cell, depth)
      }
    }
  }
}

pub fn spot(x: Int, y: Int) -> Cell { cell_at(x, y) else panic("off the grid") }

pub fn depth_at(dish: Dish, x: Int, y: Int) -> Int { dish.depths[spot(x, y)] }

// The middle of all that's been served of a sauce, in cells from the middle of the plate.
pub fn center_of(dish: Dish, sauce: Sauce) -> (F64, F64) {
  var x = 0, y = 0, total = 0
  for cell in 0..cell_count {
    units = dish.amount(sauce, cell)
    x += units * x_of(cell)
    y += units * y_of(cell)
    total += units
  }

  (F64(x) / F64(total), F64(y) / F64(total))
}

pub fn let_stand(edit dish: Dish, seconds: Int, tilt: Tilt = Tilt {}, warmth: Warmth = :cold) {
  for tick in 0..seconds * ticks_per_second { pass_tick(edit dish, tilt, warmth, tick) }
}
