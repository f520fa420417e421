// Small designs and measurements that several files' tests share.
import vectors { vec2 }
import ./brush { Point }
import ./dish { Dish }
import ./grid { Cell, cell_at, cell_count, x_of, y_of }
import ./flow { Tilt }
import ./heat { Warmth }
import ./orders { Table }
import ./physics { pass_tick, ticks_per_second }
import ./sauces { Sauce }
import ./script { arc }
import ./service { Command, Service }
import ./verdict { Verdict }

// Lays a flat disc of sauce.
pub fn lay_disc(edit dish: Dish, sauce: Sauce, x: Int, y: Int, radius: Int, depth: Size) {
  for dy in -radius..=radius {
    for dx in -radius..=radius {
      if dx * dx + dy * dy <= radius * radius and cell_at(x + dx, y + dy) is some(cell) {
        dish.pour(sauce, cell, depth)
      }
    }
  }
}

pub fn spot(x: Int, y: Int) -> Cell { cell_at(x, y) else panic("off the grid") }

pub fn depth_at(dish: Dish, x: Int, y: Int) -> Int { dish.depths[spot(x, y)] }

// The middle of all that's been served of a sauce, in cells from the middle of the plate.
pub fn center_of(dish: Dish, sauce: Sauce) -> (F64, F64) {
  var x = 0, y = 0, total = 0
  for cell in 0..cell_count {
    units = dish.amount(sauce, cell)
    x += units * x_of(cell)
    y += units * y_of(cell)
    total += units
  }

  (F64(x) / F64(total), F64(y) / F64(total))
}

pub fn let_stand(edit dish: Dish, seconds: Int, tilt: Tilt = Tilt {}, warmth: Warmth = :cold) {
  for tick in 0..seconds * ticks_per_second { pass_tick(edit dish, tilt, warmth, tick) }
}

// ## Plating as a player would

pub fn service_at(table: Table, warmth: Warmth = :cold) -> Service {
  var service = Service()
  for command in [Command.take_order(table), :pick_warmth(warmth)] { service.obey(command) }
  service
}

fn press_spoon(edit service: Service, sauce: Sauce, at: Point) {
  for command in [:pick_tool(:spoon), :pick_sauce(sauce), Command.press(at)] {
    service.obey(command)
  }
}

pub fn lay_ring(edit service: Service, sauce: Sauce, radius: F64, around: Point = vec2(0.0, 0.0)) {
  lay_wall(edit service, sauce, arc(radius, 0.0, 365.0).map(point => around + point))
}

pub fn lay_wall(edit service: Service, sauce: Sauce, path: [Point]) {
  press_spoon(edit service, sauce, path[0])
  for point in path {
    service.obey(:point(point))
    service.tick()
  }

  service.obey(:lift)
}

// Holds the spoon still until it has given this much more.
pub fn pour(edit service: Service, sauce: Sauce, ml: F64, at: Point = vec2(0.0, 0.0)) {
  left = F64(service.dish.on_spoon(sauce)) - ml * 125_000.0
  press_spoon(edit service, sauce, at)
  while F64(service.dish.on_spoon(sauce)) > left { service.tick() }
  service.obey(:lift)
}

pub fn deliver(edit service: Service, after_seconds: Int = 2) -> Verdict {
  for _ in 0..after_seconds * ticks_per_second { service.tick() }
  service.obey(:send_out)
  loop {
    if service.phase is :delivered(verdict) { return verdict }
    service.tick()
  }
}
