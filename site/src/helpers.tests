// Small designs and measurements that several files' tests share.
import vectors { vec2 }
import ./brush { Point }
import ./design { Design }
import ./dish { Dish }
import ./flow { Tilt }
import ./game { Game }
import ./grid { Cell, cell_at, cell_count, x_of, y_of }
import ./heat { Warmth }
import ./orders { Table }
import ./physics { pass_tick, ticks_per_second }
import ./sauces { Sauce }
import ./script { arc }
import ./service { Command, Service }
import ./stroke { Tool }
import ./verdict { Verdict }

// Lays a flat disc of sauce.
pub fn lay_disc(edit dish: Dish, sauce: Sauce, x: Int, y: Int, radius: Int, depth: Size) {
  for dy in -radius..=radius {
    for dx in -radius..=radius {
      if dx * dx + dy * dy <= radius * radius and cell_at(x + dx, y + dy) is some(cell) {
        dish.pour(sauce, cell, depth)
      }
    }
  }
}

// Lays a flat slab of sauce, for an exact amount. x and y are its top left cell's.
pub fn lay_slab(edit dish: Dish, sauce: Sauce, x: Int, y: Int, size: (Int, Int), depth: Size) {
  for dy in 0..size.1 {
    for dx in 0..size.0 { dish.pour(sauce, spot(x + dx, y + dy), depth) }
  }
}

pub fn spot(x: Int, y: Int) -> Cell { cell_at(x, y) else panic("off the grid") }

pub fn depth_at(dish: Dish, x: Int, y: Int) -> Int { dish.depths[spot(x, y)] }

// The middle of all that's been served of a sauce, in cells from the middle of the plate.
pub fn center_of(dish: Dish, sauce: Sauce) -> (F64, F64) {
  var x = 0, y = 0, total = 0
  for cell in 0..cell_count {
    units = dish.amount(sauce, cell)
    x += units * x_of(cell)
    y += units * y_of(cell)
    total += units
  }

  (F64(x) / F64(total), F64(y) / F64(total))
}

pub fn let_stand(edit dish: Dish, seconds: Int, tilt: Tilt = Tilt {}, warmth: Warmth = :cold) {
  for tick in 0..seconds * ticks_per_second { pass_tick(edit dish, tilt, warmth, tick) }
}

// ## Plating as a player would

// These helpers work on a service by itself, or on a game, which also has undo and the chef.
pub trait Kitchen {
  give(edit self, command: Command)
  pass_tick(edit self)
  now_serving(self) -> read Service
}

Service is Kitchen {
  fn give(edit self, command: Command) { @obey(command) }
  fn pass_tick(edit self) { @tick() }
  fn now_serving(self) -> read Service { self }
}

Game is Kitchen {
  fn give(edit self, command: Command) { @handle(:give(command)) }
  fn pass_tick(edit self) { @tick() }
  fn now_serving(self) -> read Service { @service }
}

pub fn service_at(table: Table, warmth: Warmth = :cold) -> Service {
  var service = Service()
  for command in [Command.take_order(table), :pick_warmth(warmth)] { service.obey(command) }
  service
}

fn press<K: Kitchen>(edit kitchen: K, tool: Tool, sauce: Sauce, at: Point) {
  for command in [:pick_tool(tool), :pick_sauce(sauce), Command.press(at)] { kitchen.give(command) }
}

pub fn tap_dot<K: Kitchen>(edit kitchen: K, sauce: Sauce, x: F64 = 0.0, y: F64 = 0.0) {
  press(edit kitchen, :dot, sauce, vec2(x, y))
  kitchen.give(:lift)
}

pub fn lay_ring(edit service: Service, sauce: Sauce, radius: F64, around: Point = vec2(0.0, 0.0)) {
  lay_wall(edit service, sauce, arc(radius, 0.0, 365.0).map(point => around + point))
}

pub fn lay_wall(edit service: Service, sauce: Sauce, path: [Point]) {
  press(edit service, :spoon, sauce, path[0])
  for point in path {
    service.obey(:point(point))
    service.tick()
  }

  service.obey(:lift)
}

pub fn hold_spoon(edit service: Service, sauce: Sauce, ticks: Int, at: Point = vec2(0.0, 0.0)) {
  press(edit service, :spoon, sauce, at)
  for _ in 0..ticks { service.tick() }
  service.obey(:lift)
}

// Holds the spoon still until it has given this much more.
pub fn pour(edit service: Service, sauce: Sauce, ml: F64, at: Point = vec2(0.0, 0.0)) {
  left = F64(service.dish.on_spoon(sauce)) - ml * 125_000.0
  press(edit service, :spoon, sauce, at)
  while F64(service.dish.on_spoon(sauce)) > left { service.tick() }
  service.obey(:lift)
}

// Lets the dish stand, sends it out, and rides with it to the end of its line.
pub fn deliver<K: Kitchen>(edit kitchen: K, after_seconds: Int = 2) -> Verdict {
  for _ in 0..after_seconds * ticks_per_second { kitchen.pass_tick() }
  kitchen.give(:send_out)
  for _ in 0..=kitchen.now_serving().line().ticks() { kitchen.pass_tick() }
  :delivered(verdict) = kitchen.now_serving().phase else panic("the dish didn't arrive")
  verdict
}

// ## Dishes that several files' tests use

// It has a dot of every sauce on the rim, with the three liquids in one cell.
pub fn worst_dish() -> Dish {
  var dish = Dish()
  for at, sauce in Sauce.all { lay_disc(edit dish, sauce, at * 6 - 18, 52, 2, 100) }
  for sauce in [Sauce.cream, :gravy, :oil] { dish.pour(sauce, spot(0, 0), 1250) }
  lay_disc(edit dish, :gravy, 0, -20, 8, 1000)
  dish
}

// Nothing here moves, so it earns two stars and 100% at any table.
pub fn dot_of_beet() -> Dish {
  var dish = Dish()
  lay_disc(edit dish, :beet, 0, 0, 2, 500)
  dish
}

pub fn disc_of(sauce: Sauce, x: Int) -> Dish {
  var dish = Dish()
  lay_disc(edit dish, sauce, x, 0, 20, 1500)
  dish
}

// This many units of each purée, for the tests of traces.
pub fn specks(carrot: Size, pea: Size) -> Dish {
  var dish = Dish()
  dish.pour(:carrot, spot(0, 0), carrot)
  dish.pour(:pea, spot(10, 0), pea)
  dish
}

// Its left half has 40 ml of carrot, which is more than half of all there is.
pub fn too_much_to_mirror() -> Dish {
  var dish = Dish()
  lay_disc(edit dish, :carrot, -22, 0, 21, 3700)
  lay_disc(edit dish, :beet, 20, 0, 2, 500)
  dish
}

// Table 2's order, as two pools that are each this far from the middle.
pub fn cream_and_oil(apart_by: F64, has_rings: Bool = false) -> Service {
  var service = service_at(2)
  (left, right) = (vec2(-apart_by, 0.0), vec2(apart_by, 0.0))
  if has_rings {
    for at in [left, right] { lay_ring(edit service, :beet, 15.0, around: at) }
  }

  pour(edit service, :cream, 3.1, at: left)
  pour(edit service, :oil, 2.1, at: right)
  service
}

// A speck of every sauce, with some of its butter half melted.
pub fn sample_design() -> Design {
  var dish = Dish()
  for sauce in Sauce.all { dish.pour(sauce, 100 * Int(sauce), 10 + Int(sauce)) }
  dish.pour(:butter, 601, 5)
  dish.set_melt(601, 400)
  Design { dish, warmth: :warm, table: 4, is_chefs: false }
}

// The same design as text, from before there were tables.
pub const sample_body = `{"line":"coast","warmth":"warm","layers":[`
  + `{"spoon":9374990,"cells":[10,-25599]},`
  + `{"spoon":9374989,"cells":[-100,11,-25499]},`
  + `{"spoon":9374988,"cells":[-200,12,-25399]},`
  + `{"spoon":9374987,"cells":[-300,13,-25299]},`
  + `{"spoon":9374986,"cells":[-400,14,-25199]},`
  + `{"spoon":9374985,"cells":[-500,15,-25099]},`
  + `{"spoon":9374979,"cells":[-600,16,5,-24998]}`
  + `],"melts":[-601,400,-24998]}`

// This is just as the page stored it then.
pub const sample_before_tables = "2994094855 {sample_body}"
