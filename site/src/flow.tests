import ./helpers { center_of, depth_at, lay_disc, spot }

fn run(edit dish: Dish, tilt: Tilt, moments: Int) {
  for _ in 0..moments { flow(edit dish, tilt) }
}

// A lone cell falls by its own depth on all sides, so its slope is √2 times that. It gives way once
// its depth is over its firmness divided by the fourth root of 2, which is 1.189.
test "each sauce needs its own push before it flows" {
  sauce = each(Sauce.all)
  (percent, should_flow) = each((83, false), (90, true))
  var dish = Dish()
  lay_disc(edit dish, sauce, 0, 0, 0, sauce.firmness * percent / 100)
  expect is_stable(dish, level) != should_flow
  flow(edit dish, level)
  expect (depth_at(dish, 1, 0) > 0) == should_flow
}

// In a pool on the level well, the slope is the tilt. So 225 units of gravy, whose firmness is 150,
// are just held at a slope of 100, whichever way it runs.
test "a cell holds when depth times slope equals its stiffness, and gives way just past that" {
  (x, y) = each((100, 0), (0, -100), (60, 80), (-80, 60))
  depth = each(225, 226)
  var dish = Dish()
  lay_disc(edit dish, :gravy, 0, 0, 2, depth)
  expect gives_way(dish, spot(0, 0), Tilt { x, y }) == (depth == 226)
}

// The cloth is level in its corners. A lone cell of gravy needs a push of 150² on china, and of
// 150² + 300,000 there, which take depths of 127 and 478.
test "the cloth holds a drop that would run on china" {
  (x, y, most_held) = each((0, 0, 126), (75, 75, 477))
  extra = each(0, 1)
  var dish = Dish()
  dish.pour(:gravy, spot(x, y), most_held + extra)
  expect is_stable(dish, level) == (extra == 0)
}

test "a drop of oil that spreads on the plate stays a drop on the cloth" {
  var dish = Dish()
  dish.pour(:oil, spot(0, 0), 400)
  dish.pour(:oil, spot(75, 75), 400)
  run(edit dish, level, 20)
  expect depth_at(dish, 0, 0) < 200 and depth_at(dish, 75, 75) == 400
}

// A paste's heap comes to rest where depth² = 2 × stiffness × the distance to its edge. For this
// much cream, that puts the edge between 13 and 14 cells out.
test "a puddle spreads evenly, and comes to rest" {
  var dish = Dish()
  lay_disc(edit dish, :cream, 0, 0, 6, 4000)
  run(edit dish, level, 1500)
  expect depth_at(dish, 13, 0) > 0 and depth_at(dish, 0, -13) > 0 and depth_at(dish, -9, 9) > 0
  expect depth_at(dish, 15, 0) == 0 and depth_at(dish, 11, 11) == 0

  rested = dish
  run(edit dish, level, 10)
  expect dish == rested
}

test "on a tilted plate, gravy runs downhill and puree stays" {
  (x, y) = each((1, 0), (-1, 0), (0, 1), (0, -1))
  var dish = Dish()
  lay_disc(edit dish, :gravy, 0, 0, 8, 700)
  lay_disc(edit dish, :carrot, 25, 25, 6, 1800)
  run(edit dish, Tilt { x: x * 200, y: y * 200 }, 300)
  (gravy_x, gravy_y) = center_of(dish, :gravy)
  expect gravy_x * F64(x) + gravy_y * F64(y) > 5.0
  expect center_of(dish, :carrot) == (25.0, 25.0)
}

// A quarter of what arrives is the first sauce, to within a unit.
test "any mixture runs as one, and leaves no sauce behind" {
  (first, second) = (each(Sauce.all), each(Sauce.all))
  if first == second { return }
  var dish = Dish()
  dish.pour(first, spot(0, 0), 10_000)
  dish.pour(second, spot(0, 0), 30_000)
  flow(edit dish, level)
  for (x, y) in [(1, 0), (-1, 0), (0, 1), (0, -1)] {
    expect depth_at(dish, x, y) > 100
    expect (dish.amount(first, spot(x, y)) * 4 - depth_at(dish, x, y)).abs() <= 4
  }
}

test "gravy that tops the rim lands on the cloth" {
  var dish = Dish()
  lay_disc(edit dish, :gravy, 0, 25, 18, 3000)
  run(edit dish, Tilt { y: 300 }, 600)
  tally = dish.tally(:gravy)
  expect tally.cloth > 100_000 and tally.plate > 100_000
}

test "a whole spoonful in a corner cell stays on the grid" {
  var dish = Dish()
  for sauce in Sauce.all { dish.pour(sauce, 0, 99_000_000) }
  run(edit dish, Tilt { x: -400, y: -400 }, 20)
  expect dish.depths.sum() == 7 * 75 * 125_000
}
