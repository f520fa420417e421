import vectors { vec2 }
import ./flow { is_stable, level }
import ./helpers { depth_at, lay_disc }
import ./sauces { portion }
import ./layer

fn draw(edit dish: Dish, tool: Tool, sauce: Sauce, from: Point, to: Point) {
  var stroke = Stroke.begin(edit dish, tool, sauce, from)
  stroke.drag(edit dish, to)
}

test "a spooned wall is even from end to end, and stands" {
  var dish = Dish()
  draw(edit dish, :spoon, :carrot, vec2(-30.0, 0.0), vec2(30.0, 0.0))
  for x in -30..=30 { expect depth_at(dish, x, 0) == depth_at(dish, 0, 0) }
  expect depth_at(dish, 0, 0) > 4000 and depth_at(dish, 0, 5) == 0
  expect is_stable(dish, level)
}

test "a heap grows while the spoon stands over it" {
  var dish = Dish()
  var stroke = Stroke.begin(edit dish, :spoon, :pea, vec2(0.0, 0.0))
  expect depth_at(dish, 8, 0) == 0
  for _ in 0..60 { stroke.dwell(edit dish) }
  expect depth_at(dish, 8, 0) > 0
}

test "a swoosh draws a dollop out into a hollow tail that narrows" {
  var dish = Dish()
  draw(edit dish, :swoosh, :carrot, vec2(-35.0, 0.0), vec2(40.0, 0.0))
  expect 0 < depth_at(dish, -15, 0) < depth_at(dish, -15, 4)
  expect depth_at(dish, 25, 0) > 0 and depth_at(dish, 25, 5) == 0 and depth_at(dish, -15, 5) > 0
}

test "a swoosh that starts in sauce adds none" {
  var dish = Dish()
  lay_disc(edit dish, :beet, 0, 0, 6, 2000)
  draw(edit dish, :swoosh, :carrot, vec2(0.0, 0.0), vec2(0.0, 30.0))
  expect dish.on_spoon(:carrot) == portion
  expect depth_at(dish, 0, 12) > 0 and depth_at(dish, 0, -12) == 0
}

test "a dragged dot leaves a row with gaps" {
  var dish = Dish()
  draw(edit dish, :dot, :beet, vec2(0.0, 0.0), vec2(24.0, 0.0))
  expect [0, 5, 10, 15, 20, 24].map(x => depth_at(dish, x, 0) > 0)
    == [true, false, true, false, true, false]
}

test "a skewer pulls a thread out of a dot" {
  var dish = Dish()
  lay_disc(edit dish, :beet, 0, 0, 4, 1000)
  draw(edit dish, :skewer, :carrot, vec2(-8.0, 0.0), vec2(12.0, 0.0))
  expect depth_at(dish, 7, 0) > 100 and depth_at(dish, 7, 4) == 0
}

test "a scoop takes sauce back from the plate, but not from the cloth" {
  var dish = Dish()
  lay_disc(edit dish, :gravy, 60, 0, 3, 1000)
  spilled = dish.tally(:gravy).cloth
  draw(edit dish, :scoop, :carrot, vec2(50.0, 0.0), vec2(70.0, 0.0))
  expect spilled > 0
  expect dish.tally(:gravy) == layer.Tally { plate: 0, spoon: portion - spilled, cloth: spilled }
}

test "a swoosh or a skewer pushes sauce over the rim, and no other utensil does" {
  tool = each(Tool.all)
  var dish = Dish()
  lay_disc(edit dish, :pea, 55, 0, 5, 2000)
  expect dish.tally(:pea).cloth == 0
  draw(edit dish, tool, :pea, vec2(52.0, 0.0), vec2(72.0, 0.0))
  expect (dish.tally(:pea).cloth > 0) == (tool is (:swoosh | :skewer))
}

test "no utensil moves a spill, or serves any sauce onto the cloth" {
  tool = each(Tool.all)
  var dish = Dish()
  lay_disc(edit dish, :gravy, 66, 0, 5, 2000)
  spill = dish.layers[Int(Sauce.gravy)]
  var stroke = Stroke.begin(edit dish, tool, :beet, vec2(70.0, 0.0))
  for _ in 0..60 { stroke.dwell(edit dish) }
  stroke.drag(edit dish, vec2(40.0, 0.0))
  expect dish.layers[Int(Sauce.gravy)] == spill
  expect dish.tally(:beet).cloth == 0
}

test "a scoop that's only pressed down takes back every sauce under it" {
  var dish = Dish()
  for sauce in Sauce.all { lay_disc(edit dish, sauce, 0, 0, 4, 500) }
  _ = Stroke.begin(edit dish, :scoop, :carrot, vec2(0.0, 0.0))
  for sauce in Sauce.all { expect dish.on_spoon(sauce) == portion }
}

test "only the tip tilts the plate, down toward the hand, and it touches no sauce" {
  (x, y, tilt) = each(
    (40.0, 0.0, Tilt { x: 220 }),
    (0.0, 40.0, Tilt { y: 220 }),
    (-300.0, -400.0, Tilt { x: -198, y: -264 }),
  )
  tool = each(Tool.all)
  var dish = Dish()
  lay_disc(edit dish, :pea, 0, 0, 50, 1000)
  before = dish
  var stroke = Stroke.begin(edit dish, tool, :pea, vec2(x, y))
  expect stroke.tilt() == if tool == :tip { tilt } else { level }
  stroke.drag(edit dish, vec2(0.0, 0.0))
  expect (dish == before) == (tool == :tip)
}
