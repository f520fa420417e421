import ./grid { cell_at, cell_count, x_of, y_of }
import ./helpers { depth_at, lay_disc, let_stand, spot }

// A ring of pea puree from 14 to 19 cells out, which is full of gravy.
fn gravy_well() -> Dish {
  var dish = Dish()
  for cell in 0..cell_count {
    radius = F64(x_of(cell) * x_of(cell) + y_of(cell) * y_of(cell)).sqrt()
    wall = (1.0 - ((radius - 16.5) / 3.5).powi(2)) * 4000.0
    if wall > 0.0 { dish.pour(:pea, cell, wall.to_int_clamped(0, 4000)) }
  }

  lay_disc(edit dish, :gravy, 0, 0, 13, 2400)
  dish
}

fn gravy_beyond(dish: Dish, radius: Int) -> Int {
  var total = 0
  for cell in 0..cell_count {
    if x_of(cell) * x_of(cell) + y_of(cell) * y_of(cell) > radius * radius {
      total += dish.amount(:gravy, cell)
    }
  }

  total
}

test "a ring of puree dams gravy that would otherwise run off" {
  var dammed = gravy_well(), loose = Dish()
  lay_disc(edit loose, :gravy, 0, 0, 13, 2400)
  let_stand(edit dammed, 6, Tilt { y: 120 })
  let_stand(edit loose, 6, Tilt { y: 120 })
  expect gravy_beyond(dammed, 22) == 0
  expect gravy_beyond(loose, 22) > 300_000
}

test "a dam soaks up its gravy, slumps, and then fails on a lean that it used to hold" {
  set_time_limit(2m)
  var dish = gravy_well()
  crest = cell_at(16, 0) else panic("off the grid")
  expect dish.firmness(crest) == 1700
  let_stand(edit dish, 30)
  expect dish.firmness(crest) < 1200 and depth_at(dish, 16, 0) < 3400
  expect depth_at(dish, 0, 0) < 2300

  let_stand(edit dish, 6, Tilt { y: 120 })
  expect gravy_beyond(dish, 22) > 4000
}

test "butter keeps its shape on a cold plate, and melts into a pool on a warm one" {
  var pat = Dish()
  lay_disc(edit pat, :butter, 0, 0, 5, 3000)
  var cold = copy pat, warm = copy pat, hot = copy pat
  let_stand(edit cold, 10, warmth: :cold)
  let_stand(edit warm, 10, warmth: :warm)
  let_stand(edit hot, 10, warmth: :hot)
  expect cold == pat
  expect depth_at(hot, 0, 0) < depth_at(warm, 0, 0) < 3000
  expect depth_at(hot, 10, 0) > 0
}

test "melted butter sets again in 25 seconds, and then holds on a lean that it would have run on" {
  set_time_limit(2m)
  var dish = Dish()
  lay_disc(edit dish, :butter, 0, 0, 5, 1000)
  let_stand(edit dish, 3, warmth: :hot)
  expect dish.firmness(spot(0, 0)) == 100 and not is_stable(dish, Tilt { x: 300 })
  let_stand(edit dish, 24, warmth: :cold)
  expect dish.firmness(spot(0, 0)) < 4000
  let_stand(edit dish, 1, warmth: :cold)
  expect dish.firmness(spot(0, 0)) == 4000 and is_stable(dish, Tilt { x: 300 })
}

test "a design that stands on a level plate stays put" {
  var dish = Dish()
  lay_disc(edit dish, :carrot, -20, 0, 8, 2000)
  lay_disc(edit dish, :beet, 0, 0, 4, 700)
  lay_disc(edit dish, :gravy, 20, 0, 8, 120)
  before = dish
  let_stand(edit dish, 2, warmth: :hot)
  expect dish == before
}

test "a puddle of anything runny settles on a level plate" {
  set_time_limit(2m)
  var dish = Dish()
  lay_disc(edit dish, each(Sauce.cream, :gravy, :oil, :butter), 0, 0, 4, 2000)
  expect not has_settled(dish, Tilt {}, :hot)
  let_stand(edit dish, 10, warmth: :hot)
  expect has_settled(dish, Tilt {}, :hot)
}

// It may never settle, since a unit or two can go on soaking in and running out again.
test "puree that has drunk its fill of a puddle wears down no further" {
  set_time_limit(2m)
  var dish = Dish()
  lay_disc(edit dish, each(Sauce.cream, :gravy, :oil), 0, 0, 4, 2000)
  lay_disc(edit dish, :carrot, 7, 0, 2, 1500)
  let_stand(edit dish, 90)
  soaked = dish
  let_stand(edit dish, 1)
  expect dish == soaked
}

test "firm heaps stay exactly as they are while gravy runs off the other side of the plate" {
  set_time_limit(2m)
  var dish = Dish()
  lay_disc(edit dish, :carrot, -25, -15, 6, 1800)
  lay_disc(edit dish, :beet, -25, 0, 4, 600)
  lay_disc(edit dish, :butter, -25, 15, 5, 3000)
  lay_disc(edit dish, :gravy, 25, 0, 14, 3000)
  before = dish
  let_stand(edit dish, 4, Tilt { x: 300 })
  expect dish.tally(:gravy).cloth > 0
  for sauce in [Sauce.carrot, :beet, :butter] {
    expect dish.layers[Int(sauce)] == before.layers[Int(sauce)]
  }
}

test "a flood runs four cells in a tick, so it can reach a heap that held at the start" {
  var dish = Dish()
  dish.pour(:carrot, spot(0, 0), 1000)
  dish.pour(:gravy, spot(4, 0), 5_000_000)
  expect not gives_way(dish, spot(0, 0), Tilt {})
  pass_tick(edit dish, Tilt {}, :cold, 1)
  expect dish.amount(:gravy, spot(0, 0)) > 0 and depth_at(dish, -1, 0) == 0
}

// The plate ends at 60. This spill is too shallow to flow, so only soaking can move it.
test "puree at the rim draws some of a spill back up, and nothing else there does" {
  at_rim = each(Sauce.carrot, :pea, :beet, :butter)
  var dish = Dish()
  dish.pour(at_rim, spot(60, 0), 30)
  dish.pour(:gravy, spot(61, 0), 400)
  let_stand(edit dish, 2)
  tally = dish.tally(:gravy)
  expect if at_rim is (:carrot | :pea) { 0 < tally.plate < 400 } else { tally.cloth == 400 }
}

// The rim stands 5790 units above the cloth beside it.
test "on a level table, a spill only runs back onto the plate if it's heaped higher than the rim" {
  depth = each(5790, 9000)
  var dish = Dish()
  dish.pour(:gravy, spot(61, 0), depth)
  let_stand(edit dish, 1)
  expect (dish.tally(:gravy).plate > 0) == (depth == 9000)
}

// Some of a spill can come back, but never so much that it earns the star for a clean cloth.
type Spill = Int where 1 <= it <= 20_000
type Heap = Int where 0 <= it <= 20_000

test "a spill always leaves a stain, whatever is at the rim and however the table leans" (
  sauce: Sauce,
  spill: Spill,
  at_rim: Sauce,
  heap: Heap,
  tilt: Tilt,
  warmth: Warmth,
) {
  set_time_limit(2m)
  var dish = Dish()
  dish.pour(sauce, spot(61, 0), spill)
  dish.pour(at_rim, spot(60, 0), heap)
  for tick in 0..30 {
    pass_tick(edit dish, tilt, warmth, tick * 6)
    expect dish.tally(sauce).cloth > 0
  }
}
