import ./grid { plate_radius }
import ./helpers { lay_disc, spot }

// The plain way: clear the right half, and then copy the left a cell at a time while it lasts.
fn mirrored_by_hand(take dish: Dish) -> Mirroring {
  var pairs = List<(Cell, Cell)>()
  for y in -plate_radius..=plate_radius {
    for x in 1..=plate_radius {
      if x * x + y * y <= 60 * 60 { pairs.push((spot(-x, y), spot(x, y))) }
    }
  }

  for sauce in Sauce.all {
    for (_, right) in pairs { dish.scoop(sauce, right, portion) }
    for (left, right) in pairs {
      units = dish.amount(sauce, left)
      if units > dish.on_spoon(sauce) { return :too_scarce(sauce) }
      dish.pour(sauce, right, units)
    }
  }

  for (left, right) in pairs {
    if dish.amount(:butter, left) > 0 { dish.set_melt(right, dish.melts[left]) }
  }

  :done(dish)
}

type Coordinate = Int where -70 <= it <= 70
type Depth = Int where 0 <= it <= 30_000
data Disc { sauce: Sauce, x: Coordinate, y: Coordinate, depth: Depth, melt: Melt }

test "a mirror agrees with copying the left half by hand" (discs: [Disc; 6]) {
  set_time_limit(2m)
  var dish = Dish()
  for disc in discs {
    lay_disc(edit dish, disc.sauce, disc.x, disc.y, 9, disc.depth)
  }

  for disc in discs { dish.set_melt(spot(disc.x, disc.y), disc.melt) }
  expect mirrored(dish) == mirrored_by_hand(dish)
}

test "the rim's last cell is mirrored, and the cloth beside it is left alone" {
  var dish = Dish()
  for (x, units) in [(-61, 1), (-60, 2), (0, 3), (60, 4), (61, 5)] {
    dish.pour(:oil, spot(x, 0), Size(units))
  }

  :done(after) = mirrored(dish) else panic("it was refused")
  expect [-61, -60, 0, 60, 61].map(x => after.amount(:oil, spot(x, 0))) == [1, 2, 3, 2, 5]
  expect after.on_spoon(:oil) == portion - 13
}

test "a mirror may use the last unit, and what the right half had, but no more" {
  var dish = Dish()
  dish.pour(:pea, spot(-20, 0), portion / 2)
  dish.pour(:pea, spot(30, 9), portion / 2)
  expect mirrored(dish) is :done(after) and after.on_spoon(:pea) == 0

  // One more unit that has to stay is too many, on the left, in the middle or on the cloth.
  dish.carry(:pea, spot(30, 9), spot(each(-1, 0, 61, -61), 0), 1)
  expect mirrored(dish) == :too_scarce(:pea)
}

test "a cell whose melted butter has gone is no different from a clean one" {
  var dish = Dish()
  cell = spot(each(-20, 20), 0)
  dish.pour(:butter, cell, 500)
  dish.set_melt(cell, 800)
  dish.scoop(:butter, cell, 500)
  expect mirrored(dish) == :done(dish)
}
