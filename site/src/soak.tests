import ./helpers { spot }

// A liquid is 985 thousandths wetter than it needs to be beside dry puree. A twelfth of that is 82
// thousandths, which is 98 of these 1200 units.
test "each liquid soaks into each puree, and no other pair of sauces mixes" {
  (giver, taker) = (each(Sauce.all), each(Sauce.all))
  (from, to) = (spot(0, 0), spot(1, 0))
  var dish = Dish()
  dish.pour(giver, from, 1200)
  dish.pour(taker, to, 1200)
  soak(edit dish)
  does_soak = giver is (:cream | :gravy | :oil) and taker is (:carrot | :pea)
  if giver != taker {
    expect dish.amount(giver, to) == if does_soak { 98 } else { 0 }
  }

  expect dish.amount(giver, from) == if does_soak { 1102 } else { 1200 }
}

test "puree draws liquid from all four sides, but not from a corner or over a gap" {
  (x, y, soaked) =
    each((1, 0, 98), (-1, 0, 98), (0, 1, 98), (0, -1, 98), (1, 1, 0), (2, 0, 0), (0, -2, 0))
  var dish = Dish()
  dish.pour(:carrot, spot(0, 0), 1200)
  dish.pour(:cream, spot(x, y), 1200)
  soak(edit dish)
  expect dish.amount(:cream, spot(0, 0)) == soaked
}

// The puree reaches half way up the liquid, so half as much crosses: 41 thousandths of each.
test "mixed liquids soak in together, and only as high as the puree reaches" {
  var dish = Dish()
  for (sauce, units) in [(Sauce.cream, 1000), (:gravy, 2000), (:oil, 3000)] {
    dish.pour(sauce, spot(0, 0), units)
  }

  dish.pour(:carrot, spot(1, 0), 1000)
  dish.pour(:pea, spot(1, 0), 2000)
  soak(edit dish)
  expect [Sauce.cream, :gravy, :oil].map(sauce => dish.amount(sauce, spot(1, 0))) == [41, 82, 123]
}

test "puree weakens as it drinks, until it's two fifths liquid" {
  (liquid, puree) = (each(Sauce.cream, :gravy, :oil), each(Sauce.carrot, :pea))
  (pool, heap) = (spot(0, 0), spot(1, 0))
  var dish = Dish()
  dish.pour(liquid, pool, 5000)
  dish.pour(puree, heap, 1200)
  for _ in 0..30 {
    (firmness, is_full) = (dish.firmness(heap), dish.amount(liquid, heap) >= 800)
    soak(edit dish)
    expect if is_full { dish.firmness(heap) == firmness } else { dish.firmness(heap) < firmness }
  }

  expect 800 <= dish.amount(liquid, heap) < 860
}
