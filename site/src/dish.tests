test "a spoon gives no more than it holds, and a scoop takes no more than is there" {
  var dish = Dish()
  dish.pour(:gravy, 5, portion - 10)
  dish.pour(:gravy, 6, 500)
  expect dish.depths[6] == 10 and dish.on_spoon(:gravy) == 0
  dish.scoop(:gravy, 6, 500)
  expect dish.depths[6] == 0 and dish.on_spoon(:gravy) == 10
}

test "a mixture moves in proportion" {
  var dish = Dish()
  dish.pour(:carrot, 5, 3000)
  dish.pour(:gravy, 5, 1000)
  dish.shift(Move { from: 5, to: 6, units: 400 })
  expect (dish.amount(:carrot, 6), dish.amount(:gravy, 6)) == (300, 100)
  expect (dish.depths[5], dish.depths[6]) == (3600, 400)
}

test "gravy thins a puree by five times its share of the mixture" {
  var dish = Dish()
  dish.pour(:carrot, 5, 3000)
  expect dish.firmness(5) == 2400
  dish.pour(:gravy, 5, 1000)
  expect dish.firmness(5) == (3 * 2400 + 5 * 150) / 8
}

test "each liquid counts five times in a mixture, and each other sauce once" {
  (sauce, firmness) = each(
    (Sauce.pea, (2400 + 1700) / 2),
    (:beet, (2400 + 950) / 2),
    (:butter, (2400 + 4000) / 2),
    (:cream, (2400 + 5 * 290) / 6),
    (:gravy, (2400 + 5 * 150) / 6),
    (:oil, (2400 + 5 * 110) / 6),
  )
  var dish = Dish()
  dish.pour(:carrot, 5, 1000)
  dish.pour(sauce, 5, 1000)
  expect dish.firmness(5) == firmness
}

test "butter that's half melted has a quarter of its strength left" {
  expect [0, 500, 1000].map(melt => firmness_of(:butter, melt)) == [4000, 100 + 3900 / 4, 100]
}

test "butter is as melted where it arrives as where it left, and is solid from the spoon" {
  var dish = Dish()
  dish.pour(:butter, 5, 1000)
  dish.set_melt(5, 800)
  dish.shift(Move { from: 5, to: 6, units: 300 })
  expect (dish.melts[5], dish.melts[6]) == (800, 800)
  dish.pour(:butter, 6, 100)
  expect dish.melts[6] == 600
  dish.scoop(:butter, 5, 700)
  dish.pour(:butter, 5, 700)
  expect dish.melts[5] == 0
}
