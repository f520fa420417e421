import ./helpers { spot }

test "each table has its line, and a passenger of its own" {
  tables = List.filled_by(table_count, at => Table(at + 1))
  expect tables.map(table => line_of(table).name).join(" ")
    == "meadow meadow meadow coast coast coast alpine alpine alpine"
  expect Set.of(tables.map(table => order_at(table).passenger)).size == 9
}

fn wishes_at(table: Table) -> Text { order_at(table).wishes.map(wish => wish.name).join(" ") }

test wishes_at {
  1 => ""
  2 => "apart"
  3 => "warmed no_puree"
  4 => "warmed"
  5 => "light"
  6 => "hot clean_rim"
  7 => ""
  8 => "no_puree"
  9 => "warmed apart clean_rim"
}

expect Warmth.all.map(warmth => Wish.warmed.is_met(Dish(), warmth)) == [false, true, true]
expect Warmth.all.map(warmth => Wish.hot.is_met(Dish(), warmth)) == [false, false, true]

test "two liquids are apart in neighboring cells, and not in one" {
  (first, second) = (each(Sauce.all), each(Sauce.all))
  var dish = Dish()
  dish.pour(first, spot(0, 0), 1)
  dish.pour(second, spot(1, 0), 1)
  expect Wish.apart.is_met(dish, :cold)

  dish.pour(second, spot(0, 0), 1)
  liquids = [Sauce.cream, :gravy, :oil]
  is_mixed = first != second and liquids.has(first) and liquids.has(second)
  expect Wish.apart.is_met(dish, :cold) != is_mixed
}

test "one unit of carrot or pea is purée, and nothing else is" {
  sauce = each(Sauce.all)
  var dish = Dish()
  dish.pour(sauce, spot(0, 60), 1)
  expect Wish.no_puree.is_met(dish, :cold) == (sauce != :carrot and sauce != :pea)
}

test "exactly 20 ml is light, and one unit more of anything isn't" {
  var dish = Dish()
  dish.pour(:pea, spot(0, 0), 14 * 125_000)
  dish.pour(:cream, spot(50, 0), 6 * 125_000)
  expect Wish.light.is_met(dish, :cold)
  dish.pour(each(Sauce.all), spot(0, 9), 1)
  expect not Wish.light.is_met(dish, :cold)
}

fn leaves_rim_clean(x: Int, y: Int) -> Bool {
  var dish = Dish()
  dish.pour(:oil, spot(x, y), 1)
  Wish.clean_rim.is_met(dish, :cold)
}

test leaves_rim_clean {
  44, 0   => true
  0, -44  => true
  31, 31  => true
  45, 0   => false
  0, -45  => false
  44, 1   => false
  -32, 31 => false
  60, 0   => false
}

test "what's on the cloth counts against no wish" {
  var dish = Dish()
  for sauce in Sauce.all { dish.pour(sauce, spot(61, 0), 21 * 125_000) }
  expect Wish.all.all(wish => wish.is_met(dish, :hot))
}
