import vectors { vec2 }
import ./book { Book, Entry }
import ./helpers {
  cream_and_oil, deliver, lay_disc, lay_ring, lay_wall, pour, service_at, spot, tap_dot,
}
import ./script { arc, polar }
import ./service { Command, Service }
import ./verdict { Verdict, judge }

test "each table has its line, and a passenger of its own" {
  expect tables.map(table => line_of(table).name).join(" ")
    == "meadow meadow meadow coast coast coast alpine alpine alpine"
  expect Set.of(tables.map(table => order_at(table).passenger)).size == 9
}

fn wishes_at(table: Table) -> Text { order_at(table).wishes.map(wish => wish.name).join(" ") }

test wishes_at {
  1 => ""
  2 => "apart"
  3 => "warmed no_puree"
  4 => "warmed"
  5 => "light"
  6 => "hot clean_rim"
  7 => ""
  8 => "no_puree"
  9 => "warmed apart clean_rim"
}

expect Warmth.all.map(warmth => Wish.warmed.is_met(Dish(), warmth)) == [false, true, true]
expect Warmth.all.map(warmth => Wish.hot.is_met(Dish(), warmth)) == [false, false, true]

test "two liquids are apart in neighboring cells, and not in one" {
  (first, second) = (each(Sauce.all), each(Sauce.all))
  var dish = Dish()
  dish.pour(first, spot(0, 0), 1250)
  dish.pour(second, spot(1, 0), 1250)
  expect Wish.apart.is_met(dish, :cold)

  dish.pour(second, spot(0, 0), 1250)
  liquids = [Sauce.cream, :gravy, :oil]
  is_mixed = first != second and liquids.has(first) and liquids.has(second)
  expect Wish.apart.is_met(dish, :cold) != is_mixed
}

test "carrot or pea on the very rim is purée, and nothing else is" {
  sauce = each(Sauce.all)
  var dish = Dish()
  dish.pour(sauce, spot(0, 60), 1250)
  expect Wish.no_puree.is_met(dish, :cold) == (sauce != :carrot and sauce != :pea)
}

test "exactly 20 ml is light, and one unit more of anything isn't" {
  var dish = Dish()
  dish.pour(:pea, spot(0, 0), 14 * 125_000)
  dish.pour(:cream, spot(50, 0), 6 * 125_000)
  expect Wish.light.is_met(dish, :cold)
  dish.pour(each(Sauce.all), spot(0, 9), 1)
  expect not Wish.light.is_met(dish, :cold)
}

fn leaves_rim_clean(x: Int, y: Int) -> Bool {
  var dish = Dish()
  dish.pour(:oil, spot(x, y), 1250)
  Wish.clean_rim.is_met(dish, :cold)
}

test leaves_rim_clean {
  44, 0   => true
  0, -44  => true
  31, 31  => true
  45, 0   => false
  0, -45  => false
  44, 1   => false
  -32, 31 => false
  60, 0   => false
}

test "what's on the cloth counts against no wish" {
  var dish = Dish()
  for sauce in Sauce.all { dish.pour(sauce, spot(61, 0), 21 * 125_000) }
  expect Wish.all.all(wish => wish.is_met(dish, :hot))
}

// ## Traces

test "a trace of each purée is no purée, and a unit more of either is" {
  var dish = Dish()
  for sauce in [Sauce.carrot, :pea] { dish.pour(sauce, spot(0, 0), 1249) }
  expect Wish.no_puree.is_met(dish, :cold)
  dish.pour(each(Sauce.carrot, :pea), spot(9, 0), 1)
  expect not Wish.no_puree.is_met(dish, :cold)
}

test "a trace of each sauce leaves the rim clean, and a unit more of any doesn't" {
  var dish = Dish()
  dish.pour(:carrot, spot(0, 0), 10 * 125_000)
  for sauce in Sauce.all { dish.pour(sauce, spot(50, 0), 1249) }
  expect Wish.clean_rim.is_met(dish, :cold)
  dish.pour(each(Sauce.all), spot(0, -50), 1)
  expect not Wish.clean_rim.is_met(dish, :cold)
}

test "a trace of oil in the cream leaves them apart, and a unit more doesn't" {
  var dish = Dish()
  lay_disc(edit dish, :cream, -20, 0, 10, 1500)
  lay_disc(edit dish, :oil, 20, 0, 10, 1500)
  dish.pour(:oil, spot(-20, 0), 1249)
  expect Wish.apart.is_met(dish, :cold)
  dish.pour(:oil, spot(-25, 0), 1)
  expect not Wish.apart.is_met(dish, :cold)
}

test "only two liquids that share cells with each other are mixed" {
  var dish = Dish()
  for x in [-20, 20] { dish.pour(:gravy, spot(x, 0), 700) }
  dish.pour(:cream, spot(-20, 0), 5000)
  dish.pour(:oil, spot(20, 0), 5000)
  expect Wish.apart.is_met(dish, :cold)
  dish.pour(:cream, spot(20, 0), 1)
  expect not Wish.apart.is_met(dish, :cold)
}

test "at table 3, what the scoop leaves of a stray dot costs no star" {
  set_time_limit(5m)
  stray = each(Sauce.butter, :carrot)
  var service = service_at(3)
  tap_dot(edit service, stray)
  for command in [Command.pick_tool(:scoop), :press(vec2(3.0, 0.0))] { service.obey(command) }
  for _ in 0..5 * 60 { service.tick() }
  expect 0 < service.dish.tally(stray).plate < 100

  service.obey(:pick_warmth(:warm))
  lay_ring(edit service, :beet, 22.0)
  pour(edit service, :gravy, 6.1)
  verdict = deliver(edit service)
  expect verdict.outcomes.map(outcome => outcome.sauce) == [:beet, :gravy]
  expect verdict.stars() == 3 and 84 <= verdict.held <= 90
}

test "one tapped dot of any sauce is more than a trace" {
  sauce = each(Sauce.all)
  var service = Service()
  tap_dot(edit service, sauce)
  verdict = judge(service.dish, service.dish, :cold, order_at(1))
  expect verdict.outcomes.map(outcome => outcome.sauce) == [sauce]
}

// ## Whole dinners

fn verdict_on(take service: Service) -> Verdict { deliver(edit service) }

test "at table 2, loose pools earn two stars, and one if they run together" {
  set_time_limit(5m)
  (apart, together) = (verdict_on(cream_and_oil(20.0)), verdict_on(cream_and_oil(5.0)))
  expect apart.stars() == 2 and apart.is_as_ordered() and 51 <= apart.held <= 57
  expect together.stars() == 1 and together.unmet == [:apart] and together.short == []
}

test "at table 2, pools in rings of beet earn three stars, on the average of cream and oil" {
  set_time_limit(5m)
  verdict = verdict_on(cream_and_oil(20.0, has_rings: true))
  liquids = verdict.outcomes.filter(outcome => outcome.sauce != :beet).sum(outcome => outcome.held)
  expect verdict.stars() == 3 and 81 <= verdict.held <= 87
  expect verdict.is_set_by_order and verdict.held - liquids / 2 is (0 | 1)
}

test "a ring with a pool in it earns three stars at tables 3 to 8" {
  set_time_limit(10m)
  (table, warmth, wall, radius, liquid, ml, seconds) = each(
    (Table(3), Warmth.warm, Sauce.beet, 22.0, Sauce.gravy, 6.1, 2),
    (4, :warm, :pea, 14.0, :butter, 3.1, 20),
    (5, :cold, :pea, 13.5, :cream, 6.1, 2),
    (6, :hot, :carrot, 24.0, :oil, 12.1, 2),
    (7, :cold, :carrot, 21.0, :gravy, 8.1, 30),
    (8, :cold, :butter, 15.0, :gravy, 6.1, 2),
  )
  var service = service_at(table, warmth)
  lay_ring(edit service, wall, radius)
  pour(edit service, liquid, ml)
  expect deliver(edit service, after_seconds: seconds).stars() == 3
}

test "at table 3, half a ring of beet earns two stars, and mirrored it replaces that entry" {
  set_time_limit(5m)
  var book = Book()
  for (is_mirrored, ml, stars, held) in [(false, 6.5, 2, 72), (true, 12.0, 3, 87)] {
    var service = service_at(3, :warm)
    lay_wall(edit service, :beet, arc(22.0, 90.0, 270.0))
    if is_mirrored { service.obey(:mirror) }
    expect (F64(service.dish.tally(:beet).plate) / 125_000.0 - ml).abs() < 0.5
    pour(edit service, :gravy, 6.1)
    verdict = deliver(edit service)
    expect verdict.stars() == stars and (verdict.held - held).abs() <= 3
    is_entered = book.enter(Entry.earned_by(service) else panic("it earned no entry"))
    expect is_entered and book.stars_at(3) == stars
  }
}

test "three rings with a liquid in each earn three stars at table 9" {
  set_time_limit(5m)
  var service = service_at(9, :warm)
  middles = [-90.0, 30.0, 150.0].map(degrees => polar(22.0, degrees))
  for at in middles { lay_ring(edit service, :carrot, 11.0, around: at) }
  for k, sauce in [Sauce.cream, :gravy, :oil] { pour(edit service, sauce, 3.1, at: middles[k]) }
  expect deliver(edit service, after_seconds: 20).stars() == 3
}

test "at table 5, a ring of 17 holds, but is too much to be light" {
  set_time_limit(5m)
  var service = service_at(5)
  lay_ring(edit service, :pea, 17.0)
  pour(edit service, :cream, 6.1)
  verdict = deliver(edit service)
  expect verdict.stars() == 2 and verdict.unmet == [:light]
}

test "three dots of garnish don't lift a wrecked plate" {
  set_time_limit(5m)
  var service = service_at(7)
  for y in [-13.0, 13.0] { pour(edit service, :carrot, 7.6, at: vec2(-20.0, y)) }
  pour(edit service, :gravy, 8.1, at: vec2(10.0, 0.0))
  var garnished = copy service
  for k, sauce in [Sauce.pea, :beet, :butter] {
    at = polar(56.0, 150.0 + F64(k) * 30.0)
    tap_dot(edit garnished, sauce, x: at.x, y: at.y)
  }

  (plain, verdict) = (deliver(edit service), deliver(edit garnished))
  expect verdict.outcomes.sum(outcome => outcome.held) / 5 >= 75
  expect verdict.held == plain.held and 45 <= verdict.held <= 51 and not verdict.has_held()
  expect verdict.is_set_by_order and not plain.is_set_by_order
}
